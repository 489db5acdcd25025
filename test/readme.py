#!/usr/bin/env python3
# Runs README.md's `sh` blocks in one shell, and expects them to print its `text` blocks.
import os
import pathlib
import re
import subprocess

project = pathlib.Path(__file__).resolve().parent.parent
blocks = re.findall(r"^```(\w+)\n(.*?)^```", (project / "README.md").read_text(), re.M | re.S)
commands = "".join(body for kind, body in blocks if kind == "sh")
expected = "".join(body for kind, body in blocks if kind == "text")

# The program is built already, and the example's port may be in use.
os.mkdir("tmp")
os.symlink(os.environ["PROGRAM"], "tmp/main")
os.symlink(project / "test", "test")
commands = commands.replace("stet build\n", "").replace("8080", os.environ["PORT"])

run = subprocess.run(["sh", "-c", commands], stdout=subprocess.PIPE, stderr=subprocess.STDOUT, text=True, timeout=120)
assert expected and run.stdout == expected, run.stdout
