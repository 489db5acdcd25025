#!/usr/bin/env python3
# Retires a card of 600 terminals port for port, with the built program and --keep-ids.
import os
import subprocess
import sys

sys.dont_write_bytecode = True
import fake_olt
from fake_olt import places, ports, settings, violations

fake_olt.IDS = range(1, 129)
moves = [(f"ALCL{n:08X}", f"1/1/{n // 60}", f"1/2/{n // 60}", 2 * (n % 60 + 1)) for n in range(600)]
with open("moves.csv", "w") as file:
    file.write("serial,old_port,new_port,profile\n")
    for serial, old, new, id in moves:
        ports[old][serial] = (id, "basic")
        file.write(f"{serial},{old},{new},gold\n")

command = [os.environ["PROGRAM"], "moves.csv", "--log", "moves.log", "--rate", "30000"]
options = ["--keep-ids", "--parallel", "64"]
run = subprocess.run([*command, *options], env=settings, capture_output=True, text=True, timeout=300)
assert not violations, violations
assert run.stderr == "ponmove: 600 completed, 0 rolled back, 0 skipped, 0 stranded\n", run.stderr
assert run.returncode == 0
assert sorted(run.stdout.splitlines()) == [f"{s} {old} -> {new} completed: id {id}" for s, old, new, id in moves]
for serial, _, new, id in moves:
    assert places(serial) == [{"port": new, "id": id, "profile": "gold"}], serial
