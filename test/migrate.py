#!/usr/bin/env python3
# Retires a card of 600 terminals with the built program, over real sockets, and then undoes that.
# The API throttles, fails and loses replies, and the first run each way is killed partway through.
import copy
import json
import os
import subprocess
import sys

sys.dont_write_bytecode = True
from fake_olt import counts, places, ports, settings, unpatched, violations

moves = [(f"ALCL{n:08X}", f"1/1/{n // 60}", f"1/2/{n % 10}") for n in range(600)]
for n, (serial, old, _) in enumerate(moves):
    ports[old][serial] = (n % 60 + 1, "basic")
for n in range(5):  # This leaves port 1/2/0 one place short.
    ports["1/2/0"][f"HWTC{n:08X}"] = (2 * n + 1, "basic")
unpatched.update(moves[n][0] for n in (1, 202, 403))
at_first = copy.deepcopy(ports)

with open("moves.csv", "w") as file:
    file.write("serial,old_port,new_port,profile\n")
    file.writelines(f"{serial},{old},{new},gold\n" for serial, old, new in moves)

command = [os.environ["PROGRAM"], "moves.csv", "--log", "moves.log", "--rate", "30000", "--parallel", "40"]


def kill_partway(*options):
    with subprocess.Popen([*command, *options], env=settings, stdout=subprocess.PIPE) as first:
        for _ in range(150):
            assert first.stdout.readline(), "the first run ended early"
        first.kill()


def rerun():
    run = subprocess.run(command, env=settings, capture_output=True, text=True, timeout=300)
    assert not violations, violations
    assert run.stderr == "ponmove: 596 completed, 3 rolled back, 1 skipped, 0 stranded\n", run.stderr
    assert run.returncode == 1

    with open("moves.log") as log:
        ended = [line for line in map(json.loads, log) if line["event"] == "ended"]
    outcomes = {line["move"]["serial"]: line["outcome"] for line in ended}
    for serial, old, new in moves:
        expected = (new, "gold") if outcomes[serial] == "completed" else (old, "basic")
        assert [(place["port"], place["profile"]) for place in places(serial)] == [expected], serial


kill_partway()
rerun()
calls = counts["calls"]
rerun()
assert counts["calls"] - calls < 100, "completed moves were looked at again"

kill_partway("--undo")
undo = subprocess.run([*command, "--undo"], env=settings, capture_output=True, text=True, timeout=300)
assert not violations, violations
assert undo.stderr == "ponmove: 600 completed, 0 rolled back, 0 skipped, 0 stranded\n", undo.stderr
assert undo.returncode == 0 and ports == at_first
