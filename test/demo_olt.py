# Serves the small network of README.md's example on this machine, for an hour at most.
# Usage: python3 test/demo_olt.py PORT
import os
import sys
import time

sys.dont_write_bytecode = True
os.environ.update(PORT=sys.argv[1], URL=f"http://127.0.0.1:{sys.argv[1]}")
from fake_olt import ports, unpatched

ports["1/1/0"].update({f"ALCL0000000{n}": (20 + n, "basic") for n in (1, 2, 3)})
ports["1/2/1"]["HWTC00000007"] = (22, "basic")
unpatched.add("ALCL00000003")
time.sleep(3600)
