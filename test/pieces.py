#!/usr/bin/env python3
"""Puts up screens and takes pieces away in the built program, in a hall the size of an arena."""
import sys
import time

sys.dont_write_bytecode = True
from arena import BOOTHS, write_arena
from driver import play, sheet

plan = write_arena()
before = sheet(plan)
play(plan, "l>>>>>s>s" + "fxx" + "uuuu")
assert sheet(plan) == before

# The screens stand across every walk. Then the desk has to stay, and the first helper goes home.
started = time.monotonic()
play(plan, "l>>>>>s>s" + "f\tx" + "\t\tx")
print(f"3 changes of pieces in the arena took {time.monotonic() - started:.1f} s")
after = sheet(plan)
assert after.count("is blocked by screen Screen1 at 6,50") == 2 * BOOTHS
assert "[ ] screen Screen2 at 7,50" in after and "[ ] desk Register" in after
assert "[ ] staff S0 " not in after and "[ ] staff S1 " in after
