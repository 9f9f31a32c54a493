#!/usr/bin/env python3
"""Splits the arena by a wall with one doorway, and finds routes through it in the built program."""
import pathlib
import re
import sys
import time

sys.dont_write_bytecode = True
from evening import play, sheet, write_arena

booths = 60
write_arena(booths)
plan = pathlib.Path("arena.plan")
lines = [line for line in plan.read_text().splitlines() if not line.startswith("walk ")]
top = lines.index("map")
for row in range(1, 101):
    squares = lines[top + row]
    lines[top + row] = squares[:194] + ("E" if row == 70 else "#") + squares[195:]
plan.write_text("\n".join(lines + ["box Spare at 198,90"]))

started = time.monotonic()
play(plan, "m")
seconds = time.monotonic() - started
print(f"m took {seconds:.1f} s in the split arena")
assert seconds < 10

after = sheet(plan)
assert after.count("goes through the doorway at 195,70 between her stops") == booths
assert "No finished walk uses box Spare." in after

# Booths 0 to 9 keep their names, and the other 50 each need a letter.
letters = re.findall(r"booth \d\d \((.) on the map\)", after)
assert len(set(letters)) == booths - 10 and "D" not in letters and "?" not in letters
