#!/usr/bin/env python3
"""Splits the arena by a wall with one doorway, and finds routes through it in the built program."""
import re
import sys
import time

sys.dont_write_bytecode = True
from arena import BOOTHS, write_arena
from driver import play, sheet

plan = write_arena(has_walks=False, is_split=True, more_furniture=["box Spare at 198,90"])
started = time.monotonic()
play(plan, "m")
seconds = time.monotonic() - started
print(f"m took {seconds:.1f} s in the split arena")
assert seconds < 10

after = sheet(plan)
assert after.count("goes through the doorway at 195,70 between her stops") == BOOTHS
assert "No finished walk uses box Spare." in after

# Booths 0 to 9 keep their names, and the other 50 each need a letter.
letters = re.findall(r"booth \d\d \((.) on the map\)", after)
assert len(set(letters)) == BOOTHS - 10 and "D" not in letters and "?" not in letters
