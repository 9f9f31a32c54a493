#!/usr/bin/env python3
"""Types into the built program, $PROGRAM, on a pseudo-terminal.

It mends every problem in the example hall, works and finds routes in a hall the size of an arena,
and closes the terminal on work that can't be saved.
"""
import os
import pathlib
import pty
import select
import shutil
import signal
import sys
import threading
import time

sys.dont_write_bytecode = True
from arena import BOOTHS, write_arena
from driver import ARROWS, PROGRAM, play, set_size, sheet

SCHOOL = pathlib.Path(__file__).parent.parent / "examples/school.plan"


def mend_the_school():
    shutil.copy(SCHOOL, "school.plan")
    assert "4 problems remain" in sheet("school.plan")

    to_desk = "^<<<^^^^ "
    around_the_desk = "^^^^" + "<" * 17 + "vvvvv<"
    keys = "fv>>>>>"  # Move Tom, who is nearest, past the screen.
    keys += "\t" * 6 + "rr"  # Turn booth 2 to the wall.
    keys += "w" + "." * 37 + around_the_desk  # Take Ada out another way.
    keys += "n" + to_desk + ">>^^^^^>>> " + ">" + "v" * 3 + ">" * 9 + "vvv " + around_the_desk
    assert "SETUP SHEET" in play("school.plan", keys)
    assert "No problems remain" in sheet("school.plan"), sheet("school.plan")


def work_in_an_arena():
    plan = write_arena()
    started = time.monotonic()
    play(plan, "n>>>>" + "fv")
    print(f"7 keys in the arena took {time.monotonic() - started:.1f} s")
    walks = sheet(plan).split("WALKS")[1]
    assert walks.count("is blocked by desk Register") == BOOTHS + 1


def find_routes_in_the_arena(has_screens):
    """With a screen in front of the booths, most sight lines have to be traced to each of them."""
    screens = ["screen Long at 9,12 facing south length 180"] if has_screens else []
    plan = write_arena(has_walks=False, more_furniture=screens)
    started = time.monotonic()
    shown = play(plan, "m")
    seconds = time.monotonic() - started
    print(f"m took {seconds:.1f} s in the arena")
    assert seconds < 10
    assert shown.count("makes every stop in order") == BOOTHS and "No finished walk uses" not in sheet(plan)

    play(plan, "f^m")  # The desk is nudged away from every walk.
    assert "desk Register at 2,48" in plan.read_text()
    assert sheet(plan).count("makes every stop in order") == BOOTHS


def saves_while_typing(plan, keys):
    """Types the keys all at once, as holding one down does. Returns how many saves were seen."""
    versions = [plan.read_text()]
    is_over = threading.Event()

    def watch():
        while not is_over.wait(0.02):
            if (text := plan.read_text()) != versions[-1]:
                versions.append(text)

    watcher = threading.Thread(target=watch)
    watcher.start()
    try:
        play(plan, keys)
    finally:
        is_over.set()
        watcher.join()
    return len(versions) - 1


def type_ahead_in_the_arena():
    for keys in ["l" + "> " * 8, "f" + "^" * 8, "n" + ">" * 8]:
        assert saves_while_typing(write_arena(), keys) > 1, f"no save until the end of {keys}"


def wait_until(is_done):
    deadline = time.monotonic() + 60
    while not is_done():
        assert time.monotonic() < deadline, "it never happened"
        time.sleep(0.01)


def close_the_terminal_after(spoil):
    """Nudges Tom before and after `spoil` has got at the plan, which isn't in the working folder."""
    plan = pathlib.Path(spoil.__name__, "hall.plan").absolute()
    plan.parent.mkdir()
    shutil.copy(SCHOOL, plan)
    pid, keyboard = pty.fork()
    if pid == 0:
        set_size(0)
        os.execv(PROGRAM, [PROGRAM, plan])

    def read_until(text):
        shown = b""
        while text.encode() not in shown:
            assert select.select([keyboard], [], [], 60)[0], f"it never showed {text}"
            shown += os.read(keyboard, 65536)

    try:
        read_until("quit")
        os.write(keyboard, b"f" + ARROWS["^"].encode())
        wait_until(lambda: "Tom at 14,9" in plan.read_text())
        spoil(plan)
        theirs = plan.lstat()
        read_until("hall.plan.rescue")
        os.write(keyboard, ARROWS["^"].encode() + b"p")
        read_until("SHEET")
        os.close(keyboard)
        wait_until(lambda: os.waitpid(pid, os.WNOHANG)[0] == pid)
    except BaseException:
        os.kill(pid, signal.SIGKILL)
        raise
    assert "Tom at 14,8" in sheet(f"{plan}.rescue")
    assert (plan.lstat().st_ino, plan.lstat().st_mtime_ns) == (theirs.st_ino, theirs.st_mtime_ns)
    assert sorted(os.listdir(plan.parent)) == ["hall.plan", "hall.plan.rescue"]


def add_a_note(plan):
    plan.write_text(SCHOOL.read_text() + "note Bring tape.\n")


def replace_with_a_pipe(plan):
    os.mkfifo("pipe")
    os.replace("pipe", plan)


def replace_with_a_device(plan):
    os.symlink("/dev/null", "link")
    os.replace("link", plan)


mend_the_school()
work_in_an_arena()
for has_screens in [False, True]:
    find_routes_in_the_arena(has_screens)
type_ahead_in_the_arena()
for spoil in [add_a_note, replace_with_a_pipe, replace_with_a_device]:
    close_the_terminal_after(spoil)
