#!/usr/bin/env python3
"""Types into the built program, $PROGRAM, on a pseudo-terminal.

It mends every problem in the example hall, works and finds routes in a hall the size of an arena,
and closes the terminal on work that can't be saved.
"""
import fcntl
import os
import pathlib
import pty
import select
import shutil
import signal
import struct
import subprocess
import termios
import threading
import time

PROGRAM = os.environ["PROGRAM"]
ARROWS = {"^": "\x1b[A", "v": "\x1b[B", ">": "\x1b[C", "<": "\x1b[D"}
SCHOOL = pathlib.Path(__file__).parent.parent / "examples/school.plan"


def play(plan, keys):
    """Types the keys, with ^ > v < for the arrows, and quits. Returns all that was shown."""
    keyboard, terminal = pty.openpty()
    fcntl.ioctl(terminal, termios.TIOCSWINSZ, struct.pack("4H", 24, 80, 0, 0))
    program = subprocess.Popen([PROGRAM, plan], stdin=terminal, stdout=terminal)
    os.close(terminal)

    def read():
        assert select.select([keyboard], [], [], 60)[0], "it stopped drawing"
        try:
            return os.read(keyboard, 65536)
        except OSError:
            return b""  # On Linux, this is how a read says that the program has closed the terminal.

    try:
        shown = b""
        while b"quit" not in shown:
            output = read()
            assert output, shown
            shown += output
        os.write(keyboard, "".join(ARROWS.get(key, key) for key in keys + "q").encode())
        while output := read():
            shown += output
        assert program.wait(60) == 0
    finally:
        program.kill()
        os.close(keyboard)
    return shown.decode()


def sheet(plan):
    return subprocess.run([PROGRAM, plan, "--sheet"], check=True, capture_output=True).stdout.decode()


def mend_the_school():
    shutil.copy(SCHOOL, "school.plan")
    assert "4 problems remain" in sheet("school.plan")

    to_desk = "^<<<^^^^ "
    around_the_desk = "^^^^" + "<" * 17 + "vvvvv<"
    keys = "fv>>>>>"  # Move Tom, who is nearest, past the screen.
    keys += "\t" * 6 + "rr"  # Turn booth 2 to the wall.
    keys += "w" + "." * 37 + around_the_desk  # Take Ada out another way.
    keys += "n" + to_desk + ">>^^^^^>>> " + ">" + "v" * 3 + ">" * 9 + "vvv " + around_the_desk
    assert "SETUP SHEET" in play("school.plan", keys)
    assert "No problems remain" in sheet("school.plan"), sheet("school.plan")


def write_arena(booths):
    columns, rows = 200, 100
    grid = [["#" if x in (0, columns - 1) or y in (0, rows - 1) else "." for x in range(columns)]
            for y in range(rows)]
    for y in range(60, 98, 4):
        grid[y][10:60] = "w" * 50
    grid[49][0], grid[49][-1] = "E", "X"
    lines = ["title Arena", "map", *map("".join, grid), "end", "stops desk booth box"]
    lines += ["desk Register at 2,49 facing south length 3", "box Main at 199,49"]
    lines += [f"staff S{i} at {100 + 4 * i},80" for i in range(20)]
    for i in range(booths):
        column = 10 + 3 * i
        lines.append(f"booth {i} at {column},10 facing south")  # These face the whole hall.
        moves = ">*" + ">" * (column - 2) + "^" * 39 + "*" + "v" * 39 + ">" * (199 - column) + "*>"
        lines.append(f"walk W{i} from 1,50 {moves}")
    pathlib.Path("arena.plan").write_text("\n".join(lines))


def work_in_an_arena():
    booths = 60
    write_arena(booths)
    started = time.monotonic()
    play("arena.plan", "n>>>>" + "fv")
    print(f"7 keys in the arena took {time.monotonic() - started:.1f} s")
    walks = sheet("arena.plan").split("WALKS")[1]
    assert walks.count("is blocked by desk Register") == booths + 1


def find_routes_in_the_arena(has_screens):
    """With a screen in front of the booths, most sight lines have to be traced to each of them."""
    booths = 60
    write_arena(booths)
    plan = pathlib.Path("arena.plan")
    lines = [line for line in plan.read_text().splitlines() if not line.startswith("walk ")]
    if has_screens:
        lines.append("screen Long at 9,12 facing south length 180")
    plan.write_text("\n".join(lines))

    started = time.monotonic()
    shown = play(plan, "m")
    seconds = time.monotonic() - started
    print(f"m took {seconds:.1f} s in the arena")
    assert seconds < 10
    assert shown.count("makes every stop in order") == booths and "No finished walk uses" not in sheet(plan)

    play(plan, "f^m")  # The desk is nudged away from every walk.
    assert "desk Register at 2,48" in plan.read_text()
    assert sheet(plan).count("makes every stop in order") == booths


def saves_while_typing(plan, keys):
    """Types the keys all at once, as holding one down does. Returns how many saves were seen."""
    path = pathlib.Path(plan)
    versions = [path.read_text()]
    is_over = threading.Event()

    def watch():
        while not is_over.wait(0.02):
            if (text := path.read_text()) != versions[-1]:
                versions.append(text)

    watcher = threading.Thread(target=watch)
    watcher.start()
    try:
        play(plan, keys)
    finally:
        is_over.set()
        watcher.join()
    return len(versions) - 1


def type_ahead_in_the_arena():
    for keys in ["l" + "> " * 8, "f" + "^" * 8, "n" + ">" * 8]:
        write_arena(60)
        assert saves_while_typing("arena.plan", keys) > 1, f"no save until the end of {keys}"


def wait_until(is_done):
    deadline = time.monotonic() + 60
    while not is_done():
        assert time.monotonic() < deadline, "it never happened"
        time.sleep(0.01)


def close_the_terminal_after(spoil):
    """Nudges Tom before and after `spoil` has got at the plan, which isn't in the working folder."""
    plan = pathlib.Path(spoil.__name__, "hall.plan").absolute()
    plan.parent.mkdir()
    shutil.copy(SCHOOL, plan)
    pid, keyboard = pty.fork()
    if pid == 0:
        fcntl.ioctl(0, termios.TIOCSWINSZ, struct.pack("4H", 24, 80, 0, 0))
        os.execv(PROGRAM, [PROGRAM, plan])

    def read_until(text):
        shown = b""
        while text.encode() not in shown:
            assert select.select([keyboard], [], [], 60)[0], f"it never showed {text}"
            shown += os.read(keyboard, 65536)

    try:
        read_until("quit")
        os.write(keyboard, b"f" + ARROWS["^"].encode())
        wait_until(lambda: "Tom at 14,9" in plan.read_text())
        spoil(plan)
        theirs = plan.lstat()
        read_until("hall.plan.rescue")
        os.write(keyboard, ARROWS["^"].encode() + b"p")
        read_until("SHEET")
        os.close(keyboard)
        wait_until(lambda: os.waitpid(pid, os.WNOHANG)[0] == pid)
    except BaseException:
        os.kill(pid, signal.SIGKILL)
        raise
    assert "Tom at 14,8" in sheet(f"{plan}.rescue")
    assert (plan.lstat().st_ino, plan.lstat().st_mtime_ns) == (theirs.st_ino, theirs.st_mtime_ns)
    assert sorted(os.listdir(plan.parent)) == ["hall.plan", "hall.plan.rescue"]


def add_a_note(plan):
    plan.write_text(SCHOOL.read_text() + "note Bring tape.\n")


def replace_with_a_pipe(plan):
    os.mkfifo("pipe")
    os.replace("pipe", plan)


def replace_with_a_device(plan):
    os.symlink("/dev/null", "link")
    os.replace("link", plan)


if __name__ == "__main__":
    mend_the_school()
    work_in_an_arena()
    for has_screens in [False, True]:
        find_routes_in_the_arena(has_screens)
    type_ahead_in_the_arena()
    for spoil in [add_a_note, replace_with_a_pipe, replace_with_a_device]:
        close_the_terminal_after(spoil)
