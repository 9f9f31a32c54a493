"""A hall of 200 by 100 squares, for the scripts in this folder."""
import pathlib

COLUMNS, ROWS = 200, 100
BOOTHS = 60


def write_arena(has_walks=True, is_split=False, more_furniture=()):
    """Writes the plan in the working folder, and returns its path.

    With walks, each booth has a finished one. If it's split, a wall runs between the booths and the
    box, with one doorway at 195,70.
    """
    grid = [["#" if x in (0, COLUMNS - 1) or y in (0, ROWS - 1) else "." for x in range(COLUMNS)]
            for y in range(ROWS)]
    for y in range(60, 98, 4):
        grid[y][10:60] = "w" * 50
    grid[49][0], grid[49][-1] = "E", "X"
    if is_split:
        for row in grid:
            row[194] = "#"
        grid[69][194] = "E"

    lines = ["title Arena", "map", *map("".join, grid), "end", "stops desk booth box"]
    lines += ["desk Register at 2,49 facing south length 3", "box Main at 199,49"]
    lines += [f"staff S{i} at {100 + 4 * i},80" for i in range(20)]
    for i in range(BOOTHS):
        column = 10 + 3 * i
        lines.append(f"booth {i} at {column},10 facing south")  # These face the whole hall.
        if has_walks:
            to_booth = ">" * (column - 2) + "^" * 39
            to_box = "v" * 39 + ">" * (199 - column)
            lines.append(f"walk W{i} from 1,50 >*{to_booth}*{to_box}*>")
    lines += more_furniture

    plan = pathlib.Path("arena.plan")
    plan.write_text("\n".join(lines))
    return plan
