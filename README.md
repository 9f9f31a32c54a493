# A Voter's Walk

Walk through a planned polling place as a voter, in a terminal. At each step the screen shows who could see her marking surface, and whether staff can see the ballot box. Nudge the furniture, and every saved walk is checked again. The result is a setup sheet with the remaining problems marked.

    stet build                                # writes tmp/main
    cp examples/school.plan tmp/hall.plan
    tmp/main tmp/hall.plan                    # prints the sheet when you quit
    tmp/main tmp/hall.plan --sheet            # only prints the sheet

The example hall has four problems to mend. Changes are saved in the plan as you make them. If that fails, or something else has changed the file, the screen says so, and your plan is printed when you quit.

| Key | Then |
|-|-|
| `w` walk | Arrows step, and Space makes her next stop. `,` and `.` replay her walk. Tab picks the next voter, `n` adds one and `x` deletes one. |
| `f` furniture | Arrows nudge, `r` turns, and Tab or Shift-Tab picks another piece. |
| `l` line | Arrows move the cursor. Space lays or lifts a waiting square, and `a` an aisle. |
| any time | `u` undoes, `p` shows the sheet, `?` explains the map and `q` quits. |

## Writing a plan

    title Room 4
    note Notes are printed on the sheet.

    map
    #########
    #.......#
    #w......#
    #w......#
    #E#####X#
    end

    desk Register at 3,3 facing west length 1
    staff Jo at 4,4
    booth 1 at 6,3 facing north
    box Main at 7,4
    screen Spare at 5,3 facing east length 1

    stops Register booth box

    walk Ada from 2,5 ^^*^>>>>*>>vv*v

- The map has `#` wall, `.` floor, `E` entrance, `X` exit, `D` a door for both, `w` waiting and `:` aisle.
- A place is column,row, from 1,1 at the top left. Each name is one word.
- A voter stands on the side that a desk or a booth is `facing`, and on any side of a box. A desk or a screen that faces north or south runs east from its place, and otherwise runs south.
- `stops` lists them in order. Each is a piece's name, or `desk`, `booth` or `box` for any of that kind. Every walk also begins at an entrance and ends at an exit.
- The program writes the `walk` lines. In them, `*` is a stop.

## What counts as a clear view
Sight lines run between the centers of squares. Walls, screens and booths block them, and desks and boxes don't. A marking surface can be seen from less than 45 degrees either side of straight in front, even through a gap between two corners. Staff need more than that to watch a box: a corner blocks their view, and so does a waiting square. NOTES.md says which squares count as walking squares, and what a crossing is.

## What's proved
For the plan as it stands after any change:
- A booth is listed as overlooked exactly when a waiting, staff or walking square has a clear view of its surface. The square in front of it is left out of the walk of a voter who marks there. Deciding that she does is only tested.
- A box is listed as unwatched exactly when no member of staff has a clear view of it.
- A saved walk passes exactly when it starts at an entrance, keeps out of walls and furniture, makes each stop in order and ends at an exit. Which squares a stop can be made from is only tested.
- The crossings that are found are exactly the squares where a way out meets the line, and any of them is listed as a problem.
- No furniture is in a wall, in a doorway or on other furniture.

The rest is only tested: reading and saving plans, the keys, undo, the problems of an unused booth or a blocked line, and how the findings are put on the screen and the sheet. The geometry of a sight line is also compared with a plain model. test/evening.py mends the example hall in the built program, and works in one of 200 by 100 squares with 60 booths and 60 walks, where a change takes about a quarter of a second.

## The code
| In src/ | What it has |
|-|-|
| grid, hall, furniture, room, walk, plan | What a plan is made of |
| sight, watching, route, crossing | The rules |
| survey | A plan with every verdict on it |
| plan_file, storage | The plan's text, and its file |
| wording, picture, sheet | Words and maps, and the setup sheet |
| app, view, scene, panels, main | The interface |
