# A Voter's Walk

Walk through a planned polling place as a voter, in a terminal. At each step the screen shows who could see her marking surface, and whether staff can see her ballot box. Nudge the furniture, and every saved walk is checked again. The result is a setup sheet with the remaining problems marked.

    stet build                                # writes tmp/main
    cp examples/school.plan tmp/hall.plan
    tmp/main tmp/hall.plan                    # prints the sheet when you quit
    tmp/main tmp/hall.plan --sheet            # only prints the sheet

The example hall has four problems to mend. Changes are saved in the plan as you make them. If that fails, or something else has changed the file, the screen says so, and your plan is printed when you quit.

Once you've made a change, a plan that isn't safely in its own file is also kept beside it, as hall.plan.rescue, even if the terminal is closed. If that name is taken, or something else changes the copy, it's the first free one of hall.plan.rescue2, hall.plan.rescue3 and so on. The warning and the last message name the copy, or say that it can't be written. It's an ordinary plan, which you can open, or rename to hall.plan. The program never removes one.

| Key | Then |
|-|-|
| `w` walk | Arrows step, and Space makes her next stop. `,` and `.` replay her walk. Tab picks the next voter, `n` adds one and `x` deletes one. |
| `f` furniture | Arrows nudge, `r` turns, `x` takes the piece away, and Tab or Shift-Tab picks another piece. |
| `l` line | Arrows move the cursor. Space lays or lifts a waiting square, and `a` an aisle. `s` puts up a screen. |
| any time | `m` finds routes, `u` undoes, `p` shows the sheet, `?` explains the map and `q` quits. |

A step that leaves her saved walk replaces the rest of it. If that walk was finished, the screen says so until it's finished again, and repeating `u` brings the old one back.

A new screen is one square long, and is named Screen1, Screen2 and so on. Any piece can be taken away, except the only one for a listed stop, since the plan couldn't be opened without it. Walks stay as they were keyed until you mend them, and `u` brings the piece back.

## Finding routes
After a nudge has broken some walks, press `m`. It mends each walk that doesn't pass, keeping what's still good of it, and adds a voter for each booth that no finished walk uses. One `u` takes it all back.

A stretch is a voter's way to her next stop, or to the exit. In a new one, she keeps out of doorways between her stops if there's any other way. After that, she keeps to the line and the aisles, and out of the booths' views and other voters' way where she can. `m` chooses one stretch at a time, so walking her by hand may still cure a problem that's listed. NOTES.md says just how a route is chosen.

A booth may be private only because of a route, so tape the routes. The sheet marks the walked squares, and lists each finished walk's entrance, turns, stops and exit, as in `2,7 2,5* 3,5 3,2 5,2* 6,2 6,5 10,5* 10,7`. If no walk could use a booth, its problem says why. `m` adds no voter for a second desk or box, so if one is listed as unused, walk someone as far as her stop there and press `m` again.

## Writing a plan

    title Room 4
    note Notes are printed on the sheet.

    map
    #########
    #.......#
    #w......#
    #w......#
    #E#####X#
    end

    desk Register at 3,3 facing west length 1
    staff Jo at 4,4
    booth 1 at 6,3 facing north
    box Main at 7,4
    screen Spare at 5,3 facing east length 1

    stops Register booth box

    walk Ada from 2,5 ^^*^>>>>*>>vv*v

- The map has `#` wall, `.` floor, `E` entrance, `X` exit, `D` a door for both, `w` waiting and `:` aisle.
- Draw a doorway between two rooms as floor. `E`, `X` and `D` lead out of the polling place, so a finished walk that steps onto one between her first stop and her last is a problem.
- A place is column,row, from 1,1 at the top left. Each name is one word.
- A booth is drawn by its name if that's one digit or one English letter, other than D. Any other gets a spare letter, which the sheet's furniture list gives, as in "booth 10 (a on the map)".
- A voter stands on the side that a desk or a booth is `facing`, and on any side of a box. A desk or a screen that faces north or south runs east from its place, and otherwise runs south.
- `stops` lists them in order. Each is a piece's name, or `desk`, `booth` or `box` for any of that kind. Every walk also begins at an entrance and ends at an exit.
- The program writes the `walk` lines. In them, `*` is a stop.

## What counts as a clear view
Sight lines run between the centers of squares. Walls, screens and booths block them, and desks and boxes don't. A marking surface can be seen from less than 45 degrees either side of straight in front, even through a gap between two corners. Someone at exactly 45 degrees doesn't overlook the booth, even at the voter's shoulder. Staff need more than that to watch a box: a corner blocks their view, and so does a waiting square. NOTES.md says which squares count as walking squares, and what a crossing is.

## What's proved
For the plan as it stands after any change:
- A booth is listed as overlooked exactly when a waiting, staff or walking square has a clear view of its surface. Walking squares are doorways, aisles and saved walks, so other floor counts as empty. A voter on the square in front of a booth doesn't count against it, so long as she only ever comes there to mark.
- A booth's onlookers are exactly those who have such a view. Each has the right role and name, and is placed at the nearest square that they can see it from.
- A box is listed as unwatched exactly when no member of staff has a clear view of it, and the staff who are found for it are exactly those who have one.
- A saved walk passes exactly when it starts at an entrance, keeps out of walls and furniture, makes each stop in order and ends at an exit. A stop is made from the front of a desk or a booth, or from any side of a box. A broken walk is blamed on its first wrong step, for a true reason.
- The crossings that are found are exactly the squares of the map where a way out meets the line.
- Each other problem is listed exactly when it's there too: a crossing, a failed walk, a finished walk that steps onto a doorway between her stops, no walk at all, a booth that no finished walk uses, and any part of a piece on the line or an aisle. Once any walk is finished, so is a desk or a box that a stop allows and no finished walk stops at.
- No problems remain only if no walk steps onto a doorway between her stops, and some finished walk stops at each desk, booth and box that voters may use.
- Each problem but "no walk at all" has a place on the map: every square of a crossing, a square of the piece at fault, the first such doorway, or a square of the failed walk.
- No furniture is in a wall, in a doorway or on other furniture, and a move is refused only if it would be. Tape is refused only on a wall or a door, so it can go under furniture.
- A move alters just one piece, and tape just one square. Neither alters a walk. That it's the selected piece or square, and that the piece goes the way you asked, are only tested.
- When an unused booth's problem gives a cause, no walk at all could use that booth. That it's the right cause, and that every such booth gets one, are only tested.
- No booth's mark is D, and with up to 50 booths, no two with different names have the same mark. Which letter each gets, and that the screen and the sheet draw it, are only tested.

For `m`:
- It never alters a finished walk, the furniture or the tape, and every voter keeps her name and her place in the list.
- It leaves a walk failing only if no walk at all could pass, and a booth unused only if no walk at all could use it. What's proved is that it never gives up too soon. That a walk which it finds does pass, and that a new voter uses her booth, are checked on every call, and a miss would be a panic.
- It can find exactly the squares that have a clear view into some booth. That its routes go by those squares, and keep off them where they can, is only tested.

For `s` and `x`:
- Neither alters another piece, the order of the others, the tape or a walk.
- `s` puts up a screen at the cursor exactly when there's room. It's one square long, faces south, comes last and has a name that no other piece has. That it's the first free name is only tested.
- `x` takes away the selected piece unless it's the only one for a stop, and it never leaves a stop without one. That the saved plan can then be opened, and which piece is selected next, are only tested.
- One `u` straight after either change gives back exactly the plan that there was, with the same piece selected. That a piece which comes back still fits is checked on every call, and a miss would be a panic.

These proofs don't cover reading the plan or showing the findings. They also take on trust the program's way of looking up what's on the floor at a square, which is only tested. None of them rules out a panic, where the program meets a fault of its own and gives no answer. That only a desk or a screen is longer than one square is checked at run time.

A save writes only the file that it's given, and a rescue only that file's rescue copies. Nothing else writes a file, and nothing removes one. That much is checked by the compiler or proved. It's only tested that the file they're given is the plan's, that a copy's name is spelled as above, and that they leave other people's text alone. The limits in package.stet let only src/storage.stet use files, but allow it any file, since they can't name just those beside the plan.

These are only tested:
- The words, colors and marks that put the findings on the screen and the sheet, including that each problem is counted once, which booth and which box are shown as hers, and that the voter hides a box or sees into a booth from where she now stands.
- Which route `m` chooses and what it keeps of the old one, which are compared with a plain model in small halls. So are the counts in its notice. The routes and walked squares on the sheet are only tested too.
- Which key does what in each mode, any other undo, the reminder that a finished walk was replaced, and reading and writing a plan's text.
- Saving and the rescue copy, which are tried with a power cut or a disk failure at each point, a lost terminal, an edit by someone else and two copies at once. A kill or a power cut can lose changes since the last save, which comes every quarter of a second, or after a change that takes longer. Keys that are still waiting to be handled then are lost too. An editor's save can be lost if it lands in the instant before this program's does, in the plan or in a rescue copy.

The geometry of a sight line is also compared with a plain model. test/evening.py mends the example hall in the built program, and works in one of 200 by 100 squares with 60 booths and 60 walks, where a change takes about a quarter of a second. There `m` has to find all 60 walks in 10 seconds, and takes under one. It also closes a real terminal on work that can't be saved. test/pieces.py puts up screens and takes pieces away in the large hall, and test/doorways.py splits it with a wall that has one doorway.

## The code
| In src/ | What it has |
|-|-|
| grid, hall, furniture, room, walk, plan | What a plan is made of |
| sight, watching, route, crossing | The rules |
| reach, layer | Where a voter can get to, and why no walk could use a booth |
| mending, legs, router, search | What `m` does: which walks it takes, what it keeps of each, and how it finds the rest |
| survey | A plan with every verdict on it |
| plan_file, storage | The plan's text, its file and its rescue copies |
| wording, marks, picture, sheet | Words, the booths' marks and maps, and the setup sheet |
| app, view, scene, panels, main | The interface |
