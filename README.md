# A Voter's Walk

This program is for volunteers who have one evening to set up a hall as a polling place. You open a plan of the hall in a terminal, and walk a voter through it. At each step the screen shows who could see her marking surface, and whether staff can see her ballot box. When you move the furniture, every saved walk is checked again. At the end you get a setup sheet, which says where everything goes and marks the problems that remain.

## Mending your first problem
Build the program, and open a copy of the example hall.

    stet build
    cp examples/school.plan tmp/hall.plan
    tmp/main tmp/hall.plan

The screen says that 4 problems remain, and lists them under the map. The second is "No staff can see box Main.", because a tall screen stands between the box and the staff. You can mend that by moving Tom past the screen.

1. Press `f` to move furniture, which includes the staff's chairs. The nearest piece is selected, so the screen says "Moving staff Tom at 14,10". That's column 14 and row 10.
2. Press Down once, and then Right five times. The screen now says "Tom can see box Main".
3. Press `q` to quit, which prints the setup sheet.

These are some of the sheet's lines:

    SETUP SHEET: Ashgrove School hall
    3 problems remain.

    PROBLEMS (marked ! above)
    1. Booth 2 is overlooked by the line at 7,11, a doorway at 7,12 and Ada's walk at 9,7.
    2. The line crosses the way out at (4,9).
    3. No finished walk uses booth 2.

    [ ] box Main at 19,9: watched by Tom
    [ ] staff Tom at 19,11

Your change was saved in tmp/hall.plan, so you can open it again and go on. To print the sheet without opening the hall, run `tmp/main tmp/hall.plan --sheet`.

## Setting up a hall
Write a plan of your own hall, as "Writing a plan" describes below. Then give each booth a voter, either by walking her to each stop and out, or by pressing `m` to have her route found. Move the furniture, the line and the walks until no problems remain.

The arrow keys move one of three things, and `w`, `f` and `l` choose which.

| Key | What the other keys then do |
|-|-|
| `w` walks a voter | Arrows step, and Space or Enter makes her next stop. `,` and `.` replay her walk. Tab picks the next voter, `n` adds one and `x` deletes one. |
| `f` moves furniture | Arrows nudge the piece, `r` turns it and `x` takes it away. Tab or Shift-Tab picks another piece. |
| `l` lays the line | Arrows move the cursor. Space or Enter lays or lifts a waiting square, and `a` does the same for an aisle. `s` puts up a screen. |
| Any of the three | `m` finds routes, `u` undoes, `p` shows the sheet, `?` explains the map and `q` quits. |

While the sheet or the help is open, `m` and `u` do nothing. The arrows scroll it, Esc goes back to the hall and `q` still quits.

A step that follows her saved walk leaves it alone, and any other step replaces the rest of it. If that walk was finished, the screen says so until it's finished again, and repeating `u` brings the old one back.

A new screen is one square long, and is named Screen1, Screen2 and so on. Any piece can be taken away, except the only one for a listed stop, since the plan couldn't be opened without it. `u` brings the piece back. Whatever you do to the furniture, walks stay as they were keyed until you mend them.

### Finding routes
When you press `m`, the program mends each walk that doesn't pass, and keeps what's still good of it. It also adds a voter for each booth that no finished walk uses. One `u` takes it all back.

A stretch is a voter's way to her next stop, or to the exit. For a new one, `m` first chooses the piece that she goes to, and then her way there. She keeps out of doorways between her stops only if there's another way to that piece, even if a farther piece could be reached indoors. After that, she keeps to the line and the aisles, and out of the booths' views and other voters' way where she can. `m` chooses one stretch at a time, so walking her by hand may still cure a problem that's listed. NOTES.md says just how a route is chosen.

If no walk could use a booth, its problem says why. `m` adds no voter for a second desk or box, so if one is listed as unused, walk someone as far as her stop there and press `m` again.

A booth may be private only because of a route, so tape the routes on the floor. The sheet shows the walked squares, and lists each finished walk's entrance, turns, stops and exit, as in `2,7 2,5* 3,5 3,2 5,2* 6,2 6,5 10,5* 10,7`.

### Saving, and the rescue copy
Changes are saved in the plan as you make them. If that fails, or something else has changed the file, the screen says so, and your plan is printed when you quit.

Once you've made a change, a plan that isn't safely in its own file is also kept beside it, as hall.plan.rescue, even if the terminal is closed. If that name is taken, or something else changes the copy, it's the first free one of hall.plan.rescue2, hall.plan.rescue3 and so on. The warning and the last message name the copy, or say that it can't be written. It's an ordinary plan, which you can open, or rename to hall.plan. The program never removes one.

## Writing a plan

    title Room 4
    note Notes are printed on the sheet.

    map
    #########
    #.......#
    #w......#
    #w......#
    #E#####X#
    end

    desk Register at 3,3 facing west length 1
    staff Jo at 4,4
    booth 1 at 6,3 facing north
    box Main at 7,4
    screen Spare at 5,3 facing east length 1

    stops Register booth box

    walk Ada from 2,5 ^^*^>>>>*>>vv*v

- The map has `#` wall, `.` floor, `E` entrance, `X` exit, `D` a door for both, `w` waiting and `:` aisle.
- Draw a doorway between two rooms as floor. `E`, `X` and `D` lead out of the polling place, so a finished walk that steps onto one between her first stop and her last is a problem.
- A place is column,row, from 1,1 at the top left. Each name is one word.
- A booth is drawn by its name if that's one digit or one English letter, other than D. Any other gets a spare letter, which the sheet's furniture list gives, as in "booth 10 (a on the map)".
- A voter stands on the side that a desk or a booth is `facing`, and on any side of a box. A desk or a screen that faces north or south runs east from its place, and otherwise runs south.
- `stops` lists them in order. Each is a piece's name, or `desk`, `booth` or `box` for any of that kind. Every walk also begins at an entrance and ends at an exit.
- The program writes the `walk` lines. In them, `*` is a stop.

## What counts as a problem
The screen and the sheet list these:
- A booth is overlooked, because a waiting, staff or walking square has a clear view of its marking surface. Walking squares are doorways, aisles and saved walks, so other floor counts as empty. A voter on the square in front of a booth doesn't count against it, so long as she only ever comes there to mark.
- A box is unwatched, because no member of staff has a clear view of it.
- A finished walk steps onto a doorway between her stops.
- A way out crosses the line.
- Nobody has walked through yet, or a saved walk fails.
- Some part of a piece stands on the line or an aisle.
- No finished walk uses a booth. Once any walk is finished, the same goes for each desk or box that a stop allows.

A clear view goes by sight lines, which run between the centers of squares. Walls, screens and booths block them, and desks and boxes don't. A marking surface can be seen from less than 45 degrees either side of straight in front, even through a gap between two corners. Someone at exactly 45 degrees doesn't overlook the booth, even at the voter's shoulder. Staff need more than that to watch a box: a corner blocks their view, and so does a waiting square. NOTES.md has the finer points, such as what a crossing is.

## What's proved, and what's only tested
What's proved holds for every plan, as it stands after any change. What's tested has been tried on examples and on random halls and keys. The proofs begin once the plan has been read, and end before the findings are shown. They take on trust the program's way of looking up what's on the floor at a square, which is only tested. None of them rules out a panic, where the program meets a fault of its own and gives no answer. Where a rule is said to be checked on every call, a miss would be such a panic.

**The verdicts are proved.** A booth's onlookers are exactly those who have a clear view of its surface. Each has the right role and name, and is placed at the nearest square that they can see it from. The staff who are found for a box are exactly those who have a clear view of it, and the crossings are exactly the squares of the map where a way out meets the line. A saved walk passes exactly when it starts at an entrance, keeps out of walls and furniture, makes each stop in order and ends at an exit. A stop is made from the front of a desk or a booth, or from any side of a box. A broken walk is blamed on its first wrong step, for a true reason.

**So is the list of problems.** Each of the problems above is listed exactly when it's there. The list is empty only if every walk passes and keeps out of doorways between her stops, and some finished walk stops at each desk, booth and box that voters may use. Each problem has a place on the map, unless it's that nobody has walked through. That place is every square of a crossing, a square of the piece at fault, the first doorway between her stops, or a square of the failed walk. When an unused booth's problem gives a cause, no walk at all could use that booth. That it's the right cause, and that every such booth gets one, are only tested.

**Changes to the room are proved to alter only what they name.** A move alters just one piece, and tape just one square. Putting up a screen or taking a piece away leaves the other pieces, their order and the tape as they were. None of these alters a walk. No furniture is ever in a wall, in a doorway or on other furniture, and a move or a new screen is refused only if it would be. Tape is refused only on a wall or a door, so it can go under furniture. That a move or tape goes to the selected piece or square, and that the piece goes the way you asked, are only tested. That only a desk or a screen is longer than one square is checked as the program runs.

It's also proved that a new screen stands at the cursor, is one square long, faces south, comes last in the plan and has a name that no other piece has. That it's the first free name is only tested. `x` is proved to take away the selected piece unless it's the only one for a stop, and never to leave a stop without one. That the saved plan can then be opened, and which piece is selected next, are only tested. One `u` straight after either change is proved to give back exactly the plan that there was, with the same piece selected, though that a piece which comes back still fits is checked on every call. Any other undo is only tested.

**Finding routes is proved never to give up too soon.** `m` leaves a walk failing only if no walk at all could pass, and a booth unused only if no walk at all could use it. It never alters a finished walk, the furniture or the tape, and every voter keeps her name and her place in the list. That a walk which it finds does pass, and that a new voter uses her booth, are checked on every call. It's proved to find exactly the squares that have a clear view into some booth, but that its routes go by those squares, and keep off them where they can, is only tested. So are which route it chooses, what it keeps of the old one and the counts in its notice, which are compared with a plain model in small halls.

**Showing the findings is only tested.** That covers the words, colors and marks on the screen and the sheet, and the sheet's routes and walked squares. It includes that each problem is counted once, which booth and which box are shown as hers, and that the voter hides a box or sees into a booth from where she now stands. Which key does what in each mode, and the reminder that a finished walk was replaced, are only tested too. The one proof here is that no booth's symbol is D, and that with up to 50 booths, no two with different names have the same symbol. Which letter each gets, and that the screen and the sheet draw it, are only tested.

**Most of saving is only tested.** It's proved, or checked by the compiler, that a save writes only the file that it's given, and a rescue only that file's rescue copies. Nothing else writes a file, and nothing removes one. The limits in package.stet let only src/storage.stet use files, but allow it any file, since they can't name just those beside the plan. It's only tested that the file they're given is the plan's, that a copy's name is spelled as above, that they leave other people's text alone, and that a plan's text is read and written correctly. The tests try a power cut or a disk failure at each point, a lost terminal, an edit by someone else and two copies of the program at once.

Some work can still be lost. A kill or a power cut can lose the changes since the last save, which comes every quarter of a second, or after a change that takes longer. Keys that are still waiting to be handled then are lost too. An editor's save can be lost if it lands in the instant before this program's does, in the plan or in a rescue copy.

**The built program is tested too,** on a real terminal. The scripts in test/ mend the example hall, and close the terminal on work that can't be saved. They also work in a hall of 200 by 100 squares with 60 booths and 60 walks, where a change takes about a quarter of a second. There they put up screens, take pieces away and split the hall with a wall that has one doorway, and `m` has to find all 60 walks in 10 seconds. In the open hall it takes under one.

## The code
Run `stet test` as you work. A change has to pass `stet prove --thorough` and `stet test --thorough --scripts`.

| In src/ | What it has |
|-|-|
| grid, hall, furniture, room, walk, plan | What a plan is made of |
| sight, watching | What can be seen from where, and who is placed to see each booth and box |
| route, stopping, crossing | Whether a walk passes, which piece she uses at each stop, and where a way out meets the line |
| reach, layer | Where a voter can get to, and why no walk could use a booth |
| mending, legs, router, search | What `m` does: which walks it takes, what it keeps of each, and how it finds the rest |
| survey | A plan with every verdict on it |
| plan_file, storage | The plan's text, its file and its rescue copies |
| wording, symbols, picture, sheet | Words, the booths' symbols, maps and the setup sheet |
| app, and its parts in app/ | The state of the interface, each key's action and undo |
| reminder, spotlight | The reminder of a replaced walk, and what the screen singles out |
| view, scene, panels, main | The keys and the layout, the live map, the words around it, and the program's start and end |

A subject's tests are in the .tests file beside it. Those in sight.tests also compare the geometry of a sight line with a plain model. These files stand alone:

| File | What it has |
|-|-|
| src/halls.tests, src/random_halls.tests | The plans that tests share, and halls drawn from a seed |
| src/driver.tests | Helpers that open a plan, type keys and read the screen |
| src/mending_model.tests | The plain model of `m` |
| src/saving.tests | Tests of saving, in whole runs on a simulated machine |
| test/driver.py, test/arena.py | The scripts' helpers, which run the built program and write the large hall |
