# Notes

## Open questions about the spec
1. If a replaced walk is finished again, and `u` then takes that back, should the screen again say that her finished walk was replaced? The ticket has that last until her walk is finished again, and doesn't mention undoing. For now it's said again, since her walk is unfinished once more and quitting would lose the old one.

## Rules that must always hold
1. A booth is called private only if no waiting, staff or walking square has a clear view of its marking surface.
2. A ballot box is called watched only if a member of staff has a clear view of it.
3. A walk passes only if she comes in by an entrance, makes every stop in the listed order, leaves by an exit, and never goes through a wall or furniture.
4. No verdict is out of date: moving furniture rechecks every saved walk.
5. The setup sheet marks every problem that remains, including each square where the line crosses the way out.
6. Furniture never ends up in a wall, in a doorway or on other furniture.
7. The evening's work isn't lost. If the plan's folder can be written to, closing the terminal doesn't lose it, whatever else has changed the plan's file.
8. Keeping that work never writes over anyone else's, in the plan or in any other file.
9. While walking, the screen shows at every step whether staff can see her own box.
10. After `m`, a walk fails only if no walk could pass, and a booth is unused only if no walk could use it.
11. `m` never alters a finished walk, the furniture or the tape, and removes no voter.
12. Neither putting up a screen nor taking a piece away alters another piece, the tape or a walk.
13. One `u` after either of those changes gives back exactly the plan that there was before it.
14. The sheet never says "No problems remain" while a walk goes through a doorway between stops, or a desk or a box that voters may use is untried.
15. No booth is drawn as a desk, and with up to 50 booths no two have the same mark.

## Other rules
- Walking squares are doorways, marked aisles, and every square of every saved walk. Other floor counts as empty, so the sheet also complains of a booth that no finished walk uses.
- Once any walk is finished, a desk or a box that a listed stop allows is a problem if no finished walk makes a stop at it. A stop that could be at two desks or two boxes counts for both. `m` adds no voter for this.
- The square where a voter stands to mark doesn't count against that booth. It does count against other booths, and so does the rest of her walk against all of them. Anyone who comes onto that square and leaves it without marking counts too, even if she marks there at another time. If two booths open onto it and her stop could be at either, nobody knows which she uses, so it counts against both, and she's taken to have used neither.
- The line is the waiting squares, and each walk's way in as far as its first stop, since a queue backs up along that. The exit is each walk's way out, from its last stop to the door. They cross on any square that's in both. Her way between two stops may cut through the line, and that isn't a problem. A way in is part of the line only for crossings: it doesn't hide a box.
- A finished walk that steps onto a doorway of any kind, after her first stop and before her last, is a problem. It names her and the first such square, and is marked there. The walk still counts as finished. A first stop may be made from a doorway, but the step onto one for any later stop counts.
- Someone at exactly 45 degrees to a booth doesn't overlook it, even at the voter's shoulder.
- Nobody's body ever hides a marking surface, but a waiting square does hide a box from staff, which is the cautious side of each.
- A walk that's broken or unfinished still counts as walking squares, so blocking it can't make a booth look private. Only a square that's under a wall, a screen or a booth stops counting.
- Furniture may be moved across the line or an aisle, but it's a problem if it stays there.
- The sheet marks a piece's problem at its top or left end, and a failed walk where it breaks or is left unfinished. A hand-written walk that leaves the map is blocked at its edge, and crosses nothing beyond it.
- A booth whose name is one digit or one English letter, other than D, keeps that as its mark. Each other booth, in the plan's order, gets the first mark that no booth has, from a to z and then A to Z without D. After those it's `?`. Marks aren't saved, so taking a booth away can change another's.
- The screen and the sheet use the same marks, though on the sheet a problem's `!` covers its booth's mark. The sheet's furniture list, and the line that says which piece is being moved, give any mark that isn't the name.
- If the selected voter is still in the doorway, `n` moves her to the next entrance in place of adding another.
- Stepping the way that a saved walk already goes leaves it alone. Any other step replaces the rest of it.
- If a step turns a finished walk into an unfinished one, even by going on from her exit, the screen says that her finished walk was replaced, and that repeating `u` brings it back. It says so whenever she's the one being walked and there's no other notice, until her walk is finished again, by any means, or the program ends. A walk that furniture had already broken doesn't count as finished.
- If a voter marks at several booths, the screen calls hers the one where she's marking or will mark next, and after that the last.
- While walking, her own box comes first beside the map, then her booth, then the other boxes. It's chosen as her booth is, except that a stop that could be at two boxes is at the one that's first in the plan. If her walk uses no box yet, or while furniture or the line is moved, the nearest comes first.
- The rest of that panel gives way before the first verdict loses a word. If the staff who can see a box are too many to name in the whole panel, they're counted, as in "40 staff can see box Main".
- The screen says when the voter herself stands between the staff and a box. That passes, so it isn't on the sheet.
- Saving rewrites the plan's file in a standard order and spacing. A plan that isn't changed isn't rewritten.
- A save that fails is tried again until it works. The screen warns as soon as the plan's file is changed by something else or removed, even with nothing new to save. The next change makes a removed file again.
- A change that was undone still counts as a change, so that run gets a rescue copy. A nudge, an `s` or an `x` that was refused doesn't count.
- A rescue copy that's changed, removed or can no longer be replaced is made again under the first free name, even with nothing new to save. A file that the run didn't write is never taken as its copy, even if it has the same plan.
- Once the plan is back in its own file, the rescue copy is left as it was, and may be out of date.
- Undo goes back as far as when the program was started.

### Screens, and taking a piece away
- `s`, while moving the line's cursor, puts up a screen there. It's one square long, faces south and comes last in the plan. Its name is the first of Screen1, Screen2 and so on that no piece of any kind has, and a notice gives it. The mode and the cursor stay.
- As with a nudge, it's refused in a wall, in a doorway or on furniture. It may stand on tape or on a walk, which is then a problem.
- `x`, while moving furniture, takes away the selected piece. The next in the plan is then selected, or the first if it was the last. A notice names what went. A walk that used it stays as it was keyed.
- `x` refuses the only piece for a listed stop, since the plan couldn't be opened without it, and a notice says why.
- Each is one change. Undoing an `x` puts the piece back at its old place in the plan's order, and selects it.

### Finding routes
- `m` mends each walk that doesn't pass, in the plan's order. Nudging alone only rechecks. A stretch is her way from her entrance or a stop to the next stop or the exit.
- She keeps her entrance if a walk from it could pass, or else takes the first that will do, by row and then column. If none will, her walk is left alone.
- Her stops are matched to the listed ones in order. One stays if she can still reach its square and make it there, even on a square that two booths share. A stop too many is dropped, with the stretches on both sides of it.
- Any other stop moves to the piece nearest its square that she can reach and use for it, except that a booth which no finished walk uses comes first. Nearest counts columns plus rows, to the nearest square of a long desk, and a tie goes to the first in the plan.
- A stop that she never made is measured from where she then stands. A booth that no finished walk uses comes first for it too, even if her unfinished walk ends in front of another.
- A stop that moves, or that she never made, is put on a square that two booths share only if she can reach no other booth for it.
- A stretch that's still clear, and whose ends stay, is kept step for step, even through a doorway. If it's unfinished, she goes on from its end, even if that's an exit.
- Then each booth that no finished walk uses gets a new voter, in the plan's order and named as by `n`, if any walk could use it. She marks there at the first stop that allows it. A walk counts as finished as soon as it's mended or added.
- New stretches are found one at a time, in walking order. Each ends at her stop if that stays, or else at any square for using the chosen piece, or at any exit. Her tape is the waiting squares on her way in, and the aisles after that. A stretch is chosen by these, in turn:
  1. Between two stops, the fewest steps onto doorways. If there's no other way to the chosen piece she still goes, and it's listed.
  2. The fewest steps off her tape that would overlook a booth or make a crossing. If this stretch can't do without one she still goes, and it's listed.
  3. The fewest steps off her tape.
  4. The fewest steps.
  5. The fewest turns between those new steps.
  6. Up, right, down, left, at the first step that differs.
- For that choice, crossings go by the waiting squares, the finished walks, and what's kept or found of hers. The square of her last stop is part of her way out. A step onto any square with a view into a booth overlooks it, even if it's overlooked already, or she'll mark there at a later stop.
- A notice counts the walks that were mended, added and left failing. One `u` takes back the whole of one `m`, and an `m` that alters nothing isn't a change. If the selected voter's walk was mended, she's shown at its start.
- Under each finished walk, the sheet lists her entrance, turns, stops and exit, with a `*` for each stop, so two stops on one square are `2,5**`. Its map marks the bare floor that any walk covers, as the screen does.
- If no walk could use a booth, its problem gives the first of these that's true: no stop is for it; it shares its square with another booth; nobody can reach its front; another stop can't be reached from there; no exit can. The first such booth or stop is named. Sharing a square isn't a cause if a stop names the booth.
