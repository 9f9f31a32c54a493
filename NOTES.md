# Notes

## Open questions about the spec
None.

## Rules that must always hold
1. A booth is called private only if no waiting, staff or walking square has a clear view of its marking surface.
2. A ballot box is called watched only if a member of staff has a clear view of it. While walking, the screen shows at every step whether her own box is.
3. A walk passes only if she comes in by an entrance, makes every stop in the listed order, leaves by an exit, and never goes through a wall or furniture.
4. No verdict is out of date: moving furniture rechecks every saved walk.
5. The setup sheet marks every problem that remains. Those include each square where the line crosses the way out, a walk through a doorway between stops, and an untried desk or box that voters may use. It never says "No problems remain" while there is one.
6. Furniture never ends up in a wall, in a doorway or on other furniture.
7. The evening's work isn't lost. If the plan's folder can be written to, closing the terminal doesn't lose it, whatever else has changed the plan's file. Keeping it never writes over anyone else's work, in any file.
8. After `m`, a walk fails only if no walk could pass, and a booth is unused only if no walk could use it. `m` never alters a finished walk, the furniture or the tape, and removes no voter.
9. Neither putting up a screen nor taking a piece away alters another piece, the tape or a walk. One `u` after either gives back exactly the plan that there was before it.
10. No booth is drawn as a desk, and with up to 50 booths no two have the same symbol on the map.

## Other rules
These are the ones that neither SPEC.md nor README.md gives.

### Problems
- Every square of a saved walk is a walking square, even if the walk is broken or unfinished, so blocking it can't make a booth look private. Only a square that's under a wall, a screen or a booth stops counting.
- The square where a voter stands to mark counts against other booths, and the rest of her walk counts against all of them. Anyone who comes onto that square and leaves it without marking counts against its booth, even if she marks there at another time.
- If a stop could be at two booths, nobody knows which she uses, so her square counts against both and she's taken to have used neither. A stop that could be at two desks or two boxes tries both.
- Nobody's body hides a marking surface. The screen says when the voter herself stands between the staff and a box, but that passes, so it isn't on the sheet.
- The line is the waiting squares, and each walk's way in as far as its first stop, since a queue backs up along that. A way out runs from a walk's last stop to the door. They cross on any square that's in both, so her way between two stops may cut through the line. A way in is part of the line only for crossings: it doesn't hide a box.
- A walk through a doorway between stops still counts as finished, and its problem names her and the first such square. A first stop may be made from a doorway, but the step onto one for any later stop counts.
- A hand-written walk that leaves the map is blocked at its edge, and crosses nothing beyond it.
- If no walk could use a booth, its problem gives the first of these that's true: no stop is for it; it shares its square with another booth; nobody can reach its front; another stop can't be reached from there; no exit can. The first such booth or stop is named. Sharing a square isn't a cause if a stop names the booth.

### The screen and the sheet
- The sheet marks a piece's problem at its top or left end, and a failed walk where it breaks or is left unfinished.
- The screen and the sheet both show the bare floor that any walk covers. In the sheet's list of a route, two stops on one square are `2,5**`.
- Booths that can't be drawn by their names take letters in the plan's order. Each gets the first that no booth has, from a to z and then A to Z without D, and after those it's `?`. Letters aren't saved, so taking a booth away can change another's.
- The screen and the sheet use the same symbols, though on the sheet a problem's `!` covers its booth's. The line that says which piece is being moved gives any symbol that isn't the name.
- Her booth, or her box, is the one where she's stopping or will stop next, and after that the last. A stop that could be at two boxes is at the one that's first in the plan.
- While walking, her own box comes first beside the map, then her booth, then the other boxes. If her walk uses no box yet, or while furniture or the line is moved, the nearest comes first.
- The rest of that panel gives way before the first verdict loses a word. If the staff who can see a box are too many to name in the whole panel, they're counted, as in "40 staff can see box Main".

### Keys
- If the selected voter is still in the doorway, `n` moves her to the next entrance in place of adding another.
- The reminder of a replaced walk begins when a step turns a finished walk into an unfinished one, even by going on from her exit. A walk that furniture had already broken gets none. It's shown whenever she's the one being walked and there's no other notice, until her walk is finished again, by any means, or the program ends. It comes back when `u` makes her replaced walk unfinished again.
- Furniture may be moved or put up on tape or on a walk, which is then a problem.
- A new screen's name is the first of Screen1, Screen2 and so on that no piece of any kind has.
- After `x` takes a piece away, the next in the plan is selected, or the first if it was the last.
- A notice names the screen that was put up or the piece that went, or says why that was refused.
- Undo goes back as far as when the program was started.

### Saving
- Saving rewrites the plan's file in a standard order and spacing. A plan that isn't changed isn't rewritten.
- A save that fails is tried again until it works. The screen warns as soon as the plan's file is changed by something else or removed, even with nothing new to save. The next change makes a removed file again.
- A change that was undone still counts as a change, so that run gets a rescue copy. A nudge, an `s` or an `x` that was refused doesn't count, and nor does an `m` that alters nothing.
- A rescue copy that's changed, removed or can no longer be replaced is made again under the first free name, even with nothing new to save. A file that the run didn't write is never taken as its copy, even if it has the same plan.
- Once the plan is back in its own file, the rescue copy is left as it was, and may be out of date.

### Finding routes
- `m` mends walks in the plan's order. It then adds voters in the order of their booths, named as by `n`, and each marks at the first stop that allows her booth. A walk counts as finished as soon as it's mended or added.
- She keeps her entrance if a walk from it could pass, or else takes the first that will do, by row and then column. If none will, her walk is left alone.
- Her stops are matched to the listed ones in order. One stays if she can still reach its square and make it there, even on a square that two booths share. A stop too many is dropped, with the stretches on both sides of it.
- Any other stop goes to the nearest piece that she can reach and use for it. That's measured from her old stop, or from where she then stands if she never made it. Nearest counts columns plus rows, to the nearest square of a long desk, and a tie goes to the first in the plan.
- For such a stop, a booth that no finished walk uses comes first, even if her unfinished walk ends in front of another. A square that two booths share is taken only if she can reach no other booth.
- A stretch that's still clear, and whose ends stay, is kept step for step, even through a doorway. If it's unfinished, she goes on from its end, even if that's an exit.
- New stretches are found in walking order. Each ends at her stop if that stays, or else at any square for using the chosen piece, or at any exit. Her tape is the waiting squares on her way in, and the aisles after that. A stretch is chosen by these, in turn:
  1. Between two stops, the fewest steps onto doorways.
  2. The fewest steps off her tape that would overlook a booth or make a crossing.
  3. The fewest steps off her tape.
  4. The fewest steps.
  5. The fewest turns between those new steps.
  6. Up, right, down, left, at the first step that differs.
- If a stretch can't do without a doorway, a view into a booth or a crossing, she still goes, and it's listed.
- For that choice, crossings go by the waiting squares, the finished walks, and what's kept or found of hers. The square of her last stop is part of her way out. A step onto any square with a view into a booth overlooks it, even if it's overlooked already, or she'll mark there at a later stop.
- A notice counts the walks that were mended, added and left failing. If the selected voter's walk was mended, she's shown at its start.
