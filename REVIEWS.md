# Reviews
Of the things to decide below, only 5 is still open. NOTES.md has the rules that settled the rest.

## 2027-01-09, at 5e7fa90, after `s` and `x`
No bug was found.

### What was tried
All of it was in the built program, on a terminal.
- The ticket's cases for `s` and `x`, pressing `x` again and again, and undoing both.
- 10,000 random small halls, each opened four times and given random keys, some in terminals as small as 1 by 1. A model written apart from the program agreed on the saved plan in the runs without `m`, and on every booth's, box's and walk's verdict in all of them. Undoing everything gave back the plan, `m` left no booth unused without a cause, and nothing panicked.
- A plan reached through a link or a pipe. One that was cut short, removed or had its folder renamed while in use. Two copies at once. Ctrl-C, a closed terminal, and Ctrl-Z followed by `fg`, `kill` or a closed terminal. Work was saved or rescued, or else the screen said that it couldn't be.
- The example cut short at every character, written twice, with CRLF or a byte order mark, with names in other scripts, and with notes that look like keywords.
- Large halls. At 200 by 100 with 240 booths, `m` took a second. With 60 booths and half that floor taped, it took 4 s, and other changes about 2 s. At 1000 by 1000 with 60 booths, it took 21 s.

Not tried: a full disk, or a user who isn't allowed to write the plan.

### For the owner to decide
README.md or NOTES.md allows each of these, but they could hurt. "The annex" is the walked annex of the ticket for `s` and `x`.

1. **Someone at the voter's shoulder doesn't overlook her.** In the annex, make 4,2 a waiting square, and give Ada the moves `^^*>>>>^^^<*>vvv>>>>*vv`. She marks at 5,2, right beside it, and the sheet says "No problems remain". That square is at exactly 45 degrees to booth 1, and only less than 45 counts. Should it count?
2. **`m` can lead a voter back to a square that two booths share, though she could reach another booth.** Add `booth 3 at 4,2 facing east` to the annex, and press `m`. Ada gets a new way to 5,2, which booths 1 and 3 share, and both are then listed as overlooked by her. NOTES.md says that a stop stays if she can still make it there, and also that she's sent to a shared square only if she can reach no other booth. Here the first wins. Should it?
3. **`x` refuses the only piece for a stop,** though the ticket says "whatever its kind". With `stops desk 1 box` in the annex, a broken booth 1 can't be taken away, so volunteers still have to quit and edit the plan. This is the open question in NOTES.md.
4. **Booths whose names begin alike look the same on the map.** Name the annex's booths 10 and 11, and both are drawn as `1^`, which the legend calls booth 1. Any hall with ten numbered booths has this. Only the sheet's list of furniture tells them apart.
5. **`m` and `u` do nothing while the sheet or the help is open,** though README.md lists them under "any time". In the school hall, press `f`, `x`, `p` and `u`: Tom stays out, with no notice. The hints on those pages don't offer either key.

## 2027-01-09, at e43def2, where the last review didn't look
No bug was found.

### What was tried
All of it was in the built program, on a terminal.
- The routes themselves. In 5,000 random halls with up to five stops and broken or unfinished walks, a model written from NOTES.md agreed with `m` on every step of the 3,640 walks that it mended or added. It also agreed on each unused booth's cause, and on the routes on the sheet.
- The live screen. On 11,000 screens of replayed walks, from 50 by 14 to 120 by 40, a model agreed on where she's drawn, and on which box comes first and its whole verdict. At the largest size it also agreed on her booth and the booths that she sees into.
- A plan or a folder that can't be written, a plan that is made unreadable or replaced by a folder, a limit on file size, and a full disk, which was faked by failing each sync. Links, a pipe and a folder under the rescue copy's name, renaming the copy over the plan while in use, and odd file names. Work was saved or rescued, or else the screen and the last message said that it couldn't be.
- Resizing, pasting, unused keys, redirected output, a frozen terminal, and closing one with SIGHUP ignored. Plans in Latin-1 or UTF-16, or with a right-to-left mark, are refused with a message.
- Nine halls of 200 by 100 with 60 booths, some oval, L-shaped or mostly solid wall. `m` took 3 s at worst.

Not tried: a disk that's really full, or a plan that another user owns.

### For the owner to decide
NOTES.md or README.md allows each of these, but they could hurt. The five above are still open. "The annex" is again the walked annex.

6. **A desk that no walk uses is never checked, so a booth that its voters would overlook is called private.** Take the walks out of the annex, put booth 1 at 5,4, add `desk Late at 4,2 facing east length 1`, and press `m`. Both voters use desk Check, and the sheet says "No problems remain". But the stops allow either desk, and anyone at Late stands on 5,2, straight behind the voter in booth 1. A desk that faces a wall isn't a problem either. Should an unused desk or box be listed, as an unused booth is?
7. **`m` can send a voter out of the hall between her booth and the box,** if the map has floor outside the doors. In the plan below it gives Ada `^*>>>*<<<vv>>>>>>>>^^*v`. She takes her marked ballot out by the entrance, along the outside wall and in by the exit, and the sheet says "No problems remain". NOTES.md lets her go through any door between stops, and `m` prefers that to passing booth 2.

       title Porch
       map
       ###########
       #.........#
       #.........#
       #E#######X#
       ...........
       end
       desk Check at 2,2 facing south length 1
       booth 1 at 5,2 facing south
       booth 2 at 7,2 facing south
       staff Jo at 9,2
       box Main at 10,2
       stops desk booth box

8. **`m` can make a problem that another route avoids.** In the annex, nudge booth 2 east to 9,3, and press `m`. Bea casts her ballot from 10,3, a dead end, and has to go back past booth 2, which is then listed as overlooked by her. With the moves `^^*>>>>>^^^>>*<<vvv>>>*vv`, no problems remain. This follows NOTES.md, where each stretch is chosen without looking at the next. But README.md says that what's listed is what voters "can't avoid", so volunteers may move furniture for nothing.
9. **A stray arrow replaces a finished walk, and the next key hides the notice.** Open the annex, and press Up, Down and Up. Ada's walk is saved as `^v^`. Two new problems are listed, but nothing now says that her old walk was replaced, and after quitting it can't be brought back.
10. **A booth whose name begins with D is drawn as a desk.** Name the annex's booths C and D, and the sheet's map has `D^` at 7,3, which its legend calls a desk. A cure for 4 should cover this too.
