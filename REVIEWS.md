# Reviews

## 2027-01-09, at 5e7fa90, after `s` and `x`
No bug was found.

### What was tried
All of it was in the built program, on a terminal.
- The ticket's cases for `s` and `x`, pressing `x` again and again, and undoing both.
- 10,000 random small halls, each opened four times and given random keys, some in terminals as small as 1 by 1. A model written apart from the program agreed on the saved plan in the runs without `m`, and on every booth's, box's and walk's verdict in all of them. Undoing everything gave back the plan, `m` left no booth unused without a cause, and nothing panicked.
- A plan reached through a link or a pipe. One that was cut short, removed or had its folder renamed while in use. Two copies at once. Ctrl-C, a closed terminal, and Ctrl-Z followed by `fg`, `kill` or a closed terminal. Work was saved or rescued, or else the screen said that it couldn't be.
- The example cut short at every character, written twice, with CRLF or a byte order mark, with names in other scripts, and with notes that look like keywords.
- Large halls. At 200 by 100 with 240 booths, `m` took a second. With 60 booths and half that floor taped, it took 4 s, and other changes about 2 s. At 1000 by 1000 with 60 booths, it took 21 s.

Not tried: a full disk, or a user who isn't allowed to write the plan.

### For the owner to decide
README.md or NOTES.md allows each of these, but they could hurt. "The annex" is the walked annex of the ticket for `s` and `x`.

1. **Someone at the voter's shoulder doesn't overlook her.** In the annex, make 4,2 a waiting square, and give Ada the moves `^^*>>>>^^^<*>vvv>>>>*vv`. She marks at 5,2, right beside it, and the sheet says "No problems remain". That square is at exactly 45 degrees to booth 1, and only less than 45 counts. Should it count?
2. **`m` can lead a voter back to a square that two booths share, though she could reach another booth.** Add `booth 3 at 4,2 facing east` to the annex, and press `m`. Ada gets a new way to 5,2, which booths 1 and 3 share, and both are then listed as overlooked by her. NOTES.md says that a stop stays if she can still make it there, and also that she's sent to a shared square only if she can reach no other booth. Here the first wins. Should it?
3. **`x` refuses the only piece for a stop,** though the ticket says "whatever its kind". With `stops desk 1 box` in the annex, a broken booth 1 can't be taken away, so volunteers still have to quit and edit the plan. This is the open question in NOTES.md.
4. **Booths whose names begin alike look the same on the map.** Name the annex's booths 10 and 11, and both are drawn as `1^`, which the legend calls booth 1. Any hall with ten numbered booths has this. Only the sheet's list of furniture tells them apart.
5. **`m` and `u` do nothing while the sheet or the help is open,** though README.md lists them under "any time". In the school hall, press `f`, `x`, `p` and `u`: Tom stays out, with no notice. The hints on those pages don't offer either key.
