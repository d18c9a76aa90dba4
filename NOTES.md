# Notes

## Open questions
None.

## Rules that must always hold
1. A task never comes before its prerequisites, whether at an earlier station or earlier at the same one.
2. A task is never at a station that lacks a fixed tool that it needs.
3. Moving tasks never changes a model's total work in seconds.
4. A station passes only if it keeps up on every car in the sequence.
5. A move that breaks no rule is allowed, and one that's refused changes nothing.
6. Saving never damages my plan, or overwrites what someone else has changed in it. The one exception is an editor's save in the same instant as the board's.
7. The same plan always gives the same work sheets, whatever moves led to it.
8. After a reload, I can still open the board that I had made, and keeping it never overwrites a file.
9. No plan that opens has one worker at two stations.
10. The header is green exactly if every station passes and none ends behind.
11. Accepting a proposal gives exactly the board that it described, where every station passes and no rule is broken. Until then, nothing changes.
12. It says that no balance exists only if none does.
13. A pinned task never changes station.
14. The same board always gets the same proposal, however slow the computer is.
15. The program changes no file but the plan, the work sheets and the reload's copies.
16. One `u` after a handover brings back exactly the board from before it.
17. A handover changes only those two stations' lanes, and no task is lost or done twice.
18. When I quit with `q` after changing the board, that board is in the plan, or it's printed and I'm told why.
19. `p` never writes sheets for a board other than the one I'm looking at.
20. `f` never does worse on speed than `b` on the same board.

## Other rules
- A task that's carried down the line is done first at its new station, and one that's carried up the line is done last. It skips stations that lack its fixed tools. Each step is a change, and Esc puts a task down where it is.
- A task's prerequisites are listed in the order that they're done on the line.
- Keys are about as quick whichever task is selected.
- Keeping up on a car is finishing it within the space, even after a late start or exactly at the edge. The space is shown in whole seconds, rounded down.
- Nobody helps after an overrun. What's unfinished when the next car enters goes on to that car, so at a station that's shorter than the cars' spacing, an overrun may carry nothing over. The next station isn't held up, since the line already fails.
- The sequence runs once, and every worker starts it on time. A station can pass and still end it behind, and the board and the work sheet then say so.
- The program is in English. Names may be in any language.
- A task needs a time for every model, even if that's 0. Prerequisites and tools apply to all models alike.
- Times are whole seconds from 0 to 86,400, and a cycle is at least 1. Lengths are from 0.01 to 10,000 m, to the centimeter.
- Names are matched exactly. No two tasks, stations or models share one, and no tool is both a hand tool and a fixed one.
- A plan that breaks a rule, has an unknown field or has no cars or stations isn't opened. The program says why, and exits with 1.
- A plan that names a worker at several stations is refused even if an earlier version saved it. The message names her first two.
- Tasks, stations and the sequence are edited in the plan's file, and not on the board.
- A change is saved into the plan itself, within about half a second, before Ctrl-Z suspends the program, and at exit. Exit includes SIGTERM and closing the terminal, which drop any keys that were typed ahead. Saving lays the JSON out afresh, and makes the file again if it was deleted.
- A save that fails is shown and tried again. If it still fails at exit, the plan is printed on standard output, and the exit code is 1.
- If the board differs from the one that was opened or last reloaded, every exit checks that the plan still holds it. A deleted plan is made again. One that someone else has changed, even just in its layout, is left alone, and that counts as a save that failed. Undo doesn't clear "Not saved" while such a board isn't in the plan.
- `r` writes no copy if it finds the plan unchanged, or can't open it. A copy goes in the folder where the program was started, and is named after the plan's file as it was given, even if that's a link. A folder or a link takes a name as a file does, and copies are never removed.
- At 80 columns, the header's verdict is whole. A line's name that's too long is cut instead.
- The chart cuts the models' names to 10 columns, or to as many more as it takes to tell them apart. On the board, the selected task's details end in … if they don't fit their row.
- The page that `d` opens wraps and scrolls, and cuts nothing. In an empty lane, it says that no task is selected. Like the other pages, it puts down a held task. Esc or `d` goes back, with the same selection.
- If a sheet's models don't fit in 76 columns, they're divided among several tables. Tools and prerequisites are in the first.
- A sheet lists 20 cars to watch at most: those with the greatest overrun, then the most carried over, then the earliest. They're shown in the sequence's order, and a last line counts any others, as in "And 1,980 more cars to watch." The verdict counts every car.
- `p` writes the sheets for the board that's shown. It warns if someone else has changed the plan since, or if the plan can't be read. On a proposal it writes nothing, keeps the page, and says "Accept or discard the proposal before writing the sheets."
- `p` replaces the last file of work sheets, but never the plan, and never takes the name of a plan that was deleted. A station that doesn't pass still gets a sheet, which says so.
- `k` leaves a held task held, and does nothing in an empty lane. A task that isn't pinned is saved with no `pinned` field, and `"pinned": false` opens too.
- If every balance has a station that ends behind, `b` goes by the fewest moves alone, and not by how many end behind.
- If `f`'s own search ends at a slower speed than the board's, it runs `b`'s too. If that finds a balance, `f` proposes it, and says that a better one may exist.
- While it's searching, Esc or a reload that replaces the board ends the search. `p` and `q` work, saves go on, and other keys are ignored, so Enter can't accept what she hasn't seen.
- An answer with nothing to accept is a notice on the board, and not a page. That includes `f` on a board that's already what it would propose, and on a line with no balance at any cycle up to 86,400 s.
- Hints that don't fit are left out, from the right, except for the last two.
- A pin or a missing fixed tool refuses the whole handover, and the notice names the first such task.
- A handover that's refused leaves a held task held, as a refused carry does. If the station has neither tasks nor a neighbor on that side, the notice says that it has no tasks.
