# Notes

## Open questions
None.

## Rules that must always hold
1. A task never comes before its prerequisites, whether at an earlier station or earlier at the same one.
2. A task is never at a station that lacks a fixed tool that it needs.
3. Moving tasks never changes a model's total work in seconds.
4. A station passes only if it keeps up on every car in the sequence.
5. A move that breaks no rule is allowed, and one that's refused changes nothing.
6. Saving never damages my plan, or overwrites what someone else has changed in it. The one exception is an editor's save in the same instant as the board's.
7. The same plan always gives the same work sheets, whatever moves led to it.
8. After a reload, I can still open the board that I had made, and keeping it never overwrites a file.
9. No plan that opens has one worker at two stations.
10. The header is green exactly if every station passes and none ends behind.
11. Accepting a proposal gives exactly the board that it described, where every station passes and no rule is broken. Until then, nothing changes.
12. It says that no balance exists only if none does.
13. A pinned task never changes station.
14. The same board always gets the same proposal, however slow the computer is.
15. The program changes no file but the plan, the work sheets and the reload's copies.
16. A handover changes only those two stations' lanes, no task is lost or done twice, and one `u` brings back exactly the board from before it.
17. When I quit with `q` after changing the board, that board is in the plan, or it's printed and I'm told why.
18. `p` never writes sheets for a board other than the one I'm looking at.
19. `f` never does worse on speed than `b` on the same board.

## Other rules

### Plans
- A plan isn't opened if it breaks a rule, has an unknown field, or has no cars or no stations. The program says why, and exits with 1. For a worker at several stations, it names her first two.
- A task needs a time for every model, even if that's 0. Prerequisites and tools apply to all models alike.
- Times are whole seconds from 0 to 86,400, and a cycle is at least 1. Lengths are from 0.01 to 10,000 m, to the centimeter.
- The program is in English, but names may be in any language. They're matched exactly. No two tasks, stations or models share one, and no tool is both a hand tool and a fixed one.

### Keeping up
- Keeping up on a car is finishing it within the space, even after a late start or exactly at the edge. The space is shown in whole seconds, rounded down.
- Nobody helps after an overrun. What's unfinished when the next car enters goes on to that car, so at a station that's shorter than the cars' spacing, an overrun may carry nothing over. The next station isn't held up, since the line already fails.
- The sequence runs once, and every worker starts it on time. If a station passes but ends it behind, its lane and its work sheet say so.

### Moving tasks
- A task that's carried down the line is done first at its new station, and one that's carried up the line is done last. It skips stations that lack its fixed tools. Each step is a change.
- Esc puts a held task down where it is, and so does opening a page or making a handover. It stays held after `k`, or a carry or a handover that's refused.
- A refused handover's notice names the first task that's in the way. If the station has no tasks, it says so, even if there's no neighbor on that side either.
- In an empty lane, `k` does nothing, and `d` says that no task is selected.

### Searching
- If every balance has a station that ends behind, `b` goes by the fewest moves alone, and not by how many end behind.
- If `f`'s own search ends at a slower speed than the board's, it runs `b`'s too. If that finds a balance, `f` proposes it, and says that a better one may exist.
- A reload that replaces the board ends a search. Otherwise, during one, Esc, `p` and `q` work, saves go on, and other keys are ignored, so Enter can't accept what she hasn't seen.
- If a search crashes, or what it finds isn't a balance, the board stays open and says that the search gave up.
- An answer with nothing to accept is a notice on the board, and not a page. That includes `f` on a board that's already what it would propose, and on a line with no balance at any cycle up to 86,400 s.

### Saving and reloading
- A change is saved within about half a second, before Ctrl-Z suspends the program, and at exit. That includes SIGTERM and closing the terminal, which drop any keys that were typed ahead. A save makes a deleted plan again, and fails if someone else has changed the plan, even just in its layout. One that fails is shown as "Not saved" and tried again, and undo doesn't clear that while a changed board isn't in the plan.
- Saving lays the JSON out afresh. A task that isn't pinned gets no `pinned` field, though `"pinned": false` opens too.
- `r` writes no copy if it finds the plan unchanged, or can't open it. A copy is named after the plan's file as it was given, even if that's a link. A folder or a link takes a name as a file does, and copies are never removed.

### The screen
- Keys are about as quick whichever task is selected.
- At 80 columns, the header's verdict is whole. A line's name that's too long is cut instead.
- The chart cuts the models' names to 10 columns, or to as many more as it takes to tell them apart.
- On the board, the selected task's details end in … if they don't fit their row. The page that `d` opens wraps and scrolls, and cuts nothing. Esc or `d` goes back, with the same selection.
- A task's prerequisites are listed in the order that they're done on the line, on its work sheet too.
- Hints that don't fit are left out, from the right, except for the last two.

### Work sheets
- A station that doesn't pass still gets a sheet, which says so.
- If a sheet's models don't fit in 76 columns, they're divided among several tables. Tools and prerequisites are in the first.
- A car to watch has a late start, a carry-over or an overrun. A sheet lists at most 20: those with the greatest overrun, then the most carried over, then the earliest. They're shown in the sequence's order, and a last line counts any others, as in "And 1,980 more cars to watch." The verdict counts every car.
- `p` warns if someone else has changed the plan, or if the plan can't be read. On a proposal it keeps the page, and says "Accept or discard the proposal before writing the sheets."
- `p` replaces the last file of work sheets, but never the plan, and never takes the name of a plan that was deleted.
