# Assembly Station Balancer

A full-screen terminal board for dividing assembly tasks among stations. It runs the planned sequence of cars past each station, carries unfinished seconds over to the next car, shows who would overrun their space, and prints a work sheet for each station.

## Running it
Build it with `stet build`. Changes are saved in the plan as you make them, so start from a copy of the example:

    cp examples/trim-line.json tmp/plan.json
    tmp/main tmp/plan.json

Roof and Floor both overrun when Lux cars come together. Press `n` to see where. To mend that, carry "Sun visors" to Floor and "Seat belts" to Seats, or press `b`. It works at 80 columns by 24 rows, and 160 by 34 shows all of the example.

The header is red if any station overruns. It's yellow if all pass but some end the sequence behind, and might overrun on further cars. Otherwise it's green.

| Key | What it does |
|-|-|
| arrows | Select a task |
| Space or Enter | Pick it up, or put it down. While it's held, ← → move it to another station, and ↑ ↓ change its turn |
| `k` | Pin it to its station, or unpin it. A pinned task is marked ◆, and only its turn can change |
| `<` `>` | Hand all of the station's tasks to the one before it, or to the next one |
| `,` `.` `n` | Select the previous car, the next car, or the next overrun |
| `+` `-` | Speed the line up or slow it down, by a second a car |
| `b` | Propose a balance for this speed |
| `f` | Propose the fastest speed that has a balance, which may be slower than this one |
| `u` | Undo |
| `d` | Show all of the task's details: its times, its tools, where it can go, and what it comes after and before |
| `w` | Show the station's work sheet |
| `p` | Write all the sheets to work-sheets.txt, or to the file given with `--sheets FILE`. A proposal has to be accepted or discarded first |
| `r` | Reload the plan, after it has been edited elsewhere |
| `?` `q` | Explain the marks on the screen, or quit |

A *handover*, by `<` or `>`, is for when a worker is absent. The tasks keep their order, and are done before the neighbor's own if they go down the line, or after them if they go up it. It's one change, which `u` undoes. The speed stays as it is, so slow the line if the neighbor now overruns. The emptied station keeps its worker and its work sheet, and `b` and `f` may give it tasks again. If one of the tasks is pinned, or needs a fixed tool that the neighbor lacks, nothing is handed over, and a notice names that task.

A *balance* is a division of the tasks that breaks no rule, and in which every station passes. `b` prefers one in which no station ends behind, and then the fewest tasks changing station. It never moves a pinned task. The proposal lists the moves, and nothing changes until Enter accepts it, as one change that `u` undoes. Esc discards it, or cancels the search.

A search stops after a fixed amount of work, so the same board always gets the same proposal, even if that takes more than ten seconds on a slow computer. With 300 stations, 4,500 tasks and 2,000 cars, `b` takes about 2.5 s and `f` about 4. One that stops early says that a better proposal may exist, or that it gave up. Even then, `f` never does worse on speed than `b`, and making sure of that can take as much longer as `b` takes.

A reload can't be undone. So if the board differs from the one that was opened or last reloaded, `r` first keeps it, with any unsaved changes, as a plan of its own, in the folder where the program was started. For plans/plan.json that's plan.json.before-reload-1, or the lowest number whose name is free, and the notice names it. If the copy can't be written, `r` says why, and the board and its undo history stay.

Quitting keeps no copy. But if the board differs from the one that was opened or last reloaded, every exit checks that the plan still holds it. A deleted plan is made again. One that someone else has changed is left alone, and then, as after any save that fails, the board is printed with the reason, and `q` exits with 1.

A sheet lists the 20 worst cars to watch, and counts any others. To send the sheets to standard output, each starting a new page, without opening the board:

    tmp/main tmp/plan.json --print

## Limits
- Closing the terminal loses a board that can't be saved.
- `r` keeps no copy of an earlier run's moves, and its copy doesn't take the plan's permissions.
- Written sheets don't follow later changes, and plans opened from one folder share them, unless `--sheets` is given.
- A station with many tasks may need several pages.
- Names that only look alike count as different people.

## Writing a plan
```json
{
  "line": "Doors",
  "cycle_seconds": 60,
  "car_spacing_m": 6,
  "models": ["Base", "Lux"],
  "sequence": ["Base", "Lux", "Lux", "Base"],
  "hand_tools": ["Screw gun"],
  "stations": [
    {"name": "Wiring", "worker": "Ana", "length_m": 7.5, "fixed_tools": ["Lift"], "tasks": [
      {"name": "Harness", "seconds": {"Base": 30, "Lux": 30}, "tools": ["Lift"]},
      {"name": "Speaker", "seconds": {"Base": 0, "Lux": 40}, "after": ["Harness"], "tools": ["Screw gun"]}
    ]},
    {"name": "Trim", "length_m": 7.5}
  ]
}
```
A car comes every `cycle_seconds`, and `car_spacing_m` is from nose to nose. So a car stays in Wiring for 60 × 7.5 / 6 = 75 s, which is Ana's *space*. The first Lux takes her 70 s, so she starts the second 10 s late, and overruns by 5 s.

Stations are listed in the order of the line, and tasks in the order they're done. `after` names a task's prerequisites. A hand tool goes with its task, and a fixed tool stays at each station that lists it. A task with `"pinned": true` stays at its station. A station needn't have a `worker`, but no two may have the same one, so two people need different names.

## What's proved
**Placing tasks** (src/board.stet), on every board and after every move:
- Every prerequisite is on the board, at an earlier station than its task or earlier at the same one.
- Every tool that a task needs is a hand tool, or is fixed at its station.
- A pinned task never changes station.
- A new board, a move or a swap of two neighbors is refused exactly if it would break one of those three rules. A refusal leaves the board as it was.
- A handover is refused exactly if one of its tasks is pinned, or needs a fixed tool that the neighbor lacks, and then the board stays as it was. Otherwise it empties the station, and the neighbor has both lanes' tasks, once each and in the line's order. No other lane changes, and nor does the speed.
- The stations found for "Can go to" are exactly the others that the task may move to.
- Moving or reordering tasks never changes a model's total work.
- Two boards with the same line, speed and lanes are the same board, whatever moves led to them. The work sheets are made from the board alone.

**The supervisor's actions** (src/app.stet). Which key starts each one is only tested.
- Carrying a task left or right takes it to the nearest station on that side where it breaks no rule. If there's none, the board stays as it was. Carrying it up or down swaps it with its neighbor, unless one needs the other.
- A handover gives the selected station's tasks to its neighbor on that side, keeps the same task selected, and puts it down. If there are no tasks or no neighbor, or it's refused, the board stays as it was. The notices' words are only tested.
- Until the plan is reloaded, only carrying, a handover, pinning, a change of speed, accepting a proposal and undo change the board, and none of them changes a model's total work. No change moves a pinned task.
- Pinning or unpinning changes only the selected task's pin.
- Undo brings back the board from before the latest change, and a handover is one change.
- Going to the next overrun lands on one, if there is any. The order of the visits is only tested.

**Proposals** (src/proposal.stet, src/balancing.stet and src/balance_spec.stet). These proofs say that a search's answer is true, and not that it finds one. Finding one, which search each key starts, and showing the answer are only tested.
- The search answers that no balance exists only if none does, given the pins. For `b` that's at this speed, and for `f` it's at any.
- If `f` proposes a speed, and doesn't say that it stopped early, then no faster speed has a balance.
- If `b` finds a balance, then `f` proposes one at that speed or faster, even if it stops early.
- Accepting a proposal for the board that's shown gives exactly the proposal's board. That has the same tasks, and the listed moves are exactly the ones that change station, in their present order. Within each station, tasks keep the order that they had along the line.

**Keeping up** (src/pace.stet):
- The stations' work adds up to each model's total.
- Work that's unfinished when the next car enters is carried over, and makes that car's start late by as much. What's unfinished when a car leaves the space is its overrun.
- A station passes exactly if every car is finished within its length, and its count of overruns is the number that aren't. Put another way, it passes exactly if every run of cars has enough time for its work.
- A station ends behind by what's carried over from the last car. That's above 0 exactly if the last few cars average more than a cycle of work.

**What's shown** (src/view.stet, src/lanes.stet, src/chart.stet and src/sheets.stet). These proofs stop at single pieces of text. That each is given the right station and car, and is put in the right place, is only tested.
- The header's verdict is green exactly if every station passes and none ends behind, red exactly if one doesn't pass, and otherwise yellow. Its words are only tested.
- A lane's verdict has ✓ exactly if the station passes, and says "ends behind" exactly if it passes and ends behind.
- A cell of the chart has the seconds carried over, or a dot for none, and has ! exactly on an overrun.
- The tasks picked for a sheet are its station's, in order, and their times add up to the station's totals. Its verdict begins with PASSES exactly if the station passes.
- The cars to watch are exactly those with a late start, a carry-over or an overrun, and each one's row has its numbers in the right order.
- Of those, 20 are picked, or all if there are fewer, in the sequence's order. Each ranks above every car that's left out, by its overrun, then what's carried over, then by coming earlier. The line that counts the others is only tested.

**Plans and files** (src/plan.stet, src/plan_file.stet and src/main.stet). Reading and writing the file and its JSON are only tested. So are when a save happens, that it goes to the plan's file, and the warning if it fails.
- Turning a plan into a board, or a board into a plan, keeps its speed, sequence, stations, tasks, times and pins.
- No plan that opens has one worker at two stations, and that check refuses no other plan.
- A save writes the board's plan, but is refused if the file differs from what this program remembers reading or writing there. A board whose save failed isn't taken as saved.
- If the board differs from the one that was loaded, a save succeeds only by updating the file, or after checking that the file is up to date. That check, that every exit saves, and printing the board if that fails are only tested.
- If the board differs from the one that was loaded, `r` writes a copy before replacing it, and never under a name that's taken. A reload that fails leaves the board as it was. The copy's name, and remembering which board was first opened, are only tested.
- Only saving, `r`'s copy and `p` change any file, and `p` writes only after checking that its file isn't the plan. That check is only tested.
- `p` writes only the sheets of the board that's in view, and so never the old board's under a proposal.

## What's only tested
- The text of the work sheets, the numbers on the screen, what the keys do to the board, and which plans open. These are compared with a plain model (src/plain_line.tests), on generated lines of up to 5 stations and 40 cars.
- That a proposal has no station ending behind if that's possible, and then the fewest moves, and that `f` gives what `b` would at its speed. These are compared with every division of generated lines of up to 8 tasks and 4 stations.
- That neither key stops early on those lines or on the example, and that both give a useful answer in time on 18 and 300 stations.
- That saving, Esc and `q` don't wait for a search, and that the answer to one that was canceled is never shown.
- That a saved plan reads back as the same board, so that `p` and `--print` give the same sheets, and that `p` warns if the plan has been changed elsewhere.
- That a plan survives a failing disk, a kill, a power cut, and several boards saving at once, and that a change is saved soon, before Ctrl-Z and at exit.
- That a changed board ends up in the plan or printed, and that "Not saved" stays until it's in the plan, after generated changes, undos, reloads and outside edits, and on `q`, Ctrl-C, SIGTERM and SIGHUP.
- That on a line of 4,500 tasks, five shapes of prerequisites don't make the keys much slower, and that a change survives SIGTERM or a closed terminal with a task selected that comes after all the others.
- That `r`'s copy opens as the board that was shown, and takes the lowest free name, and that it survives a power cut and several boards reloading at once.
- That a thousand changes to a line of 900 tasks fit in about 16 MB, with handovers of up to 30 tasks. Larger ones take more, since undo keeps a copy of each task that moved.
- That at 80 columns, with names of up to 30 letters, a sheet's times stay under their models, the chart tells the models apart, and a car's explanation has all its numbers.
- That `d` shows every letter of a task's details, with names of up to 230 letters and on screens as small as 30 by 6.
- Scrolling, the gauge's bar, a lane's marks and the wording of refusals, by examples.
- That on the board, the marks of an overrun are red and a pass never is, that "ends behind" is yellow, and that the header shows its whole verdict in its color at 80 columns. Other colors aren't tested.
- Every line of the sheets for 300 stations, 4,500 tasks and 2,000 cars, against a separate calculation.

## What's checked at run time
- A plan's names, ranges and rules are checked when it's opened.
- Every proposal is checked before it's shown: every station passes, no rule is broken and no pinned task moves. It's proved that none gets past that check. If a search fails it or crashes, the board stays open, and says that the search gave up.
- The proofs cover calls that return, and don't rule out a crash. Arithmetic and indexes that aren't proved safe are checked as they run.
- Each save checks the file for someone else's change. Open boards take turns, but an editor doesn't, so an edit that's saved in the instant before the new plan takes its place would be lost.
- On a disk that has no hard links and can't rename without replacing, as some shared folders can't, `r` looks for a free name and then takes it. A file that another program gave that very name in between would be replaced.
- The runtime lets the program write only the plan, the work sheets, and files named `*.before-reload-*` in the folder where it was started (package.stet).
