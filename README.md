# Assembly Station Balancer

When an auto plant changes its line speed, a supervisor has to divide the assembly tasks among the stations again. This full-screen terminal program is her board for doing that. It runs the planned sequence of cars past each station, and carries unfinished seconds over to the next car. It shows who would *overrun*, by still working on a car as it leaves her station, and it writes a work sheet for each station.

## An example
Run these commands in the project's folder, in a terminal of at least 80 columns by 24 rows. Changes are saved in the plan as you make them, so the second command makes a copy of the example.

    stet build
    cp examples/trim-line.json tmp/plan.json
    tmp/main tmp/plan.json

1. **Find the overruns.** The header says "✗ Overruns at 2 of 6", because Roof and Floor fall behind when Lux cars come together. Press `n` to go to the first overrun, which is at Roof:

       Car 6, Lux: 14 s late + 67 s of work in 75 s of space. Overruns by 6 s.

2. **Ask for a balance.** Press `b`, and the program proposes which tasks to move:

       Proposal: 2 moves
       Speed: a car every 60 s, 60.0 an hour
       Verdict: ✓ Every station passes

       Dome light from Roof (Raúl) to Seats (Mateo)
       Trunk liner from Floor (Joaquín) to Glass (Itzel)

3. **Accept it.** Press Enter. The board comes back, and its header says "✓ Every station passes".

4. **Write the sheets.** Press `p`. The program says "Wrote a work sheet for each station to work-sheets.txt." Press `q` to quit, and open that file. Each of its six sheets lists a worker's tasks in order, with their times and tools, and says:

       PASSES: keeps up on every car of the 24 planned.

You could also mend this board by hand, by carrying "Sun visors" to Floor and "Seat belts" to Seats. To send the sheets to standard output without opening the board, run `tmp/main tmp/plan.json --print`. Each sheet starts a new page.

## Writing a plan
A plan is a JSON file. Its tasks, stations and sequence of cars are edited there, and not on the board.

```json
{
  "line": "Doors",
  "cycle_seconds": 60,
  "car_spacing_m": 6,
  "models": ["Base", "Lux"],
  "sequence": ["Base", "Lux", "Lux", "Base"],
  "hand_tools": ["Screw gun"],
  "stations": [
    {"name": "Wiring", "worker": "Ana", "length_m": 7.5, "fixed_tools": ["Lift"], "tasks": [
      {"name": "Harness", "seconds": {"Base": 30, "Lux": 30}, "tools": ["Lift"]},
      {"name": "Speaker", "seconds": {"Base": 0, "Lux": 40}, "after": ["Harness"], "tools": ["Screw gun"]}
    ]},
    {"name": "Trim", "length_m": 7.5}
  ]
}
```
A car comes every `cycle_seconds`, and `car_spacing_m` is from nose to nose. So a car stays in Wiring for 60 × 7.5 / 6 = 75 s, which is Ana's *space*. The first Lux takes her 70 s, so she starts the second 10 s late, and overruns by 5 s.

Stations are listed in the order of the line, and tasks in the order they're done. `after` names a task's prerequisites. A hand tool goes with its task, and a fixed tool stays at each station that lists it. A task with `"pinned": true` stays at its station. A station needn't have a `worker`, but no two may have the same one, so two people need different names.

## Using the board
The header is red if any station overruns. It's yellow if all pass but some end the sequence behind, and might overrun on further cars. Otherwise it's green. A larger terminal shows more of the line, and 160 by 34 shows all of the example.

| Key | What it does |
|-|-|
| arrows | Select a task |
| Space or Enter | Pick it up, or put it down. While it's held, ← → move it to another station, and ↑ ↓ change its turn |
| `k` | Pin it to its station, or unpin it. A pinned task is marked ◆, and only its turn can change |
| `<` `>` | Hand all of the station's tasks to the one before it, or to the next one |
| `,` `.` `n` | Select the previous car, the next car, or the next overrun |
| `+` `-` | Speed the line up or slow it down, by a second a car |
| `b` | Propose a balance for this speed |
| `f` | Propose the fastest speed that has a balance, which may be slower than this one |
| `u` | Undo |
| `d` | Show all of the task's details: its times, its tools, where it can go, and what it comes after and before |
| `w` | Show the station's work sheet |
| `p` | Write all the sheets to work-sheets.txt, or to the file given with `--sheets FILE`. A proposal has to be accepted or discarded first |
| `r` | Reload the plan, after it has been edited elsewhere |
| `?` `q` | Explain the marks on the screen, or quit |

### Covering for an absent worker
`<` and `>` make a *handover*. The tasks keep their order, and are done before the neighbor's own if they go down the line, or after them if they go up it. The speed stays as it is, so slow the line if the neighbor now overruns. The emptied station keeps its worker and its work sheet, and `b` and `f` may give it tasks again. If one of the tasks is pinned, or needs a fixed tool that the neighbor lacks, nothing is handed over.

### Searching for a balance
A *balance* is a division of the tasks that breaks no rule, and in which every station passes. `b` prefers one in which no station ends behind, and then the fewest tasks changing station. It never moves a pinned task. Nothing changes until Enter accepts the proposal, as one change that `u` undoes. Esc discards it, or cancels the search.

A search stops after a fixed amount of work, so the same board always gets the same proposal, however long that takes on a slow computer. With 300 stations, 4,500 tasks and 2,000 cars, it takes a few seconds. One that stops early says that a better proposal may exist, or that it gave up.

### Reloading and quitting
A reload can't be undone. So if you've changed the board since it was opened or last reloaded, `r` first keeps it, with any unsaved changes, as a plan of its own in the folder where the program was started. For plans/plan.json that's plan.json.before-reload-1, or the lowest number whose name is free, and the notice names it. If the copy can't be written, `r` says why, and the board and its undo history stay.

Quitting keeps no copy, but every exit checks that the plan still holds a board that you've changed. If it doesn't, and the board can't be saved there, the board is printed on standard output, the program says why, and `q` exits with 1.

## Limits
- Closing the terminal loses a board that can't be saved.
- `r` keeps no copy of an earlier run's moves, and its copy doesn't take the plan's permissions.
- Written sheets don't follow later changes, and plans opened from one folder share them, unless `--sheets` is given.
- A station with many tasks may need several pages.
- Names that only look alike count as different people.
- Open boards take turns at saving, but an editor doesn't. An edit that's saved in the instant before the board's own save would be lost.
- On a disk that has no hard links and can't rename without replacing, `r` looks for a free name and then takes it. A file that another program gave that very name in between would be replaced.

## What's proved and what's only tested
The three rules in SPEC.md are proved for every board:
1. A task never comes before its prerequisites or leaves a fixed tool that it needs.
2. Moving tasks never changes a model's total work in seconds.
3. A station passes only if it keeps up on every car in the sequence.

### Also proved
- A pinned task never changes station. A move or a handover is refused only if a pin, a tool or a prerequisite is in the way, or there's nothing to move or nowhere to go. A refusal leaves the board as it was, and undo brings back the board from before the latest change.
- The seconds that are carried over and each overrun are worked out correctly. The header's verdict is green exactly if every station passes and none ends behind.
- A search answers that no balance exists only if none does. `f` never does worse on speed than `b`, and unless it stops early, no faster speed has a balance.
- Every proposal is checked as the program runs, and none is made unless it's a balance. Accepting it gives exactly its board.
- The tasks picked for a sheet are its station's, and the cars picked are its 20 worst. `p` writes only the sheets of the board that's in view.
- No plan that opens has one worker at two stations.
- A save is refused if it finds someone else's text in the plan, and one that fails never counts as saved. `r` writes a copy of a changed board before replacing it.

The proofs cover calls that return, and don't rule out a crash.

### Only tested
- What each key does, and the words, numbers and colors on the screen and the sheets, are tested by examples and against a separate, plain model. Of the colors, only those for passing, ending behind and overrunning are tested.
- That a search finds a balance, and the best one, is tested against every division of lines with up to 8 tasks and 4 stations.
- Reading and writing the plan's JSON, when a save happens, saving or printing at exit, remembering which board was opened, the name of `r`'s copy, and that `p` never replaces the plan are tested on a simulated machine. Saves and copies also meet failing disks, power cuts and several boards at once.
- Speed is tested on lines of up to 300 stations, 4,500 tasks and 2,000 cars, and the memory for undo on a thousand changes to 900 tasks.

To check all of this, run `stet prove --thorough` and then `stet test --thorough --scripts`. The scripts need Python 3, and test/prerequisites.py needs Linux.
