# Assembly Station Balancer

A full-screen terminal board for dividing assembly tasks among stations. It runs the planned sequence of cars past each station, carries unfinished seconds over to the next car, shows who would overrun their space, and prints a work sheet for each station.

## Running it
Build it with `stet build`. Changes are saved in the plan as you make them, so start from a copy of the example:

    cp examples/trim-line.json tmp/plan.json
    tmp/main tmp/plan.json

Roof and Floor both overrun when Lux cars come together. Press `n` to see where. To mend that, carry "Sun visors" to Floor and "Seat belts" to Seats. It works at 80 columns by 24 rows, and 160 by 34 shows all of the example.

| Key | What it does |
|-|-|
| arrows | Select a task |
| Space or Enter | Pick it up, or put it down. While it's held, ← → move it to another station, and ↑ ↓ change its turn |
| `,` `.` `n` | Select the previous car, the next car, or the next overrun |
| `+` `-` | Speed the line up or slow it down, by a second a car |
| `u` | Undo |
| `w` | Show the station's work sheet |
| `p` | Write all the sheets to work-sheets.txt, or to the file given with `--sheets FILE` |
| `r` | Reload the plan, after it has been edited elsewhere |
| `?` `q` | Explain the marks on the screen, or quit |

To send the sheets to standard output, one to a page, without opening the board:

    tmp/main tmp/plan.json --print

## Writing a plan
```json
{
  "line": "Doors",
  "cycle_seconds": 60,
  "car_spacing_m": 6,
  "models": ["Base", "Lux"],
  "sequence": ["Base", "Lux", "Lux", "Base"],
  "hand_tools": ["Screw gun"],
  "stations": [
    {"name": "Wiring", "worker": "Ana", "length_m": 7.5, "fixed_tools": ["Lift"], "tasks": [
      {"name": "Harness", "seconds": {"Base": 30, "Lux": 30}, "tools": ["Lift"]},
      {"name": "Speaker", "seconds": {"Base": 0, "Lux": 40}, "after": ["Harness"], "tools": ["Screw gun"]}
    ]},
    {"name": "Trim", "length_m": 7.5}
  ]
}
```
A car comes every `cycle_seconds`, and `car_spacing_m` is from nose to nose. So a car stays in Wiring for 60 × 7.5 / 6 = 75 s, which is Ana's *space*. The first Lux takes her 70 s, so she starts the second 10 s late, and overruns by 5 s.

Stations are listed in the order of the line, and tasks in the order they're done. `after` names a task's prerequisites. A hand tool goes with its task, and a fixed tool stays at each station that lists it.

## What's proved
These hold for every board, and every move on it (src/board.stet and src/pace.stet):
- Every prerequisite is on the board, at an earlier station than its task or earlier at the same one.
- Every tool that a task needs is a hand tool, or is fixed at its station.
- Moving or reordering tasks never changes a model's total work, and the stations' work adds up to that total.
- A move to a given station, or a swap of two neighbors, is refused only if it would break one of those rules. A refusal changes nothing.
- Each car's late start, carry-over and overrun follow from the tasks and the sequence. A station passes exactly if every car is finished within its length. When it does, every run of cars has enough time for its work.

## What's only tested
- Reading and saving plans: that a valid one is accepted, that it reads back the same, and that it survives a failing disk or a second open board.
- The keys, including which station an arrow tries, and undo.
- That the screen and the work sheets show the right numbers.
- A line of 300 stations, 4,500 tasks and 2,000 cars, against a separate calculation.

Arithmetic and indexes that aren't proved safe are checked at run time.
