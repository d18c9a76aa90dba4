# Reviews

## 2027-01-08, at 86ca6a0
One bug. I ran the built program on a terminal, and found nothing else wrong in:
- 1,397 random lines of up to 4 stations and 7 tasks, with `<`, `>` and `u`, and then `b` or `f`. Each saved plan was compared with a separate search of every division.
- 1,002 searches of the example, with pins, handovers and other speeds. None stopped early.
- Searches on lines of up to 300 stations, 4,500 tasks, 2,000 cars and 1,000 models. The longest took about 6 s.
- Plans that were cut short, doubled, piped in or in other encodings, or had repeated fields, odd numbers or odd names.
- A plan that was linked, replaced, renamed or deleted while open, two boards on one plan, signals during a search, and screens from 1 by 1 to 400 by 100.

### Bug: with a task that comes after all the others selected, each key takes seconds, and a change can be lost
**Input.** A line of the size that README.md gives, ending in an inspection that comes after every other task:

```python
import json
tasks = [{"name": f"Task {n:04}", "seconds": {"Base": 3}} for n in range(1, 4500)]
tasks.append({"name": "Final inspection", "seconds": {"Base": 3}, "after": [t["name"] for t in tasks]})
stations = [{"name": f"S{n + 1}", "length_m": 7.5, "tasks": tasks[15 * n:15 * n + 15]} for n in range(300)]
print(json.dumps({"line": "L", "cycle_seconds": 60, "car_spacing_m": 6, "models": ["Base"],
                  "sequence": ["Base"] * 2000, "stations": stations}))
```

Open it at 80 by 24, and select Final inspection (→ 299 times, and ↓ 14 times). Then do either of these:
1. Type `-` 40 times, as holding the key down would.
2. Press `-` once. When the header says 61 s, close the terminal, or send SIGTERM.

**The right answer.** In 1, the header reaches 100 s in a second or two. It takes 1.4 s on the same plan without that `after`. In 2, the plan is saved at 61 s, since NOTES.md says that a change is saved "within about half a second" and "at exit". Without the `after`, changes survive both endings.

**What it did.** In 1, it took 177 s in one run and 247 s in another. In 2, it ended after 5 s with the plan still at 60 s, and didn't print the board. After SIGTERM it said "stopped: the grace period after a signal ran out". Left alone, a single `-` was saved after nearly 6 s. With 60 stations and 900 tasks, the 40 keys take 1.3 s.

### For the owner to decide
I saw each of these. None breaks a written rule, but each could hurt a supervisor.
- **A fixed tool or a pin stops a whole handover.** That's the open question in NOTES.md. In the example, four of the six workers can't be covered by `<` or `>`.
- **`b` and `f` give work back to the absent worker,** as the ticket allows. After `>` at Wiring, `f` proposes 57 s with four tasks for Lupita, and nothing says that she's away.
- **`p` on a proposal writes the sheets of the old board.** On the example, press `b` and then `p`. Under "Every station passes", it says "Wrote a work sheet for each station", and two of those sheets say DOES NOT PASS. Should the notice say which board it wrote?
- **`f` can stop far short of `b`.** On a random line of 300 stations with all 4,500 tasks at the first, `b` found a balance at 60 s, and `f` proposed 675 s. On 2 of 122 evenly filled lines, `b` beat `f` by a second. Each time, `f` said that it had stopped early.
- **A board that can't be saved is lost if the terminal is closed.** Change the plan from outside, press `>`, and close the window while it says "Not saved". There's no terminal to print the board on, and no copy.
- **`r` keeps no copy of moves from an earlier run.** Press `>`, quit and open the plan again. If an editor now saves its older text, `r` loads that, and the handover is nowhere.
- **One worker can be at two stations under names that look the same.** "Raúl" opens beside "Raúl " with a space, or beside "Raúl" with a combining accent.

### What README.md calls proved
The claims on placing tasks, actions, keeping up and what's shown say what README.md does. In a scratch copy, all 169 claims were still proved with these five slips in it, so README.md now says that those jobs are only tested:
- A save writes to another file.
- Opening alters the plan's text before it's parsed.
- A failed save shows no warning.
- `b` always gives up.
- `f` runs `b`'s search.

## 2027-01-08, a second review, at ef13135
No new bug. The code hasn't changed, so the bug above is still open. I ran the built program on a terminal, where the first review hadn't looked:
- `b` or `f` on 1,500 random lines of 9 to 14 tasks and 3 to 8 stations, with pins, fixed tools, ties and short stations. Every answer matched a separate exact search in its speed, its number of moves and whether a station ends behind, even the 10 that stopped early. The listed moves were the ones saved.
- `b` and `f` on 60 lines of 10 to 61 stations, with an empty one added at the end and a known balance. `b` gave up on one, and said so. `f` never stopped early on 90 lines of 8 tasks, with up to 1,000 models and 30,000 cars.
- 500 searches canceled within 30 ms. After every 25, `b` gave its usual proposal, and none was left running.
- 360 endings timed to meet a save, by `q`, Ctrl-C, a signal or a closed terminal, and 120 runs under a shell with Ctrl-Z, `fg`, `kill` or a closed window. Also a terminal that stopped taking output, a held key, and writes that failed and then worked. No change was lost.
- 244 plans with emoji, wide letters, combining marks and numbers at their limits, each with 120 random keys and some resizing. None panicked or lost a task, and `p` always matched `--print`.
- 17 odd names for the plan's file, `--sheets` naming a pipe, a folder or a hard link to the plan, and a link or a folder that was swapped while open.
- Pasted text, function keys, pages reopened after scrolling, and the line numbers given for a plan's mistakes.
- Other shapes of large line: one chain of 4,500 tasks, one task before all the others, 1,500 hand tools, 300,000 cars, and 299 handovers that were all undone. The slowest had 4,500 tasks in zones of 150, each after all of the zone before. It opened in 7 s, and `f` took 13 s, beside two other runs.

### For the owner to decide
I saw each of these, and none is in the list above.
- **Quitting says nothing when her saved moves are no longer on the disk.** Press `>`, wait for the save, and replace the plan from outside. `-` shows "Not saved", but `u` clears that warning, though the handover on the screen is in no file. `q` then exits with 0 and prints nothing. It does the same if the plan is deleted after the save, which leaves no plan at all. You settled that quitting keeps no copy. Should it warn, or print the board?
- **The written sheets can be stale, or another line's.** On the example, press `b`, Enter, `p`, `u` and `q`. All six sheets say PASSES, two of the saved plan's stations overrun, and nothing says so. And two plans that are opened from one folder share work-sheets.txt, so `p` on one replaces the other's sheets.
- **A sheet can run to several pages,** though README.md says "one to a page". With the example's sequence repeated to 480 cars, one shift, three sheets have 262 to 306 lines, nearly all of them "Cars to watch". One is Wiring's, which passes.
- **At a station that's shorter than the cars' spacing, an overrun may carry nothing over.** With 58 s of work in 5 m, and cars 6 m and 60 s apart, each car overruns by 8 s. The station rightly fails, but the chart says "0!", and every car starts on time. That follows README.md's rule, while NOTES.md says that "every unfinished second goes on to the next car".
- **`r`'s copy of a private plan isn't private.** The plan had mode 600, and its copy got 644.
