#!/usr/bin/env python3
"""Types the same keys into the built program, on lines of 4,500 tasks with different prerequisites.

Whichever task is selected, no key may be much slower than it is on a line that has none.
This needs Linux, since it reads the program's processor time from /proc.
"""
import os
from pathlib import Path

from board_terminal import DOWN, LEFT, RIGHT, Board
from plans import long_line, write_plan

STATIONS, TASKS_EACH = 100, 45
LAST = STATIONS * TASKS_EACH - 1
MIDDLE = LAST // 2

# Each has the task to select, and gives the numbers of any task's prerequisites.
SHAPES = {
    "after all": (LAST, lambda task: range(task) if task == LAST else []),
    "before all": (0, lambda task: [0] if task > 0 else []),
    "between all": (MIDDLE, lambda task: range(task) if task == MIDDLE else [MIDDLE] if task > MIDDLE else []),
    "beside one that's after all": (0, lambda task: range(1, task) if task == LAST else []),
    "after the ten before": (MIDDLE, lambda task: range(max(task - 10, 0), task)),
}

KEYS = {
    "slowing down": b"-" * 20,
    "carrying": b" " + (LEFT + RIGHT) * 10 + b" ",
    "details": b"d" + DOWN * 20 + b"d",
    "the sheet": b"w" + DOWN * 20 + b"w",
}


def line_with(prerequisites):
    tasks = [
        {"name": f"Task {task:04}", "seconds": {"Base": 1}, "after": [f"Task {other:04}" for other in prerequisites(task)]}
        for task in range(LAST + 1)
    ]
    return long_line(tasks, STATIONS, TASKS_EACH)


# This is the processor's time, since other tests run beside this one.
def seconds_used(board):
    user, system = Path(f"/proc/{board.program.pid}/stat").read_text().rpartition(")")[2].split()[11:13]
    return (int(user) + int(system)) / os.sysconf("SC_CLK_TCK")


def time_keys(selected, prerequisites):
    write_plan(line_with(prerequisites))
    board, cycle = Board("plan.json", columns=80, rows=24), 61
    times = {"opening": seconds_used(board)}
    board.press(RIGHT * (selected // TASKS_EACH) + DOWN * (selected % TASKS_EACH) + b"-", f"every {cycle} s")
    for name, keys in KEYS.items():
        # The last key changes the header, which shows that the others are done.
        cycle += keys.count(b"-") + 1
        before = seconds_used(board)
        board.press(keys + b"-", f"every {cycle} s")
        times[name] = seconds_used(board) - before

    board.quit()
    return times


plain = time_keys(MIDDLE, lambda task: [])
for shape, (selected, prerequisites) in SHAPES.items():
    for name, seconds in time_keys(selected, prerequisites).items():
        report = f"{shape}: {name} took {seconds:.2f} s, and {plain[name]:.2f} s with no prerequisites"
        print(report)
        assert seconds < 4 * plain[name] + 1, report
