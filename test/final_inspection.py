#!/usr/bin/env python3
"""Selects a task that comes after all 4,499 others in the built program, and slows the line."""
import os
import time

from board_terminal import DOWN, RIGHT, Board
from plans import long_line, read_plan, write_plan


def select_final_inspection():
    tasks = [{"name": f"Task {number:04}", "seconds": {"Base": 3}} for number in range(1, 4500)]
    tasks.append({"name": "Final inspection", "seconds": {"Base": 3}, "after": [task["name"] for task in tasks]})
    write_plan(long_line(tasks, stations=300, tasks_each=15))

    board = Board("plan.json", columns=80, rows=24)
    board.press(RIGHT * 299 + DOWN * 14, "Final inspection: Base")
    return board


def terminate(board):
    board.program.terminate()


def close_terminal(board):
    os.close(board.keyboard)


def type_ahead_and_terminate(board):
    os.write(board.keyboard, b"." * 1000)
    time.sleep(0.05)
    terminate(board)


for ending in (terminate, close_terminal, type_ahead_and_terminate):
    board = select_final_inspection()
    board.press(b"-", "every 61 s")
    ending(board)
    board.program.wait(30)
    assert read_plan()["cycle_seconds"] == 61, ending.__name__

board = select_final_inspection()
started = time.monotonic()
board.press(b"-" * 40, "every 100 s")
seconds = time.monotonic() - started
print(f"forty keys took {seconds:.1f} s")
board.quit()

# Other tests run beside this one, and its build is slower than a plain one.
assert seconds < 15 and read_plan()["cycle_seconds"] == 100
