#!/usr/bin/env python3
"""Presses b, f and p in the built program, on a line of 300 stations with all 4,500 tasks at the first."""
from pathlib import Path

from board_terminal import Board
from plans import long_line, passing_stations, printed_sheets, read_plan, write_plan


def crowded_line():
    tasks = [{"name": f"T{n}", "seconds": {"Base": 1 + n % 5, "Mid": 1 + n % 4, "Lux": 1 + n % 6}} for n in range(1, 4501)]
    return long_line(tasks, stations=300, tasks_each=len(tasks), models=["Base", "Mid", "Lux"])


def accepted_cycle(key):
    write_plan(crowded_line())
    board = Board("plan.json")
    board.press(key, "Enter accept")
    board.quit(b"\rq")
    assert passing_stations() == 300
    return read_plan()["cycle_seconds"]


def write_sheets_during_a_search():
    write_plan(crowded_line())
    board = Board("plan.json", columns=80, rows=24)
    board.press(b"f", "Searching")
    board.press(b"p", "Wrote a work sheet")
    board.press(b"", "Enter accept")
    board.quit()
    assert read_plan() == crowded_line() and Path("work-sheets.txt").read_text() == printed_sheets()


write_sheets_during_a_search()
assert accepted_cycle(b"b") == 60
fastest = accepted_cycle(b"f")
assert fastest <= 60, f"f proposed {fastest} s"
