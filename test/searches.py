#!/usr/bin/env python3
"""Presses b and f in the built program, on lines that are too long to search in full."""
import os
import time
from pathlib import Path

from board_terminal import Board
from plans import passing_stations, read_plan, write_plan

EXAMPLE = read_plan(Path(__file__).parent.parent / "examples/trim-line.json")


def write_copies(count, cycle):
    """Puts copies of the example end to end, each with its own names, and repeats the sequence 20 times."""

    def renamed(item, copy):
        def rename(name):
            return name if name in EXAMPLE["hand_tools"] else f"{name} {copy}"

        result = dict(item)
        for key, value in item.items():
            if key in ("name", "worker"):
                result[key] = rename(value)
            elif key in ("after", "tools", "fixed_tools"):
                result[key] = [rename(name) for name in value]
            elif key == "tasks":
                result[key] = [renamed(task, copy) for task in value]
        return result

    stations = [renamed(station, copy) for copy in range(count) for station in EXAMPLE["stations"]]
    write_plan({**EXAMPLE, "cycle_seconds": cycle, "sequence": EXAMPLE["sequence"] * 20, "stations": stations})


def places(plan):
    return {(task["name"], station["name"]) for station in plan["stations"] for task in station["tasks"]}


def accept(copies, cycle, key):
    """Accepts the key's proposal, and returns the cycle and the moves that were saved."""
    write_copies(copies, cycle)
    before, started = read_plan(), os.times().children_user
    board = Board("plan.json")
    board.press(key, "Enter accept")
    board.quit(b"\rq")

    # This is the processor's time, since other tests run beside this one. A search should take about
    # ten seconds at most, and the program that scripts are given runs at half the speed of a plain build.
    seconds = os.times().children_user - started
    print(f"{key.decode()} took {seconds:.1f} s on {6 * copies} stations at {cycle} s")
    assert seconds < 20

    assert passing_stations() == 6 * copies
    return read_plan()["cycle_seconds"], places(read_plan()) - places(before)


assert len(accept(3, 60, b"b")[1]) == 6
assert len(accept(3, 58, b"b")[1]) <= 18
for copies in (3, 50):
    cycle, moves = accept(copies, 60, b"f")
    assert cycle <= 58 and len(moves) <= 6 * copies
    assert accept(copies, cycle, b"b") == (cycle, moves)

# Saving, Esc and q don't wait for a search. This one would go on until it gave up.
write_copies(50, 57)
board = Board("plan.json")
board.press(b"+f", "Searching for the fastest speed")
time.sleep(1.5)
assert read_plan()["cycle_seconds"] == 56
board.press(b"\x1b", "pick up")
board.press(b"b", "Searching for a balance at 56 s")
started = time.monotonic()
board.quit()
assert time.monotonic() - started < 1
