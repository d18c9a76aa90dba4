#!/usr/bin/env python3
"""Presses b and f in the built program, on lines that are too long to search in full."""
import json
import os
import subprocess
import time
from pathlib import Path

from board_terminal import Board

EXAMPLE = json.loads((Path(__file__).parent.parent / "examples/trim-line.json").read_bytes())


def write_copies(count, cycle):
    """Puts copies of the example end to end, each with its own names, and repeats the sequence 20 times."""

    def renamed(item, copy):
        def rename(name):
            return name if name in EXAMPLE["hand_tools"] else f"{name} {copy}"

        result = dict(item)
        for key, value in item.items():
            if key in ("name", "worker"):
                result[key] = rename(value)
            elif key in ("after", "tools", "fixed_tools"):
                result[key] = [rename(name) for name in value]
            elif key == "tasks":
                result[key] = [renamed(task, copy) for task in value]
        return result

    stations = [renamed(station, copy) for copy in range(count) for station in EXAMPLE["stations"]]
    plan = {**EXAMPLE, "cycle_seconds": cycle, "sequence": EXAMPLE["sequence"] * 20, "stations": stations}
    Path("plan.json").write_text(json.dumps(plan))


def saved_plan():
    return json.loads(Path("plan.json").read_bytes())


def places(plan):
    return {(task["name"], station["name"]) for station in plan["stations"] for task in station["tasks"]}


def accept(copies, cycle, key):
    """Accepts the key's proposal, and returns the cycle and the moves that were saved."""
    write_copies(copies, cycle)
    before, started = saved_plan(), os.times().children_user
    board = Board("plan.json")
    board.press(key, "Enter accept")
    board.quit(b"\rq")

    # This is the processor's time, since other tests run beside this one. The ticket allows about
    # ten seconds, and the program that scripts are given runs at half the speed of a plain build.
    seconds = os.times().children_user - started
    print(f"{key.decode()} took {seconds:.1f} s on {6 * copies} stations at {cycle} s")
    assert seconds < 20

    sheets = subprocess.check_output([os.environ["PROGRAM"], "plan.json", "--print"])
    assert sheets.count(b"PASSES") == 6 * copies
    return saved_plan()["cycle_seconds"], places(saved_plan()) - places(before)


assert len(accept(3, 60, b"b")[1]) == 6
assert len(accept(3, 58, b"b")[1]) <= 18
for copies in (3, 50):
    cycle, moves = accept(copies, 60, b"f")
    assert cycle <= 58 and len(moves) <= 6 * copies
    assert accept(copies, cycle, b"b") == (cycle, moves)

# Saving, Esc and q don't wait for a search. This one would go on until it gave up.
write_copies(50, 57)
board = Board("plan.json")
board.press(b"+f", "Searching for the fastest speed")
time.sleep(1.5)
assert saved_plan()["cycle_seconds"] == 56
board.press(b"\x1b", "pick up")
board.press(b"b", "Searching for a balance at 56 s")
started = time.monotonic()
board.quit()
assert time.monotonic() - started < 1
