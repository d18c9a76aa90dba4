#!/usr/bin/env python3
"""Balances a whole plant's line in the built program, $PROGRAM, on a pseudo-terminal.

The sheets that it writes are compared with a separate calculation from the plan that it saves.
"""
import fcntl
import json
import os
import pty
import random
import struct
import subprocess
import termios
import time
from fractions import Fraction

STATIONS, TASKS_EACH, MODELS, CARS = 300, 15, 20, 2000
DOWN, RIGHT = b"\x1b[B", b"\x1b[C"


def make_plan():
    rng = random.Random(1)
    models = [f"M{model}" for model in range(MODELS)]

    def task(number):
        return {
            "name": f"Task {number}",
            "seconds": {model: rng.randint(1, 6) for model in models},
            "after": [f"Task {earlier}" for earlier in (number - 100, number - 200) if earlier >= 0],
        }

    return {
        "line": "Plant",
        "cycle_seconds": 60,
        "car_spacing_m": 6,
        "models": models,
        "sequence": rng.choices(models, k=CARS),
        "stations": [
            {"name": f"S{at}", "length_m": 7.5, "tasks": [task(at * TASKS_EACH + n) for n in range(TASKS_EACH)]}
            for at in range(STATIONS)
        ],
    }


def type_keys(keys):
    keyboard, terminal = pty.openpty()
    fcntl.ioctl(terminal, termios.TIOCSWINSZ, struct.pack("4H", 50, 200, 0, 0))
    program = subprocess.Popen([os.environ["PROGRAM"], "plan.json"], stdin=terminal, stdout=terminal)
    os.close(terminal)

    started, screen = time.monotonic(), b""
    while b"pick up" not in screen:
        screen += os.read(keyboard, 65536)
    opened = time.monotonic()

    os.write(keyboard, keys)
    try:
        while os.read(keyboard, 65536):
            pass
    except OSError:
        pass  # On Linux, this is how a read says that the program has closed the terminal.

    assert program.wait() == 0
    print(f"opened in {opened - started:.2f} s, and took {time.monotonic() - opened:.2f} s for the keys")


def passes(plan, station):
    cycle = plan["cycle_seconds"]
    space = cycle * Fraction(str(station["length_m"])) / Fraction(str(plan["car_spacing_m"]))
    work = {model: sum(task["seconds"][model] for task in station["tasks"]) for model in plan["models"]}
    clock = 0
    for car, model in enumerate(plan["sequence"]):
        clock = max(clock, car * cycle) + work[model]
        if clock - car * cycle > space:
            return False
    return True


def all_tasks(plan):
    return {task["name"]: task["seconds"] for station in plan["stations"] for task in station["tasks"]}


before = make_plan()
with open("plan.json", "w") as file:
    json.dump(before, file)

# Carry the second task three stations down the line, speed the line up, write the sheets and quit.
type_keys(DOWN + b" " + RIGHT * 3 + b" +npq")

with open("plan.json") as file:
    after = json.load(file)
assert after["cycle_seconds"] == 59 and after["stations"][3]["tasks"][0]["name"] == "Task 1"
assert all_tasks(after) == all_tasks(before)

with open("work-sheets.txt") as file:
    verdicts = ["PASSES" in page for page in file.read().split("\f")]
assert verdicts == [passes(after, station) for station in after["stations"]]
assert any(verdicts) and not all(verdicts)
