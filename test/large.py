#!/usr/bin/env python3
"""Balances a whole plant's line in the built program, $PROGRAM, on a pseudo-terminal.

Each line of the sheets is compared with a separate calculation from the plan that it saves.
"""
import json
import math
import os
import random
import subprocess
import time
from fractions import Fraction
from itertools import zip_longest

from board_terminal import DOWN, RIGHT, Board

STATIONS, TASKS_EACH, MODELS, CARS = 300, 15, 20, 2000


def make_plan():
    rng = random.Random(1)
    models = [f"M{model}" for model in range(MODELS)]

    def task(number):
        return {
            "name": f"Task {number}",
            "seconds": {model: rng.randint(1, 6) for model in models},
            "after": [f"Task {earlier}" for earlier in (number - 100, number - 200) if earlier >= 0],
        }

    return {
        "line": "Plant",
        "cycle_seconds": 60,
        "car_spacing_m": 6,
        "models": models,
        "sequence": rng.choices(models, k=CARS),
        "stations": [
            {"name": f"S{at}", "length_m": 7.5, "tasks": [task(at * TASKS_EACH + n) for n in range(TASKS_EACH)]}
            for at in range(STATIONS)
        ],
    }


def type_keys(keys, plan="plan.json", once_open=lambda: None):
    started = time.monotonic()
    board = Board(plan)
    opened = time.monotonic()

    once_open()
    board.quit(keys)
    print(f"opened in {opened - started:.2f} s, and took {time.monotonic() - opened:.2f} s for the keys")


def space(plan, station):
    return plan["cycle_seconds"] * Fraction(str(station["length_m"])) / Fraction(str(plan["car_spacing_m"]))


def work_by_model(plan, station):
    return {model: sum(task["seconds"][model] for task in station["tasks"]) for model in plan["models"]}


def heading(plan, number, station):
    cycle = plan["cycle_seconds"]
    yield f"{plan['line']}: work sheet for station {number}, {station['name']}"
    yield f"Line speed: a car every {cycle} s, {3600 / cycle:.1f} an hour"
    yield f"Space: {station['length_m']:.2f} m, or {math.floor(space(plan, station))} s"


def task_tables(plan, station, places):
    # The steps and the tasks' names take 21 columns. M0 to M9 take 4 each, and the other models 5.
    for models in (plan["models"][:13], plan["models"][13:]):
        yield "Task, in seconds " + " ".join(models)
        for step, task in enumerate(station["tasks"], 1):
            yield f"{step}. {task['name']} " + " ".join(str(task["seconds"][model]) for model in models)
            if task["after"] and "M0" in models:
                yield "After: " + ", ".join(f"{name} ({places[name][0]})" for name in sorted(task["after"], key=places.get))
        yield "Total " + " ".join(str(work_by_model(plan, station)[model]) for model in models)


def outcome(plan, station):
    cycle, work, room = plan["cycle_seconds"], work_by_model(plan, station), space(plan, station)
    clock, overruns, watched = 0, 0, []
    for car, model in enumerate(plan["sequence"]):
        enters = car * cycle
        starts = max(clock, enters)
        clock = starts + work[model]
        behind = max(clock - enters - cycle, 0)
        overrun = max(math.ceil(clock - enters - room), 0)
        overruns += overrun > 0
        if starts > enters or behind or overrun:
            row = f"{car + 1} {model} {starts - enters} {work[model]} {behind} {overrun or '-'}"
            watched.append((-overrun, -behind, car, row))

    if overruns:
        yield f"DOES NOT PASS: overruns on {overruns} {'car' if overruns == 1 else 'cars'} of the {CARS} planned."
    else:
        yield f"PASSES: keeps up on every car of the {CARS} planned."
    if behind:
        yield f"Ends the sequence {behind} s behind."
    if watched:
        yield from ["Cars to watch, in seconds", "Car Model Late start Work Carried over Overrun"]
        yield from [row for *_, row in sorted(sorted(watched)[:20], key=lambda listed: listed[2])]
    if len(watched) > 20:
        yield f"And {len(watched) - 20:,} more {'car' if len(watched) == 21 else 'cars'} to watch."


def check_sheets(plan, sheets):
    stations = list(enumerate(plan["stations"], 1))
    places = {task["name"]: (number, row) for number, station in stations for row, task in enumerate(station["tasks"])}
    pages = sheets.split("\f")
    assert len(pages) == STATIONS
    for page, (number, station) in zip(pages, stations):
        found = [" ".join(row.split()) for row in page.splitlines() if row]
        expected = [*heading(plan, number, station), *task_tables(plan, station, places), *outcome(plan, station)]
        for found_row, expected_row in zip_longest(found, expected):
            assert found_row == expected_row, f"sheet {number} has {found_row!r} in place of {expected_row!r}"


def all_tasks(plan):
    return {task["name"]: task["seconds"] for station in plan["stations"] for task in station["tasks"]}


before = make_plan()
with open("plan.json", "w") as file:
    json.dump(before, file)

# Carry the second task three stations down the line, see its details, speed up, write the sheets and quit.
type_keys(DOWN + b" " + RIGHT * 3 + b" dd+npq")

with open("plan.json") as file:
    after = json.load(file)
assert after["cycle_seconds"] == 59 and after["stations"][3]["tasks"][0]["name"] == "Task 1"
assert all_tasks(after) == all_tasks(before)

with open("work-sheets.txt") as file:
    sheets = file.read()
check_sheets(after, sheets)
assert all(text in sheets for text in ["PASSES", "DOES NOT PASS", "Ends the sequence"])
assert subprocess.check_output([os.environ["PROGRAM"], "plan.json", "--print"], text=True) == sheets

# Accept the fastest speed, and check by the separate calculation that every station passes.
with open("fastest.json", "w") as file:
    json.dump(before, file)
board = Board("fastest.json")
board.press(b"f", "a better one may exist")
board.quit(b"\rpq")

with open("fastest.json") as plan, open("work-sheets.txt") as file:
    fastest, sheets = json.load(plan), file.read()
check_sheets(fastest, sheets)
assert fastest["cycle_seconds"] < 60 and sheets.count("PASSES") == STATIONS
assert all_tasks(fastest) == all_tasks(before)

# Hand the work down the whole line, until one station has it all, and then back by one station.
with open("handed.json", "w") as file:
    json.dump(before, file)
type_keys(b">" * STATIONS + b"<<uq", "handed.json")

with open("handed.json") as file:
    handed = json.load(file)
assert [task["name"] for task in handed["stations"][-2]["tasks"]] == list(all_tasks(before))
assert sum(len(station["tasks"]) for station in handed["stations"]) == STATIONS * TASKS_EACH
assert all_tasks(handed) == all_tasks(before)

# Reload a plan that's outside the working folder, where links have taken two names for its copy.
os.mkdir("elsewhere")
os.chdir("elsewhere")
os.symlink(os.devnull, "plan.json.before-reload-1")
os.symlink("../missing", "plan.json.before-reload-2")
with open("edited.json", "w") as file:
    json.dump(before, file)
type_keys(b"+rq", "../plan.json", once_open=lambda: os.replace("edited.json", "../plan.json"))

with open("../plan.json") as plan, open("plan.json.before-reload-3") as kept:
    assert json.load(plan) == before and json.load(kept) == {**after, "cycle_seconds": 58}
assert not any("before-reload" in name for name in os.listdir(".."))

# The limits in package.stet have to allow the copy, whatever the plan is called.
for name in [".plan", "-línea *2", os.fsdecode(b"\xff.json"), "plan.json.before-reload-9"]:
    for path, contents in [(f"../{name}", after), ("edited.json", before)]:
        with open(path, "w") as file:
            json.dump({**contents, "stations": contents["stations"][:1]}, file)
    type_keys(b"+rq", f"../{name}", once_open=lambda: os.replace("edited.json", f"../{name}"))
    assert os.path.isfile(f"{name}.before-reload-1"), ascii(name)
