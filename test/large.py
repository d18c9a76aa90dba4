#!/usr/bin/env python3
"""Runs the built program on a whole plant's line, of 300 stations, 4,500 tasks and 2,000 cars.

There are five scenarios: carrying a task, accepting the fastest speed, handing work down the whole
line, reloading a plan from another folder, and reloading plans with odd names. Each has a folder of
its own. The first two compare every line of the sheets with the calculation in plain_sheets.py.
"""
import os
import random
import time
from pathlib import Path

from board_terminal import DOWN, RIGHT, Board
from plain_sheets import check_sheets
from plans import CARS, long_line, passing_stations, printed_sheets, read_plan, write_plan

STATIONS, TASKS_EACH, MODELS = 300, 15, 20

# Carries the second task three stations down the line.
CARRY = DOWN + b" " + RIGHT * 3 + b" "


def plant_line():
    rng = random.Random(1)
    models = [f"M{model}" for model in range(MODELS)]
    sequence = rng.choices(models, k=CARS)

    def task(number):
        return {
            "name": f"Task {number}",
            "seconds": {model: rng.randint(1, 6) for model in models},
            "after": [f"Task {earlier}" for earlier in (number - 100, number - 200) if earlier >= 0],
        }

    tasks = [task(number) for number in range(STATIONS * TASKS_EACH)]
    return long_line(tasks, STATIONS, TASKS_EACH, models, sequence)


def type_keys(keys, plan="plan.json", once_open=lambda: None):
    started = time.monotonic()
    board = Board(plan)
    opened = time.monotonic()

    once_open()
    board.quit(keys)
    print(f"opened in {opened - started:.2f} s, and took {time.monotonic() - opened:.2f} s for the keys")


def all_tasks(plan):
    return {task["name"]: task["seconds"] for station in plan["stations"] for task in station["tasks"]}


def speed_up_and_reload(path, opened, edited):
    """Opens a plan, which someone else then replaces before + and r are pressed."""
    write_plan(opened, path)
    write_plan(edited, "edited.json")
    type_keys(b"+rq", path, once_open=lambda: os.replace("edited.json", path))


def carry_a_task():
    """Also opens the task's details, speeds up and writes the sheets."""
    before = plant_line()
    write_plan(before)
    type_keys(CARRY + b"dd+npq")

    after, sheets = read_plan(), Path("work-sheets.txt").read_text()
    assert after["cycle_seconds"] == 59 and after["stations"][3]["tasks"][0]["name"] == "Task 1"
    assert all_tasks(after) == all_tasks(before)
    check_sheets(after, sheets)
    assert all(text in sheets for text in ["PASSES", "DOES NOT PASS", "Ends the sequence"])
    assert printed_sheets() == sheets


def accept_the_fastest_speed():
    before = plant_line()
    write_plan(before)
    board = Board("plan.json")
    board.press(b"f", "a better one may exist")
    board.quit(b"\rpq")

    after, sheets = read_plan(), Path("work-sheets.txt").read_text()
    check_sheets(after, sheets)
    assert after["cycle_seconds"] < 60 and printed_sheets() == sheets and passing_stations() == STATIONS
    assert all_tasks(after) == all_tasks(before)


def hand_work_down_the_line():
    """Hands the work on until the last station has it all, and then back by one station."""
    before = plant_line()
    write_plan(before)
    type_keys(b">" * STATIONS + b"<<uq")

    after = read_plan()
    assert [task["name"] for task in after["stations"][-2]["tasks"]] == list(all_tasks(before))
    assert sum(len(station["tasks"]) for station in after["stations"]) == STATIONS * TASKS_EACH
    assert all_tasks(after) == all_tasks(before)


def reload_from_another_folder():
    """The copy goes in the working folder, where links have taken its first two names."""
    os.symlink(os.devnull, "plan.json.before-reload-1")
    os.symlink("../missing", "plan.json.before-reload-2")
    edited = plant_line()
    write_plan(edited)
    type_keys(CARRY + b"+q")
    opened = read_plan()
    speed_up_and_reload("../plan.json", opened, edited)

    assert read_plan("../plan.json") == edited
    assert read_plan("plan.json.before-reload-3") == {**opened, "cycle_seconds": 58}
    assert not any("before-reload" in name for name in os.listdir(".."))


def reload_plans_with_odd_names():
    """The limits in package.stet have to allow the copy, whatever the plan is called."""
    edited = plant_line()
    del edited["stations"][1:]
    for name in [".plan", "-línea *2", os.fsdecode(b"\xff.json"), "plan.json.before-reload-9"]:
        speed_up_and_reload(f"../{name}", {**edited, "cycle_seconds": 59}, edited)
        assert os.path.isfile(f"{name}.before-reload-1"), ascii(name)


top = Path.cwd()
for scenario in [
    carry_a_task,
    accept_the_fastest_speed,
    hand_work_down_the_line,
    reload_from_another_folder,
    reload_plans_with_odd_names,
]:
    # The folder above the working one is the scenario's own too, since some keep their plan there.
    folder = top / scenario.__name__ / "working"
    folder.mkdir(parents=True)
    os.chdir(folder)
    scenario()
