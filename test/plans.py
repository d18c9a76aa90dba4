"""Makes, writes and reads plans, and prints their sheets with the built program, $PROGRAM."""
import json
import os
import subprocess
from pathlib import Path

CARS = 2000


def long_line(tasks, stations, tasks_each, models=("Base",), sequence=None):
    """Returns a plan at 60 s, whose stations are filled in turn until the tasks run out.

    Unless there's a sequence, the models take turns.
    """
    return {
        "line": "Plant",
        "cycle_seconds": 60,
        "car_spacing_m": 6,
        "models": list(models),
        "sequence": sequence or [models[car % len(models)] for car in range(CARS)],
        "stations": [
            {"name": f"S{at + 1}", "length_m": 7.5, "tasks": tasks[at * tasks_each : (at + 1) * tasks_each]}
            for at in range(stations)
        ],
    }


def write_plan(plan, path="plan.json"):
    Path(path).write_text(json.dumps(plan))


def read_plan(path="plan.json"):
    return json.loads(Path(path).read_bytes())


def printed_sheets():
    return subprocess.check_output([os.environ["PROGRAM"], "plan.json", "--print"]).decode()


def passing_stations():
    return printed_sheets().count("PASSES")
