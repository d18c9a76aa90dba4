"""Works out the sheets for large.py's line from its plan. It shares no code with the program."""
import math
from fractions import Fraction
from itertools import zip_longest


def space(plan, station):
    return plan["cycle_seconds"] * Fraction(str(station["length_m"])) / Fraction(str(plan["car_spacing_m"]))


def work_by_model(plan, station):
    return {model: sum(task["seconds"][model] for task in station["tasks"]) for model in plan["models"]}


def heading(plan, number, station):
    cycle = plan["cycle_seconds"]
    yield f"{plan['line']}: work sheet for station {number}, {station['name']}"
    yield f"Line speed: a car every {cycle} s, {3600 / cycle:.1f} an hour"
    yield f"Space: {station['length_m']:.2f} m, or {math.floor(space(plan, station))} s"


def task_tables(plan, station, places):
    # The steps and the tasks' names take 21 columns. M0 to M9 take 4 each, and the other models 5.
    for models in (plan["models"][:13], plan["models"][13:]):
        yield "Task, in seconds " + " ".join(models)
        for step, task in enumerate(station["tasks"], 1):
            yield f"{step}. {task['name']} " + " ".join(str(task["seconds"][model]) for model in models)
            if task["after"] and "M0" in models:
                yield "After: " + ", ".join(f"{name} ({places[name][0]})" for name in sorted(task["after"], key=places.get))
        yield "Total " + " ".join(str(work_by_model(plan, station)[model]) for model in models)


def outcome(plan, station):
    cycle, work, room = plan["cycle_seconds"], work_by_model(plan, station), space(plan, station)
    clock, overruns, watched = 0, 0, []
    for car, model in enumerate(plan["sequence"]):
        enters = car * cycle
        starts = max(clock, enters)
        clock = starts + work[model]
        behind = max(clock - enters - cycle, 0)
        overrun = max(math.ceil(clock - enters - room), 0)
        overruns += overrun > 0
        if starts > enters or behind or overrun:
            row = f"{car + 1} {model} {starts - enters} {work[model]} {behind} {overrun or '-'}"
            watched.append((-overrun, -behind, car, row))

    if overruns:
        yield f"DOES NOT PASS: overruns on {overruns} {'car' if overruns == 1 else 'cars'} of the {len(plan['sequence'])} planned."
    else:
        yield f"PASSES: keeps up on every car of the {len(plan['sequence'])} planned."
    if behind:
        yield f"Ends the sequence {behind} s behind."
    if watched:
        yield from ["Cars to watch, in seconds", "Car Model Late start Work Carried over Overrun"]
        yield from [row for *_, row in sorted(sorted(watched)[:20], key=lambda listed: listed[2])]
    if len(watched) > 20:
        yield f"And {len(watched) - 20:,} more {'car' if len(watched) == 21 else 'cars'} to watch."


def check_sheets(plan, sheets):
    stations = list(enumerate(plan["stations"], 1))
    places = {task["name"]: (number, row) for number, station in stations for row, task in enumerate(station["tasks"])}
    pages = sheets.split("\f")
    assert len(pages) == len(stations)
    for page, (number, station) in zip(pages, stations):
        found = [" ".join(row.split()) for row in page.splitlines() if row]
        expected = [*heading(plan, number, station), *task_tables(plan, station, places), *outcome(plan, station)]
        for found_row, expected_row in zip_longest(found, expected):
            assert found_row == expected_row, f"sheet {number} has {found_row!r} in place of {expected_row!r}"
