#!/usr/bin/env python3
"""Presses b and f in the built program, on a line of 300 stations with all 4,500 tasks at the first."""
import json
import os
import subprocess
from pathlib import Path

from board_terminal import Board


def accepted_cycle(key):
    tasks = [{"name": f"T{n}", "seconds": {"Base": 1 + n % 5, "Mid": 1 + n % 4, "Lux": 1 + n % 6}} for n in range(1, 4501)]
    stations = [{"name": f"S{at + 1}", "length_m": 7.5, "tasks": tasks if at == 0 else []} for at in range(300)]
    models = ["Base", "Mid", "Lux"]
    line = {"line": "L", "cycle_seconds": 60, "car_spacing_m": 6, "models": models, "sequence": (models * 667)[:2000]}
    Path("plan.json").write_text(json.dumps({**line, "stations": stations}))

    board = Board("plan.json")
    board.press(key, "Enter accept")
    board.quit(b"\rq")
    assert subprocess.check_output([os.environ["PROGRAM"], "plan.json", "--print"]).count(b"PASSES") == 300
    return json.loads(Path("plan.json").read_bytes())["cycle_seconds"]


assert accepted_cycle(b"b") == 60
fastest = accepted_cycle(b"f")
assert fastest <= 60, f"f proposed {fastest} s"
