"""How a script writes a large plan, runs the built program on it, and reads the report."""

import json
import os
import re
import subprocess
from dataclasses import dataclass, field
from decimal import Decimal
from pathlib import Path


@dataclass
class Plan:
    areas: dict  # for each room, all of which have the use "any"
    corridors: list
    routes: list  # for each door, where it leads from, where it leads to and its width
    stairs: set = field(default_factory=set)  # positions in `routes`

    def as_written(self):
        doors = [{"name": door_name(at), "from": start, "to": end, "width": width} for at, (start, end, width) in enumerate(self.routes)]
        for at in self.stairs:
            doors[at]["stair"] = True
        rooms = [{"name": name, "use": "any", "area": area} for name, area in self.areas.items()]
        return {"rooms": rooms, "corridors": self.corridors, "doors": doors}


def door_name(at):
    return f"Door {at}"


def to_json(value):
    """Like json.dumps, which can't write a Decimal. A float would lose digits of the largest measures."""
    if isinstance(value, dict):
        return "{" + ", ".join(f"{json.dumps(key)}: {to_json(item)}" for key, item in value.items()) + "}"
    if isinstance(value, list):
        return "[" + ", ".join(map(to_json, value)) + "]"
    return f"{value:e}" if isinstance(value, Decimal) else json.dumps(value)


@dataclass
class Run:
    exit_code: int
    report: str
    stderr: str
    seconds: float  # This is processor time, since other scripts run alongside.
    plan_bytes: int

    def cases(self):
        _rooms, _doors, *cases, _overlooked, _result = self.report.split("\n\n")
        return cases

    def door_table(self):
        """The lines below the table's title, including any that names the stairs."""
        _rooms, doors, _rest = self.report.split("\n\n", 2)
        return doors.splitlines()[1:]

    def door_rows(self):
        """Each door's cells, by their columns' headings."""
        headings, *rows = (re.split(r"  +", line) for line in self.door_table() if not line.startswith("Stairs, at "))
        return [dict(zip(headings, row)) for row in rows]

    def counts(self):
        """Each door's count with every exit open, by its name."""
        return {row["Door"]: int(row["On routes"]) for row in self.door_rows()}


def run(plan, *options, area_per_person, **width_factors):
    """Runs the program under a code that has these factors. It has to reach a verdict."""
    Path("code").write_text(to_json({"area_per_person": {"any": area_per_person}, **width_factors}))
    Path("plan").write_text(to_json(plan.as_written()))

    before = os.times().children_user
    ran = subprocess.run([os.environ["PROGRAM"], *options, "code", "plan"], capture_output=True, text=True)
    seconds = os.times().children_user - before
    assert "\nResult: " in ran.stdout, ran.stderr
    assert ("\nStairs, at " in ran.stdout) == bool(plan.stairs)
    return Run(ran.returncode, ran.stdout, ran.stderr, seconds, Path("plan").stat().st_size)
