#!/usr/bin/env python3
"""Runs a copy of the built program whose older module goes wrong, in each way that Python can."""

import os
import shutil
import subprocess
from pathlib import Path

EXAMPLE = Path(__file__).resolve().parent.parent / "example"
FAULTS = [
    "raise ValueError('out of order')",
    "raise MemoryError",
    "sys.exit(0)",
    "os._exit(0)",
    "os._exit(1)",
    "os.kill(os.getpid(), signal.SIGKILL)",
    "return None",
    "return RoomResult(1, [])",
    "return RoomResult(0, verdicts)",
    "return RoomResult(-1, verdicts)",
    "return RoomResult(1.5, verdicts)",
    "return RoomResult(2**62, verdicts)",
    "return RoomResult(2**63, verdicts)",
]

program = shutil.copy(os.environ["PROGRAM"], ".")
shutil.copytree(
    os.environ["PROGRAM"] + ".foreign",
    program + ".foreign",
    ignore=shutil.ignore_patterns("occupancy*.pyc"),  # Python would run this and not the new source.
)
[module] = Path().glob("*.foreign/**/occupancy.py")
original = module.read_text()


def run_with(statement):
    module.unlink()
    module.write_text(f"""{original}
import os, signal, sys

def check_room(area, area_per_person, door_widths, width_per_person):
    verdicts = [True for _ in door_widths]
    {statement}
""")
    command = [program, EXAMPLE / "code.json", EXAMPLE / "centre.json"]
    return subprocess.run(command, capture_output=True, text=True, timeout=60)


# This shows that the copy works, and runs the new module.
assert "At exits: 6 " in run_with("return RoomResult(1, verdicts)").stdout

wrong = []
for fault in FAULTS:
    ran = run_with(fault)
    says_why = any(line.startswith("occupancy: ") for line in ran.stderr.splitlines())
    if (ran.returncode, ran.stdout, says_why) != (2, "", True):
        wrong.append(f"{fault}: exit code {ran.returncode}")
assert not wrong, "\n".join(wrong)
