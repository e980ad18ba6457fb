#!/usr/bin/env python3
"""Runs the built program, $PROGRAM, on 20,000 cases, with plain names, two that look alike, and a repeated one."""

import json
import os
import subprocess
from pathlib import Path

EXAMPLES = Path(__file__).resolve().parent.parent / "examples"
AWARD = {"benefit": "sickness", "from": "2026-03-01", "to": "2026-03-01", "yearly_income": 365000}


def compare(names):
    Path("many.json").write_text(json.dumps({"cases": [{"name": name, "awards": [AWARD]} for name in names]}))
    options = ["--rules", EXAMPLES / "rules.json", "--approved", EXAMPLES / "approved.json"]
    return subprocess.run([os.environ["PROGRAM"], "many.json", *options], capture_output=True, text=True)


names = [f"Person {number}" for number in range(20_000)]
ran = compare(names)
assert ran.returncode == 0, ran.stderr
assert [line[3:] for line in ran.stdout.splitlines() if line.startswith("== ")] == names

alike = names + ["Person0"]
ran = compare(alike)
assert ran.returncode == 0, ran.stderr
headings = [line for line in ran.stdout.splitlines() if line.startswith("== ")]
assert headings == [f"== case {place}: {name}" for place, name in enumerate(alike, 1)]

ran = compare(names + names[:1])
assert (ran.returncode, ran.stdout) == (2, "")
assert ran.stderr == 'benefit-periods: many.json: two cases have the name "Person 0"\n', ran.stderr
