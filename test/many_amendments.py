#!/usr/bin/env python3
"""Runs the built program, $PROGRAM, with many amendments, outside its cases and inside one."""

import json
import os
import subprocess
from datetime import date, timedelta
from pathlib import Path

EXAMPLES = Path(__file__).resolve().parent.parent / "examples"
PRECEDENCE = json.loads((EXAMPLES / "rules.json").read_text())["precedence"]


def days_from(first, count):
    return [str(first + timedelta(days=offset)) for offset in range(count)]


def case(name, first, last):
    awards = [
        {"benefit": benefit, "from": first, "to": last, "yearly_income": 365000}
        for benefit in ("sickness", "disability")
    ]
    return {"name": name, "awards": awards}


def compare(cases, amendments):
    Path("cases.json").write_text(json.dumps({"cases": cases}))
    Path("rules.json").write_text(json.dumps({"precedence": PRECEDENCE, "amendments": amendments}))
    options = ["--rules", "rules.json", "--approved", EXAMPLES / "approved.json"]
    ran = subprocess.run([os.environ["PROGRAM"], "cases.json", *options], capture_output=True, text=True)
    assert ran.returncode in (0, 1), ran.stderr
    return ran.stdout


# A thousand amendments that lie outside 2,000 cases only add a column to the report.
cases = [case(f"Person {number}", "2026-03-01", "2026-03-31") for number in range(2_000)]
before = [{"from": day, "precedence": PRECEDENCE} for day in days_from(date(2020, 1, 1), 500)]
after = [{"from": day, "precedence": PRECEDENCE[::-1]} for day in days_from(date(2026, 4, 1), 500)]
amended = compare(cases, after + before)
in_force = before[-1]["from"]
assert amended.count(in_force) == len(cases)
assert [word for word in amended.split() if word not in ("Rules", in_force)] == compare(cases, []).split()

# A minimum is carried on through an amendment on each of 20,000 days.
days = days_from(date(2026, 1, 1), 20_001)
lower = [{**rule, "daily_minimum": 0} for rule in PRECEDENCE]
daily = [{"from": day, "precedence": lower, "protects_running": True} for day in reversed(days[1:])]
timeline = compare([case("Long", days[0], days[-1])], daily).split("\n\n")[1]
assert [line.split()[3] for line in timeline.splitlines()[1::2]] == ["original"] + days[1:]
assert all(line.split()[2] == "300" for line in timeline.splitlines()[2::2])
assert timeline.count("down to the kept minimum") == len(daily)
