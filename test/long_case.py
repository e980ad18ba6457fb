#!/usr/bin/env python3
"""Runs the built program, $PROGRAM, on a long case, and checks the rules against what it prints.

The case has all five benefits from 2024 to the year that's given, or else to 2223. It's run
whole, and then for its last month.
"""

import json
import os
import re
import subprocess
import sys
from collections import Counter
from datetime import date
from pathlib import Path

EXAMPLES = Path(__file__).resolve().parent.parent / "examples"
LAST_YEAR = int(sys.argv[1]) if len(sys.argv) > 1 else 2223
RULES = json.loads((EXAMPLES / "rules.json").read_text())["precedence"]
MINIMUMS = {rule["benefit"]: rule["daily_minimum"] for rule in RULES}


def award(benefit, first, last, degree):
    return {"benefit": benefit, "from": first, "to": last, "yearly_income": 2**63 - 1, "degree": degree}


def number(text):
    return int(text.replace(",", ""))


# Sickness comes and goes each year, so the case has many segments.
awards = [award("sickness", f"{year}-02-11", f"{year}-10-17", 1 + year % 100) for year in range(2024, LAST_YEAR + 1)]
awards += [award(benefit, "2024-01-01", f"{LAST_YEAR}-12-31", 30) for benefit in MINIMUMS if benefit != "sickness"]
Path("long.json").write_text(json.dumps({"cases": [{"name": "Long", "awards": awards}]}))

options = ["--rules", EXAMPLES / "rules.json", "--approved", EXAMPLES / "approved.json"]
ran = subprocess.run([os.environ["PROGRAM"], "long.json", *options], capture_output=True, text=True)
assert ran.returncode == 1, ran.stderr  # It has Decembers.
_, timeline, comparison, _ = ran.stdout.split("\n\n")

next_day = date(2024, 1, 1).toordinal()
paid_in_timeline = Counter()
for line in timeline.splitlines()[1:]:
    cells = re.split(r"\s{2,}", line.strip())
    if not line.startswith(" "):
        first, last = (date.fromisoformat(cell).toordinal() for cell in cells[:2])
        days = number(cells[2])
        assert first == next_day and days == last - first + 1, line
        next_day, unused_income, cells = last + 1, {}, cells[3:]

    benefit, (rate, paid, total) = cells[0], map(number, cells[1:4])
    offsets = re.findall(r"([\d,]+) for (\w+)", line)
    assert paid == rate - sum(number(amount) for amount, _ in offsets) and total == paid * days, line
    assert paid >= min(rate, MINIMUMS[benefit]), line
    for amount, source in offsets:
        unused_income[source] -= number(amount)
        assert unused_income[source] >= 0, line
    unused_income[benefit] = paid
    paid_in_timeline[benefit] += total
assert next_day == date(LAST_YEAR, 12, 31).toordinal() + 1

paid_in_months = Counter()
for line in comparison.splitlines()[1:]:
    cells = line.split()
    if not line.startswith(" "):
        month = cells[0]
        paid_in_months[cells[1]] += number(cells[3])
    elif "UNEXPLAINED" in line:
        assert month.endswith("-12") and "the old module" in line, f"{month} {line}"
assert paid_in_months == paid_in_timeline

last_month = f"{LAST_YEAR}-12"
command = [os.environ["PROGRAM"], "long.json", *options, "--month", last_month]
ran = subprocess.run(command, capture_output=True, text=True)
assert ran.returncode == 1, ran.stderr
_, cut_timeline, cut_comparison, _ = ran.stdout.split("\n\n")
assert cut_timeline.splitlines()[1].split()[:3] == [f"{last_month}-01", f"{last_month}-31", "31"]
assert cut_comparison.split("\n", 1)[1].split() == comparison[comparison.index(last_month) :].split()
