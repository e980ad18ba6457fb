# Overlapping benefit periods

When a person gets two welfare benefits at once, one reduces the other. That reduction is called an
*offset*. An older Python module, the *old module*, takes a shortcut: if a benefit has any day in a
month, it's offset for the whole of that month. So someone who falls ill on the 22nd loses money for
the three weeks before as well.

A Norwegian welfare team wants to work offsets out day by day instead, and to be sure that nobody
loses money by accident when they do. This command runs made-up cases through both calculations, at
the old module's daily rates. It prints each case's new payments as a timeline, and checks each
benefit's difference in each month against a list of approved changes. The comparison fails if
there's a reduction that those changes don't fully account for.

All of the rules, rates and people here are invented.

## A first example

The command reads three files. The first, examples/first/cases.json, says who is awarded which
benefit, and when. Kari has parental benefit for all of March, and half sickness benefit from the
22nd.

    {
      "cases": [
        {
          "name": "Kari",
          "awards": [
            { "benefit": "parental", "from": "2026-03-01", "to": "2026-03-31", "yearly_income": 365000 },
            { "benefit": "sickness", "from": "2026-03-22", "to": "2026-03-31", "yearly_income": 365000, "degree": 50 }
          ]
        }
      ]
    }

The second, examples/first/rules.json, has the new rules. A benefit is reduced by those above it,
but never below its daily minimum.

    {
      "precedence": [
        { "benefit": "sickness", "daily_minimum": 0 },
        { "benefit": "parental", "daily_minimum": 0 },
        { "benefit": "unemployment", "daily_minimum": 100 },
        { "benefit": "work_assessment", "daily_minimum": 250 },
        { "benefit": "disability", "daily_minimum": 300 }
      ]
    }

The third, examples/first/approved.json, lists the changes that the team has approved. Decision V-1
says that parental benefit may rise because offsets now go by date, a change that's called
`dated_offsets`.

    {
      "approved": [
        { "reference": "V-1", "change": "dated_offsets", "may": "raise", "benefits": ["parental"] }
      ]
    }

Build the command, which needs Stet, Python 3.11 or later and a C compiler, and run it:

    stet build
    tmp/main examples/first/cases.json --rules examples/first/rules.json --approved examples/first/approved.json

It prints this report, and exits with 0:

    == Kari

    From        To          Days  Benefit   Rate  Paid   Total  Offsets a day
    2026-03-01  2026-03-21    21  parental   800   800  16,800
    2026-03-22  2026-03-31    10  sickness   500   500   5,000
                                  parental   800   300   3,000  500 for sickness

    Month    Benefit     Old     New  Difference  Verdict
    2026-03  sickness  5,000   5,000           0  same
    2026-03  parental  9,300  19,800     +10,500  approved
                                         +10,500    dated_offsets, approved by V-1

    The comparison passed. Monthly payments: 1 same, 1 approved, 0 review, 0 failed.

The first table is the *timeline* of the new payments. It's cut into *segments*, in each of which
every day pays the same. `Rate` is what a benefit would pay for a day if it were alone, `Paid` is
what's left after offsets, and `Total` is that for all of the segment's days. Kari keeps her full
800 kroner a day until she falls ill. From then on, her 500 of sickness benefit is taken off it.

The second table is the *comparison*, with a row for each benefit in each month. The old module took
the 500 off all 31 days, and paid 9,300 in parental benefit. The new calculation takes it off just
ten, and pays 19,800. The lines below a row give the reasons for its difference. Here all of it
comes from `dated_offsets`, which V-1 allows, so the verdict is `approved`.

The last line says whether the comparison passed. Any payment that failed or needs review is listed
just above it, as a *finding*.

## What changes

In the old shortcut, a benefit that has any day in a month counts as income for all of it, at its
first rate there, and is deducted krone for krone from every benefit after it. Four changes replace
that:

| Change | What it does |
|-|-|
| `dated_offsets` | A benefit only reduces another on the days that they share, at those days' rates. |
| `new_precedence` | The order comes from the rules in force on each day. The old one is listed under "The three files". |
| `deduct_once` | Only what a benefit really pays is income, and each krone of it is deducted once at most. |
| `protected_minimums` | A day's payment up to its minimum is never reduced, and isn't counted as income, so it shields later benefits too. A lower rate isn't topped up. |

A separate model of the payments (src/changes.stet) makes these changes one at a time, in that
order, to find what each is worth. So a change's approval has to cover its whole effect, even if a
later change gives some back. That effect is the net of its gains and losses on the days of one
month, even across an amendment to the rules.

Wherever the old module or the new calculation departs from the model, the difference is
*unexplained*, and no approval covers it. To show this, the old module has a forgotten exception: it
halves its offsets in December, which the model knows nothing about.

Each monthly payment gets one of four verdicts:

| Verdict | When |
|-|-|
| same | Nothing moved the payment. |
| approved | Approved changes account for all of the difference. |
| review | The payment didn't fall, and all that's unaccounted for is in the person's favor. It's listed, and passes whatever its size. |
| FAILED | The payment fell and isn't fully accounted for, or it has an unaccounted reduction that an increase hides. So a payment can rise, or stay the same, and still fail. |

### A comparison that fails

examples/ has two more files of cases. The first of these runs passes, and the second fails. Their
reports are examples/cases.out and examples/surprises.out.

    tmp/main examples/cases.json --rules examples/rules.json --approved examples/approved.json
    tmp/main examples/surprises.json --rules examples/rules.json --approved examples/approved.json

This is from the second. Sofie's parental benefit falls, because the old module halved its offset in
December, and no intended change explains that.

    == Sofie meets the old module's December exception

    From        To          Days  Benefit   Rate  Paid   Total  Offsets a day
    2026-12-01  2026-12-06     6  parental   800   800   4,800
    2026-12-07  2026-12-31    25  sickness   500   500  12,500
                                  parental   800   300   7,500  500 for sickness

    Month    Benefit      Old     New  Difference  Verdict
    2026-12  sickness  12,500  12,500           0  same
    2026-12  parental  17,050  12,300      -4,750  FAILED
                                           -7,750    UNEXPLAINED: the old module departs from the known shortcut
                                           +3,000    dated_offsets, approved by V-1

## The three files

Amounts are whole kroner, and every calendar day is paid. The benefits are `sickness`, `parental`,
`unemployment`, `work_assessment` and `disability`, and that's the order in which the old module
offsets them. An unknown field is an error.

**A case** has a `name` and `awards`. An award has a `benefit`, the days `from` and `to` (both
paid), a `yearly_income`, and a `degree` in percent, which is 100 if it's left out. Two awards of
one benefit can't share a day. The old module's rates begin in 2024, and its latest never expire. A
name can't be blank, which means empty or only white space, and no two cases can have the same one.

**The rules** list each benefit once, in order of `precedence`, with its `daily_minimum`. They can
also change on a date, as "Amendments" below describes.

**An approval** has a `reference`, a `change`, the `benefits` that it applies to, and whether it
`may` `raise` or `lower` them.

- A reference needs at least one of the digits 0 to 9 or the letters A to Z, in either case, even if
  no case uses its approval. Approvals may share one.
- `up_to` limits the amount for each benefit in each month of a case, and without it there's no
  limit. An `up_to` of 0 covers nothing, and `null` is an error. Limits don't add up: the approval
  that covers the most counts.
- An approval may have a `from_month`, a `to_month` or both, written as "2026-03". Both are included,
  and an end that's left out is open, but neither can be `null`. In any other month, the approval is
  treated as if it weren't listed.

## Amendments

The rules may have a list of `amendments`, in any order. Each has a day, `from`, and a whole
`precedence`, and is in force until the next begins. The original `precedence` holds before the
first. No two can have the same day. None of their fields can be `null`.

If an amendment has `"protects_running": true`, a benefit that's awarded both on its day and on the
day before keeps the minimum that it had the day before, if that's higher. The kept minimum lasts
until the benefit has a day's break, or until an amendment that doesn't protect it or that gives at
least as much. The order is never kept.

A case has to include the day before an amendment to keep a minimum. If you shorten a case so that
it begins on the amendment's day or later, nothing is kept, and its payments can fall with no
warning. To look at one month, use `--month` instead.

Each amendment begins a new segment, and the column `Rules` says which is in force. The comparison
measures `new_precedence` and `protected_minimums` with each day's order and minimums, kept ones
included. An amendment approves nothing by itself.

This example has rules and approvals that change on a date. It passes, and its report is
examples/amended.out.

    tmp/main examples/amended.json --rules examples/amended_rules.json --approved examples/amended_approved.json

## One month at a time

`--month` shows just one month. This prints examples/april.out:

    tmp/main examples/cases.json --rules examples/rules.json --approved examples/approved.json --month 2026-04

Segments and gaps are cut at the month's edges, and their `Days` and `Total` are those of the part
that's shown. The comparisons, the findings and the last line's counts have only that month's
payments. A case that has none there is left out, though a payment of 0 counts. If no case has one,
or the month isn't a real one in that form, the command exits with 2 and prints no report.

The option doesn't change whether the comparison passes. If the only failed payments are in other
months, it still exits with 1, and the report ends like this:

    Not shown: 1 payment FAILED outside this month. Run without --month to see which.
    The comparison FAILED. Monthly payments: 2 same, 0 approved, 0 review, 0 failed.

Every month is still worked out, so the option doesn't make a run quick. An award that ends in 9999
is therefore slow, and takes about 15 seconds even to show one month. Give an award that has no end
a `to` that's no later than you need.

## Names that look alike

A name is printed as it's written, except that a control character or a mark of text direction
becomes U+FFFD. Two names look alike if, as printed, they're equal once all white space is left out
and accents are composed (Unicode's NFC). White space, both here and in a blank name, is Unicode's
spaces, and the zero-width U+200B to U+200D, U+2060 and U+FEFF. So "Kari" looks like "Kari ", and
"Kåre" with its å as one character looks like "Kåre" with it as two.

Such names are accepted, but then every heading and finding gives its case's place in the file, as
in "case 2: Ola". That goes by all the cases in the file, including those that `--month` leaves out.

Other look-alikes aren't caught, such as a Cyrillic letter in place of a Latin one, or a name with a
soft hyphen in it.

## Exit codes and the old module

| Code | Meaning |
|-|-|
| 0 | The comparison passed. |
| 1 | The comparison failed. |
| 2 | There's a mistake in the options or the files, or the old module can't start. |
| 3 | The old module failed once it had started, or the report couldn't be written. |

The old module is legacy/monthly_benefits.py. The command calls it in a sandbox, for the daily rates
and the old payments. It runs the copy that was made when the command was built, so an edit to that
file is ignored, with no warning, until you run `stet build` again.

That copy, and Python itself, are in the folder tmp/main.foreign. If you copy the command without
the folder, it says that the module can't start, prints no report and exits with 2. So copy both
tmp/main and tmp/main.foreign, and keep them side by side. If you rename the command, rename the
folder to match.

The old module has to list a payment, even of 0, for each benefit in each month in which that
benefit has a day. If it leaves any out, the command exits with 3 and prints no report, even if
`--month` is for another month. The message names the case, and the missing payment that would have
come first in its comparison.

## What's proved

Stet's prover has shown that the statements below hold for any answers that the old module gives,
and any three files that are accepted. In these lists, "Python" is short for the old module. It
isn't proved that good files are accepted, or that a run can't panic, hang or run out of memory.

The proofs begin after the files are read, and end before the report is printed. So they leave out
what's worked out while printing, which is only tested: the columns `Days`, `Total` and
`Difference`, the amounts marked NOT APPROVED, the printed names, the findings and the last line.

### The timeline

- A case is only accepted if no two awards of one benefit share a day.
- Each day has just the benefits that are awarded on it, once each, at the rates that Python gave
  for that day.
- The rules are only accepted if no two amendments share a day, and none is lost in sorting them.
- Each day has the order of the latest amendment that has begun, or else the original. Its minimums
  follow "Amendments" above. A minimum counts as kept exactly when it's higher than the one in the
  rules in force.
- Each day of a case is in exactly one segment, which has that day's amendment, order, benefits,
  rates and minimums. So an amendment always begins a segment.
- An amendment never changes what's paid for a day before it begins.
- An amendment that protects running benefits never lowers the minimum of one that's running.
- The same income is never deducted twice: on any day, the offsets that are charged to a benefit
  come to no more than it pays above its minimum.
- No offset takes a day's payment below its protected minimum.
- A benefit is only reduced by an earlier one that's awarded on the same day. It's reduced until it
  reaches its minimum, or the earlier income is used up.
- Raising a minimum never lowers a day's total, though it can lower another benefit's payment.

### The comparison

- Every monthly payment on either side is compared, once. The old amount is Python's, and the new
  one is the sum of the timeline's days in that month.
- Each is judged by its own benefit, its own month's days with their rules, and the given list of
  approvals. A change's gains and losses on the days of that month are netted first.
- An approval never covers anything outside its months.
- Every approved amount has a reference with a digit or a letter from A to Z in it.
- The parts of a difference add up to it. Each change's part is just that change's step in the
  model, and the rest is unexplained.
- The model's steps are the formulas in src/described.stet, which restate "What changes" above.
- No reduction is put down to `deduct_once`. Nothing is put down to `new_precedence` in a month that
  only has the old order, or to `protected_minimums` in one whose minimums are all 0.
- A payment is `same` or `approved` exactly when neither side departs from the model, and each
  change that moves it has an approval for that benefit, month and direction, whose limit is enough.
- Any other payment fails exactly when it's below the old one, or a part of its difference is a loss
  that's unexplained or isn't fully approved.
- So a reduction only passes if its approved parts equal it to the krone. With no approval to lower
  that benefit in that month, it always fails.

### With `--month`

- The cases that are shown are just those with a payment in the month, in their order. No report is
  made if there are none.
- A timeline has just the case's days in that month, each in one segment, with the same rules, rates,
  payments and offsets as in the whole timeline.
- A comparison has just that month's payments, with the same amounts, reasons and verdicts.
- Each benefit's daily payments in the timeline that's shown add up to its new payment for that
  month.

### The command

- Once the options are accepted, it exits with 0 only if every case in the file was examined, with
  the given rules and approvals, and no payment failed. It exits with 1 only if one did. That
  includes the cases and payments that `--month` leaves out.
- A report is only made if Python listed a payment for every benefit and month that's awarded, in
  every case, whichever month is shown.
- A report is only made if no name is blank, and no two are exactly equal. A name is only found to
  be repeated if two cases have it. Numbering the names that look alike is only tested.

## What's checked on every run

- As the files are read, the command checks that no name is blank, that each reference has a digit or
  a letter, and that each precedence lists every benefit once.
- It checks the range and the number of Python's rates, and that Python leaves out no payment and
  pays no benefit twice in a month.
- It checks that the model begins at Python's payment, and ends at the timeline's. A disagreement is
  reported as unexplained.

## What's only tested

- The old module is only tested, and so is src/old_system.py, which passes awards to it and its
  answers back.
- Generated cases test that the model's formulas mean what "What changes" says. The shortcut is
  compared with Python, and dated offsets with Python when it's given a day at a time. The new
  precedence is compared with the old one under swapped names, and the last two steps with the
  timeline, without and with minimums. Those two are tried with generated amendments too, which is
  what shows that an amendment causes no unexplained difference.
- A test checks that the timeline is only cut where something changes. It compares the timeline with
  a slow model of amendments and kept minimums, which shares no code with src/schedule.stet.
- Examples test how the options and the files are read, which of several mistakes is reported, and
  which errors exit with 2 and which with 3. They include Python's process dying, a copy of the
  command without its folder, the forms of days and months, `null` in a field, and the day that's
  named when two amendments share one.
- Generated cases, with some of their payments left out, test which missing payment is named.
- Generated JSON values are tried as limits, to test that an approval has no limit only if its
  `up_to` was left out.
- Printing is tested by reading generated reports back. That checks that each month's figure is the
  sum of the printed days, that each verdict follows from the lines below it, and that each finding
  names just its own case, even if names only differ in control characters. The column `Rules` is
  read back too, and the words "down to the kept minimum" are tested by examples. Every character
  is tried as a reference, and a table prints each one that's accepted.
- Generated names with white space, accents and control characters test that cases are numbered just
  if two names look alike. Every character is also tried inside a name.
- Generated reports of one month are compared with the whole report, day by day and payment by
  payment, along with their findings and last lines. Examples test that cases keep their printed
  names, and that a month with a payment isn't refused.

The scripts in test/ run the built program. slow/longest_case.sh, with `PROGRAM=tmp/main`, runs five
benefits from 2024 to 9999, whole and then for one month. Each run takes about a minute and 550 MB.

## Finding your way in the source

| In src/ | What's there |
|-|-|
| main.stet | The options, the steps of a run and the exit codes |
| cases.stet, rules.stet, amendments.stet, approvals.stet | The three files |
| old_system.stet, old_system.py | The calls of the old module, and the checks of its answers |
| calendar.stet, schedule.stet, offsets.stet, timeline.stet | The new calculation: each day's rates, its rules, its payments, and then the segments |
| months.stet, totals.stet, excerpt.stet | A month's days, a timeline's totals by month, and its part in one month |
| changes.stet, described.stet | The model of the four changes, and the formulas that it's proved to follow |
| difference.stet, comparison.stet, report.stet | One payment's reasons and verdict, a whole case's, and the printed report |
| command/ | Tests of the whole command, with a file for each topic |

A module's own tests are beside it. To check a change, run `stet prove --thorough` and then
`stet test --thorough --scripts`. NOTES.md has the rules that must always hold, and the finer ones
that this page leaves out.
