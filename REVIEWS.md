# Reviews

Each review describes the program as it was then. The owner has settled all twelve questions:

- 5 and 10 were bugs, and are fixed. Names that look alike are numbered, a reference needs a digit
  or a letter, and the old module has to list every payment.
- The rest stay as built. README.md now warns of 2, 6, 9 and 11.

## 2027-01-07, at f209cfa

**No bug found.**

### What was tried

- 2,000 generated sets of files, with 13,087 cases, against a separate model of README.md and
  NOTES.md. Every line and exit code agreed, apart from spacing, which wasn't compared. They had
  ties, renewals, one-day breaks, kept minimums, dated approvals, Decembers, leap days, 9999-12-31
  and the largest integers. About half used `--month`.
- Odd files and options: repeated, misspelled and null fields, two documents in one file, a file cut
  short, other encodings, a limit one krone short, malformed days and months, and control characters
  in names and references.
- Links, pipes, the report piped back in, a full disk, eight runs at once, a decoy Python module in
  the working folder, and Python killed during a case.
- Size: 20,000 awards in one case took 0.4 s. Cases with three benefits for a year took 28 s for
  5,000 and 101 s for 20,000. The old module alone needs 23 s for the 5,000.

### Questions for the owner, since settled

Each of these follows README.md or NOTES.md, but could hurt a user. Incomes are 365,000 unless
another is given.

1. **Should an amendment that cuts a running payment need approval?** Take sickness and disability
   for June and July 2026, in the old order, with a disability minimum of 300 that an amendment sets
   to 0 on 1 July. Disability goes from 9,000 in June to 0 in July. July is `same`, and the
   comparison passes with no approval to lower anything, since the old module pays 0 too. Nothing is
   compared with the rules before the amendment.
2. **Should a case that begins on an amendment's day keep a minimum?** With that minimum cut to 100
   on 1 June by an amendment that protects running benefits, June's disability is 3,000 if the award
   begins on 1 June, and 9,000 if it begins on 31 May. So cutting a case down to the months of
   interest can lower its payments, with no warning.
3. **Should a loss on some days be netted against a gain on others?** Take parental for 1 to 30 March
   2026, with sickness at 40% for the 1st to the 10th and at 80% for the 11th to the 20th, in the old
   order. Parental now pays nothing for ten days, but the month is `same`, with no approvals at all.
4. **Should an unapproved increase of any size pass?** One day of sickness on 1 March 2026 and
   parental for all of March, both on 720,000, raise parental from 0 to 47,340. With no approvals
   it's listed for review, and the command exits with 0.
5. **Should names that look alike be refused or numbered?** "Kari" and "Kari ", or "Kåre" with its å
   as one character and as two, are accepted together and aren't numbered. A reader can't tell whose
   finding is whose. Likewise, a reference that's just an invisible character, such as U+00AD or
   U+2063, isn't blank, and approves a reduction with nothing to see after "approved by".
6. **Should `--month` be quick for awards with no end?** `to` is required, so a user may write
   9999-12-31. Ten such cases of one benefit took 133 s to show March 2026. Nearly all of that is the
   old module working out every month.
7. **Should the old module have a time limit?** With Python paused, the command was still waiting,
   in silence, after 45 s.
8. **Should a month pass if only other months fail?** This was the open question in NOTES.md. The
   ticket has the last line cover the payments that are shown, but it says FAILED, and the command
   exits with 1. If the month has a failure of its own, the others aren't mentioned.

## 2027-01-07, a second review, at ce0b99b

**No bug found.** This review looked where the first didn't.

### What was tried

- Spacing: every table in 300 generated reports, with 1,800 cases, whole and with `--month`. Each
  column was aligned, and just as wide as its rows need.
- Changing one thing in those files. The report stayed the same with awards split into renewals and
  shuffled, amendments reversed and approvals listed twice. A case gave the same tables alone. More
  approvals never failed a payment, and higher minimums never lowered a day's total.
- An altered old module, in a copy of the project: 29 odd answers and failures, such as fractions,
  huge amounts, a 13th month, printing, reading input and `sys.exit(0)`. Each did as NOTES.md says,
  though Python's `True` counts as the integer 1.
- Other spellings of numbers, days and benefits, fields of the wrong type, a byte-order mark, deep
  nesting, direction overrides, line separators, and names that imitate the report.
- The surroundings: an empty or odd environment, closed standard streams, few file descriptors,
  little memory, a link to the program, and files replaced during a run. Four signals each stopped
  both the command and Python at once, with no report.
- Size: 80,000 one-day cases took 2 s, and 200 year-long cases with 10,000 approvals took 3 s. For
  500 such cases, 50,000 amendments outside their days added 0.4 s to 4.1 s.

### Questions for the owner, since settled

These are in addition to the eight above.

9. **Should the command notice that the old module has been edited?** It runs the copy that
   `stet build` made, which README.md doesn't say. With `month == 12` changed to `month == 4` in
   legacy/monthly_benefits.py, the first example still passes, with no warning. After a new build it
   fails two payments.
10. **Should the comparison pass if the old module lists no payments?** NOTES.md takes a missing
    payment to be 0, so every payment looks like an increase. With `monthly_payments` altered to
    return `{}`, Sofie's case from examples/surprises.json, which should fail, has two payments for
    review and exits with 0. The module as it's committed never leaves a payment out.
11. **Should a Python that can't start exit with 3?** Copy tmp/main without tmp/main.foreign, or allow
    it just 12 open files. Stet's runtime then says that the module can't start, and exits with 2,
    which README.md gives for a mistake in the options or the files. README.md doesn't mention that
    folder, though the build and the message about the missing folder do.
12. **Should a payment fail if it's the same as before?** Take sickness, parental and unemployment for
    March 2026, each on 365,000, in the old order, with a parental minimum of 800. Approve every
    raise and nothing else. Unemployment is 0 on both sides, but FAILED, since `deduct_once` adds
    13,020 and `protected_minimums` takes it back. That follows README.md, but passing it takes an
    approval to lower unemployment, which could then cover a real cut in another case.
