# Reviews

## 2027-01-07, at f209cfa

**No bug found.**

### What was tried

- 2,000 generated sets of files, with 13,087 cases, against a separate model of README.md and
  NOTES.md. Every line and exit code agreed, apart from spacing, which wasn't compared. They had
  ties, renewals, one-day breaks, kept minimums, dated approvals, Decembers, leap days, 9999-12-31
  and the largest integers. About half used `--month`.
- Odd files and options: repeated, misspelled and null fields, two documents in one file, a file cut
  short, other encodings, a limit one krone short, malformed days and months, and control characters
  in names and references.
- Links, pipes, the report piped back in, a full disk, eight runs at once, a decoy Python module in
  the working folder, and Python killed during a case.
- Size: 20,000 awards in one case took 0.4 s. Cases with three benefits for a year took 28 s for
  5,000 and 101 s for 20,000. The old module alone needs 23 s for the 5,000.

### For the owner to decide

Each of these follows README.md or NOTES.md, but could hurt a user. Incomes are 365,000 unless
another is given.

1. **Should an amendment that cuts a running payment need approval?** Take sickness and disability
   for June and July 2026, in the old order, with a disability minimum of 300 that an amendment sets
   to 0 on 1 July. Disability goes from 9,000 in June to 0 in July. July is `same`, and the
   comparison passes with no approval to lower anything, since the old module pays 0 too. Nothing is
   compared with the rules before the amendment.
2. **Should a case that begins on an amendment's day keep a minimum?** With that minimum cut to 100
   on 1 June by an amendment that protects running benefits, June's disability is 3,000 if the award
   begins on 1 June, and 9,000 if it begins on 31 May. So cutting a case down to the months of
   interest can lower its payments, with no warning.
3. **Should a loss on some days be netted against a gain on others?** Take parental for 1 to 30 March
   2026, with sickness at 40% for the 1st to the 10th and at 80% for the 11th to the 20th, in the old
   order. Parental now pays nothing for ten days, but the month is `same`, with no approvals at all.
4. **Should an unapproved increase of any size pass?** One day of sickness on 1 March 2026 and
   parental for all of March, both on 720,000, raise parental from 0 to 47,340. With no approvals
   it's listed for review, and the command exits with 0.
5. **Should names that look alike be refused or numbered?** "Kari" and "Kari ", or "Kåre" with its å
   as one character and as two, are accepted together and aren't numbered. A reader can't tell whose
   finding is whose. Likewise, a reference that's just an invisible character, such as U+00AD or
   U+2063, isn't blank, and approves a reduction with nothing to see after "approved by".
6. **Should `--month` be quick for awards with no end?** `to` is required, so a user may write
   9999-12-31. Ten such cases of one benefit took 133 s to show March 2026. Nearly all of that is the
   old module working out every month.
7. **Should the old module have a time limit?** With Python paused, the command was still waiting,
   in silence, after 45 s.
8. **Should a month pass if only other months fail?** This is the open question in NOTES.md. The
   ticket has the last line cover the payments that are shown, but it says FAILED, and the command
   exits with 1. If the month has a failure of its own, the others aren't mentioned.
