# Notes

## Open questions

- **Should an increase that isn't accounted for fail too?** SPEC.md only fails reductions, so it's
  listed for review and the comparison passes. That goes for any size: if the old module listed no
  payments at all, a case with one award would pass, with each of its payments up for review.
- **Does a reduction count if a larger, approved increase hides it?** We say yes, and fail: the
  person gets less than the approved changes promise. So a December payment can rise and still fail.
- **Does the protected part of a payment count as income against another benefit?** We say no. If it
  did, protecting one benefit could take more from a third than it saved, and lower the total. But
  a minimum then shields later benefits too: sickness at 600 a day, with a minimum of 600, reduces
  nothing.
- **Can an unexplained difference be approved by its amount?** We say no. Only the four intended
  changes can be approved, so the old module's December exception fails until someone either adds
  its removal to src/changes.stet as a fifth, or keeps it in the new rules.
- **Should `"up_to": null` be refused?** We take it as no limit, as if it were left out. So a blank
  cell that's exported as null approves a reduction of any size.
- **Must references and case names be filled in, and unique?** We don't check. An approval with an
  empty `reference` still counts, and the summary can't tell two cases of one name apart.
- **Is an award before 2024 a mistake in the file?** We leave it to the old module, which has no
  rates for it. So it exits with 3 and not 2, and no case is reported.
- **Should there be a time limit for Python?** There's none, since an award can run to 9999. If the
  old module hangs, so does the command.

## Rules that must always hold

1. Each day of a case belongs to exactly one segment.
2. The same income is never deducted twice.
3. No offset takes a payment below its protected minimum.
4. A benefit is only reduced by one that comes before it and is paid on the same day.
5. A protected minimum never leaves a person with less in total.
6. Any reduction that the approved changes don't fully account for fails the comparison.
7. The daily rates are the old module's, unchanged.

## Other rules

- An award with a rate of 0 still counts as awarded, and has its rows in the report.
- A renewal at the same rate doesn't begin a new segment, and nor does a new month.
- A change's gains and losses on the days of one month are netted, and only the net needs approval.
- If `--rules` or `--approved` is given twice, only the last file is read.
- Of two approvals that cover the same amount, the report names the first.
- If only one calculation lists a monthly payment, the other is taken to pay 0.
- A reduction also fails if it's smaller than the approved changes predict, since part of the
  difference is then unaccounted for.
- A file with no cases, or a case with no awards, is refused. An empty list of approvals is allowed.
- An answer from Python is refused if it has a daily rate above 1,000,000, an amount that's negative
  or isn't an integer, the wrong number of rates, or two payments of a benefit in one month. That
  exits with 3 and names the case, as it does if Python raises an exception or its process dies.
