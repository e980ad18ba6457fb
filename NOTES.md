# Notes

## Open questions

- **Should an increase that isn't accounted for fail too?** SPEC.md only fails reductions, so it's
  listed for review and the comparison passes.
- **Does a reduction count if a larger, approved increase hides it?** We say yes, and fail: the
  person gets less than the approved changes promise.
- **Does the protected part of a payment count as income against another benefit?** We say no. If it
  did, protecting one benefit could take more from a third than it saved, and lower the total.
- **Can an unexplained difference be approved by its amount?** We say no. Only the four intended
  changes can be approved, so the old module's December exception fails until someone either adds
  its removal to src/changes.stet as a fifth, or keeps it in the new rules.

## Rules that must always hold

1. Each day of a case belongs to exactly one segment.
2. The same income is never deducted twice.
3. No offset takes a payment below its protected minimum.
4. A benefit is only reduced by one that comes before it and is paid on the same day.
5. A protected minimum never leaves a person with less in total.
6. Any reduction that the approved changes don't fully account for fails the comparison.
7. The daily rates are the old module's, unchanged.

## Other rules

- An award with a rate of 0 still counts as awarded, and has its rows in the report.
- A renewal at the same rate doesn't begin a new segment, and nor does a new month.
- Of two approvals that cover the same amount, the report names the first.
- If only one calculation lists a monthly payment, the other is taken to pay 0.
- A reduction also fails if it's smaller than the approved changes predict, since part of the
  difference is then unaccounted for.
- A file with no cases, or a case with no awards, is refused. An empty list of approvals is allowed.
- An answer from Python is refused if it has a daily rate above 1,000,000, an amount that's negative
  or isn't an integer, the wrong number of rates, or two payments of a benefit in one month. That
  exits with 3 and names the case, as it does if Python raises an exception or its process dies.
