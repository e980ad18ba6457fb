# Notes

## Open questions

- **Should an increase that isn't accounted for fail too?** SPEC.md only fails reductions, so it's
  listed for review and the comparison passes.
- **Does a reduction count if a larger, approved increase hides it?** We say yes, and fail: the
  person gets less than the approved changes promise.
- **Does the protected part of a payment count as income against another benefit?** We say no. If it
  did, protecting one benefit could take more from a third than it saved, and lower the total.

## Rules that must always hold

1. Each day of a case belongs to exactly one segment.
2. The same income is never deducted twice.
3. No offset takes a payment below its protected minimum.
4. A benefit is only reduced by one that comes before it and is paid on the same day.
5. A protected minimum never leaves a person with less in total.
6. Any reduction that the approved changes don't fully account for fails the comparison.
7. The daily rates are the old module's, unchanged.
