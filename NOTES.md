# Notes

## Open questions

None.

## Rules that must always hold

1. Each day of a case belongs to exactly one segment.
2. The same income is never deducted twice.
3. No offset takes a payment below its protected minimum.
4. A benefit is only reduced by one that comes before it and is paid on the same day.
5. A protected minimum never leaves a person with less in total.
6. Any reduction that the approved changes don't fully account for fails the comparison.
7. The daily rates are the old module's, unchanged.
8. An approval has no limit only if its `up_to` was left out.
9. Every approved amount in a report names a reference with a letter or a digit in it.
10. Every finding in a report names exactly one case. If two cases' names look alike, each finding
    gives its case's number.
11. An amendment never changes what's paid for a day before it begins.
12. An amendment that protects running benefits never lowers the minimum of one that's running.
13. An approval never covers anything outside its months.
14. A day or a monthly payment that `--month` shows has the same amounts, reasons and verdict as in
    the whole report.
15. Each benefit's totals in the timeline that `--month` shows add up to its new payment for that
    month.
16. No report is made unless the old module listed a payment for every benefit and month that's
    awarded.

## Other rules

- An increase that isn't accounted for is listed for review and passes, whatever its size.
- An unaccounted reduction fails, even where a larger increase hides it. So a December payment can
  rise and still fail.
- The protected part of a payment isn't income against another benefit. So a minimum shields later
  benefits too: sickness at 600 a day, with a minimum of 600, reduces nothing.
- An unexplained difference can't be approved by its amount. Only the four intended changes can be
  approved, so the old module's December exception fails.
- An award before 2024 exits with 3 and names the case, since only the old module knows when its
  rates begin. No case is reported.
- The old module has no time limit. If it hangs, so does the command.
- An award with a rate of 0 still counts as awarded, has its rows in the report, and keeps a benefit
  running.
- A renewal at the same rate doesn't begin a new segment, and nor does a new month. An amendment
  always does, even if no payment changes or no benefit is awarded.
- A change's gains and losses on the days of one month are netted, even across an amendment, and
  only the net needs approval.
- A payment is only compared with the old module's, and not with the rules before an amendment. So an
  amendment can cut a running payment without an approval, if the old module pays no more.
- A payment can fail even if it's the same on both sides, when one change adds to it and another,
  which isn't approved, takes that back.
- What's kept is the minimum, and not the payment. So a benefit whose rate was below its minimum
  keeps all of that minimum when it's renewed at a higher rate.
- If there are any amendments, every timeline has the column `Rules`, even one that none of them
  reaches. A row only says "down to the kept minimum" if that's higher than the rules in force give.
- Outside its months, an approval is as if it weren't listed, so the report doesn't name it there.
- Amendments and approvals are checked even if no case reaches their dates. If several days have two
  amendments, the message gives the earliest.
- An amendment's day or an approval's month may be in any year from 0000 to 9999, since Python never
  sees them.
- If `--rules`, `--approved` or `--month` is given twice, only the last counts.
- With `--month`, every case is still worked out in full. So a mistake in a file or a failure of the
  old module is reported first, even if the month has no payments.
- If the month that's shown has a failed payment of its own, those in other months aren't mentioned.
- A month with no payments exits with 2, even if a payment in another month fails.
- A payment that only the old module lists keeps its case in that month's report, even if the
  timeline has no day there.
- A name is blank if it's empty or only white space, which includes Unicode's spaces and the
  zero-width ones.
- A name is only refused as repeated if it's exactly equal to another. If several are, the message
  gives the first that comes again.
- Only a report numbers its cases. A message about the old module's failure gives just the name.
- Of two approvals that cover the same amount, the report names the first.
- If only the old module lists a monthly payment, the new calculation is taken to pay 0.
- A reduction also fails if it's smaller than the approved changes predict, since part of the
  difference is then unaccounted for.
- A file with no cases, or a case with no awards, is refused. An empty list of approvals is allowed.
- An answer from Python is refused if it has a daily rate above 1,000,000, an amount that's negative
  or isn't an integer, the wrong number of rates, or two payments of a benefit in one month. That
  exits with 3 and names the case, as it does if Python raises an exception or its process dies.
