# Notes

## Rules that must always hold

1. Each day of a case belongs to exactly one segment.
2. The same income is never deducted twice.
3. No offset takes a payment below its protected minimum.
4. A benefit is only reduced by one that comes before it and is paid on the same day.
5. A protected minimum never leaves a person with less in total.
6. Any reduction that the approved changes don't fully account for fails the comparison.
7. The daily rates are the old module's, unchanged.
8. An approval has no limit only if its `up_to` was left out.
9. Every approved amount in a report names a reference with a letter or a digit in it.
10. Every finding in a report names exactly one case. If two cases' names look alike, each finding
    gives its case's number.
11. An amendment never changes what's paid for a day before it begins.
12. An amendment that protects running benefits never lowers the minimum of one that's running.
13. An approval never covers anything outside its months.
14. A day or a monthly payment that `--month` shows has the same amounts, reasons and verdict as in
    the whole report, and each benefit's totals in the timeline add up to its new payment.
15. No report is made unless the old module listed a payment for every benefit and month that's
    awarded.

## Other rules

SPEC.md and README.md don't give these.

### The files and the options

- A file with no cases, or a case with no awards, is refused. An empty list of approvals is allowed.
- Amendments and approvals are checked even if no case reaches their dates, which may be in any year
  from 0000 to 9999.
- If several names are repeated, the message gives the first that comes again. If several days have
  two amendments, it gives the earliest.
- If `--rules`, `--approved` or `--month` is given twice, only the last counts.

### The timeline

- An award with a rate of 0 still counts as awarded, has its rows in the report, and keeps a benefit
  running.
- A renewal at the same rate doesn't begin a new segment, and nor does a new month. An amendment
  does, even if no payment changes or no benefit is awarded.
- What's kept is the minimum, and not the payment. So a benefit whose rate was below its minimum
  keeps all of that minimum when it's renewed at a higher rate.
- If there are any amendments, every timeline has the column `Rules`, even one that none of them
  reaches. A row only says "down to the kept minimum" if that's higher than the rules in force give.

### The comparison

- A payment is only compared with the old module's, and not with the rules before an amendment. So an
  amendment can cut a running payment without an approval, if the old module pays no more.
- Of two approvals that cover the same amount, the report names the first.
- If only the old module lists a monthly payment, the new calculation is taken to pay 0. That payment
  keeps its case in that month's report, even if the timeline has no day there.

### With `--month`

- A mistake in a file or a failure of the old module is reported before a month with no payments.
  Such a month exits with 2 even if a payment in another month fails.
- If the month that's shown has a failed payment of its own, those in other months aren't mentioned.

### The old module

- It fails if it raises an exception, as it does for an award before 2024, or if its process dies. It
  also fails if it gives a daily rate above 1,000,000, an amount that's negative or isn't an integer,
  the wrong number of rates, or two payments of a benefit in one month. No case is then reported. The
  message gives the case's name, without a number even if two names look alike.
- It has no time limit. If it hangs, so does the command.
