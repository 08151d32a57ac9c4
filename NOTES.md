# Notes

## Open questions about the spec
None.

## Rules that must always hold
1. Net of corrections, the pieces paid for an operation never exceed the pieces in its bundle.
2. Nobody's pay falls below the minimum for the hours that they attended, even while their tickets are disputed. Neither recovery nor a deduction ever leaves a week paid less than that minimum plus its overtime, even when hours arrive late.
3. A closed pay slip's lines sum exactly to its total. The slip never changes, and nor does the record of its period's closing, or what was owed after it.
4. The slips that a period closes with are the ones that the supervisor reviewed.
5. Every ticket, every correction and all attended time is paid once, and time that has been paid is never taken back.
6. The pieces of a late ticket bring its worker what they would have on time, as pay or as a smaller debt, and never cost them anything. But a late ticket may shrink a debt so that a write-off lapses, and its worker then gains that much less by it.
7. A week's paid totals are those of its closed slips. What a worker's closed slips have paid always equals what their weeks come to, as corrected, less their deductions, plus what they still owe and what was forgiven.
8. Nobody is charged twice for a purchase, or more than its amount.
9. A write-off covers any debt but a purchase on its own slip, so a purchase never adds to what that slip forgives.
10. A load is saved whole or not at all, and what the server has confirmed survives a crash.
11. No saved load has two ATTEND rows for one worker and day.
12. Only a supervisor can set pay, settle a dispute, correct a ticket, write off a debt, close a period, or enter, change or cancel a deduction. No clerk's token ever signs in a supervisor, and nobody learns anything of the payroll without signing in.

## Other rules
**Loads and dates**
- Names are case-sensitive. Blank lines after LOGIN are skipped, and aren't counted as rows.
- A ticket's id is used for good, so a canceled ticket is loaded again under a new one. It still counts toward its operation's 100. A bundle's style can't be changed either.
- An ATTEND counts as its load's first for the day even if it's refused. But one that can't be read, such as one with `bad_hours`, gets that reason and counts for no day.
- A load that's sent again gets `differs` if one of its days has since been amended, or one of its bundles resized, even though it was saved.
- Work can't be dated in the future, and a period can't close before its last day. A day counts as having come once it has begun anywhere on Earth, which is 10:00 UTC on the day before.
- The calendar can't change once a ticket or attendance has been loaded, or a period has closed, or while there's a deduction.

**Disputes and corrections**
- A dispute holds up every period that one of its unpaid tickets is in, so a ticket for next week can stop this week from closing. A correction is never held, and holds up nothing.
- A settled operation is in dispute again if a new ticket takes it over its size. Its tickets keep the pieces that they were given, until a supervisor changes them.
- A correction counts as one ticket toward the quotas while it has a line on a slip. So correcting a ticket twice in a period counts once, and undoing the correction gives its place back. It isn't one of its operation's 100 tickets.
- A repeated SETTLE or CORRECT gets `stale` if the first was saved. A repeated CLOSE gets `OK`.

**Pay**
- A ticket earns the rate for the day of the work. Changing a rate reprices the unpaid tickets, and no paid ones. A rate or a setting can be overwritten but not removed.
- The top-up and overtime are rounded up to a cent. Overtime doesn't count toward the minimum, and one week's pay doesn't count toward another's. There's no daily overtime.
- Tickets are paid even if their worker has no attendance that week. A worker with no work, correction, deduction or write-off to list gets no slip, even if they owe something.

**Purchases and debts**
- DEDUCT is never refused for being more than the pay, which can still change.
- Two purchases of one item by a worker on one day need one DEDUCT for their sum, or two names. Once its period has closed, a deduction can't be refunded.
- The part of a write-off that isn't owed by its period's close lapses.
- A write-off stands even if its ticket is later corrected upward. The worker is paid for those pieces again, and keeps what was forgiven too.
- OWED for the open period follows the drafts, so it can change until the close. Only a deduction can leave a debt in period 1, so `OWED 1` needs no calendar or settings unless there is one.
