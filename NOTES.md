# Notes

## Open questions about the spec
- **Can a period close with a dispute open?** Not here. The spec has supervisors settle disputes before closing, so "even while tickets are disputed" applies to draft slips, which hold the disputed pieces back and still reach the minimum.
- **What if a late ticket claims pieces that were already paid?** Pay is never taken back, so the late ticket can get only the pieces that are left, which may be none, even if it was the rightful one.
- **Does a late ticket add to a week that was topped up to the minimum?** Only by what it would have added on time. The week is worked out again, so the next slip shows the ticket and a matching cut in the top-up.
- **How is overtime reckoned?** By the week, as a premium on that week's average hourly pay. There's no daily overtime, and so a pay period is a whole number of weeks. The owner should check this against local law.
- **Should a rate or a setting replace those that were entered for later dates?** Not here. So a minimum of 20.00 from period 3 lapses in period 5, if 10.00 was entered for period 5 before. An entry can be overwritten but not removed, and no request lists the rates.
- **May a period close before its last day has ended?** Here it may, from 10:00 UTC on the day before, since the server doesn't know the factory's time zone. The rest of that day's work is then paid a period late.
- **Are the quotas large enough?** The spec has none. An operation's 101st ticket can never be loaded, even if some were canceled or the bundle has pieces left. Late days beyond 350,000 wait for the next period.

## Rules that must always hold
1. The pieces paid for an operation never exceed the pieces in its bundle.
2. Nobody's pay falls below the minimum for the hours that they attended, even while their tickets are disputed.
3. A closed pay slip never changes, and its lines sum exactly to its total.
4. The slips that a period closes with are the ones that the supervisor reviewed.
5. Every ticket is paid once. The pieces of a late one bring its worker what they would have on time, and never cost them anything.
6. A load is saved whole or not at all, and what the server has confirmed survives a crash.
7. Only a supervisor can set pay, settle a dispute or close a period. Nobody learns anything of the payroll without signing in.
8. Attended time is paid once, and never taken back. The record of a closing never changes, and a week's paid totals are those of its closed slips.

## Other rules
- A dispute holds up every period that one of its unpaid tickets is in, so a ticket for next week can stop this week from closing.
- A settled operation is in dispute again if a new ticket takes it over its size. Its tickets keep the pieces that they were given, until a supervisor changes them.
- Settling can't give a ticket more than it claims. Once its period has closed, its pieces are final, even if they're 0.
- A ticket's id is used for good, so a canceled ticket is loaded again under a new one. A bundle's style can't be changed either.
- A bundle can't be resized below the pieces that any of its operations has been paid for.
- A ticket earns the rate for the day of the work. Changing a rate reprices the unpaid tickets, and no paid ones.
- Late work is paid under the settings of its own period. A closed period's settings can't change.
- The top-up and overtime are rounded up to a cent. Overtime doesn't count toward the minimum, and one week's pay doesn't count toward another's.
- Tickets are paid even if their worker has no attendance that week. A worker with neither gets no slip.
- Work can't be dated in the future, and a period can't close before its last day. A day counts as having come once it has begun anywhere on Earth.
- The calendar can't change once a ticket or attendance has been loaded, or a period has closed.
- Names are case-sensitive. Blank lines after LOGIN are skipped, and aren't counted as rows.
- A load that's sent again gets `differs` if one of its days has since been amended, or one of its bundles resized, even though it was saved.
- A repeated SETTLE gets `stale` if the first was saved. A repeated CLOSE gets `OK`.
