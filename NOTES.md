# Notes

## Open questions about the spec
- **Can a period close with a dispute open?** Not here. The spec has supervisors settle disputes before closing, so "even while tickets are disputed" applies to draft slips, which hold the disputed pieces back and still reach the minimum.
- **What if a late ticket claims pieces that were already paid?** Pay is never taken back, so the late ticket can get only the pieces that are left, which may be none, even if it was the rightful one.
- **Does a late ticket add to a week that was topped up to the minimum?** Only by what it would have added on time. The week is worked out again, so the next slip shows the ticket and a matching cut in the top-up.
- **How is overtime reckoned?** By the week, as a premium on that week's average hourly pay. There's no daily overtime, and so a pay period is a whole number of weeks. The owner should check this against local law.

## Rules that must always hold
1. The pieces paid for an operation never exceed the pieces in its bundle.
2. Nobody's pay falls below the minimum for the hours that they attended, even while their tickets are disputed.
3. A closed pay slip never changes, and its lines sum exactly to its total.
4. The slips that a period closes with are the ones that the supervisor reviewed.
5. Every ticket is paid once. A late one brings its worker what it would have on time, and never costs them anything.
6. A load is saved whole or not at all, and what the server has confirmed survives a crash.
7. Only a supervisor can set pay, settle a dispute or close a period.
