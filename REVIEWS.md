# Reviews

## 2027-01-07, after DEDUCT (0823f0c)
**No bug found.**

### What was tried
All of it was against the built server.
- **Pay.** 375 random histories of 250 steps, against a separate model that the reviewer wrote. They mixed late work, disputes, corrections, resizing, write-offs, deductions, changing terms and kills. Every draft, closed slip and OWED agreed, and each worker's pay balanced after each close.
- **Input and access.** Odd amounts, dates, hours and names, CRLF, a byte order mark, requests cut short, strangers, and a clerk sending each supervisor's command.
- **Races and restarts.** Two clerks and two supervisors at once, through 25 kills and shutdowns. No confirmed load, deduction or close was lost, and nothing was paid or charged twice.
- **Stored data.** Each file cut in half, removed and given a wrong byte: the server either refused to start or gave the same answers. Also a second server on the folder, a link to it, and 100,000 tickets carried through the two earlier releases.
- **Size.** A slip of 10,000 tickets and 9,800 days at the highest pay, and a full period from 20 clerks at once, with 10,000 disputes to page through.

### For the owner to decide
These follow the ticket or NOTES.md, but could hurt someone. Each has a minimum of 15.00 and periods from 2026-11-02. In the first week, ann works 8:00 and earns 300.00, and bo works 8:00 and earns less than the minimum.
1. **A wrong deduction can't be refunded after the close.** Send `DEDUCT ann 2026-11-02 scissors 125.00` for 12.50, and close. The right amount then gets `closed`, a negative one gets `bad_amount`, and FORGIVE pays nothing, since she has no debt. She's 112.50 short, and no slip can put that right.
2. **A write-off can make a purchase free.** With two-week periods, send `FORGIVE 1 ann 1000`, and `DEDUCT ann 2026-11-09 shears 50` in a second week with no surplus. The slip has `forgiven 50.00`, though its first week has 180.00 to spare. Dated a day earlier, the shears are charged. So a round write-off that's meant for an old debt can give goods away.
3. **A second purchase of an item on one day replaces the first.** `thread 2.25` and then `thread 3.00` both get `OK`, and charge 3.00. But entering it again as `Thread` charges it twice.
4. **A purchase that misses the close can't be entered under its own date.** It gets `closed`, where a ticket would go on the next slip. A period can close before its last day is over: one that ends on 2027-01-08 closed on the 7th, UTC. Purchases on those two days then have to wait for the next period, and take a false date.
5. **A worker who stays on the minimum never pays for a purchase.** `DEDUCT bo 2026-11-02 scissors 12.50` leaves his pay at 120.00, and he owes 12.50 until he has a surplus. That's the first open question in NOTES.md. His slip says `recovered 2026-11-02 12.50` for the part that was *not* taken, which he could read the wrong way.

### Also noticed
- Amounts may have exponents, so `DEDUCT … 1e2` takes 100.00. SETTINGS takes a minimum of `1.500` as 1.50, where DEDUCT and FORGIVE refuse a third place.
- Reviews don't get faster with more cores. With 950,000 tickets, 95 to an operation, one REVIEW took 18 seconds, and six REVIEWs and OWEDs at once took about 130. Other requests were answered meanwhile.
