# Reviews

## 2027-01-07, after DEDUCT (0823f0c)
**No bug found.**

### What was tried
All of it was against the built server.
- **Pay.** 375 random histories of 250 steps, against a separate model that the reviewer wrote. They mixed late work, disputes, corrections, resizing, write-offs, deductions, changing terms and kills. Every draft, closed slip and OWED agreed, and each worker's pay balanced after each close.
- **Input and access.** Odd amounts, dates, hours and names, CRLF, a byte order mark, requests cut short, strangers, and a clerk sending each supervisor's command.
- **Races and restarts.** Two clerks and two supervisors at once, through 25 kills and shutdowns. No confirmed load, deduction or close was lost, and nothing was paid or charged twice.
- **Stored data.** Each file cut in half, removed and given a wrong byte: the server either refused to start or gave the same answers. Also a second server on the folder, a link to it, and 100,000 tickets carried through the two earlier releases.
- **Size.** A slip of 10,000 tickets and 9,800 days at the highest pay, and a full period from 20 clerks at once, with 10,000 disputes to page through.

### For the owner to decide
These follow the ticket or NOTES.md, but could hurt someone. Each has a minimum of 15.00 and periods from 2026-11-02. In the first week, ann works 8:00 and earns 300.00, and bo works 8:00 and earns less than the minimum.
1. **A wrong deduction can't be refunded after the close.** Send `DEDUCT ann 2026-11-02 scissors 125.00` for 12.50, and close. The right amount then gets `closed`, a negative one gets `bad_amount`, and FORGIVE pays nothing, since she has no debt. She's 112.50 short, and no slip can put that right.
2. **A write-off can make a purchase free.** With two-week periods, send `FORGIVE 1 ann 1000`, and `DEDUCT ann 2026-11-09 shears 50` in a second week with no surplus. The slip has `forgiven 50.00`, though its first week has 180.00 to spare. Dated a day earlier, the shears are charged. So a round write-off that's meant for an old debt can give goods away.
3. **A second purchase of an item on one day replaces the first.** `thread 2.25` and then `thread 3.00` both get `OK`, and charge 3.00. But entering it again as `Thread` charges it twice.
4. **A purchase that misses the close can't be entered under its own date.** It gets `closed`, where a ticket would go on the next slip. A period can close before its last day is over: one that ends on 2027-01-08 closed on the 7th, UTC. Purchases on those two days then have to wait for the next period, and take a false date.
5. **A worker who stays on the minimum never pays for a purchase.** `DEDUCT bo 2026-11-02 scissors 12.50` leaves his pay at 120.00, and he owes 12.50 until he has a surplus. That's the first open question in NOTES.md. His slip says `recovered 2026-11-02 12.50` for the part that was *not* taken, which he could read the wrong way.

### Also noticed
- Amounts may have exponents, so `DEDUCT … 1e2` takes 100.00. SETTINGS takes a minimum of `1.500` as 1.50, where DEDUCT and FORGIVE refuse a third place.
- Reviews don't get faster with more cores. With 950,000 tickets, 95 to an operation, one REVIEW took 18 seconds, and six REVIEWs and OWEDs at once took about 130. Other requests were answered meanwhile.

## 2027-01-07, a second look (436965c)
**One minor bug,** which loses nothing. No wrong pay was found.

### The bug: a long REVIEW or OWED can be refused on a healthy server
**Input.** Start the server on an empty folder, and send `CALENDAR 2026-11-02 1`, `SETTINGS 1 15.00 40:00 50` and `RATE polo collar 2026-11-02 3`. Load these rows in order, 50,000 at a time, and then send `DEDUCT w0 2026-11-02 thread 1`.

    WORKER w{i}                                               for i below 100
    BUNDLE b{i} polo 10000                                    for i below 5,000
    TICKET t{i} w{i % 100} 2026-11-02 b{i / 100} collar 100   for i below 500,000

At 58 seconds after the server started, send `REVIEW 1` on two connections and `OWED 1` on a third. The loads have to be over by then, and took 33 seconds here.

**The right answer** is `OK slips 100 pay 149999999.00 …` and `OK owed 0.00`. The requests are valid and within the quotas, and there was memory and disk to spare.

**What it did.** After 12 seconds, all three got `ERR not_saved the server couldn't do that, and nothing was changed`. The log said `saved rows weren't read in time (a read can take 60 s at most)`. Sent again, they were answered. README.md gives `not_saved` only for a broken rule, so a supervisor has no reason to try again.

Three reads at that moment failed in all four runs. With a million such tickets, one REVIEW alone fails, and often did when it was simply sent after the last load. It was always about 70 seconds after the start, and didn't recur in five more minutes of loads and reviews. A million tickets on an operation each, which take 5 seconds to review, didn't fail. Nor did CLOSE.

### What was tried
All of it was against the built server.
- **Names, dates and paging.** 40 random histories, each run with plain names and again with ones such as `a`, `a.`, `..`, `OK` and `COMMIT`, and from other years. Every reply agreed, including while settling through several pages of disputes.
- **Age and shape.** 520 weekly closes for 300 workers, after which every REVIEW and OWED was as it had been. Disputing, settling and closing a million tickets at 100 to an operation. Resizing a bundle with 40,000 operations.
- **A large close** with a kill, a shutdown or a dropped client at 36 moments, with too little memory, with writes failing, and with 60 callers during it. Each was whole or absent, and a retry closed it.
- **The folder.** Copying, moving, replacing and removing it while in use. Data from the very first release, and that release refusing today's data.
- **Connections.** A load that trickles in for 70 seconds, one left idle for 15 minutes, a half-closed socket, the longest line, 600 silent strangers, and malformed token lists.

### For the owner to decide
These are new, and each has a minimum of 15.00, a rate of 3.00 and weekly periods from 2026-11-02.
1. **A split shift with equal halves is paid for one half.** Two rows of `ATTEND ann 2026-11-02 4:00` in one load get `OK added 1 repeated 1`, and she's paid 60.00 for 8 hours. Unequal halves get `differs`, so a clerk may count on being warned.
2. **A wrong minimum can't be put right after the close.** Close with `SETTINGS 1 1.50 …`, and 8:00 pays 12.00. SETTINGS then gets `closed`, and late hours for that week are paid at 1.50 too. REVIEW doesn't show the minimum. Likewise, `18:00` for `8:00` can't be taken back.
3. **A late ticket can use up a write-off.** Pay ann for 8:00 and 100 pieces, correct those to 0, and send `FORGIVE 2 ann 180`. Another 100 pieces for that week, loaded before period 2 closes, bring her nothing: the `forgiven` line just goes. Loaded after that close, they pay 180.00. Write-offs do lapse, but rule 5 in NOTES.md doesn't make this exception.
4. **A mistyped CALENDAR is permanent after the first ticket or day.** `CALENDAR 2025-11-02 1` accepts work for 2026-11-02, in period 53 and with weeks that begin on the wrong day. Canceling that work doesn't end `in_use`.
5. **REVIEW hides late hours.** A late `ATTEND bo 2026-11-03 24:00` shows as `worker bo hours 0:00 pay 360.00`, as if it were piecework. Any clerk can load such a day, nothing records who did, and it can't be taken back after the close.
6. **Two slips in setting up go unrefused.** A token that's in both `CLERKS` and `SUPERVISORS` lets its clerk sign in as a supervisor. A wrong `DATA` starts an empty payroll, with only a line in the log. That line suggests `DATA_THERE=1`, which README.md doesn't mention.
