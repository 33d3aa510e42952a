# Reviews
Each describes the program as it was then. Both bugs have since been fixed, as have points 3, 13 and 14. The owner has accepted point 1.

## 2027-01-07, of 177d01a
One bug was found, and it needs both a flood of receipts and little memory. `D` stands for `2027-03-09T18:30:00+05:30`, `E` and `F` for 12 and 14 hours later, and `T` for `2027-03-01T10:00:00+05:30`.

### Bug: with memory that README.md allows, a `SENT` can never be saved, and a doubtful receipt goes on confirming someone
Start a fresh server with `STET_MEMORY=256M`. `C` is a carrier's name of 32 characters, `I` an identifier of 64, and `P` a confirmation of 10. Each of these gets `OK`:

    SENT P D 1 1/1 C I T
    RECEIPT C I DELIVRD T+n -      for n from 1 to 10,000 seconds
    RECEIPT C I DELIVRD T+n T      the same again, with the time of submission

Then send `SENT Q D 1 1/1 C I T`.

- **The right answer** is `OK`, with both passengers on `DUE` as `pending attempts=1 doubts=1`. Rule 8 says that a record of sending can be saved however many receipts were accepted, and README.md gives 256M as enough for these 20,000.
- **The program** resets the connection after about 1.5 s, with no reply, and logs `task stopped: Memory`. It does so on each try, and after a restart. `SHOW Q` gets `ERR missing`, `P` stays `delivered` on receipts that could be `Q`'s, and `DUE` is empty. A report that's sent behind that line isn't saved either, so a gateway that resends in order, as README.md says to, never gets past it.
- This input passes with 384M, and at 256M with a carrier's name of 6 characters.
- **A second input fails in the same way at 512M,** and passes at 1G. There are 1,700 confirmations, each with a name of 64 characters and 100 departure times. The kth has a `SENT` for `C I` at `T` + 152k seconds with a validity of `1m`, and five `DELIVRD` receipts with no `submitted_at`, 29.0 to 29.4 s after that. Another 9,999 give `T` as their `submitted_at`. Then comes the same `SENT`, for a new confirmation. At 256M, one receipt for each of the 1,700 is enough, without the 9,999.

### For the owner to decide
Each was tried. None is counted as a bug, since README.md or NOTES.md allows it, or can be read so.

A passenger who needs chasing isn't listed:
1. **A train is moved back, and has a third time.** After `BOOKED P F`, `MOVED P D E` and `MOVED P E D`, the passenger is listed for `F` alone, 14 hours after the train leaves. This is an open question in NOTES.md.
2. **`RESEND` waits for a deadline that's after the train.** A `SENT` with no validity and no receipt, 8 hours before departure, still isn't on `RESEND` when the train leaves. It is on `DUE`.
3. **A cursor from another period hides rows.** With a cursor from a later day's list, `DUE` for a day that has 6 passengers gives `OK 0`, and so does `RESEND`. NOTES.md says that a cursor "from another list" gives the first page. Is another period another list?
4. **A move to an earlier time during paging.** Of 150 passengers, the pages gave 149. Reading the list again gave all of them.
5. **A `SENT` that gets `ERR conflict` adds no time.** If only that report had the earlier departure, the passenger isn't listed for it.

A passenger is `delivered`, though the message may not have come:

6. **A malformed validity loses the whole `SENT`.** After `90s` gets `ERR bad`, that passenger is unknown, and their receipt delivers an earlier user of the identifier.
7. **A carrier overruns a validity.** Its late receipt, with no `submitted_at`, delivers the next user of the identifier.
8. **A failure that's doubtful, or refused in a flood,** leaves a delivered submission as it is, with `doubts=0`.
9. **Data from the first build** keeps a delivery by a receipt in the 2 minutes past another's 72 hours, and one by an attempt that had `ERR conflict`.

### What was tried, and held
- A new model, written for this review, against the built server: 336 random runs of 120 reports and decisions, with times on each limit, reused identifiers, moves, conflicts and kills. It agreed on every list, every figure, and `SHOW` apart from its receipt lines, which weren't compared.
- Odd times and zones, huge distances, damaged cursors, ties across pages, CRLF, lines at the limit, a line cut short, a token of the wrong role, and HTTP.
- Six connections that raced while the server was stopped or killed. All 197,940 acknowledged reports were kept.
- A second server on one folder (exit 3), a folder behind a link, and each data file cut in half (exit 4, or the same list).
- Data from three older builds, which gave the same answers and took a `MOVED`.
- The largest `SHOW` from 20 operators at once, and lists of 101 of the largest confirmations, in about 2 s each. The slowest answer took 14 s: `SHOW` for 1,000 submissions that share one identifier with 20,000 progress receipts.

## 2027-01-07, of 1afcfc2
A second review of the same code, which looked where the first didn't. It found one more bug, of speed, and no wrong answer or lost report. The bug above is still open. `D` and `T` are as above.

### Bug: when a busy identifier has many different validities, `DOUBTFUL` takes minutes, and may end in `ERR down`
A gateway would give such validities if it had each message kept until its train leaves. Start a fresh server, with no memory limit. This is a week of one identifier at just under 1,000 uses a day, which README.md allows. Each line gets `OK`:

    SENT Pn D 1 1/1 vi 0 T+87n Vm        for n from 0 to 6,950, in seconds, where V is 7n mod 1,440, plus 1
    RECEIPT vi 0 DELIVRD T+87n+5 -       for the same n

Then read every page of `DOUBTFUL vi`.

- **The right answer** is the list, in a few seconds. With `720m` on every `SENT`, the receipts take 3 s and the list takes 4 s, for the same 6,951 doubtful receipts.
- **The program** takes 66 s for the receipts and 90 s for the list, at up to 2 s a page.
- **It's worse if a carrier gives all of its messages one identifier.** Put the sendings 3 s apart, for n from 0 to 201,599, with V as 7n mod 4,320, plus 1, and send just the last 100 receipts. The one page of `DOUBTFUL vi` then takes 29 to 36 s. Three operators who asked together waited 96 s.
- **The page may not come at all,** though the disk is sound. With that input, and another gateway sending 100 reports a second, 4 of 12 requests got `ERR down` after 23 to 31 s, and the connection was closed. They were the first to be made once that gateway had begun, and later ones succeeded. The log says `saved rows weren't read in time`.
- Other gateways' reports weren't held up. In two similar runs, none waited over 0.2 s.

### For the owner to decide
Each was tried, and README.md or NOTES.md allows it. The numbers go on from the list above.

A passenger is `delivered`, though the message may not have come:

10. **A PNR that's used again is delivered from the start.** Records are kept for ever, so a booking a year later joins the old confirmation. Its only attempt got `UNDELIV`, and it still wasn't on `DUE`. If the railway reuses PNRs, gateways must add something to them, such as the date of booking. README.md doesn't say so, and its example looks like a bare PNR.
11. **Rounding uses up the 2 minutes for clocks.** Take a carrier whose clock is 90 s slow, and which rounds down to the minute, as SMPP does. A message that's sent at `T`+80 s gets a receipt dated `T`-60 s. With no `submitted_at`, that delivered the passenger who had the identifier the day before. README.md says that a receipt fits its own submission if the clock is within 2 minutes, but with rounding only 1 minute is safe.
12. **A wrong `ASSIGN` stands when the carrier shows that it's wrong.** An operator gives a doubtful receipt to A, and the carrier then sends it again with B's time of submission. Both are `delivered` by one delivery, and no list shows it.

An operator is misled, or can't find what to decide:

13. **`could_be` gives the earliest 20,** which are the least likely. With an identifier that's used hourly, it left out the submission that was sent 5 s before the receipt. `SHOW` has it, but only for someone who knows the confirmation.
14. **A failure can hide behind `more`.** After 20 `DELIVRD` receipts and then an `EXPIRED`, the submission is `conflicting` with `doubts=1`. No reply gives the failure, so the operator can't `DISMISS` it.
15. **A receipt with a `submitted_at` may be dated any time later.** One `DELIVRD` dated 2072 counted, and took the carrier's `mean_seconds` over 10,000 deliveries from 5 to 142,020.
16. **One submission that two gateways both report is its own rival,** as could happen when one takes over from the other. A delivered confirmation goes back to `pending doubts=2`, even on a receipt with a `submitted_at`.

### What was tried, and held
- Two and a half days of ordinary traffic in 256M: 20 million reports, with scattered PNRs, reused identifiers and late receipts. None was refused, and no page that was sampled took over 0.2 s. After a kill, `DUE` had exactly the 66,656 undelivered passengers, and the figures added up.
- Cursors swapped among ten lists, cut or altered at each character, and kept over a restart, with the longest names.
- Words from `DOUBTFUL` given back to `ASSIGN`, with fractions of a second, a leap second, the first and last years, and a `/` in the label.
- Clients that close their sending side early, trickle split lines, stall within a line, stay idle for ten minutes, or have a blank or overlong line among thousands.
- An upgrade that was stopped or killed at seven points in its start, and going back to two older builds, which exit with 2 and leave the data as it was.
- A flipped bit in each data file, and each file removed (exit 4, an `ERR`, or the same lists).
- Writes that fail and then work again, and the data folder replaced while in use. Both give `ERR down`, and after the failed writes every acknowledged report was there.
