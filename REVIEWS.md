# Reviews

## 2027-01-07, of 177d01a
One bug was found, and it needs both a flood of receipts and little memory. `D` stands for `2027-03-09T18:30:00+05:30`, `E` and `F` for 12 and 14 hours later, and `T` for `2027-03-01T10:00:00+05:30`.

### Bug: with memory that README.md allows, a `SENT` can never be saved, and a doubtful receipt goes on confirming someone
Start a fresh server with `STET_MEMORY=256M`. `C` is a carrier's name of 32 characters, `I` an identifier of 64, and `P` a confirmation of 10. Each of these gets `OK`:

    SENT P D 1 1/1 C I T
    RECEIPT C I DELIVRD T+n -      for n from 1 to 10,000 seconds
    RECEIPT C I DELIVRD T+n T      the same again, with the time of submission

Then send `SENT Q D 1 1/1 C I T`.

- **The right answer** is `OK`, with both passengers on `DUE` as `pending attempts=1 doubts=1`. Rule 8 says that a record of sending can be saved however many receipts were accepted, and README.md gives 256M as enough for these 20,000.
- **The program** resets the connection after about 1.5 s, with no reply, and logs `task stopped: Memory`. It does so on each try, and after a restart. `SHOW Q` gets `ERR missing`, `P` stays `delivered` on receipts that could be `Q`'s, and `DUE` is empty. A report that's sent behind that line isn't saved either, so a gateway that resends in order, as README.md says to, never gets past it.
- This input passes with 384M, and at 256M with a carrier's name of 6 characters.
- **A second input fails in the same way at 512M,** and passes at 1G. There are 1,700 confirmations, each with a name of 64 characters and 100 departure times. The kth has a `SENT` for `C I` at `T` + 152k seconds with a validity of `1m`, and five `DELIVRD` receipts with no `submitted_at`, 29.0 to 29.4 s after that. Another 9,999 give `T` as their `submitted_at`. Then comes the same `SENT`, for a new confirmation. At 256M, one receipt for each of the 1,700 is enough, without the 9,999.

### For the owner to decide
Each was tried. None is counted as a bug, since README.md or NOTES.md allows it, or can be read so.

A passenger who needs chasing isn't listed:
1. **A train is moved back, and has a third time.** After `BOOKED P F`, `MOVED P D E` and `MOVED P E D`, the passenger is listed for `F` alone, 14 hours after the train leaves. This is an open question in NOTES.md.
2. **`RESEND` waits for a deadline that's after the train.** A `SENT` with no validity and no receipt, 8 hours before departure, still isn't on `RESEND` when the train leaves. It is on `DUE`.
3. **A cursor from another period hides rows.** With a cursor from a later day's list, `DUE` for a day that has 6 passengers gives `OK 0`, and so does `RESEND`. NOTES.md says that a cursor "from another list" gives the first page. Is another period another list?
4. **A move to an earlier time during paging.** Of 150 passengers, the pages gave 149. Reading the list again gave all of them.
5. **A `SENT` that gets `ERR conflict` adds no time.** If only that report had the earlier departure, the passenger isn't listed for it.

A passenger is `delivered`, though the message may not have come:

6. **A malformed validity loses the whole `SENT`.** After `90s` gets `ERR bad`, that passenger is unknown, and their receipt delivers an earlier user of the identifier.
7. **A carrier overruns a validity.** Its late receipt, with no `submitted_at`, delivers the next user of the identifier.
8. **A failure that's doubtful, or refused in a flood,** leaves a delivered submission as it is, with `doubts=0`.
9. **Data from the first build** keeps a delivery by a receipt in the 2 minutes past another's 72 hours, and one by an attempt that had `ERR conflict`.

### What was tried, and held
- A new model, written for this review, against the built server: 336 random runs of 120 reports and decisions, with times on each limit, reused identifiers, moves, conflicts and kills. It agreed on every list, every figure, and `SHOW` apart from its receipt lines, which weren't compared.
- Odd times and zones, huge distances, damaged cursors, ties across pages, CRLF, lines at the limit, a line cut short, a token of the wrong role, and HTTP.
- Six connections that raced while the server was stopped or killed. All 197,940 acknowledged reports were kept.
- A second server on one folder (exit 3), a folder behind a link, and each data file cut in half (exit 4, or the same list).
- Data from three older builds, which gave the same answers and took a `MOVED`.
- The largest `SHOW` from 20 operators at once, and lists of 101 of the largest confirmations, in about 2 s each. The slowest answer took 14 s: `SHOW` for 1,000 submissions that share one identifier with 20,000 progress receipts.
