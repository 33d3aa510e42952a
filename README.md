# Text message receipt matcher
A railway sends booking confirmations as text messages, often in several parts and through several carriers. This TCP server works out which passengers have got theirs. Gateways report what they sent and the carriers' delivery receipts, in any order. Operators ask which confirmations are undelivered as departure approaches, and how each carrier is doing.

## Running it
Build the server and start it. **It needs at least 512M of memory,** so don't set `STET_MEMORY` any lower.

    stet build
    STET_MEMORY=512M GATEWAY_TOKENS=delhi:4f0c9a7e1b3d5c68 OPERATOR_TOKENS=asha:9d2e6b1a8c4f7035 \
      tmp/main --listen 127.0.0.1:7000 --data data

The tokens are `name:token` pairs, with commas between them. Make your own random ones. Nothing is encrypted, so keep the server on a private network.

In another bash shell, report a message of two parts and one receipt, and then ask who is still waiting:

    talk() { { cat >&3; timeout 1 cat <&3; } 3<>/dev/tcp/127.0.0.1/7000; }
    talk <<END
    AUTH gateway 4f0c9a7e1b3d5c68
    RECEIPT jio 7f3a DELIVRD 2027-03-01T10:00:09+05:30 2027-03-01T10:00:00+05:30
    SENT 4521873690-20270301 2027-03-01T18:30:00+05:30 1 1/2 jio 7f3a 2027-03-01T10:00:02+05:30 2h
    SENT 4521873690-20270301 2027-03-01T18:30:00+05:30 1 2/2 jio 7f3b 2027-03-01T10:00:02+05:30 2h
    END
    talk <<END
    AUTH operator 9d2e6b1a8c4f7035
    DUE 2027-03-01T18:00:00+05:30 2027-03-01T19:00:00+05:30
    END

The first five requests each get `OK`. The last lists the passenger, because the second part hasn't arrived:

    OK 1
    4521873690-20270301 2027-03-01T18:30:00+05:30 pending attempts=1 doubts=0

## Limits to know of
- **A confirmation's name stands for one booking for ever.** A reused PNR joins the old booking, and may look delivered from the start. So add something to it, such as its date.
- **A carrier's rounding comes out of the 2 minutes that are allowed for clocks.** If it rounds down to the minute, its clock may only be 1 minute slow. Beyond that, its receipt may confirm an earlier user of the identifier.
- **One submission that two gateways report is its own rival.** Its receipts are doubtful until an operator assigns them.
- **A wrong `ASSIGN` stands even when the carrier names the real owner.** Both passengers then count as delivered, until an operator corrects the decision.
- **`RESEND` waits for a deadline even if that's after the train has left,** so give validities.
- **A validity is only safe if the carrier keeps to it.** A late receipt with no `submitted_at` may confirm a later user of its identifier.
- **A receipt with a `submitted_at` counts however late it's dated,** so one bad date can distort a carrier's `mean_seconds`.
- **`SHOW` can take many seconds** when 1,000 submissions share an identifier with a flood of progress receipts.

## The protocol
A request is a line of words, and the first is `AUTH gateway TOKEN` or `AUTH operator TOKEN`. Times are in RFC 3339 with a zone, and are compared as instants. Replies give them in Indian time. Requests may be sent without waiting, which is much faster, and are answered in order. NOTES.md has the finer rules.

| A gateway sends | To say |
|-|-|
| `BOOKED confirmation departure` | A confirmation is owed. It's optional, but gets one that's never sent onto the list |
| `MOVED confirmation old new` | Its train has been rescheduled, to an earlier or a later time |
| `SENT confirmation departure attempt part/parts carrier id sent_at [validity]` | A carrier took one part, and called it `id`. This is a *submission*. `attempt` is a label that the gateway chooses, and `validity` is how long the carrier was told to keep trying |
| `RECEIPT carrier id stat done_at submitted_at` | A carrier's receipt, with the carrier's own times. `submitted_at` is `-` if it gave none |

`stat` is SMPP's. `DELIVRD` is a delivery, `UNDELIV`, `EXPIRED`, `DELETED` and `REJECTD` are failures, and `ENROUTE`, `ACCEPTD` and `UNKNOWN` are progress. An attempt has up to 255 parts, and a confirmation up to 1,000 submissions and 100 departure times.

| An operator sends | For |
|-|-|
| `DUE from until` | The undelivered confirmations that depart in that period, soonest first. Each is `unsent`, `pending` or `failed`, and `doubts` counts its submissions that await a decision |
| `RESEND from until at` | Those of them that are no longer worth waiting for at the time `at` |
| `SHOW confirmation` | Its times, its attempts, their submissions, and those submissions' final receipts |
| `CARRIERS from until` | Each carrier's counts, share delivered and mean time to deliver |
| `DOUBTFUL carrier` | Final receipts that fit several submissions, newest first, each with its `could_be` lines |
| `UNMATCHED carrier` | Final receipts that fit none |
| `ASSIGN receipt submission` | Giving a receipt to a submission that it fits. Give the five words after `receipt`, and the four after `could_be` |
| `DISMISS receipt` | Making any receipt count for nobody |

`from`, `until` and `at` may also be `now` or a distance from it, as in `DUE now +6h` or `CARRIERS -24h now`.

### Replies
A write gets `OK` once it's on disk. A rejected one gets `ERR word` (src/rejection.stet explains each) and changes nothing, except that a `SENT` which gets `ERR conflict` or `ERR full` is kept as a *refused* submission. After `ERR down` or a lost connection, send every report again that hasn't had `OK` or a rejection, which is always safe. The server closes the connection after `ERR down`, a failed `AUTH`, an unknown command, a line over 1,024 bytes (`ERR long`) or ten idle minutes.

A question gets `OK n` and then n lines. A line `more` says that only 20 were given. For a receipt, they're the last 20 submissions that it fits. For a submission, its own failures are chosen first, and then its deliveries.

If a list goes on, a cursor follows the n. Add it to the same request, with the carrier or period written the same, for the next page. Only `RESEND`'s `at` may differ, and any other cursor gets `ERR bad`. A page may be short or empty, so keep asking until there's no cursor. Cursors outlast a restart, but may not outlast an upgrade.

### How receipts are paired
A validity is digits and then `m` or `h`, from `1m` to `72h`, and is 72 hours if a `SENT` gives none. The longest that's reported for a submission stands, even if that report was refused. Its *deadline* is its `sent_at`, plus its validity, plus 2 minutes, and `SHOW` gives `deadline=TIME` if the validity is under 72 hours. A passed deadline isn't a failure, and a receipt that's dated in time counts whenever it arrives.

A receipt *fits* a submission that has the same carrier and identifier, and was sent within 2 minutes of its `submitted_at`. With no `submitted_at`, it fits any whose deadline is at or after `done_at`. Either way, the sending may be up to 2 minutes after `done_at`. Those limits are inclusive, and the 2 minutes are because clocks differ.

Unless an operator has decided it, a receipt counts only while exactly one submission fits. So a late `SENT` or a longer validity can put a delivered confirmation back on the list. A refused submission may fit too, though it's no part of its confirmation. Records are kept for ever, since removing one would make a doubtful receipt look certain.

A submission with both a delivery and a failure is `conflicting`, and isn't delivered until an operator dismisses the failure. Only a later decision undoes a decision.

### Disputed attempts
An attempt keeps the number of parts that it was first reported with. A `SENT` with another number gets `ERR conflict`, and `SHOW` then calls the attempt `disputed` for good. It counts as failed whatever its receipts say, so have the message sent again as another attempt.

### What to send again
`RESEND` gives the lines of `DUE` whose confirmation has no *live* attempt, including the `unsent` ones. `at` is only compared with deadlines, so every stored report counts, whatever its date. Refused submissions play no part.

- A submission is *spent* if it's `failed` or `conflicting`, or if it's `awaiting` or `in_progress` and `at` is after its deadline. Doubtful receipts make no difference.
- A part is *lost* if all of its submissions are spent. A part with none is lost once `at` is after every deadline in its attempt.
- An attempt is live unless it's disputed or has a lost part.
- Each line ends with the carriers of the spent submissions, as in `avoid=airtel,vi`, or `avoid=-` if there are none.

### Rescheduled trains
After a `MOVED` from any gateway, that confirmation gains `new`, and `old` is *out of date* for good, even if it hasn't been reported yet. The confirmation is no longer listed for `old`, which appears only in a line `moved TIME` of `SHOW`. A `MOVED` gets `ERR bad` if its times are the same, and `ERR full` if it would pass the 100 times, which include those that are out of date.

**Moving a train back doesn't undo a move.** After `MOVED P D E` and `MOVED P E D`, both times are out of date. A confirmation whose times are *all* out of date is listed for all of them. If it has any other time, it's listed only for that, so check that no stale time is left unmoved.

### Floods of receipts
A new receipt gets `ERR full` if its carrier's identifier already has 10,000 receipts of the same kind close to it. For those with a `submitted_at`, that's within 4 minutes by that time. For the others, it's within 72 hours and 4 minutes by `done_at`. An identifier with 1,000 receipts a day never meets the limit, and a repeat always gets `OK`. A refused receipt isn't kept and counts for nobody, even if it's a failure, so take up a flood with the carrier.

## Data from older builds
It opens, but take a backup first, since an older build may refuse it afterward. If its indexes differ, requests wait while the first start rebuilds them, for up to 30 s for each million entries. Its past isn't put right:

- An attempt that had `ERR conflict` before there were disputes isn't disputed unless it gets another.
- A stored receipt that's dated in the 2 minutes past 72 hours may still count for a later use of its identifier, even one that's reported after the upgrade, until an operator decides it.
- A flood that's already stored can still slow or stop a `SENT` that it fits.

## What's proved
The proofs are about what a command stores, and the outcome that follows. src/promises.stet states the main ones.

- A confirmation is delivered exactly when every part of one undisputed attempt has a submission for which a `DELIVRD` receipt counts, and no failure does. It has failed exactly when it has been sent, and every attempt is disputed or has a part whose submissions all failed.
- A receipt only counts for a reported submission that it fits. A progress receipt changes no status but `awaiting`, and a repeated receipt changes nothing.
- A receipt fits its own submission if the carrier was done within the validity, and each of its times, **after any rounding,** is within 2 minutes of the true one by the gateway's clock.
- An accepted command has been recorded, and a rejected one changes nothing unless it's a `SENT`. A well-formed `RECEIPT` or `MOVED` is only rejected at its limit, and a decision only if what it names isn't stored or doesn't fit.
- A submission has the longest validity that it was given. An attempt is disputed exactly when a `SENT` has given it another number of parts. No gateway's report makes or undoes a decision.
- A confirmation has exactly the times that accepted reports gave it, and only those that it was moved from are out of date. A `MOVED` changes nothing else.
- An undelivered confirmation is always filed for `DUE` under some time, though that may not be the real one if its train was moved back.
- `RESEND`'s rule picks exactly the confirmations with no live attempt, and the carriers of their spent submissions.
- A caller can only make the requests of its role, and in its own name.

One more rule is proved on a condition. Whichever report came first, a receipt that no operator has decided counts for a submission exactly when it fits that one and no other. The condition is that two searches miss nothing, **which is only tested.** One finds the receipts that a `SENT` fits. The other finds the submissions that a receipt fits, when over 250 uses of its identifier are past their deadlines.

The proofs start from an empty server and trust the store, so they don't cover data from older builds. They don't show that a command finishes, and one that panics or runs out of memory saves nothing. That a `SENT` or `BOOKED` is never wrongly rejected is only partly proved.

The server also checks each change as it runs. It saves none that would lose or alter what was reported, end a dispute, or end a doubt or replace a decision other than by a decision.

## What's only tested
- **What an operator sees is only tested.** That includes finding the confirmations for each list, paging, cursors, choosing 20, and the carriers' figures. Every kind of reply is compared with a plain model after random reports and decisions, on tables in memory.
- Examples cover signing in, reading a request's words, and keeping tokens out of the log and the disk.
- Simulations cover races and restarts, and that each command gets its own reply and survives crashes and disk faults once it's acknowledged.
- The scripts in test/ and slow/ cover speed and memory, and that a `SENT` gets through behind a flood in 512M. The slowest page that they time took about half a second.

`stet prove --thorough` checks the proofs, and `stet test --thorough --scripts` runs all but slow/. With `BOOKINGS=1300000`, about a day's worth, test/load.py took in 7.8 million reports in about ten minutes, using 200 MB of memory (under `STET_MEMORY=1G`) and 1 GB of disk.
