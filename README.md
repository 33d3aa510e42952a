# Text message receipt matcher
A TCP server that matches carriers' delivery receipts to a railway's multipart booking confirmations. Gateways report what they sent and the receipts that they got, in any order. Operators ask which confirmations are undelivered as departure approaches, and how each carrier is doing.

## Running it
    stet build
    GATEWAY_TOKENS=delhi:4f0c9a7e1b3d5c68 OPERATOR_TOKENS=asha:9d2e6b1a8c4f7035 \
      tmp/main --listen 127.0.0.1:7000 --data data

Each variable holds `name:token` pairs, with commas between them. Make your own random tokens. Nothing is encrypted, so keep the server on a private network.

A gateway connects, as with `nc 127.0.0.1 7000`, and sends these lines. Each gets `OK`.

    AUTH gateway 4f0c9a7e1b3d5c68
    RECEIPT jio 7f3a DELIVRD 2027-03-01T10:00:09+05:30 2027-03-01T10:00:00+05:30
    SENT 4521873690 2027-03-01T18:30:00+05:30 1 1/2 jio 7f3a 2027-03-01T10:00:02+05:30
    SENT 4521873690 2027-03-01T18:30:00+05:30 1 2/2 jio 7f3b 2027-03-01T10:00:02+05:30

An operator then finds that the second part hasn't arrived:

    AUTH operator 9d2e6b1a8c4f7035
    OK
    DUE 2027-03-01T18:00:00+05:30 2027-03-01T19:00:00+05:30
    OK 1
    4521873690 2027-03-01T18:30:00+05:30 pending attempts=1 doubts=0

## The protocol
A request is a line of words, and the first is `AUTH gateway TOKEN` or `AUTH operator TOKEN`. Times are in RFC 3339 with a zone, and replies give them in Indian time. Requests may be sent without waiting, which is much faster, and are answered in order.

| A gateway sends | To say |
|-|-|
| `BOOKED confirmation departure` | A confirmation is owed. It's optional, but gets one that's never sent onto the list |
| `MOVED confirmation old new` | Its train has been rescheduled, from the departure time `old` to `new` |
| `SENT confirmation departure attempt part/parts carrier id sent_at [validity]` | A carrier took one part, and called it `id`. This is a *submission*. `attempt` is a label that the gateway chooses, and `validity` is how long the carrier was told to keep trying |
| `RECEIPT carrier id stat done_at submitted_at` | A carrier's receipt, with the carrier's own times. `submitted_at` is `-` if it gave none |

`stat` is SMPP's. `DELIVRD` is a delivery, `UNDELIV`, `EXPIRED`, `DELETED` and `REJECTD` are failures, and `ENROUTE`, `ACCEPTD` and `UNKNOWN` are progress. An attempt has up to 255 parts, and a confirmation up to 1,000 submissions and 100 departure times.

| An operator sends | For |
|-|-|
| `DUE from until` | The undelivered confirmations that depart in that period, soonest first. Each is `unsent`, `pending` or `failed`, and `doubts` counts its submissions that await a decision |
| `RESEND from until at` | Those of them that are no longer worth waiting for at the time `at`, each with the carriers to `avoid` |
| `SHOW confirmation` | Its times that are out of date, its attempts, their submissions, and those submissions' final receipts |
| `CARRIERS from until` | Each carrier's counts, share delivered and mean time to deliver |
| `DOUBTFUL carrier` | Final receipts that fit several submissions, newest first, each with its `could_be` lines |
| `UNMATCHED carrier` | Final receipts that fit none |
| `ASSIGN receipt submission` | Resolving a doubt. Give the five words after `receipt`, and the four after `could_be` |
| `DISMISS receipt` | Making a receipt count for nobody |

A line `more` says that only 20 were given. For a submission, those are chosen first from the failures that count for it, and then from its deliveries, so a `conflicting` one always shows a failure to `DISMISS`. For a receipt, they're the last 20 submissions that it fits.

`from`, `until` and `at` may also be `now` or a distance from it, as in `DUE now +6h` or `CARRIERS -24h now`. The answer to a question is `OK n` and then n lines. If a list goes on, a cursor follows the n, and you add it to the same request for the next page.

A cursor only continues the request that gave it: the same command, with the same carrier or with `from` and `until` written the same. So `DUE now +6h` goes on as the clock moves, and `RESEND`'s `at` may differ between pages. Any other cursor, including a damaged one, gets `ERR bad`. Cursors outlast a restart, but may not outlast an upgrade.

A write gets `OK` once it's on disk. A rejected one gets `ERR word` (src/rejection.stet explains each), and changes nothing, except that a `SENT` which gets `ERR conflict` or `ERR full` is kept as a *refused* submission, with its validity, and a conflict disputes its attempt. After `ERR down` or a lost connection, send every report again that hasn't had `OK` or a rejection, which is always safe. The server closes the connection after `ERR down`, a failed `AUTH`, an unknown command, a line over 1,024 bytes (`ERR long`) or ten idle minutes.

## Rescheduled trains
Any gateway may send `MOVED`, and `new` may be earlier or later. The confirmation gains `new`, as it would by `BOOKED`, and `old` is then *out of date*. `DUE` and `RESEND` no longer list the confirmation for `old`, and it's left out of the times in their lines and in the first line of `SHOW`. Other times stay. After that first line, `SHOW` has a line `moved TIME` for each time that's out of date, earliest first.

- Reports may come in any order. `old` needn't have been reported yet, and a later report that gives it counts in every other way, but doesn't bring it back.
- Times are compared as instants, whatever their zones. If `old` and `new` are the same, the reply is `ERR bad`.
- Times that are out of date count toward a confirmation's limit of 100. A `MOVED` that would pass it gets `ERR full`.

**Moving a train back doesn't undo a move.** After `MOVED P D E` and `MOVED P E D`, both times are out of date. So that nobody drops off the list, a confirmation whose times are *all* out of date is listed for all of them, and its lines give them all. If it has any other time, it's listed only for that, so check that no stale time is left unmoved.

## Disputed attempts
An attempt keeps the number of parts that it was first reported with. A `SENT` with another number gets `ERR conflict`, and the attempt is then *disputed* for good. Its line in `SHOW` ends in `disputed`, and it counts as failed whatever its receipts say. So have the message sent again, as another attempt.

## Validity and deadlines
A validity is digits and then `m` or `h`, from `1m` to `72h`, and is 72 hours if a `SENT` gives none. A submission's *deadline* is its `sent_at`, plus its validity, plus 2 minutes. If the validity is under 72 hours, the `part` line in `SHOW` ends in `deadline=TIME`.

**A validity is only safe if the carrier keeps to it.** A late receipt with no `submitted_at` may go to a later use of its identifier, and take the wrong passenger off the list.

If a submission is reported with several validities, the longest stands, even if that report was refused. So a longer one may pair an unmatched receipt, or put a paired one in doubt. A passed deadline isn't a failure, and a receipt that's dated in time counts whenever it arrives.

## What to send again
`RESEND` gives the lines of `DUE` whose confirmation has no *live* attempt at the time `at`, including the `unsent` ones. `at` is only compared with deadlines, so every stored report counts, whatever its date.

- A submission is *spent* if it's `failed` or `conflicting`, or if it's `awaiting` or `in_progress` and `at` is after its deadline. Doubtful receipts make no difference.
- A part is *lost* if all of its submissions are spent. A part with none is lost once `at` is after every deadline in its attempt.
- An attempt is live unless it's disputed or has a lost part.
- Each line ends in `avoid=` and the carriers of the confirmation's spent submissions, as in `avoid=airtel,vi`, or `avoid=-` if there are none.

Refused submissions play no part in that. A page may be short or empty though the list goes on, so keep asking until there's no cursor.

## How receipts are paired
A receipt could belong to a submission that has the same carrier and identifier, and was sent within 2 minutes of its `submitted_at`. With no `submitted_at`, it could belong to any whose deadline is at or after `done_at`. Either way, the sending may be up to 2 minutes after `done_at`. Those limits are inclusive, and the 2 minutes are because clocks differ.

A receipt counts only while exactly one submission fits. So a record of sending that comes late can put a delivered confirmation back on the list. A refused submission is one of those that may fit, since the carrier has it all the same, but it's no part of its confirmation. Records are kept for ever, since removing a submission would make a doubtful receipt look certain.

A submission with both a delivery and a failure is `conflicting`, and isn't delivered until an operator dismisses the failure. An operator can dismiss any receipt, and assign one only to a submission that it fits. Only a later decision undoes a decision. NOTES.md has the finer rules.

## Floods of receipts
A new receipt gets `ERR full` if its carrier's identifier already has **10,000** receipts of the same kind close to it:

- With no `submitted_at`, that's those whose `done_at` is within 72 hours and 4 minutes of its own.
- With a `submitted_at`, it's those whose `submitted_at` is within 4 minutes of its own.

So a `SENT` has at most 20,000 receipts to pair, and an identifier with 1,000 receipts a day never meets the limit. They may all have to be saved in one change, so don't set `STET_MEMORY` below 512M. A repeat of a stored receipt always gets `OK`. A refused receipt isn't kept and counts for nobody, even if it's a failure, so take up such a flood with the carrier.

## Data from older builds
It opens, but its past conflicts, pairings and floods aren't put right. An older build may refuse the data afterward, so take a backup first. None of its departure times is out of date, and its submissions from before there were validities have one of 72 hours. The first start rebuilds indexes, and requests wait meanwhile, for up to 30 s for each million entries.

- An attempt that had `ERR conflict` isn't disputed unless it gets another.
- A stored receipt that's dated in the 2 minutes past 72 hours isn't paired again with the submissions that were stored. So it may still count for a later use of its identifier, even one that's reported after the upgrade, until an operator decides it.
- A flood that's already stored stays, and can still slow or stop a `SENT` that it fits.

## What's proved
The proofs are about what a command stores, and the outcome that's worked out from that. src/promises.stet states the main ones.

**Outcomes**
- A submission's status is always what the receipts that count for it say, and a delivery is dated by the earliest.
- A confirmation is delivered exactly when every part of a single undisputed attempt is delivered. That takes a submission for which a `DELIVRD` receipt counts, and no failure does.
- A confirmation has failed exactly when it has been sent, and every attempt is disputed or has a part whose submissions all failed.
- A progress receipt changes no status but `awaiting`, and a repeated receipt changes nothing.
- A `SENT` that gives a stored attempt another number of parts disputes it. Nothing else does, and no command ends a dispute.

**Receipts**
- A receipt only counts for a reported submission that it fits.
- A receipt fits its own submission, if the carrier was done within the validity and its clock is within 2 minutes of the gateway's.
- A submission has the longest validity that any `SENT` has given it, accepted or refused.
- `ASSIGN` is accepted exactly when the receipt and the submission are both stored, and they fit. `DISMISS` is accepted exactly when the receipt is stored. Neither changes another receipt's pairing, and no gateway's report makes or undoes a decision.

**Requests**
- A command that's accepted has been recorded. For a `SENT`, that includes its departure time and number of parts.
- A command that's rejected changes nothing, unless it's a `SENT`. A refused submission is stored for receipts to find, and isn't added to its confirmation.
- A well-formed receipt is rejected exactly when it's new and meets the limit on floods, and a well-formed `MOVED` exactly when it would pass the limit of 100 times. That a `SENT` or `BOOKED` is never wrongly rejected is only partly proved.
- A caller can only make the requests of its role, and an attempt or a decision bears the caller's own name.

**Departure times and lists**
- A confirmation has exactly the departure times that accepted reports gave it, and a time is out of date exactly when an accepted `MOVED` gave it as `old`. So neither their order nor a repeat makes a difference.
- A `MOVED` changes no attempt, submission, receipt or carrier's figure.
- An undelivered confirmation is always filed for `DUE` under at least one time: each that isn't out of date, or all of them if they all are. If a train was moved back, its real time may not be among those (see "Rescheduled trains").
- The rule that `RESEND` goes by picks exactly the confirmations with no live attempt. So it picks an undelivered one once all of its deadlines have passed, and never a delivered one. The carriers to avoid are exactly those of its spent submissions.

**Doubts.** These are proved provided that two searches miss nothing, which is only tested. One finds the waiting or paired receipts that a `SENT` fits. The other finds the submissions that a receipt fits, when over 250 uses of its identifier are past their deadlines.
- Whichever report came first, a receipt that no operator has decided counts for a submission exactly when it fits that one and no other. If it fits several, it's doubtful.
- So a submission is only delivered on a receipt that fits no other, or that an operator gave it.
- An accepted submission with such a `DELIVRD` receipt is always delivered, or conflicting if it has a failure too, unless an operator has dismissed the receipt.
- Two servers that hold the same submissions, validities, refusals, receipts and decisions agree on every pairing and every submission's status.

**Where the proofs stop**
- They don't show that a command finishes. One that panics or runs out of memory saves nothing, so it's only tested that a `SENT` gets through behind a flood.
- They don't cover what an operator sees. Finding the confirmations for `DUE` and `RESEND`, paging, choosing 20 receipts or submissions, and writing each reply are only tested.
- Signing in, reading a request's words, and giving each command its own reply once it's on disk are only tested too.
- They start from an empty server, and trust the store's reads and writes. So they don't cover data from older builds.

## What's checked at run time
A change isn't saved if it would:

- remove a submission or shorten its validity, or remove or alter a receipt
- remove a confirmation, take a departure time or a submission from it, unmark a time that's out of date, change an attempt's number of parts, or end a dispute
- end a doubt or undo a decision, other than by a decision

## What's only tested
- Every reply to `SHOW`, `DUE`, `RESEND`, `CARRIERS`, `DOUBTFUL` and `UNMATCHED` is compared with a plain model, after each of a random series of reports and decisions from two gateways and two operators. That covers the carriers' figures, `doubts`, reading `DUE`'s index, and that the order of reports changes no reply. Other series crowd one identifier, so that replies have to choose their 20, and settle every conflict from what `SHOW` gives. The model runs on tables in memory.
- Examples cover the meaning of each `stat`, reading a validity, the rest of parsing, pages, limits, sign-in, `ERR busy`, and that tokens stay out of the log and the disk.
- Each list's cursor is tried on every other command and on other periods and carriers, and with each of its characters altered. They're told apart by a checksum of 64 bits.
- Simulations of the whole server cover races, restarts, and that acknowledged reports, moves, conflicts and decisions survive crashes and disk faults.
- The built server is tested for finding receipts by the index in the store's files, and for keeping `DUE` and other gateways quick when one identifier has very many receipts.
- That the limit on floods is tight enough, and loose enough, is tested too. test/floods.py times records of sending behind floods of several shapes, with the largest confirmation, and sends 1,000 receipts a day. The slowest `SENT` took about 0.6 s.
- test/deadlines.py times `RESEND` among 200,000 live confirmations, where the slowest page took about 0.2 s. It also times receipts behind 60,000 submissions that are past their deadlines.
- test/validities.py times receipts and `DOUBTFUL` for a busy identifier with many mixes of validities, and checks the replies. The slowest page took about 0.5 s.
- test/crowded_show.py times `SHOW` for 1,000 submissions whose own receipts are behind a flood, and checks which it gives.
- test/moves.py moves 40,000 confirmations in the built server, with kills between the steps, and moves the largest confirmation through 100 times.
- A `SENT` that takes receipts from many or large confirmations is saved in steps. It's tested that each step is small, and that it ends up the same. In 512M, test/memory.py sends one behind a flood and 1,700 confirmations, slow/large_owners.py behind 300 of the largest, and slow/heaviest_sendings.py sends six of the costliest at once, after 7 million receipts.

test/load.py runs the built server under load. With `BOOKINGS=1300000`, about a day's worth, it took in 7.8 million reports in about ten minutes, using 200 MB of memory (under `STET_MEMORY=1G`) and 1 GB of disk.
