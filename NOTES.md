# Notes

## Open questions
None.

## Rules that must always hold
1. A confirmation is delivered only when every part of a single attempt is delivered, and that attempt's number of parts isn't disputed, whichever report came first.
2. A late progress receipt never overturns a final one.
3. A receipt that could belong to two submissions, each by its own deadline, confirms neither until the doubt is resolved.
4. The order in which accepted reports arrive changes neither a confirmation's outcome nor the times that it's listed for, and a report that's repeated counts once.
5. A passenger whose confirmation isn't delivered is on `DUE`, and once all of its deadlines have passed, on `RESEND` too. A delivered confirmation is never on `RESEND`.
6. Nothing that the server has acknowledged is lost.
7. However many receipts were accepted, a record of sending can be saved in the memory that README.md gives.
8. A move changes only departure times, so it undoes no delivery, and changes no status, doubt or carrier's figure.
9. A cursor from one list or period never hides the rows of another.
10. `SHOW` always gives a `conflicting` submission a failure that can be dismissed.

## Other rules
These are the ones that neither SPEC.md nor README.md gives.

**Names and limits**
- Names of carriers, gateways and operators are 1 to 32 of `a-z`, `0-9`, `-` and `_`. Other identifiers are 1 to 64 printable ASCII characters, and times are in the years 2000 to 2999.
- Identifiers are compared exactly, so a gateway has to convert a carrier's that switch between hex and decimal.
- Every stored receipt counts toward the limit on floods, including progress and dismissed ones.

**Attempts and submissions**
- An attempt belongs to one gateway, so `delhi/1` and `mumbai/1` never pool their parts. Its parts may go through different carriers.
- A part may be submitted again within its attempt, and is delivered if any of its submissions is.
- Reports are repeats only if they agree in every field. A `SENT` with a new time is a second submission, but one with a new validity isn't.
- Only `ERR conflict` disputes an attempt, and it comes before `ERR full`. A disputed attempt's submissions still have their own statuses, and count in the carriers' figures.
- A refused `SENT` adds no departure time. Its submission shows only in `could_be` lines and decisions, and its receipts confirm nobody.
- If a refused submission is reported again with the right number of parts, it's accepted and its receipts count for its status. Under another label, it's a second submission.
- A `SENT` that takes receipts from about 50 other submissions or more, or from a few with large confirmations, is saved in steps, each with a longer validity. Until it gets its reply, `SHOW` may give it an earlier deadline.
- A report that gives a departure time which is out of date counts in every other way.
- A submission that was stored before there were validities has one of 72 hours.
- If a record of sending never comes, or is malformed, the server doesn't know of that submission, so its receipt may go to another that fits.

**Doubts and decisions**
- A doubt is resolved by an operator's decision, or by the carrier's receipt sent again with the time of submission. Such a copy confirms its owner, but the doubtful receipt stays listed until an operator decides it.
- An earlier submission's having a final receipt already doesn't resolve a doubt, since a carrier may repeat a receipt with a new time.
- A doubtful failure counts for nobody, so it doesn't hold back a submission that has a sure delivery.

**Replies**
- A confirmation with several departure times is due before each one that it's listed for, so it may be on more than one page.
- A confirmation's line gives just the times that it's listed for. In `SHOW`, a `moved` line follows it for each time that's out of date, earliest first, even if they all are.
- A confirmation that's moved to an earlier time while a list is being read may miss its remaining pages. It's there when the list is read again.
- A period includes `from` and not `until`. `CARRIERS` widens it to whole quarter hours, and counts submissions by when they were sent and final receipts by when they were done.
- A delivery is dated by its earliest receipt, and counts as taking no time if that's before its sending. Each delivery's time is rounded down to whole seconds, and percentages and means are rounded down too.
- `SHOW` gives a submission's final receipts with a `submitted_at` first, by that time, and then the others by `done_at`. When it has to choose 20, it takes its failures, its deliveries and then the rest, each in that order.
- A receipt's `could_be` lines are in order of sending.
