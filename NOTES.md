# Notes

## Open questions
None.

## Rules that must always hold
1. A confirmation is delivered only when every part of a single attempt is delivered.
2. A late progress receipt never overturns a final one.
3. A receipt that could belong to two submissions, each by its own deadline, confirms neither until the doubt is resolved.
4. The order in which accepted reports arrive doesn't change the outcome, whatever validities they give, and a report that's repeated counts once.
5. A passenger whose confirmation isn't delivered is on the operators' list.
6. Nothing that the server has acknowledged is lost.
7. An attempt whose number of parts is disputed never delivers a confirmation, whichever report came first.
8. However many receipts were accepted, a record of sending can be saved in the memory that README.md gives.
9. Nobody waits for ever: once all of its deadlines have passed, an undelivered confirmation is on `RESEND`. A delivered one never is.
10. A move changes no submission's status, no doubt and no carrier's figures, and a delivered confirmation stays delivered.
11. The order of accepted reports doesn't change the times that a confirmation is listed for, and a repeated `MOVED` counts once.
12. A cursor from one list or period never hides the rows of another.
13. `SHOW` always gives a `conflicting` submission a failure that can be dismissed.

## Other rules
- An attempt belongs to one gateway, so `delhi/1` and `mumbai/1` never pool their parts. Its parts may go through different carriers.
- A part may be submitted again within its attempt, and is delivered if any of its submissions is.
- Only `ERR conflict` disputes an attempt, and it comes before `ERR full`. A dispute changes no submission's status and no carrier's figures, and the refused `SENT` adds no departure time.
- A refused submission shows only in `could_be` lines and decisions, and its receipts confirm nobody. If it's reported again with the right number of parts, it's accepted and they count for its status, though a disputed attempt stays so. Under another label, it's a second submission.
- Reports are repeats only if they agree in every field. A `SENT` with a new time is a second submission, but one with a new validity isn't: the longest validity stands, even if the `SENT` that gave it was refused.
- A `SENT` that takes receipts from about 50 other submissions or more, or from a few with large confirmations, is saved in steps, each with a longer validity. Until it gets its reply, `SHOW` may give it an earlier deadline.
- A submission's deadline is its `sent_at`, plus its validity, plus 2 minutes. A receipt with no `submitted_at` only fits it up to then. A passed deadline changes no status, outcome or figure.
- `RESEND` lists the confirmations on `DUE` that have no live attempt. Refused submissions keep no attempt live, and add no carrier to `avoid`.
- Identifiers are compared exactly, so a gateway has to convert a carrier's that switch between hex and decimal.
- A confirmation shows each of its departure times that isn't out of date, and is due before each. It may be on more than one page.
- A confirmation whose times are all out of date, as after `MOVED P D E` and `MOVED P E D`, is listed for all of them, and its lines give them all. `SHOW` still has a `moved` line for each.
- One with any other time is listed only for those that aren't out of date, even if its train was moved back to one that is.
- A `MOVED` from any gateway puts its `old` time out of date for good, for that confirmation alone, even if the time hasn't been reported yet. A later `BOOKED`, `SENT` or `MOVED` that gives the time doesn't bring it back.
- A confirmation that's moved to an earlier time while a list is being read may miss its remaining pages. It's there when the list is read again.
- A period includes `from` and not `until`. `CARRIERS` widens it to whole quarter hours, and counts submissions by when they were sent and final receipts by when they were done.
- A delivery that's dated before its sending counts as taking no time. Each delivery's time is rounded down to whole seconds, and percentages and means are rounded down too.
- A doubt is resolved by an operator's decision, or by the carrier's receipt sent again with the time of submission. An earlier submission's having a final receipt already doesn't resolve it, since a carrier may repeat a receipt with a new time.
- A submission that's reported as both delivered and failed isn't counted as delivered until an operator dismisses the failure.
- If a record of sending never comes, or is malformed, the server doesn't know of that submission, so its receipt may go to another that fits.
- Records are kept for ever. Removing a submission would make a doubtful receipt look certain.
- A doubtful receipt stays listed until an operator decides it, even once a copy with the time of submission has confirmed its owner.
- A doubtful failure counts for nobody, so it doesn't hold back a submission that has a sure delivery.
- An operator can dismiss any receipt, and assign one only to a submission that it fits. Later reports don't undo a decision, but a later decision replaces it.
- `SHOW` gives a submission's final receipts with a `submitted_at` first, by that time, and then the others by `done_at`. If there are over 20, it chooses the failures that count for it, then the deliveries that do, and then the rest, taking each group in that order. It gives those 20 in that order too, and then the line `more`.
- A receipt's `could_be` lines are in order of sending. If over 20 submissions fit it, they give the last 20, and then the line `more`.
- Names of carriers, gateways and operators are 1 to 32 of `a-z`, `0-9`, `-` and `_`. Other identifiers are 1 to 64 printable ASCII characters, and times are in the years 2000 to 2999.
- Every stored receipt counts toward the limit on floods, including progress and dismissed ones, and whatever the validities of its submissions.
- The limit on floods goes by `submitted_at` if a receipt gives one, and otherwise by `done_at`. So 10,000 receipts that give one identifier and one time of submission are a flood, even if they were done over months.
- An attempt has up to 255 parts, and a confirmation up to 1,000 submissions and 100 departure times, including those that are out of date.
