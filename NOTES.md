# Notes

## Open questions
SPEC.md is a brief, so these were decided here.

- **How far apart may a submission and its receipt be?** Clocks may differ by 2 minutes, and a receipt that doesn't give the time of submission may come 72 hours after it. Those should be checked against the carriers' contracts.
- **What resolves a doubt?** An operator's decision, or the carrier's receipt sent again with the time of submission. An earlier submission's having a final receipt already doesn't, since a carrier may repeat a receipt with a new time. So a carrier that reuses identifiers within 72 hours, and omits the time of submission, will make many doubts.
- **What if a carrier reports one submission as both delivered and failed?** It isn't counted as delivered until an operator dismisses the failure.
- **How long are records kept?** For ever. Removing a submission would make a doubtful receipt look certain, so a later rule for removal has to take its receipts with it.

## Rules that must always hold
1. A confirmation is delivered only when every part of a single attempt is delivered.
2. A late progress receipt never overturns a final one.
3. A receipt that could belong to two submissions confirms neither until the doubt is resolved.
4. The order in which reports arrive doesn't change the outcome, and a report that's repeated counts once.
5. A passenger whose confirmation isn't delivered is on the operators' list.
6. Nothing that the server has acknowledged is lost.
