# Notes

## Open questions for the owner

- **Is the trial share for each attempt, or for all of them together?** It's for all together, since
  a share for each attempt would let repeated failures use up a scarce input. All that a step has
  reserved or used counts, and the share is taken of that plus the unreserved stock. A step that has
  lost its whole share waits until the leader raises the share or more stock comes.
- **What counts as a success?** Any report of 1 mg or more. So a very poor run lifts the trial limit.
- **Can two steps make the same material?** Not at once. Routes that name the same intermediate
  share its step and its stock. To try another way, the leader removes the step and enters the new one.
- **Is a wanted amount an order or a stock level?** A stock level. If product is taken out while its
  goal stands, the board asks for more.

## Rules that must always hold

1. A step is claimed only when all its inputs are in stock and unreserved, so no milligram is
   promised to two chemists.
2. A step that has never succeeded gets no more than the leader's trial share of a scarce input,
   however its claims are split.
3. Stock balances to the milligram: what's on hand is the sum of a ledger that's never rewritten,
   and is never negative.
4. A run ends once, by its chemist or a leader, and never gives more product than went into it.
5. The board asks for enough to reach each wanted amount at the estimated yields, and no more.
6. What's shown as on course can be made, at the estimated yields, from what the lab already has.
7. Only a leader sets routes, goals and trial shares, or adjusts stock by hand.
