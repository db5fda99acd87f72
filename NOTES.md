# Notes

## Open questions for the owner

- Should a margin be offered if it would free an older goal's held step, which then takes stock that a
  newer goal has on course? Rule 15 forbids that, so for now the job offers just its least, though it
  depends on no purchase. src/api/goals.tests has an example, under "free a held step".

## Rules that must always hold

1. A step is claimed only when all its inputs are in stock and unreserved, so no milligram is
   promised to two chemists. A run holds those inputs for just as long as it's open.
2. A step that has never succeeded gets no more than the leader's trial share of a scarce input,
   however its claims are split. It succeeds only by a reported run that gives a quarter of the
   expected yield, and only a reported run counts toward an estimate. A success that's corrected
   away no longer counts for the next claim.
3. Stock balances to the milligram: what's on hand is the sum of a ledger that's never rewritten,
   and is never negative. A report books what its run held and obtained, a correction books the
   difference in its product, and a release books nothing.
4. A run ends once, by its chemist or a leader, and never gives more product than went into it.
5. The board asks for enough to reach each wanted amount at the estimated yields, and for no more
   than the wanted amounts and their margins call for, not even to allow a trial.
6. What's shown as on course can be made, at the estimated yields, from what the lab already has.
   That work is within the board's jobs, and leaves each of its steps enough for a trial, whichever
   job goes first.
7. Only a leader sets routes, goals, margins and trial shares, or adjusts stock by hand.
8. A run below the estimate never raises it, and one above it never lowers it.
9. Only a leader dismisses someone or sets their password, and only for a chemist or an earlier
   leader. Someone who's dismissed stays dismissed.
10. A margin never adds a job or a purchase, shrinks one, or changes what's on course.
11. When every goal is wholly on course, claiming the whole of any job leaves them all so.
12. A corrected run counts toward its step just as if the new amount had been reported at first.
13. Only a run's chemist or a leader corrects it.
14. A correction never takes away a step's only success while that step has an open run and is over
    its trial share.
15. Where a job's `claimable_mg` is over its least scale, claiming all of it leaves each goal with at
    least as much on course as claiming the least would.

## Other rules that a user would notice

- One server is one lab, and everyone in it sees everything. A leader can claim steps too, under the
  same limits.
- Leaders who were saved by an earlier version are equals, so none can dismiss another. Nobody can
  dismiss the newest leader, or set their password, until the settings add another under a new name.
- A leader who sets someone's password can sign in as them, until that person changes it.
- A login's `role` is 0 for a chemist and 1 or more for a leader. Each new leader's is the highest.
- Setting a password gets its 403 or 404 even if the password is a bad one.
- Materials' names are matched exactly, including case. One that couldn't be sent in a path is refused.
- A material isn't scarce until a leader gives it a trial share. A share of 0 forbids trials, and
  lowering one doesn't take back a claim. Each untried step has its own share.
- A trial share is for all of a step's attempts together. All that the step has reserved or used
  counts, and the share is taken of that plus the unreserved stock.
- One step makes a material. Routes that name the same intermediate share its step and its stock. To
  try another way, the leader removes the step and enters the new one.
- A goal is a stock level. If product is taken out while its goal stands, the board asks for more.
- A step can be claimed at any scale that the stock allows, even one that the board doesn't ask for.
- Inputs and estimates round up. Expected product, and a run's yield and weight, round down.
- A report uses up all of the run's inputs, and only its amount can be corrected. A leader resets a
  step's estimate, success and trials by removing it and entering it again.
- A correction's line in the ledger has the cause `made`, the run, and whoever sent it. It may be
  negative. One that would take a stock over 1,000 tonnes gets 409.
- A correction that isn't a mass gets 400 first. Then come 404, 403, 409 for the run, 400 for an amount
  over its scale, 409 for the stock, and 409 for a trial share. So a run from before corrections gets
  409 even for the amount that it has.
- A correction that's refused for a trial share names the step's first input that's over, in `field`
  as well as in `message`.
- A success that was saved before runs had weights stands, however little it gave. A run that was
  reported then weighs 1, and counts toward its step's largest scale. One that was only claimed then
  is judged and weighed like any other.
- A run under a ten-thousandth of its step's largest scale weighs nothing, but can be a success.
- A claim never expires, even when its chemist is dismissed. A leader can report or release it.
- Reserved stock can't be adjusted away, and a step can't be removed while it has open runs.
- A goal for an intermediate is wanted on top of what later steps need of it.
- Where goals compete for stock, the oldest counts as on course first. Revising a goal keeps its place.
- A `margin_percent` of null gets 400, so send 0 to take a margin away. Like any percentage, it may
  be sent in quotes.
- Where margins compete for stock, the job that's listed first gets it, whichever goal is older.
- A later job may grow into the margin of a goal for one of its inputs, unless that's being bought.
- An offer that rule 15 forbids stops at the least scale, even if part of the margin would do no harm.
- `planned_margin_mg` supposes that every job is done, even one that's held.
- A job's `scale_mg` is the largest that its spare inputs allow, even if a milligram less would give
  as much. Where rounding leaves room, it grows a little with nothing spare.
- What's on course supposes that trials will succeed, but counts nothing from a step that's held.
- A step isn't held while it has an open run.
- Covered work may make more of a scarce input than it uses, if a trial needs that much in stock.
- Nothing is set aside for a trial, so a claim beyond `covered_mg` can still leave a step held.
- The board counts each job as one run. Splitting it can lose a milligram to rounding on each part.
- Jobs that share an input each show what they could claim of it, and the first claim gets it.
- A wanted amount and its margin may come to more than the 1,000 tonnes that a stock can hold.
- A job that would be over 1,000 tonnes is shown at that scale, with its full shortfall.
