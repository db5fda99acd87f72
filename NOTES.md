# Notes

README.md explains the terms.

## Rules that must always hold

1. A step is claimed only when all its inputs are in stock and unreserved, so no milligram is
   promised to two chemists. A run holds those inputs for just as long as it's open.
2. A step with no success gets no more than the leader's trial share of a scarce input, however its
   claims are split. It succeeds only by a reported run that, as corrected, gives a quarter of the
   expected yield. A correction never takes away its only success while it has an open run and is over
   its trial share.
3. Stock balances to the milligram: what's on hand is the sum of a ledger that's never rewritten,
   and is never negative. A report books what its run held and obtained, a correction books the
   difference in its product, and a release books nothing.
4. A run ends once, and never gives more product than went into it. Only its chemist or a leader ends
   it or corrects it.
5. Only a reported run counts toward an estimate, and a corrected one counts just as if the new amount
   had been reported at first. A run below the estimate never raises it, and one above it never lowers
   it.
6. The board asks for enough to reach each wanted amount at the estimated yields, and for no more
   than the wanted amounts and their margins call for, not even to allow a trial.
7. What's shown as on course can be made, at the estimated yields, from what the lab already has.
   That work is within the board's jobs, and leaves each of its steps enough for a trial, whichever
   job goes first.
8. A margin never adds a job or a purchase, shrinks one, or changes what's on course.
9. When every goal is wholly on course, claiming the whole of any job leaves them all so. Where a job's
   `claimable_mg` is over its least scale, claiming all of it leaves each goal with at least as much on
   course as claiming the least would. So a margin that would cost a newer goal isn't offered, even
   where it would help an older one.
10. Only a leader sets routes, goals, margins and trial shares, or adjusts stock by hand. Only a leader
    dismisses someone or sets their password, and only for a chemist or an earlier leader. Someone
    who's dismissed stays dismissed.

## Other rules that a user would notice

### People

- Nobody can dismiss the newest leader, or set their password, until the settings add another. Leaders
  who were saved before there were ranks are equals, so none can dismiss another.
- A login's `role` is 0 for a chemist and 1 or more for a leader. Each new leader's is the highest.
- A leader who sets someone's password can sign in as them, until that person changes it. The request
  gets its 403 or 404 even if the password is a bad one.

### Materials and steps

- A material's name is refused if it couldn't be sent in a path.
- One step makes a material. Routes that name the same intermediate share its step and its stock. To
  try another way, the leader removes the step and enters the new one, which starts with no runs,
  success or trials.
- Reserved stock can't be adjusted away, and a step can't be removed while it has open runs.
- Inputs and estimates round up. Expected product, and a run's yield and weight, round down. A
  percentage may be sent in quotes.

### Runs and trial shares

- A step can be claimed at any scale that the stock and its trial shares allow, even one that the board
  doesn't ask for.
- A claim never expires, even when its chemist is dismissed.
- Each step with no success has its own trial share, for all of its attempts together. All that it has
  reserved or used counts, and the share is taken of that plus the unreserved stock. A share of 0
  forbids trials, and lowering one doesn't take back a claim.
- A run under a ten-thousandth of its step's largest scale weighs nothing, but can be a success.
- A run that was reported before runs had weights weighs 1, and counts toward its step's largest scale.
  It's a success if it gave anything.

### Corrections

- A correction's line in the ledger has the cause `made`, the run, and whoever sent it. It may be
  negative.
- Its refusals come in this order: 400 for an amount that isn't a mass, 404, 403, 409 for the run, 400
  for an amount over its scale, 409 for a stock that would be too small or over 1,000 tonnes, and 409
  for a trial share. So a run from before corrections gets 409 even for the amount that it has. The
  last refusal names the step's first input that's over, in `field` as well as in `message`.

### Goals and the board

- A goal is a stock level. If product is taken out while its goal stands, the board asks for more. A
  goal for an intermediate is wanted on top of what later steps need of it.
- Where goals compete for stock, the oldest counts as on course first. Revising a goal keeps its place.
- What's on course supposes that trials will succeed, but counts nothing from a step that's held. A
  step isn't held while it has an open run.
- Covered work may make more of a scarce input than it uses, if a trial needs that much in stock. But
  nothing is set aside for a trial, so a claim beyond `covered_mg` can still leave a step held.
- The board counts each job as one run. Splitting it can lose a milligram to rounding on each part.
- Jobs that share an input each show what they could claim of it, and the first claim gets it.
- A job that would be over 1,000 tonnes is shown at that scale, with its full shortfall.

### Margins

- A `margin_percent` of null gets 400, so send 0 to take a margin away.
- A wanted amount and its margin may come to more than the 1,000 tonnes that a stock can hold.
- Where margins compete for stock, the job that's listed first gets it, whichever goal is older. A
  later job may grow into the margin of a goal for one of its inputs, unless that's being bought.
- A job's `scale_mg` is the largest that its spare inputs allow, even if a milligram less would give
  as much. Where rounding leaves room, it grows a little with nothing spare.
- An offer that would cost a goal stops at the least scale, even if part of the margin would do no harm.
- `planned_margin_mg` supposes that every job is done, even one that's held.
