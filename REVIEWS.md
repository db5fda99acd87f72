# Reviews

## 2027-01-08, of ff6c0f1

**No bug found.** All of this was tried on the built server, over HTTP.

- 3,200 random labs of up to 7 materials, with masses from 1 mg to 1,000 tonnes, against a model
  written for this review. They had 225,000 boards, 10,000 corrections, and steps that were revised,
  removed and entered again. The figures matched, and each of 36,000 claims of a whole job left the
  goals wholly on course.
- Odd names in paths and pages, odd numbers and repeated fields, and paging past runs that had ended.
- A stranger, another chemist, a dismissal while a request's body was on its way, and retries with an
  `idempotency-key`, before and after a crash.
- 16 claims at once for the same stock, and six kills amid claims and corrections. A second server on
  the same data and a journal that's cut short are both refused. Data behind a link works.
- Data from the builds at e6ecbdb and b0e8d59, with a removed step and an open run.
- 1,000 steps of 20 inputs, with names of nearly 200 emoji, 100 goals and 10,000 open runs: the board
  takes 1.4 s. With 100,000 reported runs, a correction takes 2 ms and a restart under 1 s.

### For the owner to decide

Each of these is as README.md or NOTES.md says, and could still hurt. Base is made from ore at 70%,
there's 100,000 mg of ore, and 14,000 mg of base is wanted.

1. **A step with no success on record can use up a scarce input.** Give ore a share of 10%. A chemist
   runs base at 1,000 mg and reports 0, corrects that to 700, claims 99,000 mg, and corrects it back to
   0. The claim stands, and once it's reported as 0 there's no ore, and `has_succeeded` is false. A
   mistyped success would do the same. Should the correction be refused, or the claim taken back or
   flagged? This is NOTES.md's second question.
2. **So can one whose scarce input is corrected downward.** Dye is made from base, which has a share of
   10%. Run base at 10,000 mg, and report 7,000. Claim dye at 700 mg, and correct base to 700. The
   untried dye now holds all of the base. NOTES.md's question doesn't cover this way in.
3. **A slip that was made up for by hand counts twice.** Run base at 10,000 mg, report 7, and adjust
   by 6,993, as the ticket says you do today. Correcting it to 7,000 leaves 13,993 mg of base on the
   books and a job of 10 mg, with no warning. The other way round, report 7,000 and adjust by -6,300.
   Correcting it to 700 gets 409 `not_in_stock`, and the estimate stays at 70% until the adjustment is
   undone. Should a correction be able to change the estimate and leave the stock alone?
4. **A whole goal can be on course by a trial that should fail.** Give ore a share of 10%. Run base at
   9,999 mg, and report 0. All 14,000 mg is on course, with `claimable_mg` 1. At the estimate of 35%
   that run gives 0 mg, and then base is held and nothing is on course.
5. **A forgotten claim hides that a step is held.** Claim base at 1 mg, and then give ore a share of 0.
   The job is `waiting` and the whole goal is on course, for as long as that claim is open.
6. **A step's first run counts in full, however tiny.** One failed run of 1 mg takes the estimate to
   35% and doubles the job. It's still 46.67% after 10,000 mg has given 7,000. And with a share of 10%,
   1 mg from a run of 1 mg is a success, after which a claim of all the other 99,999 mg is accepted.

### Also seen

A restart with the same `LEADER_NAME` logs "WARNING: no working admin has the admin's name. … To add
an admin, give a new name", though that leader can still sign in and lead. The build at e6ecbdb didn't
log it. It's only a line in the log, but following it adds a leader who outranks the real one.

## 2027-01-08, of 4a135d7

**No bug found.** This looked where the review above didn't, again on the built server.

- 1,600 random labs of up to 14 materials, each worked to its end by chemists who did only what the
  board said, half of them with poor and failed runs. Each met its goals or stopped at a held job, and
  none was left waiting for nothing.
- Races between different requests, 100 times each: three routes that together make a circle, removing
  a step against claiming it, a report against a release and a correction, and a correction against a
  claim and an adjustment. Also 120 new goals at once. The limits held, and the books balanced.
- A file size limit in place of a full disk: writes get 507, and none that was accepted is lost. With a
  bit flipped in the journal, 40 times, the server refused to start or had the same data.
- Data from the builds at c46dcd7 and bd64c26, with 6,000 runs, and 30 kills as the new build started.
  A retry from before the upgrade gets its first reply. Those builds then refuse the data, unharmed.
- Accounts: a chemist's or a dismissed person's name as `LEADER_NAME`, a bad `LEADER_PASSWORD`, a new
  password for someone who's dismissed, and 300 people.
- Cursors across a restart and from another list, a step's inputs in another order, a route that's
  refused partway, odd names in refusals, and 20,000 tonnes in progress.
- Entering and listing 1,000 steps with 20,000 long names. Each request took under 0.2 s, and the board
  under 1 s. Thirty readers of such a board and ten claims, all at once, were answered within 8 s.

### For the owner to decide

These follow the rules as they're written, and could still hurt. They start from the same base and ore
as those above, with no goal unless one is given.

7. **The board can lead an untried step to use up a scarce input, one step removed.** Give ore a share
   of 10%, run base at 1,000 mg, and report 700. Dye is made from base at 50%, and 7,000 mg is wanted.
   Claim each job's `claimable_mg`, with base giving 70% and dye 0. Base has no share, so dye is offered
   all of it, and the board orders more after each failure. After three there's no ore, and dye has
   never succeeded. Should what's made from a scarce material be scarce too?
8. **A newer goal's margin can take what an older goal needs.** Dye is made from ore at 50%. Want
   35,000 mg of base, and then 25,000 mg of dye with a margin of 100%. Dye's `claimable_mg` is 50,000.
   Want 25,001 mg, so that 2 mg of ore has to be bought, and it's 100,000. Claiming that takes base from
   wholly on course to 0. Should a margin wait until its purchase has come in?
9. **A mistyped scale can't be put right once it's reported.** Claim base at 100,000 mg for a run of
   1,000, and report 700. The ore can be adjusted back, but the estimate is 35.35%, and that scale is
   now the largest. Ten more runs of 1,000 mg that each give 700 bring it only to 37%. The one cure is
   to remove the step and lose its history, as it was for a mistyped amount before this ticket.
10. **A mistyped expected yield can lift the trial limit for good.** Give ore a share of 10%, and enter
    base at 0.7 for 70%. Run it at 10,000 mg, and report 20, which is a success. Revise the yield to 70%.
    It's still a success, and a claim of all the other 90,000 mg is accepted.

### Also seen

- Swap the data folder for a copy while the server runs, and the next write gets 201 but is saved in
  the folder that was moved away. Writes a second later get 503. So stop the server before restoring.
- NOTES.md says that names are matched exactly, including case. That's so for materials, but not for
  people: `Ann` is taken if there's an `ann`, and `LEE` signs in as `lee`.
