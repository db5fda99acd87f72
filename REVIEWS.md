# Reviews

## 2027-01-08, of ff6c0f1

**No bug found.** All of this was tried on the built server, over HTTP.

- 3,200 random labs of up to 7 materials, with masses from 1 mg to 1,000 tonnes, against a model
  written for this review. They had 225,000 boards, 10,000 corrections, and steps that were revised,
  removed and entered again. The figures matched, and each of 36,000 claims of a whole job left the
  goals wholly on course.
- Odd names in paths and pages, odd numbers and repeated fields, and paging past runs that had ended.
- A stranger, another chemist, a dismissal while a request's body was on its way, and retries with an
  `idempotency-key`, before and after a crash.
- 16 claims at once for the same stock, and six kills amid claims and corrections. A second server on
  the same data and a journal that's cut short are both refused. Data behind a link works.
- Data from the builds at e6ecbdb and b0e8d59, with a removed step and an open run.
- 1,000 steps of 20 inputs, with names of nearly 200 emoji, 100 goals and 10,000 open runs: the board
  takes 1.4 s. With 100,000 reported runs, a correction takes 2 ms and a restart under 1 s.

### For the owner to decide

Each of these is as README.md or NOTES.md says, and could still hurt. Base is made from ore at 70%,
there's 100,000 mg of ore, and 14,000 mg of base is wanted.

1. **A step with no success on record can use up a scarce input.** Give ore a share of 10%. A chemist
   runs base at 1,000 mg and reports 0, corrects that to 700, claims 99,000 mg, and corrects it back to
   0. The claim stands, and once it's reported as 0 there's no ore, and `has_succeeded` is false. A
   mistyped success would do the same. Should the correction be refused, or the claim taken back or
   flagged? This is NOTES.md's second question.
2. **So can one whose scarce input is corrected downward.** Dye is made from base, which has a share of
   10%. Run base at 10,000 mg, and report 7,000. Claim dye at 700 mg, and correct base to 700. The
   untried dye now holds all of the base. NOTES.md's question doesn't cover this way in.
3. **A slip that was made up for by hand counts twice.** Run base at 10,000 mg, report 7, and adjust
   by 6,993, as the ticket says you do today. Correcting it to 7,000 leaves 13,993 mg of base on the
   books and a job of 10 mg, with no warning. The other way round, report 7,000 and adjust by -6,300.
   Correcting it to 700 gets 409 `not_in_stock`, and the estimate stays at 70% until the adjustment is
   undone. Should a correction be able to change the estimate and leave the stock alone?
4. **A whole goal can be on course by a trial that should fail.** Give ore a share of 10%. Run base at
   9,999 mg, and report 0. All 14,000 mg is on course, with `claimable_mg` 1. At the estimate of 35%
   that run gives 0 mg, and then base is held and nothing is on course.
5. **A forgotten claim hides that a step is held.** Claim base at 1 mg, and then give ore a share of 0.
   The job is `waiting` and the whole goal is on course, for as long as that claim is open.
6. **A step's first run counts in full, however tiny.** One failed run of 1 mg takes the estimate to
   35% and doubles the job. It's still 46.67% after 10,000 mg has given 7,000. And with a share of 10%,
   1 mg from a run of 1 mg is a success, after which a claim of all the other 99,999 mg is accepted.

### Also seen

A restart with the same `LEADER_NAME` logs "WARNING: no working admin has the admin's name. … To add
an admin, give a new name", though that leader can still sign in and lead. The build at e6ecbdb didn't
log it. It's only a line in the log, but following it adds a leader who outranks the real one.
