# Enough for the Next Step

A laboratory's job board, as an HTTP service. It works backward from a wanted amount of product
through uncertain yields, and orders more of the earlier steps when one comes up short.

## Running it

    stet build
    LEADER_NAME=lee LEADER_PASSWORD='a long password' tmp/main

Those two settings add a leader, if the name is new, who may dismiss any earlier one. A name that's
known changes nobody's password or rank, and logs a warning if it's a chemist's or a dismissed
person's. The server listens on `HOST` and `PORT` (127.0.0.1:8080), and keeps its data in `DATA`
(data/). It opens an earlier build's data, but that build may not be able to open it afterward, so back
it up first. In another shell:

    token=$(curl -s 127.0.0.1:8080/login --json '{"name":"lee","password":"a long password"}' |
      sed 's/.*"token":"\([^"]*\)".*/\1/')
    lab() { curl -s -w '\n' -H "Authorization: Bearer $token" -X "$1" "127.0.0.1:8080$2" --json "$3"; }

    lab POST /routes '{"steps":[
      {"makes":"base", "inputs":{"ore":1}, "expected_yield_percent":50},
      {"makes":"dye", "inputs":{"base":3,"salt":1}, "expected_yield_percent":80}]}'
    lab PUT /materials/ore/trial-share '{"percent":10}'
    lab POST /materials/ore/ledger '{"change_mg":10000}'
    lab POST /materials/salt/ledger '{"change_mg":200}'
    lab PUT /goals/dye '{"wanted_mg":800}'
    lab GET /board    # Base is wanted at a scale of 1,500 mg. 640 mg is on course, for lack of salt.

    run=$(lab POST /runs '{"makes":"base","scale_mg":1000}' | cut -d'"' -f4)
    lab GET /board    # 500 mg of that job is left.
    lab POST /runs/$run/report '{"obtained_mg":300}'
    lab GET /board    # The estimate has fallen to 40%, and the job has grown to 1,125 mg.

## How it counts

- A **scale** is the mass of all of a step's inputs, which is divided among them by their parts. A
  **yield** is the product's mass as a percentage of that.
- A run is a **success** if it gives at least a quarter of what the leader's expected yield would, as
  that stands when it's reported. A poorer run still stocks its product, and counts in the estimate
  and against the trial share.
- A step's **estimate** is a weighted mean of its runs' yields and the leader's figure, which weighs
  1. A run's weight is its scale over the largest that the step has reported so far, itself included,
  to four decimal places. It's fixed when the run is reported.
- A **correction** replaces a reported run's amount, and changes its product's stock by the
  difference. The run keeps its weight, and is judged by the expected yield that stood when it was
  first reported. If its step has been removed, only the run and the stock change.
  - A run that was reported by a version without corrections gets 409, since its weight wasn't kept.
  - So does a correction that takes back more than is in stock and unreserved. It works once the claim
    on that product is released, or a leader has put that much back.
  - One that would take away a step's only success gets 409 `over_trial_share`, if the step has an open
    run and is over today's trial share of some input. Release or report its open runs first. No
    correction takes back a claim, so those within the share stand, and count against it.
  - Adjustments stay as they are, so if one has already made up for the slip, a leader should undo it.
- A **job** is the unclaimed work on one step. It's `ready` if some can be claimed now
  (`claimable_mg`), `held` if its trial share would leave it nothing even once the open runs, jobs
  and purchases have come in at their least, and otherwise `waiting`.
- **On course** is how much of a goal the stock, the open runs and the jobs should give, with nothing
  bought. A job's `covered_mg` is the scale that this takes, and `to_buy` is what the rest would take.
  A step with no success and no open run counts only as far as a 1 mg trial of it would be allowed
  after all the other covered work had taken its inputs.
- A goal's **margin** is `margin_percent` of `wanted_mg`, rounded up. It reserves nothing. The wanted
  amounts alone settle which jobs and purchases there are, their `least_scale_mg` and `least_mg`, each
  `status`, `shortfall_mg` and `covered_mg`, and what's on course.
- A job's `full_scale_mg` works back from the wanted amounts plus their margins, through just the steps
  that have jobs. A held job's is its least. In the board's order, each job's `scale_mg` then grows
  toward that as far as its extra inputs are spare, and `margin_lacks_mg` has what each was short by.
- What's **spare** of a material is what the stock, the open runs and the jobs so far would leave of
  it, beyond its own `wanted_mg` and what another job's 1 mg trial needs. One that has a purchase never
  limits a job. The purchase's `mg` grows to cover the jobs, and any goal for it with its margin.
- A job **depends on a purchase** if one of its inputs is to be bought, or is made by a job that depends
  on a purchase. Its `claimable_mg` stops at its least scale, though a larger claim is still accepted.
- Any other job's `claimable_mg` stops there too, if claiming more would leave a goal with less on
  course. That can happen near a step that's held, a trial that's short of stock, or a job that's the
  largest run, so there the board tries both claims. It tries only as many jobs as take about a second,
  which is dozens for 100 goals of one step each, and none in the largest lab. Any further job that's in
  doubt offers just its least.
- `planned_margin_mg` is how much of a goal's margin would be left once the open runs, jobs and
  purchases were done.

## Requests

| Request | Who | Body, or what it gives |
|-|-|-|
| `POST /login`, `POST /logout` | all | `name` and `password`, to log in |
| `PUT /me/password` | all | `old_password`, `new_password` |
| `GET /people` | all | The names behind the ids in runs and ledgers |
| `POST /people` | leader | A chemist's `name` and first `password` |
| `DELETE /people/:id` | leader | Dismisses a chemist, or a leader who was there before the caller |
| `PUT /people/:id/password` | leader | `password`, for someone whom the caller may dismiss. It signs them out everywhere |
| `POST /routes` | leader | `steps`. Entering a step again revises its expected yield |
| `GET /routes/:product`, `GET /steps` | all | Steps, with their estimates |
| `DELETE /steps/:product` | leader | |
| `POST /materials` | leader | `name`. A route adds its own materials |
| `GET /materials`, `/materials/:name`, `/materials/:name/ledger` | all | Stock, and how it came about |
| `POST /materials/:name/ledger` | leader | `change_mg`, which may be negative, and an optional `note` |
| `PUT`, `DELETE /materials/:name/trial-share` | leader | `percent`, which makes the material scarce |
| `PUT`, `DELETE /goals/:product` | leader | `wanted_mg`, and an optional `margin_percent`. Left out, that stays as it was, or is 0 for a new goal |
| `GET /board` | all | `goals`, `jobs` and `to_buy` |
| `POST /runs` | all | `makes` and `scale_mg`, to claim a step |
| `POST /runs/:id/report` | its chemist, leader | `obtained_mg`, which is 0 for a failure |
| `POST /runs/:id/correct` | its chemist, leader | `obtained_mg`, in place of what was reported |
| `POST /runs/:id/release` | its chemist, leader | Puts the untouched inputs back |
| `GET /runs`, `/runs/open`, `/runs/:id` | all | |

Lists of materials, ledger lines and runs come in pages: pass a reply's `next` as `?from=`. A refusal
has an `error` code and a `message`. Send an `idempotency-key` header to make a retry safe.

## Limits

- A lab may have 1,000 steps of 20 inputs each, 100 goals and 10,000 open runs. A mass is a whole number
  of milligrams, up to 1,000 tonnes, and a percentage has two decimal places.
- What's made from a scarce material isn't scarce itself, so a leader should give an intermediate its
  own share.
- A mistyped scale that has been reported, or a success under a mistyped expected yield, is cured by
  removing the step and entering it again. That leaves the stock as it is, for a leader to adjust.
- People's names ignore case, unlike those of materials.
- Stop the server before restoring its data.

## What's proved, and what isn't

The proofs trust the store's library. They cover calls that return, and a request that panics saves
nothing.

Proved for every request, and checked again as each change is saved (src/rules.stet):

- Stock on hand is the sum of its ledger, and no line of that is changed or removed.
- What's reserved is the sum of what open runs hold. A run holds its proportion of every input,
  rounded up, from its claim until it ends, and its step stays in place meanwhile.
- The ledger's lines for a reported run come to exactly what it held and what it obtained. For any
  other run they come to nothing.
- After a claim by a step with no success on record, all that it has reserved or used of a scarce
  input is within the trial share of that plus the unreserved stock.
- A step that has an open run loses its last success only if it's then within those shares too. They're
  judged just at those two moments, so a lower share or a fall in the stock can leave it holding more.
- A step's record of runs, successes, weights and yields starts empty, and gains just its reported
  runs. Each is judged and weighed as "How it counts" says.
- A correction replaces just that run's part in its own step's record, by the weight and the expected
  yield of its first report, and changes no other step's.
- A run ends at most once, by its chemist or a leader. After that only its reported amount can change,
  and only they can change it.
- Only a leader changes routes, goals and trial shares, or adjusts stock.

Those look at one change at a time. src/audit.stet proves that they add up: in a lab that starts empty,
the stock on hand and reserved is always right, only open runs hold stock, and each holds all of its
inputs. Each of a step's successes has a run behind it that, as corrected, gave a quarter of the
expected yield, or any product at all if it's from before corrections. What a step has drawn toward
its trial share, and its weights and yields, are proved only change by change. Nothing rechecks the
rows on disk.

Proved of claims, reports and corrections (src/bench.stet, src/steps.stet):

- While the lab has room for another run, a claim is accepted exactly when each input is in stock,
  unreserved and within any trial share. Its inputs weigh at least its scale.
- A report takes out of stock just what the run held, and puts in just the amount given. A release
  writes nothing in the ledger. Either is accepted for an open run from its chemist or a leader, if a
  report's amount is within the scale and the stock has room for it.
- A correction is accepted exactly when it's from the run's chemist or a leader, the run was reported
  with its weight kept, the amount is within the scale, the stock can take or spare the difference,
  and it doesn't take the only success from a step that has an open run and is over a trial share. It
  changes what's on hand by just that difference. One that's refused, or that gives the same amount,
  changes nothing.
- Correcting a run leaves its step as the right report would have, even if the expected yield was
  revised or other runs were reported in between. That's for a step of up to 700 million runs.
- Correcting a run downward never raises the estimate or adds a success. Correcting it upward never
  lowers the estimate or takes a success away.
- The estimate is the mean described above, to within 0.01 of a point. A run below it never raises it,
  and one above it never lowers it.

The board is proved only in its arithmetic, which supposes that each job is done as one run, at
exactly its estimate. Gathering its figures from the stock, the open runs and the goals, deciding
which steps are held or need a trial, and turning the answers into the board, are only tested.

Proved of jobs and purchases at their least, and of what's on course (src/planner.stet):

- They reach every wanted amount, unless that would take more than the largest run. No smaller job
  would do, nothing that they make or buy is left over, even for a trial, and only what no step makes
  is bought.
- What's on course is within each goal, and the covered work makes it with nothing bought. That this
  work leaves over only what a trial calls for is only tested.
- Done in order, each covered job has its inputs when its turn comes. It still has the stock for its
  trial if all of the others take their inputs first.
- The stock for a trial is the least whose share allows 1 mg more (src/stock.stet).
- The search for how much of one goal is on course stops short only where a milligram more would
  fail. That every goal gets its search, oldest first, is only tested.
- The board finds exactly how much of a job the stock and the shares allow (src/offers.stet). That
  `claimable_mg` is this, or stops at the least scale where it should, is only tested.

Proved of margins (src/margins.stet):

- A job's full scale is the least that covers its product's wanted amount and margin, and what the
  later jobs take at their full scales. It stops at the largest run, and a held job's is its least.
- Growing keeps the same jobs and purchases, and each job between its least and full scales.
- Of a material that isn't being bought, growing takes none of the wanted amount. If every trial had
  enough of it before, every trial still does.
- A purchase leaves just the wanted amount and its margin.

Those show that growing does no harm, and they would all hold if no job ever grew. Finding the largest
scale that given amounts allow is proved too. But it's only tested that each job does grow to that, in
the board's order, and that its `margin_lacks_mg` is right.

Checked as it runs: stock is never negative, no more is reserved than is on hand, no run gives more
than its scale, the planner gets each material after its inputs, `covered_mg` is never over
`least_scale_mg`, and no job or purchase is under its least.

Only tested:

- The board as it's sent. On random routes, after each action of a random day, a plain model checks
  every figure, carries out the jobs and purchases, and then just what's on course (src/model/).
- That a margin changes nothing that's needed or on course, and that when every goal is wholly on
  course, claiming the whole of a job leaves them so (src/api/margin_harm.tests).
- That claiming all of `claimable_mg` leaves each goal as much on course as claiming the least would
  (src/model/, src/offers.tests).
- That a step whose runs were all mistyped and later corrected is shown just like one whose runs were
  reported right (src/api/corrections.tests).
- That a request passes on the amounts that were sent, and replies with what was saved.
- That a circular route is refused, the limit on open runs, and that any accepted name works in a path.
- That an earlier version's data opens, its steps get the right largest scale, its goals have no
  margin, and its open runs can be corrected once they're reported (src/upgrade.tests).
- That each of the rules above refuses a bad change, which a proof of it can't show.
- Signing in, who may send each request, who may dismiss whom or set their password, when a start warns
  about the leader's name, and races, crashes and retries.
