# Enough for the Next Step

This is a laboratory's job board, as an HTTP service. Making a new dye takes several steps, and each
turns only part of its input into product. The service works backward from the amount that's wanted to
the work that each step needs, and orders more of the earlier steps when one comes up short. It keeps
the stock to the milligram, and knows no actual chemistry.

## The lab

One server is one lab, and everyone in it sees everything. A **leader** says how things are made, how
much is wanted and what has been delivered. The **chemists**, whom a leader adds, do the work. A leader
can do a chemist's work too, under the same limits.

- A **step** makes one material from others, which are its inputs, in fixed proportions. A **route** is
  the steps that lead to a product.
- A **run** is one attempt at a step. Its **scale** is the mass of all of its inputs, and its **yield**
  is the product's mass as a percentage of that.
- A chemist **claims** a step at some scale, which opens a run and reserves its inputs. The run ends
  when they **report** what it gave, or **release** it with the inputs untouched. A **correction**
  replaces an amount that was reported wrongly.
- Each material has a **ledger**, which has a line for every change in its stock. A leader
  **adjusts** the stock by hand, for a delivery or a spill.
- The leader gives each step an **expected yield**. The service plans by an **estimate**, which starts
  there and moves toward the yields that are reported.
- A run is a **success** if it gives at least a quarter of the expected yield. Until a step has had
  one, its runs are **trials**. A leader can mark a material as **scarce** by giving it a **trial
  share**, which is the percentage of its stock that one step's trials may use.
- A **goal** is how much of a product the leader wants in stock. Its **margin** is a further percentage
  to plan for, in case of poor yields.
- The **board** lists the **jobs**, each of which is the unclaimed work on one step, and what has to be
  bought. It also shows how much of each goal is **on course**, which means that the lab should reach
  it with nothing bought.

## Making a dye

Build the server, and start it with its first leader's name and password.

    stet build
    LEADER_NAME=lee LEADER_PASSWORD='a long password' tmp/main

The rest runs in another shell, on a new lab, and needs curl 7.82 or later. These functions sign in and
send requests, and the last three lines have the leader, lee, add a chemist called ann.

    field() { sed "s/.*\"$1\":\"\([^\"]*\)\".*/\1/"; }
    log_in() { curl -s 127.0.0.1:8080/login --json "$1" | field token; }
    send() { curl -s -w '\n' -H "Authorization: Bearer $1" -X "$2" "127.0.0.1:8080$3" --json "$4"; }

    lee=$(log_in '{"name":"lee","password":"a long password"}')
    send $lee POST /people '{"name":"ann","password":"another password"}'
    ann=$(log_in '{"name":"ann","password":"another password"}')

Lee enters a route of two steps, makes ore scarce, records two deliveries and asks for 800 mg of dye.

    send $lee POST /routes '{"steps":[
      {"makes":"base", "inputs":{"ore":1}, "expected_yield_percent":50},
      {"makes":"dye", "inputs":{"base":3,"salt":1}, "expected_yield_percent":80}]}'
    send $lee PUT /materials/ore/trial-share '{"percent":10}'
    send $lee POST /materials/ore/ledger '{"change_mg":10000}'
    send $lee POST /materials/salt/ledger '{"change_mg":200}'
    send $lee PUT /goals/dye '{"wanted_mg":800}'
    send $ann GET /board

The board has a job for base at a scale of 1,500 mg, and then one for dye at 1,000 mg. Only 640 mg of
dye is on course, because 50 mg of salt has to be bought. Base has never succeeded, so its trial share
lets Ann claim only 1,000 mg. She does, and gets 300 mg of base, but types 30.

    run=$(send $ann POST /runs '{"makes":"base","scale_mg":1000}' | field id)
    send $ann POST /runs/$run/report '{"obtained_mg":30}'
    send $ann GET /board

That isn't a success, and base has used up its trial share, so none of its job can be claimed. The
board shows it as `held`, and only 32 mg of dye is on course. Ann corrects her report.

    send $ann POST /runs/$run/correct '{"obtained_mg":300}'
    send $ann GET /board

Base has now succeeded, though it came up short. Its estimate is 40%, so the 450 mg that's missing
takes a job of 1,125 mg. Lee doesn't want to come up short again, and adds a margin of 25%.

    send $lee PUT /goals/dye '{"wanted_mg":800,"margin_percent":25}'
    send $ann GET /board

Base's job grows to 1,595 mg, dye's to 1,250 mg, and the salt to buy to 113 mg. The chemists go on
claiming and reporting, and Lee records the salt when it comes, until the board has no jobs left.

## Requests

Each of these but the login needs the token that the login gives.

| Request | Who | Body, or what it gives |
|-|-|-|
| `POST /login`, `POST /logout` | all | `name` and `password`, to log in |
| `PUT /me/password` | all | `old_password`, `new_password` |
| `GET /people` | all | The names behind the ids in runs and ledgers |
| `POST /people` | leader | A chemist's `name` and first `password` |
| `DELETE /people/:id` | leader | Dismisses a chemist, or a leader who was there before the caller |
| `PUT /people/:id/password` | leader | `password`, for someone whom the caller may dismiss. It signs them out everywhere |
| `POST /routes` | leader | `steps`. Entering a step again revises its expected yield |
| `GET /routes/:product`, `GET /steps` | all | Steps, with their estimates |
| `DELETE /steps/:product` | leader | Removes the step |
| `POST /materials` | leader | `name`. A route adds its own materials |
| `GET /materials`, `/materials/:name`, `/materials/:name/ledger` | all | Stock, and how it came about |
| `POST /materials/:name/ledger` | leader | `change_mg`, which may be negative, and an optional `note` |
| `PUT`, `DELETE /materials/:name/trial-share` | leader | `percent`, which makes the material scarce |
| `PUT`, `DELETE /goals/:product` | leader | `wanted_mg`, and an optional `margin_percent`. Left out, that stays as it was, or is 0 for a new goal |
| `GET /board` | all | `goals`, `jobs` and `to_buy` |
| `POST /runs` | all | `makes` and `scale_mg`, to claim a step |
| `POST /runs/:id/report` | its chemist, leader | `obtained_mg`, which is 0 for a failure |
| `POST /runs/:id/correct` | its chemist, leader | `obtained_mg`, in place of what was reported |
| `POST /runs/:id/release` | its chemist, leader | Puts the untouched inputs back |
| `GET /runs`, `/runs/open`, `/runs/:id` | all | All runs, newest first, or those that are open, or one |

Lists of materials, ledger lines and runs come in pages: pass a reply's `next` as `?from=`. A refusal
has an `error` code and a `message`. Send an `idempotency-key` header to make a retry safe.

## The fine points

### Estimates and successes

A step's inputs are divided by their parts, so 1,000 mg of the dye step takes 750 mg of base and 250 mg
of salt. A run is judged a success by the expected yield that stands when it's reported. A poorer run
still stocks its product, and counts in the estimate and against the trial share.

The estimate is a weighted mean of the runs' yields and the expected yield, which weighs 1. A run's
**weight** is its scale over the largest that the step has reported so far, itself included, to four
decimal places. It's fixed when the run is reported.

### Corrections

A correction changes the product's stock by the difference. The run keeps its weight, and is judged by
the expected yield that stood when it was first reported. If its step has been removed, only the run and
the stock change. If an adjustment has already made up for the slip, a leader should undo it.

A correction gets 409 in these cases:

- The run was reported by a version without corrections, which didn't keep its weight.
- It takes back more than is in stock and unreserved. It works once the claim on that product is
  released, or a leader has put that much back.
- It would take away a step's only success, while the step has an open run and is over today's trial
  share of some input. The code is `over_trial_share`, and the cure is to release or report its open
  runs first. No correction takes back a claim, so those within the share stand, and count against it.

### Reading the board

The wanted amounts alone settle which jobs and purchases there are, and how large each has to be. That's
its **least**, which is a job's `least_scale_mg` and a purchase's `least_mg`. They also settle what's on
course, and each job's `status`, `covered_mg` and `shortfall_mg`, which is how much product is missing.

A job is `ready` if some of it can be claimed now, and its **offer**, `claimable_mg`, says how much.
It's `held` if its trial share would leave it nothing even once the open runs, jobs and purchases have
come in at their least. Otherwise it's `waiting`. No job is larger than the **largest run**, which is
1,000 tonnes.

What's on course comes from the stock, the open runs and the jobs. The part of a job that this takes is
**covered**, and its scale is `covered_mg`. The list `to_buy` has what the rest would take. A step with
no success and no open run counts only as far as a 1 mg trial of it would be allowed after all the other
covered work had taken its inputs.

### Margins

A goal's margin is `margin_percent` of `wanted_mg`, rounded up, and it reserves nothing. A job's **full
scale**, `full_scale_mg`, works back from the wanted amounts plus their margins, through just the steps
that have jobs. A held job's is its least.

What's **spare** of a material is what the stock, the open runs and the jobs so far would leave of it,
beyond its own `wanted_mg` and what another job's 1 mg trial needs. In the board's order, each job's
`scale_mg` grows toward its full scale as far as its extra inputs are spare, and `margin_lacks_mg` has
what each was short by. A material that has a purchase never limits a job. The purchase's `mg` grows to
cover the jobs, and any goal for it with its margin. A goal's `planned_margin_mg` is how much of its
margin would be left once the open runs, jobs and purchases were done.

A job's offer stops at its least scale in two cases, though a larger claim is still accepted:

- The job **depends on a purchase**, because one of its inputs is to be bought, or is made by a job that
  depends on a purchase.
- Claiming more would leave a goal with less on course. That can happen near a step that's held, a trial
  that's short of stock, or a job that's the largest run, so there the board tries both claims. It tries
  only as many jobs as take about a second, which is dozens for 100 goals of one step each, and none in
  the largest lab. Any further job that's in doubt offers just its least.

### Limits

- A lab may have 1,000 steps of 20 inputs each, 100 goals and 10,000 open runs. A mass is a whole number
  of milligrams, up to 1,000 tonnes, and a percentage has two decimal places.
- What's made from a scarce material isn't scarce itself, so a leader should give an intermediate its
  own share.
- A mistyped scale that has been reported, or a success under a mistyped expected yield, is cured by
  removing the step and entering it again. That leaves the stock as it is, for a leader to adjust.
- People's names ignore case, but those of materials are matched exactly.

### Running a server

The server listens on `HOST` and `PORT`, which are 127.0.0.1 and 8080 unless they're set. It keeps its
data in the folder `DATA`, or else in data/. Stop the server before restoring that data. It opens an
earlier build's data, but that build may not be able to open it afterward, so back it up first.

`LEADER_NAME` and `LEADER_PASSWORD` add a leader if the name is new, and that leader may dismiss any
earlier one. A name that's known changes nobody's password or rank, and logs a warning if it's a
chemist's or a dismissed person's.

## What's proved, and what isn't

The main rules about stock, runs, trial shares and corrections are proved, as listed below. The board's
arithmetic is proved too, but the board as it's sent is only tested. So are signing in and surviving a
crash. `stet prove` checks the proofs, and `stet test --scripts` runs the tests.

The proofs trust the library that stores the data. They cover calls that return, and a request that
panics saves nothing.

### Stock and runs

These are proved for every request, and checked again as each change is saved (src/rules.stet):

- Stock on hand is the sum of its ledger, and no line of that is changed or removed.
- What's reserved is the sum of what open runs hold. A run holds its proportion of every input,
  rounded up, from its claim until it ends, and its step stays in place meanwhile.
- The ledger's lines for a reported run come to exactly what it held and what it obtained. For any
  other run they come to nothing.
- After a claim by a step with no success on record, all that it has reserved or used of a scarce
  input is within the trial share of that plus the unreserved stock.
- A step that has an open run loses its last success only if it's then within those shares too. They're
  judged just at those two moments, so a lower share or a fall in the stock can leave it holding more.
- A step's record of runs, successes, weights and yields starts empty, and gains just its reported
  runs. Each is judged and weighed as "The lab" and "Estimates and successes" say.
- A correction replaces just that run's part in its own step's record, by the weight and the expected
  yield of its first report, and changes no other step's.
- A run ends at most once, by its chemist or a leader. After that only its reported amount can change,
  and only they can change it.
- Only a leader changes routes, goals and trial shares, or adjusts stock.

Those look at one change at a time. src/audit.stet proves that they add up: in a lab that starts empty,
the stock on hand and reserved is always right, only open runs hold stock, and each holds all of its
inputs. Each of a step's successes has a run behind it that, as corrected, gave a quarter of the
expected yield, or any product at all if it's from before corrections. What a step has drawn toward
its trial share, and its weights and yields, are proved only change by change. Nothing rechecks the
rows on disk.

These are proved of claims, reports and corrections (src/bench.stet, src/steps.stet):

- While the lab has room for another run, a claim is accepted exactly when each input is in stock,
  unreserved and within any trial share. Its inputs weigh at least its scale.
- A report takes out of stock just what the run held, and puts in just the amount given. A release
  writes nothing in the ledger. Either is accepted for an open run from its chemist or a leader, if a
  report's amount is within the scale and the stock has room for it.
- A correction is accepted exactly when it's from the run's chemist or a leader, the run was reported
  with its weight kept, the amount is within the scale, the stock can take or spare the difference,
  and it doesn't take the only success from a step that has an open run and is over a trial share. It
  changes what's on hand by just that difference. One that's refused, or that gives the same amount,
  changes nothing.
- Correcting a run leaves its step as the right report would have, even if the expected yield was
  revised or other runs were reported in between. That's for a step of up to 700 million runs.
- Correcting a run downward never raises the estimate or adds a success. Correcting it upward never
  lowers the estimate or takes a success away.
- The estimate is the mean described above, to within 0.01 of a point. A run below it never raises it,
  and one above it never lowers it.

### The board

The board's proofs suppose that each job is done as one run, at exactly its estimate. Gathering its
figures from the stock, the open runs and the goals, deciding which steps are held or need a trial,
and turning the answers into the board, are only tested.

These are proved of jobs and purchases at their least, and of what's on course (src/planner.stet):

- They reach every wanted amount, unless that would take more than the largest run. No smaller job
  would do, nothing that they make or buy is left over, even for a trial, and only what no step makes
  is bought.
- What's on course is within each goal, and the covered work makes it with nothing bought. That this
  work leaves over only what a trial calls for is only tested.
- Done in order, each covered job has its inputs when its turn comes. It still has the stock for its
  trial if all of the others take their inputs first.
- The stock for a trial is the least whose share allows 1 mg more (src/stock.stet).
- The search for how much of one goal is on course stops short only where a milligram more would
  fail. That every goal gets its search, oldest first, is only tested.
- The board finds exactly how much of a job the stock and the shares allow (src/offers.stet). That
  `claimable_mg` is this, or stops at the least scale where it should, is only tested.

These are proved of margins (src/margins.stet):

- A job's full scale is the least that covers its product's wanted amount and margin, and what the
  later jobs take at their full scales. It stops at the largest run, and a held job's is its least.
- Growing keeps the same jobs and purchases, and each job between its least and full scales.
- Of a material that isn't being bought, growing takes none of the wanted amount. If every trial had
  enough of it before, every trial still does.
- A purchase leaves just the wanted amount and its margin.

Those show that growing does no harm, and they would all hold if no job ever grew. Finding the largest
scale that given amounts allow is proved too. But it's only tested that each job does grow to that, in
the board's order, and that its `margin_lacks_mg` is right.

### Checked as it runs

The server checks as it runs that stock is never negative, no more is reserved than is on hand, no run
gives more than its scale, the planner gets each material after its inputs, `covered_mg` is never over
`least_scale_mg`, and no job or purchase is under its least.

### Only tested

There are tests, and no proofs, of the following.

- The board is right as it's sent. On random routes, after each action of a random day, a plain model
  checks every figure, carries out the jobs and purchases, and then just what's on course
  (src/model/).
- A margin changes nothing that's needed or on course, and when every goal is wholly on
  course, claiming the whole of a job leaves them so (src/api/margin_harm.tests).
- Claiming all of `claimable_mg` leaves each goal as much on course as claiming the least would
  (src/model/, src/offers.tests).
- A step whose runs were all mistyped and later corrected is shown just like one whose runs were
  reported right (src/api/corrections.tests).
- A request passes on the amounts that were sent, and replies with what was saved.
- A circular route is refused, the limits on steps, goals and open runs hold, and any accepted name
  works in a path.
- An earlier version's data opens, its steps get the right largest scale, its goals have no
  margin, and its open runs can be corrected once they're reported (src/upgrade.tests).
- Each of the rules in src/rules.stet refuses a bad change, which a proof of it can't show.
- People can sign in and out, and each may send only their own kind of request, and dismiss or set a
  password only for those below them. A start warns about the leader's name just when it should.
- The stock and the runs stay right through races, crashes and retries.
