# Enough for the Next Step

A laboratory's job board, as an HTTP service. It works backward from a wanted amount of product
through uncertain yields, and orders more of the earlier steps when one comes up short.

## Running it

    stet build
    LEADER_NAME=lee LEADER_PASSWORD='a long password' tmp/main

Those two settings add a leader, if the name is new. It listens on `HOST` and `PORT`
(127.0.0.1:8080), and keeps its data in `DATA` (data/). In another shell:

    token=$(curl -s 127.0.0.1:8080/login --json '{"name":"lee","password":"a long password"}' |
      sed 's/.*"token":"\([^"]*\)".*/\1/')
    lab() { curl -s -w '\n' -H "Authorization: Bearer $token" -X "$1" "127.0.0.1:8080$2" --json "$3"; }

    lab POST /routes '{"steps":[
      {"makes":"base", "inputs":{"ore":1}, "expected_yield_percent":50},
      {"makes":"dye", "inputs":{"base":3,"salt":1}, "expected_yield_percent":80}]}'
    lab PUT /materials/ore/trial-share '{"percent":10}'
    lab POST /materials/ore/ledger '{"change_mg":10000}'
    lab POST /materials/salt/ledger '{"change_mg":200}'
    lab PUT /goals/dye '{"wanted_mg":800}'
    lab GET /board    # Base is wanted at a scale of 1,500 mg. 640 mg is on course, for lack of salt.

    run=$(lab POST /runs '{"makes":"base","scale_mg":1000}' | cut -d'"' -f4)
    lab GET /board    # 500 mg of that job is left.
    lab POST /runs/$run/report '{"obtained_mg":300}'
    lab GET /board    # The estimate has fallen to 40%, and the job has grown to 1,125 mg.

## How it counts

- A **scale** is the mass of all of a step's inputs, which is divided among them by their parts. A
  **yield** is the product's mass as a percentage of that.
- A step's **estimate** is the mean of its runs' yields, with the leader's figure as one more run.
- A **job** is the unclaimed work on one step. It's `ready` if some can be claimed now
  (`claimable_mg`), `held` if its trial share has run out, and otherwise `waiting`.
- **On course** is how much of a goal the stock, the open runs and the jobs should give, with nothing
  bought. A job's `covered_mg` is the scale that this takes, and `to_buy` is what the rest would take.

## Requests

| Request | Who | Body, or what it gives |
|-|-|-|
| `POST /login`, `POST /logout` | all | `name` and `password`, to log in |
| `PUT /me/password` | all | `old_password`, `new_password` |
| `GET /people` | all | The names behind the ids in runs and ledgers |
| `POST /people`, `DELETE /people/:id` | leader | A chemist's `name` and first `password` |
| `POST /routes` | leader | `steps`. Entering a step again revises its expected yield |
| `GET /routes/:product`, `GET /steps` | all | Steps, with their estimates |
| `DELETE /steps/:product` | leader | |
| `POST /materials` | leader | `name`. A route adds its own materials |
| `GET /materials`, `/materials/:name`, `/materials/:name/ledger` | all | Stock, and how it came about |
| `POST /materials/:name/ledger` | leader | `change_mg`, which may be negative, and an optional `note` |
| `PUT`, `DELETE /materials/:name/trial-share` | leader | `percent`, which makes the material scarce |
| `PUT`, `DELETE /goals/:product` | leader | `wanted_mg` |
| `GET /board` | all | `goals`, `jobs` and `to_buy` |
| `POST /runs` | all | `makes` and `scale_mg`, to claim a step |
| `POST /runs/:id/report` | its chemist, leader | `obtained_mg`, which is 0 for a failure |
| `POST /runs/:id/release` | its chemist, leader | Puts the untouched inputs back |
| `GET /runs`, `/runs/open`, `/runs/:id` | all | |

Lists of materials, ledger lines and runs come in pages: pass a reply's `next` as `?from=`. A refusal
has an `error` code and a `message`. Send an `idempotency-key` header to make a retry safe.

A lab may have 1,000 steps of 20 inputs each, 100 goals and 10,000 open runs. A mass is a whole number
of milligrams, up to 1,000 tonnes, and a percentage has two decimal places.

## What's proved, and what isn't

Proved for every request, trusting the store's library, and checked again as each change is saved:

- Stock on hand is the sum of its ledger, and no line of that is changed or removed.
- What's reserved is the sum of what runs hold.
- After a claim by a step with no success on record, all that it has reserved or used of a scarce
  input is within the trial share of that plus the unreserved stock.
- A run ends at most once, by its chemist or a leader.

Proved of single functions:

- An accepted claim reserves at least its proportion of every input.
- The scale worked out for a shortfall is the smallest that should give it, if any run could.
- A run below the estimate never raises it, and one above it never lowers it.

Checked as it runs: stock is never negative, no more is reserved than is on hand, no run gives more
than its scale, and only a leader changes routes, goals and shares, or adjusts stock.

Only tested: that a fair claim is accepted, and that a report or a release books the right amounts
(against a plain model); that a whole plan is enough and no more, and that what's on course can be made
(by carrying out plans for random routes); who may send each request; and races, crashes and retries.
