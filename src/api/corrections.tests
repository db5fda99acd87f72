// Correcting the amount that a run was reported to give.
import tasks
import server/scenarios { Reply, TestClient, kill, start }
import /src/model/lab { Amount, Percent, Tenths }
import /src/scenes {
  add_stock, base_lab, base_step, chemist, claim_run, correct_run, enter_base_step, enter_steps,
  holding, id_of, leader, race, refusal, release_run, report_run, run_step, set_goal, set_share,
  step_json, stocked_lab, with_server,
}

with scenarios

// The base lab at 70%, in which 14 g of base is wanted. The scene gets the leader and a chemist.
fn with_base_goal(scene: fn(TestClient, TestClient)) {
  with_server(() => {
    lee = base_lab(70)
    set_goal(lee, "base", 14_000)
    scene(lee, chemist("ann"))
  })
}

// The step's estimate, its count of runs, and whether it has succeeded.
fn base_record(client: TestClient) -> Text {
  ["estimated_yield_percent", "runs_reported", "has_succeeded"]
    .map(field => base_step(client, field))
    .join(" ")
}

fn base_job(client: TestClient, field: Str) -> Int { client.get("/board").int_at("jobs.0.{field}") }

// All that a correction could change.
fn snapshot(client: TestClient) -> List<Text> {
  ["/runs", "/steps", "/board", "/materials", "/materials/base/ledger"].map(
    path => Text(client.get(path).body)
  )
}

test "a correction mends the stock, the estimate and the job, and can be sent again" {
  with_base_goal((lee, ann) => {
    run = run_step(ann, "base", 10_000, 7)
    expect base_record(ann) == "35.04 1 false" and base_job(ann, "scale_mg") == 39_935

    reply = correct_run(ann, run, 7_000)
    expect reply.status() == 200
    expect reply.text_at("status") == "reported" and reply.int_at("obtained_mg") == 7_000
    expect holding(ann, "base") == (7_000, 0) and holding(ann, "ore") == (90_000, 0)
    expect base_record(ann) == "70.00 1 true" and base_job(ann, "scale_mg") == 10_000

    corrected = snapshot(ann)
    kill()
    start([])
    expect snapshot(ann) == corrected
    expect correct_run(ann, run, 7_000).status() == 200 and snapshot(ann) == corrected

    expect correct_run(lee, run, 6_000).status() == 200
    expect holding(ann, "base") == (6_000, 0)
    expect base_record(ann) == "65.00 1 true" and base_job(ann, "scale_mg") == 12_308
    shown = ann.get("/runs/{run.text_at("id")}")
    expect shown.int_at("obtained_mg") == 6_000 and shown.text_at("chemist") == id_of(ann, "ann")

    ledger = ann.get("/materials/base/ledger")
    expect ledger.int_at("items.size") == 3 and ledger.int_at("items.2.change_mg") == -1_000
    expect ledger.text_at("items.2.cause") == "made"
    expect ledger.text_at("items.2.run") == run.text_at("id")
    expect ledger.text_at("items.2.author") == id_of(ann, "lee")
  })
}

test "a dismissed chemist's claim stands, and a leader reports and corrects it" {
  with_server(() => {
    (lee, ann) = (base_lab(70), chemist("ann"))
    (ann_id, run) = (id_of(lee, "ann"), claim_run(ann, "base", 10_000))
    expect lee.delete("/people/{ann_id}").status() == 204
    expect holding(lee, "ore") == (100_000, 10_000)
    expect report_run(ann, run, 6_000).status() == 401

    expect report_run(lee, run, 6_000).status() == 200
    expect correct_run(lee, run, 5_000).text_at("chemist") == ann_id
    expect base_step(lee, "estimated_yield_percent") == "60.00"

    ledger = lee.get("/materials/base/ledger")
    expect ledger.int_at("items.size") == 2
    for at, mg in [6_000, -1_000] {
      expect ledger.int_at("items.{at}.change_mg") == mg
      expect ledger.text_at("items.{at}.author") == id_of(lee, "lee")
    }
  })
}

test "a corrected run keeps its weight" {
  with_base_goal((_, ann) => {
    first = run_step(ann, "base", 1_000, 100)
    run_step(ann, "base", 10_000, 7_000)
    third = run_step(ann, "base", 1_000, 100)
    expect base_record(ann) == "48.71 3 true"
    expect correct_run(ann, first, 700).status() == 200 and base_record(ann) == "68.07 3 true"
    expect correct_run(ann, third, 700).status() == 200 and base_record(ann) == "70.00 3 true"
    expect holding(ann, "base") == (8_400, 0)
  })
}

test "a correction is judged by the expected yield that stood at the first report" {
  with_base_goal((lee, ann) => {
    run = run_step(ann, "base", 10_000, 7)
    enter_base_step(lee, 20)
    expect correct_run(ann, run, 1_749).status() == 200 and base_record(ann) == "18.75 1 false"
    expect correct_run(ann, run, 1_750).status() == 200 and base_record(ann) == "18.75 1 true"
  })
}

test "once a run's step is removed, a correction changes only the run and the stock" {
  with_base_goal((lee, ann) => {
    run = run_step(ann, "base", 10_000, 7)
    expect lee.delete("/steps/base").status() == 204
    expect correct_run(ann, run, 4_000).status() == 200 and holding(ann, "base") == (4_000, 0)

    enter_base_step(lee, 70)
    expect correct_run(ann, run, 5_000).status() == 200 and holding(ann, "base") == (5_000, 0)
    expect base_record(ann) == "70.00 0 false"
  })
}

test "a refused correction changes nothing" {
  with_base_goal((_, ann) => {
    (bo, run) = (chemist("bo"), run_step(ann, "base", 10_000, 7))
    open = claim_run(ann, "base", 1_000)
    released = release_run(ann, claim_run(ann, "base", 1_000))
    before = snapshot(ann)

    for mg in [7, 7_000] { expect refusal(correct_run(bo, run, mg)) == "403 not_yours" }
    expect refusal(correct_run(ann, run, 10_001)) == "400 over_scale"
    for body in [`{"obtained_mg":-1}`, `{"obtained_mg":1.5}`, `{"obtained_mg":null}`, `{}`] {
      expect ann.post("/runs/{run.text_at("id")}/correct", body).status() == 400
    }

    expect refusal(report_run(ann, run, 7_000)) == "409 already_ended"
    expect ann.post("/runs/unknown/correct", `{"obtained_mg":7}`).status() == 404
    expect refusal(correct_run(ann, open, 7)) == "409 not_reported"
    expect refusal(correct_run(ann, released, 7)) == "409 not_reported"
    expect snapshot(ann) == before and holding(ann, "base") == (7, 0)
  })
}

test "a correction can't take back product that's reserved, used or taken out" {
  way = each("reserved", "used", "taken out")
  with_server(() => {
    (lee, ann) = (stocked_lab(), chemist("ann"))
    run = run_step(ann, "base", 2_000, 1_000)
    match way {
      "reserved" => expect claim_run(ann, "dye", 1_000).status() == 201
      "used" => run_step(ann, "dye", 1_000, 800)
      else => expect add_stock(lee, "base", -750).status() == 201
    }

    before = snapshot(ann)
    expect refusal(correct_run(ann, run, 749)) == "409 not_in_stock" and snapshot(ann) == before
    expect correct_run(ann, run, 750).status() == 200
    expect ann.get("/materials/base").int_at("free_mg") == 0

    _ = add_stock(lee, "base", 750)
    expect correct_run(ann, run, 0).status() == 200
  })
}

test "a correction leaves adjustments as they are, and can't overfill the stock" {
  with_base_goal((lee, ann) => {
    run = run_step(ann, "base", 10_000, 7)
    _ = add_stock(lee, "base", 6_993)
    expect correct_run(ann, run, 7_000).status() == 200 and holding(ann, "base") == (13_993, 0)

    _ = add_stock(lee, "base", 1_000_000_000_000 - 13_994)
    before = snapshot(ann)
    expect refusal(correct_run(ann, run, 7_002)) == "409 stock_too_large"
    expect snapshot(ann) == before and correct_run(ann, run, 7_001).status() == 200
  })
}

test "a step whose success is corrected away is back on its trial share" {
  with_base_goal((lee, ann) => {
    set_share(lee, "ore", 10)
    run = run_step(ann, "base", 5_000, 3_500)
    expect base_job(ann, "claimable_mg") == 15_000

    expect correct_run(ann, run, 350).status() == 200 and base_record(ann) == "38.50 1 false"
    expect base_job(ann, "scale_mg") == 35_455 and base_job(ann, "claimable_mg") == 5_000
    expect refusal(claim_run(ann, "base", 5_001)) == "409 over_trial_share"
  })
}

test "a step keeps the success of another run, whichever way one is corrected" {
  with_base_goal((lee, ann) => {
    set_share(lee, "ore", 10)
    run = run_step(ann, "base", 5_000, 3_500)
    run_step(ann, "base", 15_000, 10_500)
    for mg in [350, 3_500, 0] {
      expect correct_run(ann, run, mg).status() == 200 and base_step(ann, "has_succeeded") == "true"
    }
  })
}

test "a step's only success can't be corrected away while it has a claim over its trial share" {
  with_base_goal((lee, ann) => {
    set_share(lee, "ore", 10)
    run = run_step(ann, "base", 1_000, 700)
    large = claim_run(ann, "base", 99_000)
    before = snapshot(ann)
    for (client, mg) in [(ann, 0), (ann, 174), (lee, 0), (lee, 174)] {
      reply = correct_run(client, run, mg)
      expect refusal(reply) == "409 over_trial_share"
      expect reply.text_at("message").contains("ore")
      expect reply.text_at("message").contains("release or report its open runs first")
    }

    expect snapshot(ann) == before
    expect holding(ann, "base") == (700, 0) and base_record(ann) == "70.00 1 true"
    expect correct_run(ann, run, 175).status() == 200 and base_record(ann) == "43.75 1 true"

    expect release_run(ann, large).status() == 200
    expect correct_run(ann, run, 0).status() == 200 and base_record(ann) == "35.00 1 false"
    expect refusal(claim_run(ann, "base", 9_001)) == "409 over_trial_share"
    expect claim_run(ann, "base", 9_000).status() == 201
  })
}

test "a claim within today's trial share stands when the success is corrected away" {
  scale = each(9_000, 9_001)
  with_base_goal((lee, ann) => {
    set_share(lee, "ore", 10)
    run = run_step(ann, "base", 1_000, 700)
    open = claim_run(ann, "base", scale)
    if scale == 9_001 {
      expect refusal(correct_run(ann, run, 0)) == "409 over_trial_share"
      expect lee.put("/materials/ore/trial-share", `{"percent":10.01}`).status() == 200
    }

    expect correct_run(ann, run, 0).status() == 200 and holding(ann, "ore") == (99_000, scale)
    expect ann.get("/runs/{open.text_at("id")}").text_at("status") == "open"
    expect refusal(claim_run(ann, "base", 10)) == "409 over_trial_share"
  })
}

test "a step over its trial share can lose any success but its last, until its runs have ended" {
  with_base_goal((lee, ann) => {
    set_share(lee, "ore", 10)
    (first, second) = (run_step(ann, "base", 1_000, 700), run_step(ann, "base", 1_000, 700))
    large = claim_run(ann, "base", 98_000)
    expect correct_run(ann, first, 0).status() == 200
    expect refusal(correct_run(ann, second, 0)) == "409 over_trial_share"

    expect report_run(ann, large, 0).status() == 200
    expect correct_run(ann, second, 0).status() == 200
    expect holding(ann, "base") == (0, 0) and holding(ann, "ore") == (0, 0)
    expect base_record(ann) == "17.50 3 false"
  })
}

test "a correction's other refusals come before the trial share, which names the input that's over" {
  with_server(() => {
    (lee, ann, bo) = (stocked_lab(), chemist("ann"), chemist("bo"))
    _ = add_stock(lee, "base", 9_000)
    run = run_step(ann, "dye", 100, 80)
    _ = claim_run(ann, "dye", 1_000)
    for input in ["base", "salt"] { set_share(lee, input, 10) }
    _ = add_stock(lee, "dye", -70)
    expect refusal(correct_run(bo, run, 0)) == "403 not_yours"
    expect refusal(correct_run(ann, run, 0)) == "409 not_in_stock"

    _ = add_stock(lee, "dye", 70)
    reply = correct_run(ann, run, 0)
    expect refusal(reply) == "409 over_trial_share"
    expect reply.text_at("message").contains("salt") and not reply.contains("base")
  })
}

test "when a large claim races with correcting away the success that allows it, only one wins" {
  with_base_goal((lee, ann) => {
    set_share(lee, "ore", 10)
    run = run_step(ann, "base", 1_000, 700)
    statuses = race(() => correct_run(ann, run, 0), () => claim_run(lee, "base", 99_000))
    outcome = (statuses.0, statuses.1, holding(ann, "ore").1)
    expect outcome == (200, 409, 0) or outcome == (409, 201, 99_000)
  })
}

test "when corrections race, the stock and the estimate follow the last" {
  with_base_goal((lee, ann) => {
    run = run_step(ann, "base", 10_000, 7)
    statuses = simulate(only: [], () => tasks.map_index(3, i => {
      correct_run(if i == 0 { lee } else { ann }, run, 5_000 + 1_000 * i).status()
    }))

    mg = ann.get("/runs").int_at("items.0.obtained_mg")
    expect statuses == [200, 200, 200] and mg is 5_000 | 6_000 | 7_000
    expect holding(ann, "base") == (mg, 0) and base_record(ann) == "{35 + mg / 200}.00 1 true"
  })
}

test "when a correction races with a claim for its product, only one gets it" {
  with_server(() => {
    (lee, ann) = (stocked_lab(), chemist("ann"))
    run = run_step(ann, "base", 2_000, 1_000)
    statuses = race(() => correct_run(ann, run, 100), () => claim_run(lee, "dye", 1_000))
    outcome = (statuses.0, statuses.1, holding(ann, "base"))
    expect outcome == (200, 409, (100, 0)) or outcome == (409, 201, (1_000, 750))
  })
}

test "whatever fails, an acknowledged correction is kept, and a retry books nothing twice" {
  with_base_goal((_, ann) => {
    run = run_step(ann, "base", 10_000, 7)
    was_acknowledged = simulate(() => correct_run(ann, run, 7_000).end is :status(200))

    outcome = "{holding(ann, "base").0} {base_record(ann)}"
    expect outcome == "7000 70.00 1 true" or (outcome == "7 35.04 1 false" and not was_acknowledged)

    expect correct_run(ann, run, 7_000).status() == 200
    expect holding(ann, "base") == (7_000, 0) and base_record(ann) == "70.00 1 true"
  })
}

// The leader's figure is revised to `percent` before the run. What it really gives is kept low, so
// that it's often near the line for a success.
data Slip { percent: Percent, scale: Amount, typed: Tenths, retyped: Tenths, actual: Tenths }

fn enter_twins(lee: TestClient, percent: Int) {
  twins = ["base", "twin"].map(makes => step_json(makes, [("ore", 1)], percent))
  expect enter_steps(lee, twins).status() == 201
}

// Two steps get the same runs, and only base's are mistyped.
test "a step whose runs were corrected is just like one whose runs were reported right" (
  slips: [Slip; 4],
  last_percent: Percent,
) {
  set_time_limit(5m)
  with_server(() => {
    lee = leader()
    enter_twins(lee, 50)
    _ = add_stock(lee, "ore", 100_000)
    var runs = List<Reply>()
    for slip in slips {
      enter_twins(lee, slip.percent)
      run_step(lee, "twin", slip.scale * 100, slip.scale * slip.actual * 3)
      runs.push(run_step(lee, "base", slip.scale * 100, slip.scale * slip.typed * 10))
      expect correct_run(lee, runs[runs.size - 1], slip.scale * slip.retyped * 10).status() == 200
    }

    enter_twins(lee, last_percent)
    for at, slip in slips {
      expect correct_run(lee, runs[at], slip.scale * slip.actual * 3).status() == 200
    }

    expect lee.get("/routes/base").body == lee.get("/routes/twin").body.replace("twin", "base")
    expect holding(lee, "base") == holding(lee, "twin")
  })
}
