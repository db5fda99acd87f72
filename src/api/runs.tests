// Claiming a step, and reporting or releasing the run.
import tasks
import server/scenarios { Reply }
import /src/scenes {
  add_stock, base_lab, base_step, chemist, claim_run, holding, race, refusal, release_run,
  report_run, run_step, stocked_lab, with_server,
}

with scenarios

fn scales_in(page: Reply) -> List<Int> {
  List.filled_by(page.int_at("items.size"), at => page.int_at("items.{at}.scale_mg"))
}

test "a claim reserves each input in proportion" {
  with_server(() => {
    (lee, ann) = (stocked_lab(), chemist("ann"))
    _ = add_stock(lee, "base", 750)
    run = claim_run(ann, "dye", 1_000)
    expect run.json_at("inputs_mg") == `{"base":750,"salt":250}`
    expect holding(ann, "base") == (750, 750) and holding(ann, "salt") == (1_000, 250)
    expect lee.get("/runs/open").text_at("items.0.id") == run.text_at("id")
  })
}

test "a claim that lacks one input names it, and reserves none of the others" {
  with_server(() => {
    (lee, ann) = (stocked_lab(), chemist("ann"))
    _ = add_stock(lee, "base", 9_000)
    short = claim_run(ann, "dye", 4_001)
    expect refusal(short) == "409 not_in_stock" and short.text_at("field") == "inputs.salt"
    expect holding(ann, "base") == (9_000, 0) and ann.get("/runs").int_at("items.size") == 0
    expect claim_run(ann, "dye", 0).status() == 400 and claim_run(ann, "ore", 1).status() == 404
  })
}

test "reserved stock can't be claimed again, or taken out by the leader" {
  with_server(() => {
    (lee, ann) = (stocked_lab(), chemist("ann"))
    expect claim_run(ann, "base", 6_000).status() == 201
    expect refusal(claim_run(ann, "base", 4_001)) == "409 not_in_stock"
    expect refusal(add_stock(lee, "ore", -4_001)) == "409 not_in_stock"
    expect claim_run(ann, "base", 4_000).status() == 201
  })
}

test "when three chemists claim at once and there's stock for two, two get it" {
  with_server(() => {
    lee = stocked_lab()
    people = ["ann", "bo", "cy"].map(name => chemist(name))
    replies = simulate(only: [], () => tasks.map_index(3, i => claim_run(people[i], "base", 5_000)))
    expect replies.map(reply => reply.status()).sorted() == [201, 201, 409]
    expect holding(lee, "ore") == (10_000, 10_000)
  })
}

test "a report uses up the inputs and stocks the product, once" {
  with_server(() => {
    (lee, ann) = (stocked_lab(), chemist("ann"))
    run = claim_run(ann, "base", 1_000)
    expect refusal(report_run(ann, run, 1_001)) == "400 over_scale"
    expect report_run(ann, run, 437).text_at("status") == "reported"
    expect refusal(report_run(ann, run, 437)) == "409 already_ended"
    expect refusal(release_run(ann, run)) == "409 already_ended"
    expect holding(lee, "ore") == (9_000, 0) and holding(lee, "base") == (437, 0)

    ledger = lee.get("/materials/ore/ledger")
    expect ledger.int_at("items.1.change_mg") == -1_000
    expect ledger.text_at("items.1.run") == run.text_at("id")
  })
}

test "a leader can release a chemist's run, and another chemist can't" {
  with_server(() => {
    (lee, ann, bo) = (stocked_lab(), chemist("ann"), chemist("bo"))
    run = claim_run(ann, "base", 1_000)
    expect refusal(release_run(bo, run)) == "403 not_yours"
    expect refusal(report_run(bo, run, 1)) == "403 not_yours"
    expect refusal(lee.delete("/steps/base")) == "409 in_use"

    expect release_run(lee, run).text_at("status") == "released"
    expect holding(lee, "ore") == (10_000, 0) and lee.get("/runs/open").int_at("items.size") == 0
    expect lee.delete("/steps/base").status() == 204
  })
}

test "when a report races with a release, the stock follows the one that wins" {
  with_server(() => {
    (lee, ann) = (stocked_lab(), chemist("ann"))
    run = claim_run(ann, "base", 1_000)
    statuses = race(() => report_run(ann, run, 400), () => release_run(lee, run))
    expect statuses is (200, 409) | (409, 200)
    (ore, base) = if statuses.0 == 200 { (9_000, 400) } else { (10_000, 0) }
    expect holding(lee, "ore") == (ore, 0) and holding(lee, "base") == (base, 0)
  })
}

test "whatever fails, an acknowledged report is kept, and a retry uses nothing twice" {
  with_server(() => {
    (lee, ann) = (stocked_lab(), chemist("ann"))
    claimer = ann.with_header("idempotency-key", "claim")
    reporter = ann.with_header("idempotency-key", "report")
    was_acknowledged = simulate(() => {
      run = claim_run(claimer, "base", 1_000)
      run.end is :status(201) and report_run(reporter, run, 400).end is :status(200)
    })

    on_hand = (holding(lee, "ore").0, holding(lee, "base").0)
    expect on_hand == (9_000, 400) or (on_hand == (10_000, 0) and not was_acknowledged)

    expect report_run(reporter, claim_run(claimer, "base", 1_000), 400).status() == 200
    expect holding(lee, "ore") == (9_000, 0) and holding(lee, "base") == (400, 0)
  })
}

test "a run counts in the estimate by its scale, against the largest so far" {
  with_server(() => {
    lee = base_lab(80)
    for (scale, obtained, estimate) in [
      (10_000, 8_000, "80.00"),
      (1, 0, "80.00"),
      (5_000, 1_500, "70.00"),
      (20_000, 12_000, "67.15"),
      (10_000, 9_000, "70.00"),
    ] {
      run_step(lee, "base", scale, obtained)
      expect base_step(lee, "estimated_yield_percent") == estimate
    }
  })
}

test "runs are listed newest first in pages, and a step's open runs oldest first" {
  with_server(() => {
    (_, ann) = (base_lab(70), chemist("ann"))
    runs = [100, 200, 300].map(scale => claim_run(ann, "base", scale))
    expect release_run(ann, runs[1]).status() == 200

    first = ann.get("/runs?limit=2")
    last = ann.get("/runs?limit=2&from={first.text_at("next")}")
    expect scales_in(first) == [300, 200]
    expect scales_in(last) == [100] and last.json_at("next") == "null"
    expect scales_in(ann.get("/runs/open")) == [100, 300]

    expect ann.get("/runs?limit=1000").status() == 200
    for limit in [0, 1_001] { expect ann.get("/runs?limit={limit}").status() == 400 }
  })
}
