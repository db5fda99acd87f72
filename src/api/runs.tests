import tasks
import server/scenarios { TestClient }
import /src/scenes {
  add_stock, set_share, run_step, release_run, report_run, chemist, claim_run, holding, refusal,
  stocked_lab, with_server, ore_lab, enter_base_step,
}

with scenarios

test "a claim reserves each input in proportion" {
  with_server(() => {
    (lee, ann) = (stocked_lab(), chemist("ann"))
    _ = add_stock(lee, "base", 750)
    run = claim_run(ann, "dye", 1_000)
    expect run.json_at("inputs_mg") == `{"base":750,"salt":250}`
    expect holding(ann, "base") == (750, 750) and holding(ann, "salt") == (1_000, 250)
    expect lee.get("/runs/open").text_at("items.0.id") == run.text_at("id")
  })
}

test "a claim that lacks one input names it, and reserves none of the others" {
  with_server(() => {
    (lee, ann) = (stocked_lab(), chemist("ann"))
    _ = add_stock(lee, "base", 9_000)
    short = claim_run(ann, "dye", 4_001)
    expect refusal(short) == "409 not_in_stock" and short.text_at("field") == "inputs.salt"
    expect holding(ann, "base") == (9_000, 0) and ann.get("/runs").int_at("items.size") == 0
    expect claim_run(ann, "dye", 0).status() == 400 and claim_run(ann, "ore", 1).status() == 404
  })
}

test "reserved stock can't be claimed again, or taken out by the leader" {
  with_server(() => {
    (lee, ann) = (stocked_lab(), chemist("ann"))
    expect claim_run(ann, "base", 6_000).status() == 201
    expect refusal(claim_run(ann, "base", 4_001)) == "409 not_in_stock"
    expect refusal(add_stock(lee, "ore", -4_001)) == "409 not_in_stock"
    expect claim_run(ann, "base", 4_000).status() == 201
  })
}

test "when three chemists claim at once and there's stock for two, two get it" {
  with_server(() => {
    lee = stocked_lab()
    people = ["ann", "bo", "cy"].map(name => chemist(name))
    replies = simulate(only: [], () => tasks.map_index(3, i => claim_run(people[i], "base", 5_000)))
    expect replies.map(reply => reply.status()).sorted() == [201, 201, 409]
    expect holding(lee, "ore") == (10_000, 10_000)
  })
}

test "a report uses up the inputs and stocks the product, once" {
  with_server(() => {
    (lee, ann) = (stocked_lab(), chemist("ann"))
    run = claim_run(ann, "base", 1_000)
    expect refusal(report_run(ann, run, 1_001)) == "400 over_scale"
    expect report_run(ann, run, 437).text_at("status") == "reported"
    expect refusal(report_run(ann, run, 437)) == "409 already_ended"
    expect refusal(release_run(ann, run)) == "409 already_ended"
    expect holding(lee, "ore") == (9_000, 0) and holding(lee, "base") == (437, 0)

    ledger = lee.get("/materials/ore/ledger")
    expect ledger.int_at("items.1.change_mg") == -1_000
    expect ledger.text_at("items.1.run") == run.text_at("id")
  })
}

test "a leader can release a chemist's run, and another chemist can't" {
  with_server(() => {
    (lee, ann, bo) = (stocked_lab(), chemist("ann"), chemist("bo"))
    run = claim_run(ann, "base", 1_000)
    expect refusal(release_run(bo, run)) == "403 not_yours"
    expect refusal(report_run(bo, run, 1)) == "403 not_yours"
    expect refusal(lee.delete("/steps/base")) == "409 in_use"

    expect release_run(lee, run).text_at("status") == "released"
    expect holding(lee, "ore") == (10_000, 0) and lee.get("/runs/open").int_at("items.size") == 0
    expect lee.delete("/steps/base").status() == 204
  })
}

test "when a report races with a release, the stock follows the one that wins" {
  with_server(() => {
    (lee, ann) = (stocked_lab(), chemist("ann"))
    run = claim_run(ann, "base", 1_000)
    statuses = simulate(only: [], () => tasks.map_index(2, i => {
      if i == 0 { report_run(ann, run, 400).status() } else { release_run(lee, run).status() }
    }))

    expect statuses.sorted() == [200, 409]
    (ore, base) = if statuses[0] == 200 { (9_000, 400) } else { (10_000, 0) }
    expect holding(lee, "ore") == (ore, 0) and holding(lee, "base") == (base, 0)
  })
}

test "whatever fails, an acknowledged report is kept, and a retry uses nothing twice" {
  with_server(() => {
    (lee, ann) = (stocked_lab(), chemist("ann"))
    claimer = ann.with_header("idempotency-key", "claim")
    reporter = ann.with_header("idempotency-key", "report")
    was_acknowledged = simulate(() => {
      run = claim_run(claimer, "base", 1_000)
      run.end is :status(201) and report_run(reporter, run, 400).end is :status(200)
    })

    on_hand = (holding(lee, "ore").0, holding(lee, "base").0)
    expect on_hand == (9_000, 400) or (on_hand == (10_000, 0) and not was_acknowledged)

    expect report_run(reporter, claim_run(claimer, "base", 1_000), 400).status() == 200
    expect holding(lee, "ore") == (9_000, 0) and holding(lee, "base") == (400, 0)
  })
}

test "an untried step gets only the trial share, until it succeeds" {
  with_server(() => {
    (lee, ann) = (stocked_lab(), chemist("ann"))
    set_share(lee, "ore", 10)
    expect refusal(claim_run(ann, "base", 1_001)) == "409 over_trial_share"
    expect refusal(claim_run(lee, "base", 1_001)) == "409 over_trial_share"

    // A released claim doesn't count against the share.
    _ = release_run(ann, claim_run(ann, "base", 1_000))
    run_step(ann, "base", 1_000, 450)
    expect claim_run(ann, "base", 9_000).status() == 201
  })
}

test "failed trials use up the share, until the leader raises it or lifts it" {
  with_server(() => {
    (lee, ann) = (stocked_lab(), chemist("ann"))
    set_share(lee, "ore", 10)
    run_step(ann, "base", 600, 0)
    expect refusal(claim_run(ann, "base", 401)) == "409 over_trial_share"
    run_step(ann, "base", 400, 0)
    expect refusal(claim_run(ann, "base", 1)) == "409 over_trial_share"

    set_share(lee, "ore", 15)
    expect refusal(claim_run(ann, "base", 501)) == "409 over_trial_share"
    expect claim_run(ann, "base", 500).status() == 201

    _ = lee.delete("/materials/ore/trial-share")
    expect claim_run(ann, "base", 8_500).status() == 201
  })
}

// A field of the step that makes base, as JSON.
fn base_step(client: TestClient, field: Str) -> Text {
  client.get("/routes/base").json_at("steps.0.{field}")
}

test "a run that gives under a quarter of the expected yield counts, but not as a success" {
  with_server(() => {
    lee = ore_lab()
    set_share(lee, "ore", 10)
    run_step(lee, "base", 10_000, 1_999)
    expect holding(lee, "base") == (1_999, 0)
    expect base_step(lee, "estimated_yield_percent") == "50.00"
    expect base_step(lee, "has_succeeded") == "false"
    expect refusal(claim_run(lee, "base", 1)) == "409 over_trial_share"

    enter_base_step(lee, 40)
    expect base_step(lee, "has_succeeded") == "false"
  })
}

test "a run that gives just a quarter of the expected yield is a success for good" {
  with_server(() => {
    lee = ore_lab()
    set_share(lee, "ore", 10)
    run_step(lee, "base", 10_000, 2_000)
    expect base_step(lee, "has_succeeded") == "true"
    expect claim_run(lee, "base", 90_000).status() == 201

    enter_base_step(lee, 100)
    expect base_step(lee, "has_succeeded") == "true"
  })
}

test "a run is judged by the leader's figure when it's reported, and not when it's claimed" {
  (percent, has_succeeded) = each((40, "true"), (41, "false"))
  with_server(() => {
    lee = ore_lab()
    run = claim_run(lee, "base", 10_000)
    enter_base_step(lee, percent)
    _ = report_run(lee, run, 1_000)
    expect base_step(lee, "has_succeeded") == has_succeeded
  })
}

test "a run counts in the estimate by its scale, against the largest so far" {
  with_server(() => {
    lee = ore_lab()
    for (scale, obtained, estimate) in [
      (10_000, 8_000, "80.00"),
      (1, 0, "80.00"),
      (5_000, 1_500, "70.00"),
      (20_000, 12_000, "67.15"),
      (10_000, 9_000, "70.00"),
    ] {
      run_step(lee, "base", scale, obtained)
      expect base_step(lee, "estimated_yield_percent") == estimate
    }
  })
}

test "chemists who claim at once have one trial share between them" {
  with_server(() => {
    lee = stocked_lab()
    set_share(lee, "ore", 10)
    people = ["ann", "bo", "cy"].map(name => chemist(name))
    replies = simulate(only: [], () => tasks.map_index(3, i => claim_run(people[i], "base", 500)))
    expect replies.map(reply => reply.status()).sorted() == [201, 201, 409]
  })
}
