// What a step may claim until it succeeds, and what the board shows of it meanwhile.
import tasks
import server/scenarios
import /src/scenes {
  add_stock, base_lab, base_step, board_for, chemist, claim_run, covered_for, enter_base_step,
  enter_steps, holding, jobs_for, lab_short_of_gold, leader, on_course_for, refusal, release_run,
  report_run, run_step, set_goal, set_share, step_json, stocked_lab, with_server,
}

with scenarios

test "an untried step gets only the trial share, until it succeeds" {
  with_server(() => {
    (lee, ann) = (stocked_lab(), chemist("ann"))
    set_share(lee, "ore", 10)
    expect refusal(claim_run(ann, "base", 1_001)) == "409 over_trial_share"
    expect refusal(claim_run(lee, "base", 1_001)) == "409 over_trial_share"

    // A released claim doesn't count against the share.
    _ = release_run(ann, claim_run(ann, "base", 1_000))
    run_step(ann, "base", 1_000, 450)
    expect claim_run(ann, "base", 9_000).status() == 201
  })
}

test "failed trials use up the share, until the leader raises it or lifts it" {
  with_server(() => {
    (lee, ann) = (stocked_lab(), chemist("ann"))
    set_share(lee, "ore", 10)
    run_step(ann, "base", 600, 0)
    expect refusal(claim_run(ann, "base", 401)) == "409 over_trial_share"
    run_step(ann, "base", 400, 0)
    expect refusal(claim_run(ann, "base", 1)) == "409 over_trial_share"

    set_share(lee, "ore", 15)
    expect refusal(claim_run(ann, "base", 501)) == "409 over_trial_share"
    expect claim_run(ann, "base", 500).status() == 201

    _ = lee.delete("/materials/ore/trial-share")
    expect claim_run(ann, "base", 8_500).status() == 201
  })
}

test "each untried step has its own share, of the stock that the others haven't reserved" {
  with_server(() => {
    (lee, ann) = (base_lab(70), chemist("ann"))
    set_share(lee, "ore", 10)
    _ = enter_steps(lee, [step_json("dye", [("ore", 1)], 50)])
    expect claim_run(ann, "base", 10_000).status() == 201
    expect refusal(claim_run(ann, "dye", 9_001)) == "409 over_trial_share"
    expect claim_run(ann, "dye", 9_000).status() == 201
    expect holding(ann, "ore") == (100_000, 19_000)
    expect refusal(claim_run(ann, "base", 1)) == "409 over_trial_share"
  })
}

test "chemists who claim at once have one trial share between them" {
  with_server(() => {
    lee = stocked_lab()
    set_share(lee, "ore", 10)
    people = ["ann", "bo", "cy"].map(name => chemist(name))
    replies = simulate(only: [], () => tasks.map_index(3, i => claim_run(people[i], "base", 500)))
    expect replies.map(reply => reply.status()).sorted() == [201, 201, 409]
  })
}

test "a run that gives under a quarter of the expected yield counts, but not as a success" {
  with_server(() => {
    lee = base_lab(80)
    set_share(lee, "ore", 10)
    run_step(lee, "base", 10_000, 1_999)
    expect holding(lee, "base") == (1_999, 0)
    expect base_step(lee, "estimated_yield_percent") == "50.00"
    expect base_step(lee, "has_succeeded") == "false"
    expect refusal(claim_run(lee, "base", 1)) == "409 over_trial_share"

    enter_base_step(lee, 40)
    expect base_step(lee, "has_succeeded") == "false"
  })
}

test "a run that gives just a quarter of the expected yield is a success for good" {
  with_server(() => {
    lee = base_lab(80)
    set_share(lee, "ore", 10)
    run_step(lee, "base", 10_000, 2_000)
    expect base_step(lee, "has_succeeded") == "true"
    expect claim_run(lee, "base", 90_000).status() == 201

    enter_base_step(lee, 100)
    expect base_step(lee, "has_succeeded") == "true"
  })
}

test "a run too small to weigh anything can still be a success" {
  with_server(() => {
    (lee, ann) = (base_lab(70), chemist("ann"))
    set_share(lee, "ore", 20)
    run_step(ann, "base", 10_001, 0)
    expect base_step(ann, "estimated_yield_percent") == "35.00"
    expect refusal(claim_run(ann, "base", 10_000)) == "409 over_trial_share"

    run_step(ann, "base", 1, 1)
    expect base_step(ann, "estimated_yield_percent") == "35.00"
    expect base_step(ann, "has_succeeded") == "true"
    expect claim_run(ann, "base", 89_998).status() == 201
  })
}

test "a run is judged by the leader's figure when it's reported, and not when it's claimed" {
  (percent, has_succeeded) = each((40, "true"), (41, "false"))
  with_server(() => {
    lee = base_lab(80)
    run = claim_run(lee, "base", 10_000)
    enter_base_step(lee, percent)
    _ = report_run(lee, run, 1_000)
    expect base_step(lee, "has_succeeded") == has_succeeded
  })
}

test "the board offers only a trial, and holds a step whose trials have all failed" {
  with_server(() => {
    lee = stocked_lab()
    set_goal(lee, "base", 1_000)
    set_share(lee, "ore", 5)
    expect jobs_for(lee) == ["base ready 500/2000"]

    run = claim_run(lee, "base", 500)
    expect jobs_for(lee) == ["base waiting 0/1500"]
    expect on_course_for(lee) == [1_000]

    _ = report_run(lee, run, 0)
    expect jobs_for(lee) == ["base held 0/4000"]
    expect on_course_for(lee) == [0]
  })
}

test "a step whose trials are forbidden is held, even while that input is yet to be made" {
  with_server(() => {
    lee = stocked_lab()
    set_goal(lee, "dye", 800)
    set_share(lee, "base", 0)
    expect on_course_for(lee) == [0]
    expect jobs_for(lee) == ["base ready 1500/1500", "dye held 0/1000"]
  })
}

test "a step that has lost its share stays held when the rest of that input goes" {
  with_server(() => {
    lee = stocked_lab()
    set_goal(lee, "dye", 100)
    set_share(lee, "base", 10)
    _ = add_stock(lee, "base", 3_000)
    run_step(lee, "dye", 400, 0)
    expect on_course_for(lee) == [0]

    _ = add_stock(lee, "base", -2_700)
    expect on_course_for(lee) == [0]
    expect jobs_for(lee) == ["base ready 376/376", "dye held 0/250"]
  })
}

test "a small first batch of a scarce input doesn't hold the step that waits for the rest" {
  with_server(() => {
    lee = stocked_lab()
    set_goal(lee, "dye", 800)
    set_share(lee, "base", 1)
    run_step(lee, "base", 160, 80)
    expect jobs_for(lee) == ["base ready 1340/1340", "dye waiting 0/1000"]
    expect on_course_for(lee) == [800]

    _ = claim_run(lee, "base", 1_340)
    expect jobs_for(lee) == ["dye waiting 0/1000"] and on_course_for(lee) == [800]
  })
}

test "a failed trial doesn't hold a step, if the board orders enough for another" {
  with_server(() => {
    lee = stocked_lab()
    set_goal(lee, "dye", 800)
    set_share(lee, "base", 10)
    run_step(lee, "base", 600, 300)
    run_step(lee, "dye", 40, 0)
    expect jobs_for(lee) == ["base ready 2460/2460", "dye waiting 0/2000"]
    expect on_course_for(lee) == [800]

    run_step(lee, "base", 2_460, 1_230)
    expect jobs_for(lee) == ["dye ready 164/2000"] and on_course_for(lee) == [800]
  })
}

test "a step is held from the start, if its share of all that's ordered is under a milligram" {
  with_server(() => {
    lee = stocked_lab()
    set_share(lee, "base", 1)
    set_goal(lee, "dye", 80)
    expect jobs_for(lee) == ["base ready 150/150", "dye held 0/100"] and on_course_for(lee) == [0]

    // This takes 100 mg of base, which is just enough.
    set_goal(lee, "dye", 106)
    expect jobs_for(lee) == ["base ready 200/200", "dye waiting 0/133"]
    expect on_course_for(lee) == [106]
  })
}

test "the board orders nothing extra to allow a trial" {
  with_server(() => {
    lee = leader()
    _ = enter_steps(lee, [
      step_json("base", [("ore", 1)], 100),
      step_json("dye", [("base", 1)], 100),
    ])
    _ = add_stock(lee, "ore", 1_000)
    set_share(lee, "base", 1)
    set_goal(lee, "dye", 80)
    expect jobs_for(lee) == ["base ready 80/80", "dye held 0/80"]
    expect on_course_for(lee) == [0] and board_for(lee).to_buy.is_empty()
  })
}

test "a step is on course only if the lab can make enough of a scarce input for its trial" {
  with_server(() => {
    lee = stocked_lab()
    set_goal(lee, "dye", 800)
    set_share(lee, "base", 1)
    _ = add_stock(lee, "ore", -9_801)
    _ = add_stock(lee, "salt", -990)
    expect on_course_for(lee) == [0]

    // The salt allows 32 mg of dye. That uses only 30 mg of base, but its trial takes 100 in stock.
    _ = add_stock(lee, "ore", 1)
    expect on_course_for(lee) == [32]
    expect covered_for(lee) == [200, 40]
  })
}

test "what's on course leaves a step enough for its trial, after the other covered work" {
  with_server(() => {
    lee = lab_short_of_gold()
    expect on_course_for(lee) == [1_996] and covered_for(lee) == [4_990, 4_990]
    expect jobs_for(lee) == ["base ready 6000/6000", "dye waiting 0/6000"]
    expect board_for(lee).to_buy.is_empty()

    run_step(lee, "base", 4_990, 2_495)
    expect on_course_for(lee) == [1_996] and covered_for(lee) == [0, 4_990]
    expect jobs_for(lee) == ["base ready 1010/1010", "dye ready 2/6000"]
    expect claim_run(lee, "dye", 2).status() == 201
  })
}

test "covered work makes extra for a trial only within the board's own jobs" {
  with_server(() => {
    lee = stocked_lab()
    _ = enter_steps(lee, [step_json("ink", [("base", 1)], 100)])
    _ = add_stock(lee, "base", 1)
    run_step(lee, "ink", 1, 1)
    set_share(lee, "base", 1)
    set_goal(lee, "dye", 32)
    set_goal(lee, "ink", 91)

    // The board orders 120 mg of base, and dye's trial needs 100 mg of that left by the ink.
    expect jobs_for(lee).sorted() == ["base ready 240/240", "dye waiting 0/40", "ink waiting 0/90"]
    expect on_course_for(lee) == [32, 21] and covered_for(lee).sorted() == [20, 40, 240]

    // With that much in stock there's no job for base, so none can be covered.
    _ = add_stock(lee, "base", 120)
    expect on_course_for(lee) == [32, 21] and covered_for(lee).sorted() == [20, 40]
  })
}
