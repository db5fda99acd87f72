// Goals, the jobs and purchases that they lead to, and what's on course.
import server/scenarios
import /src/scenes {
  add_material, add_stock, base_lab, board_for, chemist, claim_run, enter_steps, jobs_for,
  on_course_for, refusal, release_run, report_run, run_step, set_goal, step_json, stocked_lab,
  with_server,
}

with scenarios

test "a goal puts up jobs, a claim takes its part down, and a release puts that back" {
  with_server(() => {
    (lee, ann) = (stocked_lab(), chemist("ann"))
    set_goal(lee, "dye", 800)
    expect jobs_for(ann) == ["base ready 1500/1500", "dye waiting 0/1000"]

    run = claim_run(ann, "base", 1_000)
    expect jobs_for(ann) == ["base ready 500/500", "dye waiting 0/1000"]
    _ = release_run(ann, run)
    expect jobs_for(ann) == ["base ready 1500/1500", "dye waiting 0/1000"]

    expect lee.delete("/goals/dye").status() == 204
    expect jobs_for(ann).is_empty()
  })
}

test "a step that comes up short orders more of the earlier ones" {
  with_server(() => {
    (lee, ann) = (stocked_lab(), chemist("ann"))
    set_goal(lee, "dye", 800)
    run_step(ann, "base", 1_500, 750)
    run = claim_run(ann, "dye", 1_000)
    expect jobs_for(ann).is_empty() and board_for(ann).goals[0].in_progress_mg == 800

    // The estimate falls to 50%, so the missing 600 mg takes 900 mg of base.
    _ = report_run(ann, run, 200)
    expect jobs_for(ann) == ["base ready 1800/1800", "dye waiting 0/1200"]
    expect board_for(ann).goals[0].in_stock_mg == 200
  })
}

test "a step that does well shrinks the earlier ones" {
  with_server(() => {
    (lee, ann) = (stocked_lab(), chemist("ann"))
    set_goal(lee, "dye", 1_120)
    run_step(ann, "base", 600, 300)
    run = claim_run(ann, "dye", 400)
    expect jobs_for(ann) == ["base ready 1500/1500", "dye waiting 0/1000"]

    _ = report_run(ann, run, 400)  // The estimate rises to 90%.
    expect jobs_for(ann) == ["base ready 1200/1200", "dye waiting 0/800"]
  })
}

test "goals that share an intermediate add up, and what no step makes is to be bought" {
  with_server(() => {
    lee = stocked_lab()
    _ = enter_steps(lee, [step_json("ink", [("base", 1)], 100)])
    _ = add_stock(lee, "base", 150)
    set_goal(lee, "dye", 800)
    set_goal(lee, "ink", 5_000)
    expect jobs_for(lee).sorted()
      == ["base ready 10000/11200", "dye ready 200/1000", "ink ready 150/5000"]
    expect lee.get("/board").json_at("to_buy") == `[{"material":"ore","least_mg":1200,"mg":1200}]`
  })
}

test "what's on course falls with a poor run, and recovers once the shopping list is delivered" {
  with_server(() => {
    lee = stocked_lab()
    set_goal(lee, "dye", 3_000)
    expect on_course_for(lee) == [3_000]

    // 750 mg of salt is left, which at 60% gives 1,800 mg more.
    run_step(lee, "base", 1_500, 750)
    run_step(lee, "dye", 1_000, 400)
    expect on_course_for(lee) == [2_200]
    expect board_for(lee).jobs.map(job => (job.covered_mg, job.scale_mg))
      == [(4_500, 6_502), (3_000, 4_334)]

    for purchase in board_for(lee).to_buy { _ = add_stock(lee, purchase.material, purchase.mg) }
    expect on_course_for(lee) == [3_000] and board_for(lee).to_buy.is_empty()
  })
}

test "the older goal is served first, even once it's revised" {
  with_server(() => {
    lee = stocked_lab()
    set_goal(lee, "dye", 1)
    set_goal(lee, "base", 5_000)
    set_goal(lee, "dye", 3_200)
    expect on_course_for(lee) == [3_200, 2_000]
  })
}

test "a lab has at most 100 goals, which can still be revised or replaced" {
  with_server(() => {
    lee = base_lab(70)
    for at in 0..=100 { expect add_material(lee, "m{at}").status() == 201 }
    for at in 0..100 { set_goal(lee, "m{at}", 1) }
    expect refusal(lee.put("/goals/m100", `{"wanted_mg":1}`)) == "409 too_many_goals"
    set_goal(lee, "m0", 2)

    expect lee.delete("/goals/m1").status() == 204
    set_goal(lee, "m100", 1)
    goals = board_for(lee).goals
    expect goals.size == 100 and goals[0].product == "m0" and goals[99].product == "m100"
  })
}
