import server/scenarios { TestClient, start }
import /src/amounts { Mg }
import /src/scenes {
  add_stock, base_lab, board_for, chemist, claim_run, enter_steps, leader, on_course_after,
  on_course_for, release_run, report_run, run_step, send_margin, set_goal, set_margin, set_share,
  step_json, stocked_lab, with_server,
}

with scenarios

// Each job's product, status, claimable scale and whole scale.
fn jobs_for(client: TestClient) -> List<Text> {
  board_for(client).jobs
    .map(job => "{job.makes} {job.status.name} {job.claimable_mg}/{job.scale_mg}")
}

fn covered_for(client: TestClient) -> List<Mg> { board_for(client).jobs.map(job => job.covered_mg) }

test "a goal puts up jobs, a claim takes its part down, and a release puts that back" {
  with_server(() => {
    (lee, ann) = (stocked_lab(), chemist("ann"))
    set_goal(lee, "dye", 800)
    expect jobs_for(ann) == ["base ready 1500/1500", "dye waiting 0/1000"]

    run = claim_run(ann, "base", 1_000)
    expect jobs_for(ann) == ["base ready 500/500", "dye waiting 0/1000"]
    _ = release_run(ann, run)
    expect jobs_for(ann) == ["base ready 1500/1500", "dye waiting 0/1000"]

    expect lee.delete("/goals/dye").status() == 204
    expect jobs_for(ann).is_empty()
  })
}

test "a step that comes up short orders more of the earlier ones" {
  with_server(() => {
    (lee, ann) = (stocked_lab(), chemist("ann"))
    set_goal(lee, "dye", 800)
    run_step(ann, "base", 1_500, 750)
    run = claim_run(ann, "dye", 1_000)
    expect jobs_for(ann).is_empty() and board_for(ann).goals[0].in_progress_mg == 800

    // The estimate falls to 50%, so the missing 600 mg takes 900 mg of base.
    _ = report_run(ann, run, 200)
    expect jobs_for(ann) == ["base ready 1800/1800", "dye waiting 0/1200"]
    expect board_for(ann).goals[0].in_stock_mg == 200
  })
}

test "a step that does well shrinks the earlier ones" {
  with_server(() => {
    (lee, ann) = (stocked_lab(), chemist("ann"))
    set_goal(lee, "dye", 1_120)
    run_step(ann, "base", 600, 300)
    run = claim_run(ann, "dye", 400)
    expect jobs_for(ann) == ["base ready 1500/1500", "dye waiting 0/1000"]

    _ = report_run(ann, run, 400)  // The estimate rises to 90%.
    expect jobs_for(ann) == ["base ready 1200/1200", "dye waiting 0/800"]
  })
}

test "goals that share an intermediate add up, and what no step makes is to be bought" {
  with_server(() => {
    lee = stocked_lab()
    _ = enter_steps(lee, [step_json("ink", [("base", 1)], 100)])
    _ = add_stock(lee, "base", 150)
    set_goal(lee, "dye", 800)
    set_goal(lee, "ink", 5_000)
    expect jobs_for(lee).sorted()
      == ["base ready 10000/11200", "dye ready 200/1000", "ink ready 150/5000"]
    expect lee.get("/board").json_at("to_buy") == `[{"material":"ore","least_mg":1200,"mg":1200}]`
  })
}

test "the board offers only a trial, and holds a step whose trials have all failed" {
  with_server(() => {
    lee = stocked_lab()
    set_goal(lee, "base", 1_000)
    set_share(lee, "ore", 5)
    expect jobs_for(lee) == ["base ready 500/2000"]

    run = claim_run(lee, "base", 500)
    expect jobs_for(lee) == ["base waiting 0/1500"]
    expect on_course_for(lee) == [1_000]

    _ = report_run(lee, run, 0)
    expect jobs_for(lee) == ["base held 0/4000"]
    expect on_course_for(lee) == [0]
  })
}

test "a step whose trials are forbidden is held, even while that input is yet to be made" {
  with_server(() => {
    lee = stocked_lab()
    set_goal(lee, "dye", 800)
    set_share(lee, "base", 0)
    expect on_course_for(lee) == [0]
    expect jobs_for(lee) == ["base ready 1500/1500", "dye held 0/1000"]
  })
}

test "a step that has lost its share stays held when the rest of that input goes" {
  with_server(() => {
    lee = stocked_lab()
    set_goal(lee, "dye", 100)
    set_share(lee, "base", 10)
    _ = add_stock(lee, "base", 3_000)
    run_step(lee, "dye", 400, 0)
    expect on_course_for(lee) == [0]

    _ = add_stock(lee, "base", -2_700)
    expect on_course_for(lee) == [0]
    expect jobs_for(lee) == ["base ready 376/376", "dye held 0/250"]
  })
}

test "a small first batch of a scarce input doesn't hold the step that waits for the rest" {
  with_server(() => {
    lee = stocked_lab()
    set_goal(lee, "dye", 800)
    set_share(lee, "base", 1)
    run_step(lee, "base", 160, 80)
    expect jobs_for(lee) == ["base ready 1340/1340", "dye waiting 0/1000"]
    expect on_course_for(lee) == [800]

    _ = claim_run(lee, "base", 1_340)
    expect jobs_for(lee) == ["dye waiting 0/1000"] and on_course_for(lee) == [800]
  })
}

test "a failed trial doesn't hold a step, if the board orders enough for another" {
  with_server(() => {
    lee = stocked_lab()
    set_goal(lee, "dye", 800)
    set_share(lee, "base", 10)
    run_step(lee, "base", 600, 300)
    run_step(lee, "dye", 40, 0)
    expect jobs_for(lee) == ["base ready 2460/2460", "dye waiting 0/2000"]
    expect on_course_for(lee) == [800]

    run_step(lee, "base", 2_460, 1_230)
    expect jobs_for(lee) == ["dye ready 164/2000"] and on_course_for(lee) == [800]
  })
}

test "a step is held from the start, if its share of all that's ordered is under a milligram" {
  with_server(() => {
    lee = stocked_lab()
    set_share(lee, "base", 1)
    set_goal(lee, "dye", 80)
    expect jobs_for(lee) == ["base ready 150/150", "dye held 0/100"] and on_course_for(lee) == [0]

    // This takes 100 mg of base, which is just enough.
    set_goal(lee, "dye", 106)
    expect jobs_for(lee) == ["base ready 200/200", "dye waiting 0/133"]
    expect on_course_for(lee) == [106]
  })
}

test "the board orders nothing extra to allow a trial" {
  with_server(() => {
    lee = leader()
    _ = enter_steps(lee, [
      step_json("base", [("ore", 1)], 100),
      step_json("dye", [("base", 1)], 100),
    ])
    _ = add_stock(lee, "ore", 1_000)
    set_share(lee, "base", 1)
    set_goal(lee, "dye", 80)
    expect jobs_for(lee) == ["base ready 80/80", "dye held 0/80"]
    expect on_course_for(lee) == [0] and board_for(lee).to_buy.is_empty()
  })
}

test "a step is on course only if the lab can make enough of a scarce input for its trial" {
  with_server(() => {
    lee = stocked_lab()
    set_goal(lee, "dye", 800)
    set_share(lee, "base", 1)
    _ = add_stock(lee, "ore", -9_801)
    _ = add_stock(lee, "salt", -990)
    expect on_course_for(lee) == [0]

    // The salt allows 32 mg of dye. That uses only 30 mg of base, but its trial takes 100 in stock.
    _ = add_stock(lee, "ore", 1)
    expect on_course_for(lee) == [32]
    expect covered_for(lee) == [200, 40]
  })
}

// Base and dye both take gold. There's 9,500 mg of it, and dye's next trial needs 4,510 mg free.
fn lab_short_of_gold() -> TestClient {
  lee = leader()
  _ = enter_steps(lee, [
    step_json("base", [("gold", 1)], 50),
    step_json("dye", [("base", 1), ("gold", 1)], 80),
  ])

  _ = add_stock(lee, "gold", 11_000)
  run_step(lee, "base", 1_000, 500)
  set_share(lee, "gold", 10)
  run_step(lee, "dye", 1_000, 0)
  set_goal(lee, "dye", 2_400)
  lee
}

test "what's on course leaves a step enough for its trial, after the other covered work" {
  with_server(() => {
    lee = lab_short_of_gold()
    expect on_course_for(lee) == [1_996] and covered_for(lee) == [4_990, 4_990]
    expect jobs_for(lee) == ["base ready 6000/6000", "dye waiting 0/6000"]
    expect board_for(lee).to_buy.is_empty()

    run_step(lee, "base", 4_990, 2_495)
    expect on_course_for(lee) == [1_996] and covered_for(lee) == [0, 4_990]
    expect jobs_for(lee) == ["base ready 1010/1010", "dye ready 2/6000"]
    expect claim_run(lee, "dye", 2).status() == 201
  })
}

test "covered work makes extra for a trial only within the board's own jobs" {
  with_server(() => {
    lee = stocked_lab()
    _ = enter_steps(lee, [step_json("ink", [("base", 1)], 100)])
    _ = add_stock(lee, "base", 1)
    run_step(lee, "ink", 1, 1)
    set_share(lee, "base", 1)
    set_goal(lee, "dye", 32)
    set_goal(lee, "ink", 91)

    // The board orders 120 mg of base, and dye's trial needs 100 mg of that left by the ink.
    expect jobs_for(lee).sorted() == ["base ready 240/240", "dye waiting 0/40", "ink waiting 0/90"]
    expect on_course_for(lee) == [32, 21] and covered_for(lee).sorted() == [20, 40, 240]

    // With that much in stock there's no job for base, so none can be covered.
    _ = add_stock(lee, "base", 120)
    expect on_course_for(lee) == [32, 21] and covered_for(lee).sorted() == [20, 40]
  })
}

test "what's on course falls with a poor run, and recovers once the shopping list is delivered" {
  with_server(() => {
    lee = stocked_lab()
    set_goal(lee, "dye", 3_000)
    expect on_course_for(lee) == [3_000]

    // 750 mg of salt is left, which at 60% gives 1,800 mg more.
    run_step(lee, "base", 1_500, 750)
    run_step(lee, "dye", 1_000, 400)
    expect on_course_for(lee) == [2_200]
    expect board_for(lee).jobs.map(job => (job.covered_mg, job.scale_mg))
      == [(4_500, 6_502), (3_000, 4_334)]

    for purchase in board_for(lee).to_buy { _ = add_stock(lee, purchase.material, purchase.mg) }
    expect on_course_for(lee) == [3_000] and board_for(lee).to_buy.is_empty()
  })
}

test "the older goal is served first, even once it's revised" {
  with_server(() => {
    lee = stocked_lab()
    set_goal(lee, "dye", 1)
    set_goal(lee, "base", 5_000)
    set_goal(lee, "dye", 3_200)
    expect on_course_for(lee) == [3_200, 2_000]
  })
}

// The stocked lab, in which 800 mg of dye is wanted with a margin of 40%.
fn lab_with_margin() -> TestClient {
  lee = stocked_lab()
  set_margin(lee, "dye", 800, 40)
  lee
}

fn percent_for(client: TestClient) -> Text {
  client.get("/board").json_at("goals.0.margin_percent")
}

test "a margin is from 0 to 100 with two decimal places, and only a leader sets it" {
  with_server(() => {
    lee = lab_with_margin()
    before = lee.get("/board").body
    for percent in ["-1", "-0.01", "100.01", "33.333", "null", "true", `"ten"`, `"101"`] {
      expect send_margin(lee, "dye", 900, percent).status() == 400
    }

    expect send_margin(chemist("ann"), "dye", 900, "10").status() == 403
    expect lee.get("/board").body == before

    for percent in ["100.00", "33.33", "0.01", "0.00"] {
      expect send_margin(lee, "dye", 900, percent).status() == 204
      expect percent_for(lee) == percent
    }
  })
}

test "a margin that's left out stays for a standing goal, and is 0 for a new one" {
  with_server(() => {
    lee = lab_with_margin()
    set_goal(lee, "dye", 801)
    start([])
    expect percent_for(lee) == "40.00"
    expect scales_for(lee) == ["base 1504/2106/2106", "dye 1002/1403/1403"]
    expect planned_for(lee) == [321]

    expect lee.delete("/goals/dye").status() == 204
    set_goal(lee, "dye", 801)
    expect percent_for(lee) == "0.00"
    expect scales_for(lee) == ["base 1504/1504/1504", "dye 1002/1002/1002"]
  })
}

// Each job's product and least, own and full scales.
fn scales_for(client: TestClient) -> List<Text> {
  board_for(client).jobs
    .map(job => "{job.makes} {job.least_scale_mg}/{job.scale_mg}/{job.full_scale_mg}")
}

fn lacks_for(client: TestClient) -> List<Text> {
  board_for(client).jobs.map(job => json.encode(job.margin_lacks_mg))
}

fn planned_for(client: TestClient) -> List<Mg> {
  board_for(client).goals.map(goal => goal.planned_margin_mg)
}

fn to_buy_for(client: TestClient) -> Text { client.get("/board").json_at("to_buy") }

test "jobs grow to their full scales where there's stock to spare" {
  with_server(() => {
    lee = lab_with_margin()
    expect scales_for(lee) == ["base 1500/2100/2100", "dye 1000/1400/1400"]
    expect jobs_for(lee) == ["base ready 2100/2100", "dye waiting 0/1400"]
    expect board_for(lee).jobs[0].shortfall_mg == 750 and covered_for(lee) == [1_500, 1_000]
    expect lee.get("/board").json_at("jobs.1.inputs_mg") == `{"base":1050,"salt":350}`
    expect lacks_for(lee) == [`{}`, `{}`]
    expect on_course_for(lee) == [800] and to_buy_for(lee) == "[]"
    expect planned_for(lee) == [320]
  })
}

test "a poor run that the margin absorbs sends nobody back" {
  with_server(() => {
    lee = lab_with_margin()
    run_step(lee, "base", 2_100, 840)
    expect scales_for(lee) == ["dye 1000/1120/1400"] and jobs_for(lee) == ["dye ready 1120/1120"]
    expect lacks_for(lee) == [`{"base":210}`]
    expect planned_for(lee) == [96]

    run_step(lee, "dye", 1_120, 850)
    expect jobs_for(lee).is_empty() and planned_for(lee) == [50]
  })
}

test "a run that would miss the goal brings its job back, with the whole margin" {
  with_server(() => {
    lee = lab_with_margin()
    run_step(lee, "base", 2_100, 630)
    expect scales_for(lee) == ["base 300/1050/1050", "dye 1000/1400/1400"]
    expect jobs_for(lee) == ["base ready 1050/1050", "dye ready 840/1400"]
    expect board_for(lee).jobs[0].shortfall_mg == 120
    expect planned_for(lee) == [320]
  })
}

test "a margin adds no purchase, but enlarges one that's needed anyway" {
  with_server(() => {
    lee = lab_with_margin()
    _ = add_stock(lee, "salt", -725)
    expect scales_for(lee) == ["base 1500/2100/2100", "dye 1000/1100/1400"]
    expect lacks_for(lee) == [`{}`, `{"salt":75}`] and to_buy_for(lee) == "[]"
    expect planned_for(lee) == [80]

    _ = add_stock(lee, "salt", -75)
    expect scales_for(lee) == ["base 1500/2100/2100", "dye 1000/1400/1400"]
    expect to_buy_for(lee) == `[{"material":"salt","least_mg":50,"mg":150}]`
    expect lacks_for(lee) == [`{}`, `{}`] and on_course_for(lee) == [640]
    expect planned_for(lee) == [320]

    set_margin(lee, "salt", 100, 10)
    expect to_buy_for(lee) == `[{"material":"salt","least_mg":150,"mg":260}]`
    expect planned_for(lee) == [320, 10]
  })
}

test "a margin takes nothing that another goal needs" {
  with_server(() => {
    lee = lab_with_margin()
    _ = add_stock(lee, "ore", -7_200)
    _ = enter_steps(lee, [step_json("ink", [("ore", 1)], 100)])
    set_goal(lee, "ink", 1_000)
    expect scales_for(lee) == ["base 1500/1800/2100", "dye 1000/1200/1400", "ink 1000/1000/1000"]
    expect lacks_for(lee) == [`{"ore":300}`, `{"base":150}`, `{}`] and to_buy_for(lee) == "[]"
    expect planned_for(lee) == [160, 0]

    expect claim_run(lee, "base", 1_800).status() == 201
    expect on_course_for(lee) == [800, 1_000]
  })
}

test "a margin takes nothing that another job's trial needs" {
  with_server(() => {
    lee = lab_short_of_gold()
    set_margin(lee, "dye", 1_600, 50)
    expect scales_for(lee) == ["base 4000/4990/6000", "dye 4000/4990/6000"]
    expect lacks_for(lee) == [`{"gold":1010}`, `{"base":505}`] and on_course_for(lee) == [1_600]
    expect planned_for(lee) == [396]

    expect claim_run(lee, "base", 4_990).status() == 201
    expect on_course_for(lee) == [1_600]
  })
}

test "where a trial is short already, only its own job may take more of that input" {
  with_server(() => {
    lee = lab_short_of_gold()
    set_margin(lee, "dye", 2_400, 10)
    expect scales_for(lee) == ["base 6000/6000/6600", "dye 6000/6000/6600"]
    expect lacks_for(lee) == [`{"gold":600}`, `{"base":300}`]
  })
}

test "the planned margin is from 0 up to the goal's margin, whatever is left" {
  with_server(() => {
    lee = stocked_lab()
    set_margin(lee, "salt", 100, 10)
    expect planned_for(lee) == [10]

    // The largest run falls short of this.
    set_margin(lee, "base", 1_000_000_000_000, 10)
    expect planned_for(lee) == [10, 0]
  })
}

test "a full scale stops at the largest run" {
  with_server(() => {
    lee = stocked_lab()
    set_margin(lee, "base", 400_000_000_000, 100)
    expect scales_for(lee) == ["base 800000000000/1000000000000/1000000000000"]

    // Base can't keep up with the dye's least scale, so none of it is spare.
    expect lee.delete("/goals/base").status() == 204
    set_margin(lee, "dye", 600_000_000_000, 100)
    expect scales_for(lee) == [
      "base 1000000000000/1000000000000/1000000000000",
      "dye 750000000000/750000000000/1000000000000",
    ]
    expect lacks_for(lee) == [`{}`, `{"base":187500000000}`]
    expect planned_for(lee) == [0]
  })
}

test "a held job stays at its least scale, and asks nothing more of those that feed it" {
  with_server(() => {
    lee = lab_with_margin()
    set_share(lee, "salt", 0)
    expect scales_for(lee) == ["base 1500/1500/1500", "dye 1000/1000/1000"]
    expect jobs_for(lee) == ["base ready 1500/1500", "dye held 0/1000"]
    expect on_course_for(lee) == [0] and planned_for(lee) == [0]
  })
}

// A job's claimable, least and own scales.
fn offer_for(client: TestClient, makes: Str) -> (Int, Int, Int) {
  board = board_for(client)
  job = board.jobs.first_where(job => job.makes == makes) else panic("there's no such job")
  (job.claimable_mg, job.least_scale_mg, job.scale_mg)
}

test "a job whose input is to be bought offers only its least, though more can be claimed" {
  with_server(() => {
    (lee, ann) = (base_lab(70), chemist("ann"))
    _ = enter_steps(lee, [step_json("dye", [("ore", 1)], 50)])
    set_goal(lee, "base", 35_000)
    set_margin(lee, "dye", 25_001, 100)
    expect offer_for(ann, "dye") == (50_002, 50_002, 100_004)
    expect to_buy_for(ann) == `[{"material":"ore","least_mg":2,"mg":50004}]`
    expect on_course_after(ann, "dye", 50_002) == [34_998, 25_001]
    expect on_course_after(ann, "dye", 100_000) == [0, 25_001]

    _ = add_stock(lee, "ore", 50_004)
    expect offer_for(ann, "dye") == (100_004, 50_002, 100_004)
  })
}

// There's 10 g of base, and ink and dye are each made from it at 100%. They need 7 mg more than
// that, before dye's margin.
fn want_ink_and_dye(lee: TestClient) {
  _ = add_stock(lee, "base", 10_000)
  _ = enter_steps(lee, ["ink", "dye"].map(makes => step_json(makes, [("base", 1)], 100)))
  set_goal(lee, "ink", 6_000)
  set_margin(lee, "dye", 4_007, 100)
}

test "a job offers only its least if an earlier one waits for a purchase, and not for any other" {
  with_server(() => {
    lee = base_lab(70)
    _ = add_stock(lee, "ore", -100_000)
    want_ink_and_dye(lee)
    expect offer_for(lee, "dye") == (4_007, 4_007, 8_014)
    expect to_buy_for(lee) == `[{"material":"ore","least_mg":10,"mg":5735}]`

    _ = add_stock(lee, "ore", 100_000)
    _ = lee.post("/materials", `{"name":"salt"}`)
    set_goal(lee, "salt", 500)
    expect to_buy_for(lee) == `[{"material":"salt","least_mg":500,"mg":500}]`
    expect offer_for(lee, "dye") == (8_014, 4_007, 8_014)
  })
}

test "a job offers only its least if the base that it takes would be left to a stranded trial" {
  is_acid_older = each(true, false)
  with_server(() => {
    lee = base_lab(70)
    _ = enter_steps(lee, [step_json("acid", [("ore", 1)], 100)])
    set_share(lee, "ore", 10)
    run_step(lee, "base", 1_000, 0)

    // Acid would leave 8,000 mg of ore, and base's next trial needs 9,010. The older goal gets it.
    if is_acid_older { set_goal(lee, "acid", 91_000) }
    want_ink_and_dye(lee)
    set_goal(lee, "acid", 91_000)
    expect to_buy_for(lee) == "[]"
    if is_acid_older {
      expect on_course_after(lee, "dye", 4_007) == [91_000, 5_993, 4_007]
      expect on_course_after(lee, "dye", 6_800) == [91_000, 3_200, 4_007]
      expect offer_for(lee, "dye") == (4_007, 4_007, 6_800)
    } else {
      expect on_course_after(lee, "dye", 6_800) == [6_000, 4_007, 89_990]
      expect offer_for(lee, "dye") == (6_800, 4_007, 6_800)
    }
  })
}

test "a job offers only its least if more would free a held step to take a newer goal's stock" {
  (salt, ink_left, offered) = each((100, 60, 115), (140, 100, 172))
  with_server(() => {
    lee = base_lab(70)
    _ = enter_steps(lee, [
      step_json("dye", [("base", 1), ("salt", 1)], 100),
      step_json("ink", [("salt", 1)], 100),
    ])

    // Dye's trial needs 100 mg of base, which only base's margin would give.
    _ = add_stock(lee, "salt", salt)
    set_share(lee, "base", 1)
    set_goal(lee, "dye", 80)
    set_goal(lee, "ink", 100)
    set_margin(lee, "base", 40, 100)
    expect on_course_after(lee, "base", 115) == [0, 100, 40]
    expect on_course_after(lee, "base", 172) == [80, ink_left, 40]
    expect offer_for(lee, "base") == (offered, 115, 172)
  })
}

test "in a large lab only the first jobs in doubt are tried, and the rest offer their least" {
  with_server(() => {
    lee = base_lab(70)
    dyes = List.filled_by(100, at => "dye{at}")
    _ = enter_steps(lee, dyes.map(dye => step_json(dye, [("base", 1), ("salt", 1_000)], 100)))

    // Each dye takes 1 mg of base at either scale, and the job that would make more is held.
    _ = add_stock(lee, "base", 1)
    _ = add_stock(lee, "salt", 100_000)
    set_share(lee, "ore", 0)
    for dye in dyes { set_margin(lee, dye, 100, 100) }
    offers = board_for(lee).jobs[1..].map(job => Int(job.claimable_mg))
    expect offers == List.filled(65, 200) + List.filled(35, 100)
  })
}
