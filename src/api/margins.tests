// Setting a margin, and how the jobs and purchases grow for it.
import json
import server/scenarios { TestClient, start }
import /src/amounts { Mg }
import /src/scenes {
  add_stock, base_lab, board_for, chemist, claim_run, covered_for, enter_steps, jobs_for,
  lab_short_of_gold, on_course_for, run_step, send_margin, set_goal, set_margin, set_share,
  step_json, stocked_lab, to_buy_for, with_server,
}

with scenarios

// The stocked lab, in which 800 mg of dye is wanted with a margin of 40%.
fn lab_with_margin() -> TestClient {
  lee = stocked_lab()
  set_margin(lee, "dye", 800, 40)
  lee
}

fn percent_for(client: TestClient) -> Text {
  client.get("/board").json_at("goals.0.margin_percent")
}

// Each job's product and least, own and full scales.
fn scales_for(client: TestClient) -> List<Text> {
  board_for(client).jobs
    .map(job => "{job.makes} {job.least_scale_mg}/{job.scale_mg}/{job.full_scale_mg}")
}

fn lacks_for(client: TestClient) -> List<Text> {
  board_for(client).jobs.map(job => json.encode(job.margin_lacks_mg))
}

fn planned_for(client: TestClient) -> List<Mg> {
  board_for(client).goals.map(goal => goal.planned_margin_mg)
}

test "a margin is from 0 to 100 with two decimal places, and only a leader sets it" {
  with_server(() => {
    lee = lab_with_margin()
    before = lee.get("/board").body
    for percent in ["-1", "-0.01", "100.01", "33.333", "null", "true", `"ten"`, `"101"`] {
      expect send_margin(lee, "dye", 900, percent).status() == 400
    }

    expect send_margin(chemist("ann"), "dye", 900, "10").status() == 403
    expect lee.get("/board").body == before

    for percent in ["100.00", "33.33", "0.01", "0.00"] {
      expect send_margin(lee, "dye", 900, percent).status() == 204
      expect percent_for(lee) == percent
    }
  })
}

test "a margin that's left out stays for a standing goal, and is 0 for a new one" {
  with_server(() => {
    lee = lab_with_margin()
    set_goal(lee, "dye", 801)
    start([])
    expect percent_for(lee) == "40.00"
    expect scales_for(lee) == ["base 1504/2106/2106", "dye 1002/1403/1403"]
    expect planned_for(lee) == [321]

    expect lee.delete("/goals/dye").status() == 204
    set_goal(lee, "dye", 801)
    expect percent_for(lee) == "0.00"
    expect scales_for(lee) == ["base 1504/1504/1504", "dye 1002/1002/1002"]
  })
}

test "jobs grow to their full scales where there's stock to spare" {
  with_server(() => {
    lee = lab_with_margin()
    expect scales_for(lee) == ["base 1500/2100/2100", "dye 1000/1400/1400"]
    expect jobs_for(lee) == ["base ready 2100/2100", "dye waiting 0/1400"]
    expect board_for(lee).jobs[0].shortfall_mg == 750 and covered_for(lee) == [1_500, 1_000]
    expect lee.get("/board").json_at("jobs.1.inputs_mg") == `{"base":1050,"salt":350}`
    expect lacks_for(lee) == [`{}`, `{}`]
    expect on_course_for(lee) == [800] and to_buy_for(lee) == "[]"
    expect planned_for(lee) == [320]
  })
}

test "a poor run that the margin absorbs sends nobody back" {
  with_server(() => {
    lee = lab_with_margin()
    run_step(lee, "base", 2_100, 840)
    expect scales_for(lee) == ["dye 1000/1120/1400"] and jobs_for(lee) == ["dye ready 1120/1120"]
    expect lacks_for(lee) == [`{"base":210}`]
    expect planned_for(lee) == [96]

    run_step(lee, "dye", 1_120, 850)
    expect jobs_for(lee).is_empty() and planned_for(lee) == [50]
  })
}

test "a run that would miss the goal brings its job back, with the whole margin" {
  with_server(() => {
    lee = lab_with_margin()
    run_step(lee, "base", 2_100, 630)
    expect scales_for(lee) == ["base 300/1050/1050", "dye 1000/1400/1400"]
    expect jobs_for(lee) == ["base ready 1050/1050", "dye ready 840/1400"]
    expect board_for(lee).jobs[0].shortfall_mg == 120
    expect planned_for(lee) == [320]
  })
}

test "a margin adds no purchase, but enlarges one that's needed anyway" {
  with_server(() => {
    lee = lab_with_margin()
    _ = add_stock(lee, "salt", -725)
    expect scales_for(lee) == ["base 1500/2100/2100", "dye 1000/1100/1400"]
    expect lacks_for(lee) == [`{}`, `{"salt":75}`] and to_buy_for(lee) == "[]"
    expect planned_for(lee) == [80]

    _ = add_stock(lee, "salt", -75)
    expect scales_for(lee) == ["base 1500/2100/2100", "dye 1000/1400/1400"]
    expect to_buy_for(lee) == `[{"material":"salt","least_mg":50,"mg":150}]`
    expect lacks_for(lee) == [`{}`, `{}`] and on_course_for(lee) == [640]
    expect planned_for(lee) == [320]

    set_margin(lee, "salt", 100, 10)
    expect to_buy_for(lee) == `[{"material":"salt","least_mg":150,"mg":260}]`
    expect planned_for(lee) == [320, 10]
  })
}

test "a margin takes nothing that another goal needs" {
  with_server(() => {
    lee = lab_with_margin()
    _ = add_stock(lee, "ore", -7_200)
    _ = enter_steps(lee, [step_json("ink", [("ore", 1)], 100)])
    set_goal(lee, "ink", 1_000)
    expect scales_for(lee) == ["base 1500/1800/2100", "dye 1000/1200/1400", "ink 1000/1000/1000"]
    expect lacks_for(lee) == [`{"ore":300}`, `{"base":150}`, `{}`] and to_buy_for(lee) == "[]"
    expect planned_for(lee) == [160, 0]

    expect claim_run(lee, "base", 1_800).status() == 201
    expect on_course_for(lee) == [800, 1_000]
  })
}

test "where margins compete for stock, the job that's listed first gets it" {
  with_server(() => {
    lee = base_lab(70)
    _ = enter_steps(lee, [step_json("dye", [("ore", 1)], 50)])
    expect send_margin(lee, "base", 28_000, `"50"`).status() == 204
    expect send_margin(lee, "dye", 20_000, `"50"`).status() == 204
    expect scales_for(lee) == ["base 40000/60000/60000", "dye 40000/40000/60000"]
    expect jobs_for(lee) == ["base ready 60000/60000", "dye ready 40000/40000"]
    expect lacks_for(lee) == [`{}`, `{"ore":20000}`] and planned_for(lee) == [14_000, 0]
  })
}

test "a margin takes nothing that another job's trial needs" {
  with_server(() => {
    lee = lab_short_of_gold()
    set_margin(lee, "dye", 1_600, 50)
    expect scales_for(lee) == ["base 4000/4990/6000", "dye 4000/4990/6000"]
    expect lacks_for(lee) == [`{"gold":1010}`, `{"base":505}`] and on_course_for(lee) == [1_600]
    expect planned_for(lee) == [396]

    expect claim_run(lee, "base", 4_990).status() == 201
    expect on_course_for(lee) == [1_600]
  })
}

test "where a trial is short already, only its own job may take more of that input" {
  with_server(() => {
    lee = lab_short_of_gold()
    set_margin(lee, "dye", 2_400, 10)
    expect scales_for(lee) == ["base 6000/6000/6600", "dye 6000/6000/6600"]
    expect lacks_for(lee) == [`{"gold":600}`, `{"base":300}`]
  })
}

test "the planned margin is from 0 up to the goal's margin, whatever is left" {
  with_server(() => {
    lee = stocked_lab()
    set_margin(lee, "salt", 100, 10)
    expect planned_for(lee) == [10]

    // The largest run falls short of this.
    set_margin(lee, "base", 1_000_000_000_000, 10)
    expect planned_for(lee) == [10, 0]
  })
}

test "a full scale stops at the largest run" {
  with_server(() => {
    lee = stocked_lab()
    set_margin(lee, "base", 400_000_000_000, 100)
    expect scales_for(lee) == ["base 800000000000/1000000000000/1000000000000"]

    // Base can't keep up with the dye's least scale, so none of it is spare.
    expect lee.delete("/goals/base").status() == 204
    set_margin(lee, "dye", 600_000_000_000, 100)
    expect scales_for(lee) == [
      "base 1000000000000/1000000000000/1000000000000",
      "dye 750000000000/750000000000/1000000000000",
    ]
    expect lacks_for(lee) == [`{}`, `{"base":187500000000}`]
    expect planned_for(lee) == [0]
  })
}

test "a held job stays at its least scale, and asks nothing more of those that feed it" {
  with_server(() => {
    lee = lab_with_margin()
    set_share(lee, "salt", 0)
    expect scales_for(lee) == ["base 1500/1500/1500", "dye 1000/1000/1000"]
    expect jobs_for(lee) == ["base ready 1500/1500", "dye held 0/1000"]
    expect on_course_for(lee) == [0] and planned_for(lee) == [0]
  })
}
