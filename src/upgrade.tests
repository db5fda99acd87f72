// Starts the server on data that was saved before runs had weights or leaders had ranks. That build
// wrote the journal, for these requests by its leader lee, and then a start with the leader max:
//
// - Base is entered at 80%, gives 40 g from 50 g, and is removed and entered again.
// - It gives 8 g from 10 g, and nothing from 1 mg. A claim of 30 g is released, and claims of 5 g
//   and 20 g are left open.
// - Dye is entered at 80%, with a 10% share of 100 g of salt, and gives 1 mg from 10 g.
import json
import server/scenarios { TestClient }
import ./main as server
import ./scenes {
  claim_run, correct_run, holding, id_of, logged_in, refusal, report_run, set_margin, set_password,
}

with scenarios

const weight_and_rank_journal: [u8] = embed "upgrade_weight_and_rank.journal"

// A test can't check a real password hash, so the new leader kim is the one who can log in.
fn with_saved(saved: [u8], scene: fn(TestClient)) {
  scenarios.run(
    server.main,
    settings: ["LEADER_NAME=kim", "LEADER_PASSWORD=kim password"],
    files: [("data/state.0", saved)],
    () => scene(logged_in("kim")),
  )
}

fn with_old_lab(scene: fn(TestClient)) { with_saved(weight_and_rank_journal, scene) }

fn estimate_of_base(client: TestClient) -> Text {
  client.get("/routes/base").json_at("steps.0.estimated_yield_percent")
}

// Reports the oldest run that's still open.
fn report_next(client: TestClient, mg: Int) {
  id = client.get("/runs/open").text_at("items.0.id")
  expect client.post("/runs/{id}/report", json.object().put("obtained_mg", mg).finish()).status()
    == 200
}

test "a saved success stands, however little it gave" {
  with_old_lab(kim => { expect claim_run(kim, "dye", 90_000).status() == 201 })
}

test "saved runs keep a weight of 1, and the step's own reported ones set its largest scale" {
  with_old_lab(kim => {
    expect estimate_of_base(kim) == "53.34"

    report_next(kim, 1_500)  // This weighs 0.5, and yields 30%.
    expect estimate_of_base(kim) == "50.00"

    scenarios.start([])
    report_next(kim, 19_000)  // This weighs 1, and yields 95%.
    expect estimate_of_base(kim) == "60.00"
  })
}

test "saved leaders can't dismiss each other or a new one, who can dismiss them" {
  with_old_lab(kim => {
    for name in ["lee", "max"] {
      expect set_password(kim, id_of(kim, name), "{name} password").status() == 204
    }

    for name in ["lee", "max"] {
      saved = logged_in(name)
      for other in ["lee", "max", "kim"] {
        expect saved.delete("/people/{id_of(kim, other)}").status() == 403
        expect set_password(saved, id_of(kim, other), "another long password").status() == 403
      }
    }

    lee = logged_in("lee")
    expect kim.delete("/people/{id_of(kim, "lee")}").status() == 204
    expect lee.get("/people").status() == 401
  })
}

// The build before margins wrote this. Base is made from ore at 50%, there's 10 g of ore, and 800
// mg of base is wanted.
const goal_journal: [u8] = embed "upgrade_goal.journal"

test "a saved goal has no margin until it's given one" {
  with_saved(goal_journal, kim => {
    board = kim.get("/board")
    expect board.json_at("goals.0.margin_percent") == "0.00"
    expect board.int_at("goals.0.wanted_mg") == 800 and board.int_at("jobs.0.scale_mg") == 1_600

    set_margin(kim, "base", 800, 25)
    scenarios.start([])
    expect kim.get("/board").json_at("goals.0.margin_percent") == "25.00"
  })
}

// The build before corrections wrote this. Base is made from ore at 70%, there's 100 g of ore, and
// 14 g of base is wanted. The chemist ann reported 7 mg from 10 g, and has claimed 10 g more.
const report_journal: [u8] = embed "upgrade_report.journal"

test "a saved report can't be corrected, but a saved claim's can" {
  with_saved(report_journal, kim => {
    expect set_password(kim, id_of(kim, "ann"), "ann password").status() == 204
    ann = logged_in("ann")
    newest_first = ann.get("/runs")
    first = ann.get("/runs/{newest_first.text_at("items.1.id")}")
    second = ann.get("/runs/{newest_first.text_at("items.0.id")}")
    for mg in [7, 7_000] {
      expect refusal(correct_run(ann, first, mg)) == "409 reported_before_corrections"
    }

    expect report_run(ann, second, 700).status() == 200
    expect correct_run(ann, second, 7_000).status() == 200
    expect holding(ann, "base") == (7_007, 0) and estimate_of_base(ann) == "46.69"
  })
}
