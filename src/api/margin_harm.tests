// What a margin must never do, tried on random labs without the rules for how jobs grow.
import server/scenarios { TestClient }
import /src/board { Board }
import /src/model/days { Morning }
import /src/model/lab { Amount, Margin, new_lab, picked, Stuff, stuff_named, Tenths, Wanted }
import /src/scenes {
  add_stock, board_for, chemist, claim_run, enter_steps, leader, release_run, run_step, set_goal,
  set_margin, set_share, step_json, with_server,
}

with scenarios

// All that the board says is needed.
fn needs_of(board: Board) -> List<Text> {
  goals = board.goals.map(goal => "{goal.product} {goal.on_course_mg}")
  jobs = board.jobs.map(job => {
    "{job.makes} {job.status.name} {job.shortfall_mg} {job.covered_mg} {job.least_scale_mg}"
  })

  goals + jobs + board.to_buy.map(purchase => "{purchase.material} {purchase.least_mg}")
}

fn is_all_on_course(board: Board) -> Bool {
  board.goals.all(goal => goal.on_course_mg == goal.wanted_mg)
}

// Tries each job that can be claimed whole, and then runs one of them at its estimate. Returns
// false once there's none, or a goal is off course.
fn follow_board(ann: TestClient, pick: u8) -> Bool {
  board = board_for(ann)
  if not is_all_on_course(board) { return false }

  offered = board.jobs.filter(job => job.claimable_mg == job.scale_mg)
  for job in offered {
    run = claim_run(ann, job.makes, job.scale_mg)
    expect run.status() == 201 and is_all_on_course(board_for(ann))
    expect release_run(ann, run).status() == 200
  }

  job = picked(offered, pick) else return false
  run_step(ann, job.makes, job.scale_mg, job.scale_mg * job.estimated_yield_percent.units / 10_000)
  true
}

// A step that has succeeded can take all of a scarce input, and one that has failed needs a large
// stock of it for its next trial.
type Past = untried | failed | succeeded

// `extra` is delivered on top of each purchase, so that little is spare.
data Campaign {
  morning: Morning,
  margins: [Margin; 3],
  extra: [Amount; 6],
  pasts: [Past; 6],
  shares: [Tenths; 2],  // of ore and salt
  picks: [u8; 5],
}

test "a margin changes nothing that's needed, and a whole job takes no goal off course" (
  campaign: Campaign,
) {
  set_time_limit(5m)
  Campaign { morning, margins, extra, pasts, shares, picks } = campaign
  with_server(() => {
    (lee, ann) = (leader(), chemist("ann"))
    var model = new_lab(lee)
    for stuff in Stuff.all {
      model.enter(lee, stuff, morning.sketches[Int(stuff)])
      model.move(lee, stuff, morning.stock[Int(stuff)])
      if pasts[Int(stuff)] is not :untried and model.recipes.has(stuff) {
        model.begin(ann, stuff, 4)
        model.end(ann, 0, if pasts[Int(stuff)] is :succeeded { 3 } else { 0 })
      }
    }

    for at, tenths in shares { set_share(lee, Stuff.all[at].name, tenths * 3 + 2) }
    for (product, mg) in morning.goals { set_goal(lee, product.name, mg) }
    for purchase in board_for(ann).to_buy {
      _ = add_stock(
        lee,
        purchase.material,
        purchase.mg + extra[Int(stuff_named(purchase.material))],
      )
    }

    plain = board_for(ann)
    expect plain.jobs.all(job => job.least_scale_mg == job.scale_mg == job.full_scale_mg)
    for at, goal in plain.goals { set_margin(lee, goal.product, goal.wanted_mg, margins[at]) }
    expect needs_of(board_for(ann)) == needs_of(plain)

    for pick in picks {
      if not follow_board(ann, pick) { break }
    }
  })
}

// Few of those campaigns put a trial at risk. Here base always competes with dye's next trial, and
// gold is delivered only until the goal is on course.
test "a whole job leaves a later step its trial" (
  lost: Amount,
  tenths: Tenths,
  wanted: Wanted,
  margin: Margin,
  delivery: Amount,
) {
  set_time_limit(5m)
  with_server(() => {
    lee = leader()
    _ = enter_steps(lee, [
      step_json("base", [("gold", 1)], 50),
      step_json("dye", [("base", 1), ("gold", 1)], 80),
    ])

    _ = add_stock(lee, "gold", 100)
    run_step(lee, "base", 40, 20)
    run_step(lee, "dye", lost, 0)
    set_share(lee, "gold", 5 + tenths)
    set_margin(lee, "dye", wanted, margin)
    while not is_all_on_course(board_for(lee)) { _ = add_stock(lee, "gold", 20 + delivery) }
    _ = follow_board(lee, 0)
  })
}
