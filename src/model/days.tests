// Runs random days on the server and on the model, and compares the two after each action.
import server/scenarios
import /src/scenes { chemist, leader, with_server }
import ./board_checks
import ./lab { Action, Amount, Margin, new_lab, Obtained, Sketch, Stuff, Tenths, Wanted }

with scenarios

type Actions = List<Action> where it.size <= 24

fn run_day(route: [(Stuff, Sketch)], actions: [Action]) {
  with_server(() => {
    (lee, ann) = (leader(), chemist("ann"))
    var model = new_lab(lee)
    for (makes, sketch) in route { model.enter(lee, makes, sketch) }
    for action in actions {
      model.act(lee, ann, action)
      board_checks.check_against(model, ann)
    }

    model.check_stock(ann)
  })
}

const dye_route: List<(Stuff, Sketch)> = [
  (:base, Sketch { parts: [1, 0, 0, 0, 0], percent: 50 }),
  (:dye, Sketch { parts: [0, 1, 3, 0, 0], percent: 80 }),
]

const opening: List<Action> = [
  :want(:dye, 30),
  :deliver(:ore, 40),
  :deliver(:salt, 12),
  :deliver(:base, 20),
  :ration(:ore, 5),
  :ration(:salt, 3),
]

test "the server agrees with a plain model of the lab" (actions: Actions) {
  set_time_limit(5m)
  run_day(dye_route, opening + actions)
}

// A day's route and first actions, which are drawn apart so that few days are idle.
pub data Morning {
  sketches: [Sketch; 6],
  stock: [Amount; 6],
  share: (Stuff, Tenths),
  goals: [(Stuff, Wanted); 3],
}

// Enters the route and delivers the stock, and then takes these actions.
fn Morning.run_day(self, actions: [Action]) {
  route = Stuff.all.map(stuff => (stuff, @sketches[Int(stuff)]))
  deliveries = Stuff.all.map(stuff => Action.deliver(stuff, @stock[Int(stuff)]))
  run_day(route, deliveries + actions)
}

fn Morning.rations(self) -> List<Action> { [:ration(@share.0, @share.1)] }

fn Morning.wants(self) -> List<Action> { @goals.map(((product, mg)) => Action.want(product, mg)) }

test "the server agrees with the model on any route" (morning: Morning, actions: Actions) {
  set_time_limit(5m)
  morning.run_day(morning.rations() + morning.wants() + actions)
}

// Steps compete for scarce inputs only now and then above, so here every material is scarce.
test "the server agrees with the model when everything is rationed" (
  morning: Morning,
  shares: [Tenths; 6],
) {
  set_time_limit(5m)
  rations = Stuff.all.map(stuff => Action.ration(stuff, shares[Int(stuff)]))
  morning.run_day(rations + morning.wants())
}

test "the server agrees with the model when goals have margins" (
  morning: Morning,
  margins: [Margin; 3],
  actions: Actions,
) {
  set_time_limit(5m)
  var wants = List<Action>()
  for at, (product, mg) in morning.goals { wants.push(:want_with_margin(product, mg, margins[at])) }
  morning.run_day(wants + morning.rations() + actions)
}

// Few of those days report a run and then correct it, so these start with some to correct. Dye has
// used most of the base.
test "the server agrees with the model when reports are corrected" (
  rounds: [(Action, u8, Obtained); 8],
) {
  set_time_limit(5m)
  var day = copy opening
  for (step, scale, mg) in [(u8(0), 8, 4), (u8(0), 20, 2), (u8(1), 12, 9), (u8(1), 20, 1)] {
    day.push(:begin(step, scale))
    day.push(:succeed(0, mg))
  }

  for (action, pick, mg) in rounds {
    day.push(action)
    day.push(:correct(pick, mg / 3))
  }

  run_day(dye_route, day)
}

// Here dye has just one success, which lets it claim more than its share.
test "the server agrees with the model when a success is corrected away" (
  scale: Amount,
  rounds: [(Action, Obtained); 3],
) {
  set_time_limit(5m)
  var day = opening + [:begin(1, 4), :succeed(0, 3), :begin(1, scale / 2 + 1)]
  for (action, mg) in rounds {
    day.push(action)
    day.push(:correct(0, mg % 3))
  }

  run_day(dye_route, day)
}
