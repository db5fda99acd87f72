// Runs random days in the lab on the server and on a plain model, which is written from the spec's
// words and calls none of the server's code.
import server/scenarios { Reply, TestClient, kill, start }
import ./scenes {
  add_stock, chemist, claim_run, enter_steps, holding, leader, release_run, report_run, set_goal,
  set_share, step_json, with_server,
}

// A step's inputs come before its product here, so no route is circular.
type Stuff = ore | salt | base | dye | acid | ink

type Amount = Int where 1 <= it <= 40
type Tenths = Int where 0 <= it <= 10
type Parts = Int where 0 <= it <= 3
type Percent = Int where 30 <= it <= 100

// `parts` has a proportion for each material, and those that come before the product are its
// inputs.
data Sketch { parts: [Parts; 5], percent: Percent }

// A `u8` picks one of the lab's steps, or one of its open attempts.
type Action =
  | deliver(Stuff, Amount)
  | take_out(Stuff, Amount)
  | ration(Stuff, Tenths)
  | begin(u8, Amount)
  | take_first_job
  | succeed(u8, Amount)
  | lose(u8)
  | give_up(u8)
  | crash

type Actions = List<Action> where it.size <= 24

data Recipe { parts: Map<Stuff, Int>, percent: Int }

// How much of a material a run at this scale takes.
fn Recipe.takes(self, scale: Int, stuff: Stuff) -> Int {
  total = @parts.values().sum()
  (scale * (@parts.get(stuff) else 0) + total - 1) / total
}

data Attempt { makes: Stuff, recipe: Recipe, scale: Int, reply: Reply, obtained: Int? = none }

// Nothing is totaled ahead. A released attempt is just forgotten.
data Lab {
  recipes: Map<Stuff, Recipe> = Map(),
  moves: List<(Stuff, Int)> = [],
  shares: Map<Stuff, Int> = Map(),
  attempts: List<Attempt> = [],
}

fn taken_by(attempts: [Attempt], stuff: Stuff) -> Int {
  attempts.sum(attempt => attempt.recipe.takes(attempt.scale, stuff))
}

fn Lab.on_hand(self, stuff: Stuff) -> Int {
  moved = @moves.filter(move => move.0 == stuff).sum(move => move.1)
  made = @attempts.sum(attempt => if attempt.makes == stuff { attempt.obtained else 0 } else { 0 })
  moved + made - taken_by(@attempts.filter(attempt => attempt.obtained is not none), stuff)
}

fn Lab.reserved(self, stuff: Stuff) -> Int {
  taken_by(@attempts.filter(attempt => attempt.obtained is none), stuff)
}

fn Lab.free(self, stuff: Stuff) -> Int { @on_hand(stuff) - @reserved(stuff) }

fn Lab.attempts_at(self, makes: Stuff) -> List<Attempt> {
  @attempts.filter(attempt => attempt.makes == makes)
}

// The share of an input that a step may have.
fn Lab.tenths_for(self, makes: Stuff, input: Stuff) -> Int {
  has_succeeded = @attempts_at(makes).any(attempt => (attempt.obtained else 0) > 0)
  if has_succeeded { 10 } else { @shares.get(input) else 10 }
}

fn Lab.allows(self, makes: Stuff, scale: Int) -> Bool {
  recipe = @recipes[makes]
  recipe.parts.all((input, _) => {
    (needed, free) = (recipe.takes(scale, input), @free(input))
    earlier = taken_by(@attempts_at(makes), input)
    needed <= free and (earlier + needed) * 10 <= (earlier + free) * @tenths_for(makes, input)
  })
}

fn Lab.enter(edit self, lee: TestClient, makes: Stuff, sketch: Sketch) {
  inputs = Stuff.all.filter(stuff => Int(stuff) < Int(makes) and sketch.parts[Int(stuff)] > 0)
  if inputs.is_empty() { return }

  parts = Map.of(inputs, input => (input, Int(sketch.parts[Int(input)])))
  step = step_json(makes.name, parts.map((input, n) => (input.name, n)), sketch.percent)
  expect enter_steps(lee, [step]).status() == 201
  @recipes[makes] = Recipe { parts, percent: sketch.percent }
}

fn Lab.move(edit self, lee: TestClient, stuff: Stuff, mg: Int) {
  is_allowed = @free(stuff) + mg >= 0
  expect add_stock(lee, stuff.name, mg).status() == if is_allowed { 201 } else { 409 }
  if is_allowed { @moves.push((stuff, mg)) }
}

fn Lab.begin(edit self, ann: TestClient, makes: Stuff, scale: Int) {
  (is_allowed, reply) = (@allows(makes, scale), claim_run(ann, makes.name, scale))
  expect reply.status() == if is_allowed { 201 } else { 409 }
  if is_allowed {
    @attempts.push(Attempt { makes, recipe: @recipes[makes], scale, reply })
  }
}

// The board has to offer exactly as much of each job as the rules allow.
fn Lab.take_first_job(edit self, ann: TestClient) {
  board = ann.get("/board")
  for at in 0..board.int_at("jobs.size") {
    makes = Stuff.from_name(board.text_at("jobs.{at}.makes")) else panic("no such step")
    offered = board.int_at("jobs.{at}.claimable_mg")
    expect offered == board.int_at("jobs.{at}.scale_mg") or not @allows(makes, offered + 1)
    if offered > 0 {
      expect @allows(makes, offered)
      return @begin(ann, makes, offered)
    }
  }
}

// Reports an open attempt, or releases it if there's no amount.
fn Lab.end(edit self, ann: TestClient, pick: u8, obtained: Int?) {
  open = List.filled_by(@attempts.size, at => at).filter(at => @attempts[at].obtained is none)
  at = picked(open, pick) else return
  mg = obtained else {
    expect release_run(ann, @attempts.remove(at).reply).status() == 200
    return
  }

  is_possible = mg <= @attempts[at].scale
  expect report_run(ann, @attempts[at].reply, mg).status() == if is_possible { 200 } else { 400 }
  if is_possible { @attempts[at].obtained = mg }
}

fn picked<T: Copy>(items: [T], pick: u8) -> T? { items.get(Int(pick) % max(items.size, 1)) }

fn Lab.act(edit self, lee: TestClient, ann: TestClient, action: Action) {
  match action {
    :deliver(stuff, mg) => @move(lee, stuff, mg)
    :take_out(stuff, mg) => @move(lee, stuff, -mg)
    :ration(stuff, tenths) => {
      set_share(lee, stuff.name, tenths * 10)
      @shares[stuff] = tenths
    }
    :begin(pick, scale) => if picked(@recipes.keys(), pick) is some(makes) {
      @begin(ann, makes, scale)
    }
    :take_first_job => @take_first_job(ann)
    :succeed(pick, mg) => @end(ann, pick, mg)
    :lose(pick) => @end(ann, pick, 0)
    :give_up(pick) => @end(ann, pick, none)
    :crash => {
      kill()
      start([])
    }
  }
}

fn Lab.check_stock(self, ann: TestClient) {
  for stuff in Stuff.all {
    expect holding(ann, stuff.name) == (@on_hand(stuff), @reserved(stuff))
    ledger = ann.get("/materials/{stuff.name}/ledger")
    changes =
      List.filled_by(ledger.int_at("items.size"), at => ledger.int_at("items.{at}.change_mg"))
    expect changes.sum() == @on_hand(stuff)
  }
}

fn run_day(route: [(Stuff, Sketch)], actions: [Action]) {
  with_server(() => {
    (lee, ann) = (leader(), chemist("ann"))
    for stuff in Stuff.all { _ = lee.post("/materials", "\{\"name\":\"{stuff.name}\"}") }

    var lab = Lab {}
    for (makes, sketch) in route { lab.enter(lee, makes, sketch) }
    set_goal(lee, "dye", 30)
    for action in actions { lab.act(lee, ann, action) }
    lab.check_stock(ann)
  })
}

const dye_route: List<(Stuff, Sketch)> = [
  (:base, Sketch { parts: [1, 0, 0, 0, 0], percent: 50 }),
  (:dye, Sketch { parts: [0, 1, 3, 0, 0], percent: 80 }),
]

const opening: List<Action> = [
  :deliver(:ore, 40),
  :deliver(:salt, 12),
  :deliver(:base, 20),
  :ration(:ore, 5),
  :ration(:salt, 3),
]

test "the server agrees with a plain model of the lab" (actions: Actions) with scenarios {
  set_time_limit(5m)
  run_day(dye_route, opening + actions)
}

test "the server agrees with the model on any route" (
  sketches: [Sketch; 6],
  stock: [Amount; 6],
  actions: Actions,
) with scenarios {
  set_time_limit(5m)
  route = Stuff.all.map(stuff => (stuff, sketches[Int(stuff)]))
  deliveries = Stuff.all.map(stuff => Action.deliver(stuff, stock[Int(stuff)]))
  run_day(route, deliveries + actions)
}
