// Runs random days in the lab on the server and on a plain model, which is written from the spec's
// words and calls none of the server's code. The route is the one in `enter_dye_route`.
import server/scenarios { Reply, TestClient, kill, start }
import ./scenes {
  add_stock, chemist, claim_run, enter_dye_route, holding, leader, release_run, report_run,
  set_goal, set_share, with_server,
}

type Stuff = ore | salt | base | dye
type Recipe = base | dye
type Amount = Int where 1 <= it <= 40
type Tenths = Int where 0 <= it <= 10

type Action =
  | deliver(Stuff, Amount)
  | take_out(Stuff, Amount)
  | ration(Stuff, Tenths)
  | begin(Recipe, Amount)
  | take_first_job
  | succeed(Amount)
  | lose
  | give_up
  | crash

type Actions = List<Action> where it.size <= 24

data Attempt { recipe: Recipe, scale: Int, reply: Reply, obtained: Int? = none }

// Nothing is totaled ahead. A released attempt is just forgotten.
data Lab {
  moves: List<(Stuff, Int)> = [],
  shares: Map<Stuff, Int> = Map(),
  attempts: List<Attempt> = [],
}

table quarters(recipe: Recipe, stuff: Stuff) -> Int {
  :base | :ore  => 4
  :dye  | :base => 3
  :dye  | :salt => 1
  _     | _     => 0
}

fn takes(recipe: Recipe, scale: Int, stuff: Stuff) -> Int {
  (scale * quarters(recipe, stuff) + 3) / 4
}

fn Lab.taken_by(self, stuff: Stuff, counts: fn(Attempt) -> Bool) -> Int {
  @attempts.filter(counts).sum(attempt => takes(attempt.recipe, attempt.scale, stuff))
}

fn Lab.on_hand(self, stuff: Stuff) -> Int {
  moved = @moves.filter(move => move.0 == stuff).sum(move => move.1)
  made = @attempts
    .filter(attempt => attempt.recipe.name == stuff.name)
    .sum(attempt => attempt.obtained else 0)
  moved + made - @taken_by(stuff, attempt => attempt.obtained is not none)
}

fn Lab.reserved(self, stuff: Stuff) -> Int { @taken_by(stuff, attempt => attempt.obtained is none) }

fn Lab.free(self, stuff: Stuff) -> Int { @on_hand(stuff) - @reserved(stuff) }

fn Lab.allows(self, recipe: Recipe, scale: Int) -> Bool {
  has_succeeded =
    @attempts.any(attempt => attempt.recipe == recipe and (attempt.obtained else 0) > 0)
  Stuff.all.filter(stuff => quarters(recipe, stuff) > 0).all(stuff => {
    (needed, free) = (takes(recipe, scale, stuff), @free(stuff))
    earlier = @taken_by(stuff, attempt => attempt.recipe == recipe)
    tenths = if has_succeeded { 10 } else { @shares.get(stuff) else 10 }
    needed <= free and (earlier + needed) * 10 <= (earlier + free) * tenths
  })
}

fn Lab.move(edit self, lee: TestClient, stuff: Stuff, mg: Int) {
  is_allowed = @free(stuff) + mg >= 0
  expect add_stock(lee, stuff.name, mg).status() == if is_allowed { 201 } else { 409 }
  if is_allowed { @moves.push((stuff, mg)) }
}

fn Lab.begin(edit self, ann: TestClient, recipe: Recipe, scale: Int) {
  (is_allowed, reply) = (@allows(recipe, scale), claim_run(ann, recipe.name, scale))
  expect reply.status() == if is_allowed { 201 } else { 409 }
  if is_allowed { @attempts.push(Attempt { recipe, scale, reply }) }
}

// The board has to offer exactly as much of each job as the rules allow.
fn Lab.take_first_job(edit self, ann: TestClient) {
  board = ann.get("/board")
  for at in 0..board.int_at("jobs.size") {
    recipe = Recipe.from_name(board.text_at("jobs.{at}.makes")) else panic("no such step")
    offered = board.int_at("jobs.{at}.claimable_mg")
    expect offered == board.int_at("jobs.{at}.scale_mg") or not @allows(recipe, offered + 1)
    if offered > 0 {
      expect @allows(recipe, offered)
      return @begin(ann, recipe, offered)
    }
  }
}

// Reports the oldest open attempt, or releases it if there's no amount.
fn Lab.end(edit self, ann: TestClient, obtained: Int?) {
  at = @attempts.find_where(attempt => attempt.obtained is none) else return
  mg = obtained else {
    expect release_run(ann, @attempts.remove(at).reply).status() == 200
    return
  }

  is_possible = mg <= @attempts[at].scale
  expect report_run(ann, @attempts[at].reply, mg).status() == if is_possible { 200 } else { 400 }
  if is_possible { @attempts[at].obtained = mg }
}

const opening: List<Action> = [
  :deliver(:ore, 40),
  :deliver(:salt, 12),
  :deliver(:base, 20),
  :ration(:ore, 5),
  :ration(:salt, 3),
]

test "the server agrees with a plain model of the lab" (actions: Actions) with scenarios {
  set_time_limit(5m)
  with_server(() => {
    (lee, ann) = (leader(), chemist("ann"))
    enter_dye_route(lee)
    set_goal(lee, "dye", 30)

    var lab = Lab {}
    for action in opening + actions {
      match action {
        :deliver(stuff, mg) => lab.move(lee, stuff, mg)
        :take_out(stuff, mg) => lab.move(lee, stuff, -mg)
        :ration(stuff, tenths) => {
          set_share(lee, stuff.name, tenths * 10)
          lab.shares[stuff] = tenths
        }
        :begin(recipe, scale) => lab.begin(ann, recipe, scale)
        :take_first_job => lab.take_first_job(ann)
        :succeed(mg) => lab.end(ann, mg)
        :lose => lab.end(ann, 0)
        :give_up => lab.end(ann, none)
        :crash => {
          kill()
          start([])
        }
      }
    }

    for stuff in Stuff.all {
      expect holding(ann, stuff.name) == (lab.on_hand(stuff), lab.reserved(stuff))
      ledger = ann.get("/materials/{stuff.name}/ledger")
      changes =
        List.filled_by(ledger.int_at("items.size"), at => ledger.int_at("items.{at}.change_mg"))
      expect changes.sum() == lab.on_hand(stuff)
    }
  })
}
