// A plain model of the lab, which is written from the spec's words and calls none of the server's
// code. It takes each action along with the server, and expects the same answer.
import server/scenarios { Reply, TestClient, kill, start }
import /src/scenes {
  add_material, add_stock, board_for, claim_run, correct_run, enter_steps, holding, refusal,
  release_run, report_run, set_goal, set_margin, set_share, step_json,
}

// A step's inputs come before its product here, so no route is circular.
pub type Stuff = ore | salt | base | dye | acid | ink

pub fn stuff_named(name: Str) -> Stuff { Stuff.from_name(name) else panic("no such material") }

pub type Amount = Int where 1 <= it <= 40
pub type Obtained = Int where 0 <= it <= 40
pub type Wanted = Int where 1 <= it <= 120
pub type Tenths = Int where 0 <= it <= 10
pub type Parts = Int where 0 <= it <= 3
pub type Percent = Int where 30 <= it <= 100
pub type Margin = Int where 0 <= it <= 100

// `parts` has a proportion for each material, and those that come before the product are its
// inputs.
pub data Sketch { parts: [Parts; 5], percent: Percent }

// A `u8` picks one of the lab's steps, or one of its open or reported attempts.
pub type Action =
  | deliver(Stuff, Amount)
  | take_out(Stuff, Amount)
  | ration(Stuff, Tenths)
  | want(Stuff, Wanted)
  | want_with_margin(Stuff, Wanted, Margin)
  | drop_goal(Stuff)
  | enter(Stuff, Sketch)
  | revise(u8, Percent)
  | remove(u8)
  | begin(u8, Amount)
  | take_first_job
  | succeed(u8, Amount)
  | lose(u8)
  | give_up(u8)
  | correct(u8, Obtained)
  | crash

pub data Recipe { parts: Map<Stuff, Int>, percent: Int }

// How much of a material a run at this scale takes.
pub fn Recipe.takes(self, scale: Int, stuff: Stuff) -> Int {
  total = @parts.values().sum()
  (scale * (@parts.get(stuff) else 0) + total - 1) / total
}

pub data Attempt {
  makes: Stuff,
  recipe: Recipe,
  scale: Int,
  reply: Reply,
  obtained: Int? = none,
  percent_when_reported: Int = 0,
  weight: Int = 0,  // in ten-thousandths
  is_step_removed: Bool = false,
}

fn Attempt.is_success(self) -> Bool {
  @obtained is some(mg) and mg * 400 >= @scale * @percent_when_reported
}

// Nothing is totaled ahead. A released attempt is just forgotten.
pub data Lab {
  recipes: Map<Stuff, Recipe> = Map(),
  moves: List<(Stuff, Int)> = [],
  shares: Map<Stuff, Int> = Map(),
  attempts: List<Attempt> = [],
  goals: Map<Stuff, Int> = Map(),    // oldest first
  margins: Map<Stuff, Int> = Map(),  // in percent
}

// Adds every material on the server, with no stock.
pub fn new_lab(lee: TestClient) -> Lab {
  for stuff in Stuff.all { _ = add_material(lee, stuff.name) }
  Lab {}
}

pub fn taken_by(attempts: [Attempt], stuff: Stuff) -> Int {
  attempts.sum(attempt => attempt.recipe.takes(attempt.scale, stuff))
}

fn Lab.on_hand(self, stuff: Stuff) -> Int {
  moved = @moves.filter(move => move.0 == stuff).sum(move => move.1)
  made = @attempts.sum(attempt => if attempt.makes == stuff { attempt.obtained else 0 } else { 0 })
  moved + made - taken_by(@attempts.filter(attempt => attempt.obtained is not none), stuff)
}

fn Lab.reserved(self, stuff: Stuff) -> Int {
  taken_by(@attempts.filter(attempt => attempt.obtained is none), stuff)
}

pub fn Lab.free(self, stuff: Stuff) -> Int { @on_hand(stuff) - @reserved(stuff) }

pub fn Lab.attempts_at(self, makes: Stuff) -> List<Attempt> {
  @attempts.filter(attempt => attempt.makes == makes and not attempt.is_step_removed)
}

pub fn Lab.is_under_way(self, makes: Stuff) -> Bool {
  @attempts_at(makes).any(attempt => attempt.obtained is none)
}

fn Lab.has_succeeded(self, makes: Stuff) -> Bool {
  @attempts_at(makes).any(attempt => attempt.is_success())
}

// The share of an input that a step may have.
pub fn Lab.tenths_for(self, makes: Stuff, input: Stuff) -> Int {
  if @has_succeeded(makes) { 10 } else { @shares.get(input) else 10 }
}

fn Lab.is_over_share(self, makes: Stuff) -> Bool {
  Stuff.all.any(input => {
    drawn = taken_by(@attempts_at(makes), input)
    drawn * 10 > (drawn + @free(input)) * @tenths_for(makes, input)
  })
}

pub fn Lab.allows(self, makes: Stuff, scale: Int) -> Bool {
  recipe = @recipes[makes]
  recipe.parts.all((input, _) => {
    (needed, free) = (recipe.takes(scale, input), @free(input))
    earlier = taken_by(@attempts_at(makes), input)
    needed <= free and (earlier + needed) * 10 <= (earlier + free) * @tenths_for(makes, input)
  })
}

pub fn Lab.enter(edit self, lee: TestClient, makes: Stuff, sketch: Sketch) {
  inputs = Stuff.all.filter(stuff => Int(stuff) < Int(makes) and sketch.parts[Int(stuff)] > 0)
  if inputs.is_empty() { return }

  parts = Map.of(inputs, input => (input, Int(sketch.parts[Int(input)])))
  @send(lee, makes, Recipe { parts, percent: sketch.percent })
}

fn Lab.send(edit self, lee: TestClient, makes: Stuff, recipe: Recipe) {
  is_allowed = not @recipes.has(makes) or @recipes[makes].parts == recipe.parts
  step = step_json(makes.name, recipe.parts.map((input, n) => (input.name, n)), recipe.percent)
  expect enter_steps(lee, [step]).status() == if is_allowed { 201 } else { 409 }
  if is_allowed { @recipes[makes] = recipe }
}

fn Lab.remove(edit self, lee: TestClient, makes: Stuff) {
  is_allowed = not @is_under_way(makes)
  expect lee.delete("/steps/{makes.name}").status() == if is_allowed { 204 } else { 409 }
  if not is_allowed { return }

  _ = @recipes.swap_remove(makes)
  for edit attempt in @attempts {
    if attempt.makes == makes { attempt.is_step_removed = true }
  }
}

pub fn Lab.move(edit self, lee: TestClient, stuff: Stuff, mg: Int) {
  is_allowed = @free(stuff) + mg >= 0
  expect add_stock(lee, stuff.name, mg).status() == if is_allowed { 201 } else { 409 }
  if is_allowed { @moves.push((stuff, mg)) }
}

pub fn Lab.begin(edit self, ann: TestClient, makes: Stuff, scale: Int) {
  (is_allowed, reply) = (@allows(makes, scale), claim_run(ann, makes.name, scale))
  expect reply.status() == if is_allowed { 201 } else { 409 }
  if is_allowed {
    @attempts.push(Attempt { makes, recipe: @recipes[makes], scale, reply })
  }
}

fn Lab.take_first_job(edit self, ann: TestClient) {
  board = board_for(ann)
  job = board.jobs.first_where(job => job.claimable_mg > 0) else return
  @begin(ann, stuff_named(job.makes), job.claimable_mg)
}

// Reports an open attempt, or releases it if there's no amount.
pub fn Lab.end(edit self, ann: TestClient, pick: u8, obtained: Int?) {
  open = List.filled_by(@attempts.size, at => at).filter(at => @attempts[at].obtained is none)
  at = picked(open, pick) else return
  mg = obtained else {
    expect release_run(ann, @attempts.remove(at).reply).status() == 200
    return
  }

  is_possible = mg <= @attempts[at].scale
  expect report_run(ann, @attempts[at].reply, mg).status() == if is_possible { 200 } else { 400 }
  if not is_possible { return }

  Attempt { makes, scale, .. } = @attempts[at]
  @attempts[at].obtained = mg
  @attempts[at].percent_when_reported = @recipes[makes].percent
  reported = @attempts_at(makes).filter(attempt => attempt.obtained is not none)
  largest = reported.map(attempt => attempt.scale).max() else panic("this one is reported")
  @attempts[at].weight = scale * 10_000 / largest
}

fn Lab.correct(edit self, ann: TestClient, pick: u8, mg: Int) {
  ended = List.filled_by(@attempts.size, at => at).filter(at => @attempts[at].obtained is not none)
  at = picked(ended, pick) else return
  var corrected = copy self
  corrected.attempts[at].obtained = mg

  Attempt { makes, scale, reply, .. } = corrected.attempts[at]
  answer = correct_run(ann, reply, mg)
  if mg > scale {
    expect refusal(answer) == "400 over_scale"
  } else if corrected.free(makes) < 0 {
    expect refusal(answer) == "409 not_in_stock"
  } else if @has_succeeded(makes) and @is_under_way(makes) and corrected.is_over_share(makes) {
    expect refusal(answer) == "409 over_trial_share"
  } else {
    expect answer.status() == 200
    self = corrected
  }
}

pub fn picked<T: Copy>(items: [T], pick: u8) -> T? { items.get(Int(pick) % max(items.size, 1)) }

pub fn Lab.act(edit self, lee: TestClient, ann: TestClient, action: Action) {
  match action {
    :deliver(stuff, mg) => @move(lee, stuff, mg)
    :take_out(stuff, mg) => @move(lee, stuff, -mg)
    :ration(stuff, tenths) => {
      set_share(lee, stuff.name, tenths * 10)
      @shares[stuff] = tenths
    }
    :want(stuff, mg) => {
      set_goal(lee, stuff.name, mg)
      @goals[stuff] = mg
    }
    :want_with_margin(stuff, mg, percent) => {
      set_margin(lee, stuff.name, mg, percent)
      @goals[stuff] = mg
      @margins[stuff] = percent
    }
    :drop_goal(stuff) => {
      expect lee.delete("/goals/{stuff.name}").status() == if @goals.has(stuff) { 204 } else { 404 }
      @goals.retain((product, _) => product != stuff)
      _ = @margins.swap_remove(stuff)
    }
    :enter(makes, sketch) => @enter(lee, makes, sketch)
    :revise(pick, percent) => if picked(@recipes.keys(), pick) is some(makes) {
      @send(lee, makes, Recipe { ..@recipes[makes], percent })
    }
    :remove(pick) => if picked(@recipes.keys(), pick) is some(makes) { @remove(lee, makes) }
    :begin(pick, scale) => if picked(@recipes.keys(), pick) is some(makes) {
      @begin(ann, makes, scale)
    }
    :take_first_job => @take_first_job(ann)
    :succeed(pick, mg) => @end(ann, pick, mg)
    :lose(pick) => @end(ann, pick, 0)
    :give_up(pick) => @end(ann, pick, none)
    :correct(pick, mg) => @correct(ann, pick, mg)
    :crash => {
      kill()
      start([])
    }
  }
}

pub fn Lab.check_stock(self, ann: TestClient) {
  for stuff in Stuff.all {
    expect holding(ann, stuff.name) == (@on_hand(stuff), @reserved(stuff))
    ledger = ann.get("/materials/{stuff.name}/ledger")
    changes =
      List.filled_by(ledger.int_at("items.size"), at => ledger.int_at("items.{at}.change_mg"))
    expect changes.sum() == @on_hand(stuff)
  }
}
