// Runs random days in the lab on the server and on a plain model, which is written from the spec's
// words and calls none of the server's code.
import server/scenarios { Reply, TestClient, kill, start }
import ./board { Board, Job }
import ./scenes {
  add_stock, board_for, chemist, claim_run, correct_run, enter_steps, holding, leader,
  on_course_after, refusal, release_run, report_run, run_step, set_goal, set_margin, set_share,
  step_json, with_server,
}

// A step's inputs come before its product here, so no route is circular.
type Stuff = ore | salt | base | dye | acid | ink

type Amount = Int where 1 <= it <= 40
type Obtained = Int where 0 <= it <= 40
type Wanted = Int where 1 <= it <= 120
type Tenths = Int where 0 <= it <= 10
type Parts = Int where 0 <= it <= 3
type Percent = Int where 30 <= it <= 100
type Margin = Int where 0 <= it <= 100

// `parts` has a proportion for each material, and those that come before the product are its
// inputs.
data Sketch { parts: [Parts; 5], percent: Percent }

// A `u8` picks one of the lab's steps, or one of its open or reported attempts.
type Action =
  | deliver(Stuff, Amount)
  | take_out(Stuff, Amount)
  | ration(Stuff, Tenths)
  | want(Stuff, Wanted)
  | want_with_margin(Stuff, Wanted, Margin)
  | drop_goal(Stuff)
  | enter(Stuff, Sketch)
  | revise(u8, Percent)
  | remove(u8)
  | begin(u8, Amount)
  | take_first_job
  | succeed(u8, Amount)
  | lose(u8)
  | give_up(u8)
  | correct(u8, Obtained)
  | crash

type Actions = List<Action> where it.size <= 24

data Recipe { parts: Map<Stuff, Int>, percent: Int }

// How much of a material a run at this scale takes.
fn Recipe.takes(self, scale: Int, stuff: Stuff) -> Int {
  total = @parts.values().sum()
  (scale * (@parts.get(stuff) else 0) + total - 1) / total
}

data Attempt {
  makes: Stuff,
  recipe: Recipe,
  scale: Int,
  reply: Reply,
  obtained: Int? = none,
  percent_when_reported: Int = 0,
  weight: Int = 0,  // in ten-thousandths
  is_step_removed: Bool = false,
}

fn Attempt.is_success(self) -> Bool {
  @obtained is some(mg) and mg * 400 >= @scale * @percent_when_reported
}

// Nothing is totaled ahead. A released attempt is just forgotten.
data Lab {
  recipes: Map<Stuff, Recipe> = Map(),
  moves: List<(Stuff, Int)> = [],
  shares: Map<Stuff, Int> = Map(),
  attempts: List<Attempt> = [],
  goals: Map<Stuff, Int> = Map(),    // oldest first
  margins: Map<Stuff, Int> = Map(),  // in percent
}

fn taken_by(attempts: [Attempt], stuff: Stuff) -> Int {
  attempts.sum(attempt => attempt.recipe.takes(attempt.scale, stuff))
}

fn Lab.on_hand(self, stuff: Stuff) -> Int {
  moved = @moves.filter(move => move.0 == stuff).sum(move => move.1)
  made = @attempts.sum(attempt => if attempt.makes == stuff { attempt.obtained else 0 } else { 0 })
  moved + made - taken_by(@attempts.filter(attempt => attempt.obtained is not none), stuff)
}

fn Lab.reserved(self, stuff: Stuff) -> Int {
  taken_by(@attempts.filter(attempt => attempt.obtained is none), stuff)
}

fn Lab.free(self, stuff: Stuff) -> Int { @on_hand(stuff) - @reserved(stuff) }

fn Lab.attempts_at(self, makes: Stuff) -> List<Attempt> {
  @attempts.filter(attempt => attempt.makes == makes and not attempt.is_step_removed)
}

fn Lab.is_under_way(self, makes: Stuff) -> Bool {
  @attempts_at(makes).any(attempt => attempt.obtained is none)
}

fn Lab.has_succeeded(self, makes: Stuff) -> Bool {
  @attempts_at(makes).any(attempt => attempt.is_success())
}

// The share of an input that a step may have.
fn Lab.tenths_for(self, makes: Stuff, input: Stuff) -> Int {
  if @has_succeeded(makes) { 10 } else { @shares.get(input) else 10 }
}

fn Lab.is_over_share(self, makes: Stuff) -> Bool {
  Stuff.all.any(input => {
    drawn = taken_by(@attempts_at(makes), input)
    drawn * 10 > (drawn + @free(input)) * @tenths_for(makes, input)
  })
}

fn Lab.allows(self, makes: Stuff, scale: Int) -> Bool {
  recipe = @recipes[makes]
  recipe.parts.all((input, _) => {
    (needed, free) = (recipe.takes(scale, input), @free(input))
    earlier = taken_by(@attempts_at(makes), input)
    needed <= free and (earlier + needed) * 10 <= (earlier + free) * @tenths_for(makes, input)
  })
}

fn Lab.enter(edit self, lee: TestClient, makes: Stuff, sketch: Sketch) {
  inputs = Stuff.all.filter(stuff => Int(stuff) < Int(makes) and sketch.parts[Int(stuff)] > 0)
  if inputs.is_empty() { return }

  parts = Map.of(inputs, input => (input, Int(sketch.parts[Int(input)])))
  @send(lee, makes, Recipe { parts, percent: sketch.percent })
}

fn Lab.send(edit self, lee: TestClient, makes: Stuff, recipe: Recipe) {
  is_allowed = not @recipes.has(makes) or @recipes[makes].parts == recipe.parts
  step = step_json(makes.name, recipe.parts.map((input, n) => (input.name, n)), recipe.percent)
  expect enter_steps(lee, [step]).status() == if is_allowed { 201 } else { 409 }
  if is_allowed { @recipes[makes] = recipe }
}

fn Lab.remove(edit self, lee: TestClient, makes: Stuff) {
  is_allowed = not @is_under_way(makes)
  expect lee.delete("/steps/{makes.name}").status() == if is_allowed { 204 } else { 409 }
  if not is_allowed { return }

  _ = @recipes.swap_remove(makes)
  for edit attempt in @attempts {
    if attempt.makes == makes { attempt.is_step_removed = true }
  }
}

fn Lab.move(edit self, lee: TestClient, stuff: Stuff, mg: Int) {
  is_allowed = @free(stuff) + mg >= 0
  expect add_stock(lee, stuff.name, mg).status() == if is_allowed { 201 } else { 409 }
  if is_allowed { @moves.push((stuff, mg)) }
}

fn Lab.begin(edit self, ann: TestClient, makes: Stuff, scale: Int) {
  (is_allowed, reply) = (@allows(makes, scale), claim_run(ann, makes.name, scale))
  expect reply.status() == if is_allowed { 201 } else { 409 }
  if is_allowed {
    @attempts.push(Attempt { makes, recipe: @recipes[makes], scale, reply })
  }
}

fn Lab.take_first_job(edit self, ann: TestClient) {
  board = board_for(ann)
  job = board.jobs.first_where(job => job.claimable_mg > 0) else return
  @begin(ann, stuff_named(job.makes), job.claimable_mg)
}

// Reports an open attempt, or releases it if there's no amount.
fn Lab.end(edit self, ann: TestClient, pick: u8, obtained: Int?) {
  open = List.filled_by(@attempts.size, at => at).filter(at => @attempts[at].obtained is none)
  at = picked(open, pick) else return
  mg = obtained else {
    expect release_run(ann, @attempts.remove(at).reply).status() == 200
    return
  }

  is_possible = mg <= @attempts[at].scale
  expect report_run(ann, @attempts[at].reply, mg).status() == if is_possible { 200 } else { 400 }
  if not is_possible { return }

  Attempt { makes, scale, .. } = @attempts[at]
  @attempts[at].obtained = mg
  @attempts[at].percent_when_reported = @recipes[makes].percent
  reported = @attempts_at(makes).filter(attempt => attempt.obtained is not none)
  largest = reported.map(attempt => attempt.scale).max() else panic("this one is reported")
  @attempts[at].weight = scale * 10_000 / largest
}

fn Lab.correct(edit self, ann: TestClient, pick: u8, mg: Int) {
  ended = List.filled_by(@attempts.size, at => at).filter(at => @attempts[at].obtained is not none)
  at = picked(ended, pick) else return
  var corrected = copy self
  corrected.attempts[at].obtained = mg

  Attempt { makes, scale, reply, .. } = corrected.attempts[at]
  answer = correct_run(ann, reply, mg)
  if mg > scale {
    expect refusal(answer) == "400 over_scale"
  } else if corrected.free(makes) < 0 {
    expect refusal(answer) == "409 not_in_stock"
  } else if @has_succeeded(makes) and @is_under_way(makes) and corrected.is_over_share(makes) {
    expect refusal(answer) == "409 over_trial_share"
  } else {
    expect answer.status() == 200
    self = corrected
  }
}

fn picked<T: Copy>(items: [T], pick: u8) -> T? { items.get(Int(pick) % max(items.size, 1)) }

fn Lab.act(edit self, lee: TestClient, ann: TestClient, action: Action) {
  match action {
    :deliver(stuff, mg) => @move(lee, stuff, mg)
    :take_out(stuff, mg) => @move(lee, stuff, -mg)
    :ration(stuff, tenths) => {
      set_share(lee, stuff.name, tenths * 10)
      @shares[stuff] = tenths
    }
    :want(stuff, mg) => {
      set_goal(lee, stuff.name, mg)
      @goals[stuff] = mg
    }
    :want_with_margin(stuff, mg, percent) => {
      set_margin(lee, stuff.name, mg, percent)
      @goals[stuff] = mg
      @margins[stuff] = percent
    }
    :drop_goal(stuff) => {
      expect lee.delete("/goals/{stuff.name}").status() == if @goals.has(stuff) { 204 } else { 404 }
      @goals.retain((product, _) => product != stuff)
      _ = @margins.swap_remove(stuff)
    }
    :enter(makes, sketch) => @enter(lee, makes, sketch)
    :revise(pick, percent) => if picked(@recipes.keys(), pick) is some(makes) {
      @send(lee, makes, Recipe { ..@recipes[makes], percent })
    }
    :remove(pick) => if picked(@recipes.keys(), pick) is some(makes) { @remove(lee, makes) }
    :begin(pick, scale) => if picked(@recipes.keys(), pick) is some(makes) {
      @begin(ann, makes, scale)
    }
    :take_first_job => @take_first_job(ann)
    :succeed(pick, mg) => @end(ann, pick, mg)
    :lose(pick) => @end(ann, pick, 0)
    :give_up(pick) => @end(ann, pick, none)
    :correct(pick, mg) => @correct(ann, pick, mg)
    :crash => {
      kill()
      start([])
    }
  }
}

fn Lab.check_stock(self, ann: TestClient) {
  for stuff in Stuff.all {
    expect holding(ann, stuff.name) == (@on_hand(stuff), @reserved(stuff))
    ledger = ann.get("/materials/{stuff.name}/ledger")
    changes =
      List.filled_by(ledger.int_at("items.size"), at => ledger.int_at("items.{at}.change_mg"))
    expect changes.sum() == @on_hand(stuff)
  }
}

fn stuff_named(name: Str) -> Stuff { Stuff.from_name(name) else panic("no such material") }

// In hundredths of a percent.
fn Lab.estimate(self, makes: Stuff) -> Int {
  var results: List<(Int, Int)> = [(10_000, @recipes[makes].percent * 100)]
  for attempt in @attempts_at(makes) {
    if attempt.obtained is some(mg) { results.push((attempt.weight, mg * 10_000 / attempt.scale)) }
  }

  results.sum(((weight, yield)) => weight * yield).ceil_div(results.sum(((weight, _)) => weight))
}

fn Lab.gives(self, makes: Stuff, scale: Int) -> Int { scale * @estimate(makes) / 10_000 }

fn Lab.in_progress(self, stuff: Stuff) -> Int {
  open = @attempts_at(stuff).filter(attempt => attempt.obtained is none)
  open.sum(attempt => @gives(stuff, attempt.scale))
}

// Whether the step's share would stop it from starting, if this much of an input were free.
fn Lab.denies_trial(self, makes: Stuff, input: Stuff, free: Int) -> Bool {
  earlier = taken_by(@attempts_at(makes), input)
  @recipes[makes].parts.has(input)
    and not @is_under_way(makes)
    and (earlier + 1) * 10 > (earlier + free) * @tenths_for(makes, input)
}

fn Lab.is_held(self, makes: Stuff, stock: Map<Stuff, Int>) -> Bool {
  stock.any((input, mg) => @denies_trial(makes, input, mg))
}

// The stock once the open attempts, purchases and jobs have come in, before any job takes from it.
fn Lab.gathered(self, purchases: Map<Stuff, Int>, jobs: [(Stuff, Int)]) -> Map<Stuff, Int> {
  var stock = Map.of(Stuff.all, stuff => (stuff, @free(stuff) + @in_progress(stuff)))
  for stuff, mg in purchases { stock[stuff] += mg }
  for (makes, scale) in jobs { stock[makes] += @gives(makes, scale) }
  stock
}

// Finishes the open attempts, and then does each job whole and in order, all at the estimated
// yields. That has to reach these amounts. Returns the materials that were bought or made, and of
// which some is then left over.
fn Lab.carry_out(
  self,
  purchases: Map<Stuff, Int>,
  jobs: [(Stuff, Int)],
  amounts: Map<Stuff, Int>,
) -> List<Stuff> {
  for stuff, mg in purchases { expect mg > 0 and not @recipes.has(stuff) }

  var stock = @gathered(purchases, [])
  for (makes, scale) in jobs {
    for input, _ in @recipes[makes].parts {
      stock[input] -= @recipes[makes].takes(scale, input)
      expect stock[input] >= 0
    }

    expect @gives(makes, scale - 1) < @gives(makes, scale)
    stock[makes] += @gives(makes, scale)
  }

  for stuff, mg in stock { expect mg >= (amounts.get(stuff) else 0) }
  ordered = purchases.keys() + jobs.map(job => job.0)
  ordered.filter(stuff => stock[stuff] > (amounts.get(stuff) else 0))
}

// Whether one of these jobs would be denied its trial, if there were this much of an input and all
// of the others took theirs first.
fn Lab.strands_trial(self, jobs: [(Stuff, Int)], input: Stuff, mg: Int) -> Bool {
  jobs.any(((makes, _)) => {
    others = jobs.filter(job => job.0 != makes)
    @denies_trial(makes, input, mg - others.sum(job => @recipes[job.0].takes(job.1, input)))
  })
}

// Whether these amounts could be reached within the board's jobs, with nothing bought and no trial
// stranded. `planned` is all that the board gathers.
fn Lab.can_make(
  self,
  amounts: Map<Stuff, Int>,
  jobs: [(Stuff, Int)],
  planned: Map<Stuff, Int>,
) -> Bool {
  var needed = Map.of(Stuff.all, stuff => (stuff, amounts.get(stuff) else 0))
  var work = List<(Stuff, Int)>()
  for stuff in reverse Stuff.all {
    if work.any(job => @denies_trial(job.0, stuff, planned[stuff])) { return false }
    while @strands_trial(work, stuff, needed[stuff]) { needed[stuff] += 1 }

    missing = needed[stuff] - @free(stuff) - @in_progress(stuff)
    if missing <= 0 { continue }
    (_, on_board) = jobs.first_where(job => job.0 == stuff) else return false
    scale = (missing * 10_000).ceil_div(@estimate(stuff))
    if scale > on_board { return false }
    for input in Stuff.all { needed[input] += @recipes[stuff].takes(scale, input) }
    work.push((stuff, scale))
  }

  true
}

fn Lab.wanted(self, stuff: Stuff) -> Int { @goals.get(stuff) else 0 }

fn Lab.margin(self, stuff: Stuff) -> Int {
  (@wanted(stuff) * (@margins.get(stuff) else 0) + 99) / 100
}

fn Lab.taken_by_jobs(self, jobs: [(Stuff, Int)], stuff: Stuff) -> Int {
  jobs.sum(job => @recipes[job.0].takes(job.1, stuff))
}

// Each job's full scale is the least that gives the wanted amount, its margin, and what the later
// jobs take at theirs.
fn Lab.check_full_scales(self, jobs: [Job]) {
  full = jobs.map(job => (stuff_named(job.makes), Int(job.full_scale_mg)))
  for at, (makes, scale) in full {
    if jobs[at].status is :held {
      expect scale == jobs[at].least_scale_mg
      continue
    }

    needed = @wanted(makes) + @margin(makes) + @taken_by_jobs(full, makes)
    missing = needed - @free(makes) - @in_progress(makes)
    expect @gives(makes, scale - 1) < missing <= @gives(makes, scale)
  }
}

// What's spare of a material for the job at `turn`, with the jobs at these scales.
fn Lab.spare(self, board: Board, jobs: [(Stuff, Int)], turn: Int, stuff: Stuff) -> Int {
  stock = @gathered(Map(), jobs)[stuff]
  var spare = max(stock - @taken_by_jobs(jobs, stuff) - @wanted(stuff), 0)
  for at, (makes, _) in jobs {
    if at == turn or board.jobs[at].status is :held { continue }
    left = stock - @taken_by_jobs(jobs.filter(job => job.0 != makes), stuff)
    while spare > 0 and @denies_trial(makes, stuff, left - spare) { spare -= 1 }
  }

  spare
}

// Grows each job in its turn, and then buys what the grown jobs lack.
fn Lab.check_growth(self, board: Board, purchases: Map<Stuff, Int>) {
  var jobs = board.jobs.map(job => (stuff_named(job.makes), Int(job.least_scale_mg)))
  for turn, job in board.jobs {
    (makes, least) = jobs[turn]
    recipe = @recipes[makes]
    var lacks = Map<Text, Int>(), is_at_limit = job.scale_mg == job.full_scale_mg
    for input, _ in recipe.parts {
      if purchases.has(input) { continue }
      usable = recipe.takes(least, input) + @spare(board, jobs, turn, input)
      expect recipe.takes(job.scale_mg, input) <= usable
      if recipe.takes(job.scale_mg + 1, input) > usable { is_at_limit = true }
      lacking = recipe.takes(job.full_scale_mg, input) - usable
      if lacking > 0 { lacks[input.name] = lacking }
    }

    expect least <= job.scale_mg <= job.full_scale_mg and is_at_limit
    expect job.margin_lacks_mg == lacks
    jobs[turn] = (makes, job.scale_mg)
  }

  bought = Map.of(board.to_buy, purchase => (stuff_named(purchase.material), purchase.mg))
  for stuff, mg in @gathered(bought, jobs) {
    left = mg - @taken_by_jobs(jobs, stuff)
    expect left >= @wanted(stuff)
    if bought.has(stuff) {
      expect bought[stuff] >= purchases[stuff] and left == @wanted(stuff) + @margin(stuff)
    }

    if board.goals.first_where(goal => goal.product == stuff.name) is some(goal) {
      expect goal.planned_margin_mg == min(left - @wanted(stuff), @margin(stuff))
    }
  }
}

fn Lab.check_job(self, job: Job, planned: Map<Stuff, Int>) {
  makes = stuff_named(job.makes)
  recipe = @recipes[makes]
  expect job.estimated_yield_percent.units == @estimate(makes)
  expect job.shortfall_mg == @gives(makes, job.least_scale_mg)
  expect job.inputs_mg.size == recipe.parts.size
  for input, _ in recipe.parts {
    expect job.inputs_mg[input.name] == recipe.takes(job.scale_mg, input)
  }

  is_held = @is_held(makes, planned)
  expect (job.status is :ready) == (job.claimable_mg > 0) and (job.status is :held) == is_held
  expect job.covered_mg <= if is_held { 0 } else { job.least_scale_mg }
}

fn Lab.depends_on_purchase(self, board: Board, makes: Stuff) -> Bool {
  @recipes[makes].parts.any((input, _) => {
    board.to_buy.any(purchase => purchase.material == input.name)
      or (board.jobs.any(job => job.makes == input.name) and @depends_on_purchase(board, input))
  })
}

// Whether claiming this much leaves some goal with less on course than claiming the least would.
fn costs_a_goal(ann: TestClient, job: Job, scale: Int) -> Bool {
  if scale <= job.least_scale_mg { return false }
  at_least = on_course_after(ann, job.makes, job.least_scale_mg)
  at_scale = on_course_after(ann, job.makes, scale)
  any at, mg in at_least { at_scale[at] < mg }
}

// No offer costs a goal anything, and each is as much of its job as that and the rules allow.
fn Lab.check_offers(self, ann: TestClient, board: Board) {
  for job in board.jobs {
    (makes, offered) = (stuff_named(job.makes), job.claimable_mg)
    expect not costs_a_goal(ann, job, offered)

    limit = if @depends_on_purchase(board, makes) { job.least_scale_mg } else { job.scale_mg }
    expect offered <= limit and (offered == 0 or @allows(makes, offered))

    var most: Int = offered
    while most < limit and @allows(makes, most + 1) { most += 1 }
    expect offered == most or (offered == job.least_scale_mg and costs_a_goal(ann, job, most))
  }
}

fn Lab.check_board(self, board: Board) {
  expect Set.of(board.jobs.map(job => job.makes)).size == board.jobs.size
  purchases = Map.of(board.to_buy, purchase => (stuff_named(purchase.material), purchase.least_mg))
  expect purchases.size == board.to_buy.size
  jobs = board.jobs.map(job => (stuff_named(job.makes), Int(job.least_scale_mg)))
  expect @carry_out(purchases, jobs, @goals).is_empty()

  planned = @gathered(purchases, jobs)
  for job in board.jobs { @check_job(job, planned) }
  @check_full_scales(board.jobs)
  @check_growth(board, purchases)

  // Each goal in its turn gets all that the older ones leave, and not a milligram more.
  expect board.goals.map(goal => stuff_named(goal.product)) == @goals.keys()
  var on_course = Map<Stuff, Int>()
  for goal in board.goals {
    product = stuff_named(goal.product)
    expect (Int(goal.wanted_mg), Int(goal.in_stock_mg), goal.in_progress_mg)
      == (@goals[product], @free(product), @in_progress(product))
    expect goal.margin_percent.units == (@margins.get(product) else 0) * 100
    expect 0 <= goal.on_course_mg <= goal.wanted_mg
    on_course[product] = goal.on_course_mg + 1
    expect goal.on_course_mg == goal.wanted_mg or not @can_make(on_course, jobs, planned)
    on_course[product] = goal.on_course_mg
  }

  // The covered work allows each of its steps a trial, whichever job goes first, and makes
  // something extra only for that.
  covered = board.jobs
    .filter(job => job.covered_mg > 0)
    .map(job => (stuff_named(job.makes), Int(job.covered_mg)))
  stock = @gathered(Map(), covered)
  for stuff, mg in stock { expect not @strands_trial(covered, stuff, mg) }
  for extra in @carry_out(Map(), covered, on_course) {
    expect @strands_trial(covered, extra, stock[extra] - 1)
  }
}

fn run_day(route: [(Stuff, Sketch)], actions: [Action]) {
  with_server(() => {
    (lee, ann) = (leader(), chemist("ann"))
    for stuff in Stuff.all { _ = lee.post("/materials", "\{\"name\":\"{stuff.name}\"}") }

    var lab = Lab {}
    for (makes, sketch) in route { lab.enter(lee, makes, sketch) }
    for action in actions {
      lab.act(lee, ann, action)
      board = board_for(ann)
      lab.check_board(board)
      lab.check_offers(ann, board)
    }

    lab.check_stock(ann)
  })
}

const dye_route: List<(Stuff, Sketch)> = [
  (:base, Sketch { parts: [1, 0, 0, 0, 0], percent: 50 }),
  (:dye, Sketch { parts: [0, 1, 3, 0, 0], percent: 80 }),
]

const opening: List<Action> = [
  :want(:dye, 30),
  :deliver(:ore, 40),
  :deliver(:salt, 12),
  :deliver(:base, 20),
  :ration(:ore, 5),
  :ration(:salt, 3),
]

test "the server agrees with a plain model of the lab" (actions: Actions) with scenarios {
  set_time_limit(5m)
  run_day(dye_route, opening + actions)
}

// A day's first actions, which are drawn apart so that few days are idle.
data Morning { stock: [Amount; 6], share: (Stuff, Tenths), goals: [(Stuff, Wanted); 3] }

test "the server agrees with the model on any route" (
  sketches: [Sketch; 6],
  morning: Morning,
  actions: Actions,
) with scenarios {
  set_time_limit(5m)
  route = Stuff.all.map(stuff => (stuff, sketches[Int(stuff)]))
  var first = Stuff.all.map(stuff => Action.deliver(stuff, morning.stock[Int(stuff)]))
  first.push(:ration(morning.share.0, morning.share.1))
  for (product, mg) in morning.goals { first.push(:want(product, mg)) }
  run_day(route, first + actions)
}

// Steps compete for scarce inputs only now and then above, so here every material is scarce.
test "the server agrees with the model when everything is rationed" (
  sketches: [Sketch; 6],
  morning: Morning,
  shares: [Tenths; 6],
) with scenarios {
  set_time_limit(5m)
  var day = Stuff.all.map(stuff => Action.deliver(stuff, morning.stock[Int(stuff)]))
  for stuff in Stuff.all { day.push(:ration(stuff, shares[Int(stuff)])) }
  for (product, mg) in morning.goals { day.push(:want(product, mg)) }
  run_day(Stuff.all.map(stuff => (stuff, sketches[Int(stuff)])), day)
}

test "the server agrees with the model when goals have margins" (
  sketches: [Sketch; 6],
  morning: Morning,
  margins: [Margin; 3],
  actions: Actions,
) with scenarios {
  set_time_limit(5m)
  var first = Stuff.all.map(stuff => Action.deliver(stuff, morning.stock[Int(stuff)]))
  for at, (product, mg) in morning.goals { first.push(:want_with_margin(product, mg, margins[at])) }
  first.push(:ration(morning.share.0, morning.share.1))
  run_day(Stuff.all.map(stuff => (stuff, sketches[Int(stuff)])), first + actions)
}

// Few of those days report a run and then correct it, so these start with some to correct. Dye has
// used most of the base.
test "the server agrees with the model when reports are corrected" (
  rounds: [(Action, u8, Obtained); 8],
) with scenarios {
  set_time_limit(5m)
  var day = copy opening
  for (step, scale, mg) in [(u8(0), 8, 4), (u8(0), 20, 2), (u8(1), 12, 9), (u8(1), 20, 1)] {
    day.push(:begin(step, scale))
    day.push(:succeed(0, mg))
  }

  for (action, pick, mg) in rounds {
    day.push(action)
    day.push(:correct(pick, mg / 3))
  }

  run_day(dye_route, day)
}

// Here dye has just one success, which lets it claim more than its share.
test "the server agrees with the model when a success is corrected away" (
  scale: Amount,
  rounds: [(Action, Obtained); 3],
) with scenarios {
  set_time_limit(5m)
  var day = opening + [:begin(1, 4), :succeed(0, 3), :begin(1, scale / 2 + 1)]
  for (action, mg) in rounds {
    day.push(action)
    day.push(:correct(0, mg % 3))
  }

  run_day(dye_route, day)
}

// The leader's figure is revised to `percent` before the run. What it really gives is kept low, so
// that it's often near the line for a success.
data Slip { percent: Percent, scale: Amount, typed: Tenths, retyped: Tenths, actual: Tenths }

// This doesn't use the model. Two steps get the same runs, and only base's are mistyped.
test "a step whose runs were corrected is just like one whose runs were reported right" (
  slips: [Slip; 4],
  last_percent: Percent,
) with scenarios {
  set_time_limit(5m)
  with_server(() => {
    lee = leader()
    enter_twins(lee, 50)
    _ = add_stock(lee, "ore", 100_000)
    var runs = List<Reply>()
    for slip in slips {
      enter_twins(lee, slip.percent)
      run_step(lee, "twin", slip.scale * 100, slip.scale * slip.actual * 3)
      runs.push(
        report_run(lee, claim_run(lee, "base", slip.scale * 100), slip.scale * slip.typed * 10)
      )
      expect correct_run(lee, runs[runs.size - 1], slip.scale * slip.retyped * 10).status() == 200
    }

    enter_twins(lee, last_percent)
    for at, slip in slips {
      expect correct_run(lee, runs[at], slip.scale * slip.actual * 3).status() == 200
    }

    expect lee.get("/routes/base").body == lee.get("/routes/twin").body.replace("twin", "base")
    expect holding(lee, "base") == holding(lee, "twin")
  })
}

fn enter_twins(lee: TestClient, percent: Int) {
  twins = ["base", "twin"].map(makes => step_json(makes, [("ore", 1)], percent))
  expect enter_steps(lee, twins).status() == 201
}

// The rest tests what a margin must never do, without the rules for how jobs grow.

// All that the board says is needed.
fn needs_of(board: Board) -> List<Text> {
  goals = board.goals.map(goal => "{goal.product} {goal.on_course_mg}")
  jobs = board.jobs.map(job => {
    "{job.makes} {job.status.name} {job.shortfall_mg} {job.covered_mg} {job.least_scale_mg}"
  })

  goals + jobs + board.to_buy.map(purchase => "{purchase.material} {purchase.least_mg}")
}

fn is_all_on_course(board: Board) -> Bool {
  board.goals.all(goal => goal.on_course_mg == goal.wanted_mg)
}

// Tries each job that can be claimed whole, and then runs one of them at its estimate. Returns
// false once there's none, or a goal is off course.
fn follow_board(ann: TestClient, pick: u8) -> Bool {
  board = board_for(ann)
  if not is_all_on_course(board) { return false }

  offered = board.jobs.filter(job => job.claimable_mg == job.scale_mg)
  for job in offered {
    run = claim_run(ann, job.makes, job.scale_mg)
    expect run.status() == 201 and is_all_on_course(board_for(ann))
    expect release_run(ann, run).status() == 200
  }

  job = picked(offered, pick) else return false
  run_step(ann, job.makes, job.scale_mg, job.scale_mg * job.estimated_yield_percent.units / 10_000)
  true
}

// A step that has succeeded can take all of a scarce input, and one that has failed needs a large
// stock of it for its next trial.
type Past = untried | failed | succeeded

// `extra` is delivered on top of each purchase, so that little is spare.
data Campaign {
  sketches: [Sketch; 6],
  morning: Morning,
  margins: [Margin; 3],
  extra: [Amount; 6],
  pasts: [Past; 6],
  shares: [Tenths; 2],  // of ore and salt
  picks: [u8; 5],
}

test "a margin changes nothing that's needed, and a whole job takes no goal off course" (
  campaign: Campaign,
) with scenarios {
  set_time_limit(5m)
  Campaign { sketches, morning, margins, extra, pasts, shares, picks } = campaign
  with_server(() => {
    (lee, ann) = (leader(), chemist("ann"))
    var lab = Lab {}
    for stuff in Stuff.all {
      _ = lee.post("/materials", "\{\"name\":\"{stuff.name}\"}")
      lab.enter(lee, stuff, sketches[Int(stuff)])
      lab.move(lee, stuff, morning.stock[Int(stuff)])
      if pasts[Int(stuff)] is not :untried and lab.recipes.has(stuff) {
        lab.begin(ann, stuff, 4)
        lab.end(ann, 0, if pasts[Int(stuff)] is :succeeded { 3 } else { 0 })
      }
    }

    for at, tenths in shares { set_share(lee, Stuff.all[at].name, tenths * 3 + 2) }
    for (product, mg) in morning.goals { set_goal(lee, product.name, mg) }
    for purchase in board_for(ann).to_buy {
      _ = add_stock(
        lee,
        purchase.material,
        purchase.mg + extra[Int(stuff_named(purchase.material))],
      )
    }

    plain = board_for(ann)
    expect plain.jobs.all(job => job.least_scale_mg == job.scale_mg == job.full_scale_mg)
    for at, goal in plain.goals { set_margin(lee, goal.product, goal.wanted_mg, margins[at]) }
    expect needs_of(board_for(ann)) == needs_of(plain)

    for pick in picks {
      if not follow_board(ann, pick) { break }
    }
  })
}

// Few of those campaigns put a trial at risk. Here base always competes with dye's next trial, and
// gold is delivered only until the goal is on course.
test "a whole job leaves a later step its trial" (
  lost: Amount,
  tenths: Tenths,
  wanted: Wanted,
  margin: Margin,
  delivery: Amount,
) with scenarios {
  set_time_limit(5m)
  with_server(() => {
    lee = leader()
    _ = enter_steps(lee, [
      step_json("base", [("gold", 1)], 50),
      step_json("dye", [("base", 1), ("gold", 1)], 80),
    ])

    _ = add_stock(lee, "gold", 100)
    run_step(lee, "base", 40, 20)
    run_step(lee, "dye", lost, 0)
    set_share(lee, "gold", 5 + tenths)
    set_margin(lee, "dye", wanted, margin)
    while not is_all_on_course(board_for(lee)) { _ = add_stock(lee, "gold", 20 + delivery) }
    _ = follow_board(lee, 0)
  })
}
