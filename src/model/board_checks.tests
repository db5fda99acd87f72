// Checks every figure of the board against the model, with none of the server's arithmetic.
import server/scenarios { TestClient }
import /src/board { Board, Job }
import /src/scenes { board_for, on_course_after }
import ./lab { Lab, Stuff, stuff_named, taken_by }

pub fn check_against(model: Lab, ann: TestClient) {
  board = board_for(ann)
  model.check_board(board)
  model.check_offers(ann, board)
}

// In hundredths of a percent.
fn Lab.estimate(self, makes: Stuff) -> Int {
  var results: List<(Int, Int)> = [(10_000, @recipes[makes].percent * 100)]
  for attempt in @attempts_at(makes) {
    if attempt.obtained is some(mg) { results.push((attempt.weight, mg * 10_000 / attempt.scale)) }
  }

  results.sum(((weight, yield)) => weight * yield).ceil_div(results.sum(((weight, _)) => weight))
}

fn Lab.gives(self, makes: Stuff, scale: Int) -> Int { scale * @estimate(makes) / 10_000 }

fn Lab.in_progress(self, stuff: Stuff) -> Int {
  open = @attempts_at(stuff).filter(attempt => attempt.obtained is none)
  open.sum(attempt => @gives(stuff, attempt.scale))
}

// Whether the step's share would stop it from starting, if this much of an input were free.
fn Lab.denies_trial(self, makes: Stuff, input: Stuff, free: Int) -> Bool {
  earlier = taken_by(@attempts_at(makes), input)
  @recipes[makes].parts.has(input)
    and not @is_under_way(makes)
    and (earlier + 1) * 10 > (earlier + free) * @tenths_for(makes, input)
}

fn Lab.is_held(self, makes: Stuff, stock: Map<Stuff, Int>) -> Bool {
  stock.any((input, mg) => @denies_trial(makes, input, mg))
}

// The stock once the open attempts, purchases and jobs have come in, before any job takes from it.
fn Lab.gathered(self, purchases: Map<Stuff, Int>, jobs: [(Stuff, Int)]) -> Map<Stuff, Int> {
  var stock = Map.of(Stuff.all, stuff => (stuff, @free(stuff) + @in_progress(stuff)))
  for stuff, mg in purchases { stock[stuff] += mg }
  for (makes, scale) in jobs { stock[makes] += @gives(makes, scale) }
  stock
}

// Finishes the open attempts, and then does each job whole and in order, all at the estimated
// yields. That has to reach these amounts. Returns the materials that were bought or made, and of
// which some is then left over.
fn Lab.carry_out(
  self,
  purchases: Map<Stuff, Int>,
  jobs: [(Stuff, Int)],
  amounts: Map<Stuff, Int>,
) -> List<Stuff> {
  for stuff, mg in purchases { expect mg > 0 and not @recipes.has(stuff) }

  var stock = @gathered(purchases, [])
  for (makes, scale) in jobs {
    for input, _ in @recipes[makes].parts {
      stock[input] -= @recipes[makes].takes(scale, input)
      expect stock[input] >= 0
    }

    expect @gives(makes, scale - 1) < @gives(makes, scale)
    stock[makes] += @gives(makes, scale)
  }

  for stuff, mg in stock { expect mg >= (amounts.get(stuff) else 0) }
  ordered = purchases.keys() + jobs.map(job => job.0)
  ordered.filter(stuff => stock[stuff] > (amounts.get(stuff) else 0))
}

// Whether one of these jobs would be denied its trial, if there were this much of an input and all
// of the others took theirs first.
fn Lab.strands_trial(self, jobs: [(Stuff, Int)], input: Stuff, mg: Int) -> Bool {
  jobs.any(((makes, _)) => {
    others = jobs.filter(job => job.0 != makes)
    @denies_trial(makes, input, mg - others.sum(job => @recipes[job.0].takes(job.1, input)))
  })
}

// Whether these amounts could be reached within the board's jobs, with nothing bought and no trial
// stranded. `planned` is all that the board gathers.
fn Lab.can_make(
  self,
  amounts: Map<Stuff, Int>,
  jobs: [(Stuff, Int)],
  planned: Map<Stuff, Int>,
) -> Bool {
  var needed = Map.of(Stuff.all, stuff => (stuff, amounts.get(stuff) else 0))
  var work = List<(Stuff, Int)>()
  for stuff in reverse Stuff.all {
    if work.any(job => @denies_trial(job.0, stuff, planned[stuff])) { return false }
    while @strands_trial(work, stuff, needed[stuff]) { needed[stuff] += 1 }

    missing = needed[stuff] - @free(stuff) - @in_progress(stuff)
    if missing <= 0 { continue }
    (_, on_board) = jobs.first_where(job => job.0 == stuff) else return false
    scale = (missing * 10_000).ceil_div(@estimate(stuff))
    if scale > on_board { return false }
    for input in Stuff.all { needed[input] += @recipes[stuff].takes(scale, input) }
    work.push((stuff, scale))
  }

  true
}

fn Lab.wanted(self, stuff: Stuff) -> Int { @goals.get(stuff) else 0 }

fn Lab.margin(self, stuff: Stuff) -> Int {
  (@wanted(stuff) * (@margins.get(stuff) else 0) + 99) / 100
}

fn Lab.taken_by_jobs(self, jobs: [(Stuff, Int)], stuff: Stuff) -> Int {
  jobs.sum(job => @recipes[job.0].takes(job.1, stuff))
}

// Each job's full scale is the least that gives the wanted amount, its margin, and what the later
// jobs take at theirs.
fn Lab.check_full_scales(self, jobs: [Job]) {
  full = jobs.map(job => (stuff_named(job.makes), Int(job.full_scale_mg)))
  for at, (makes, scale) in full {
    if jobs[at].status is :held {
      expect scale == jobs[at].least_scale_mg
      continue
    }

    needed = @wanted(makes) + @margin(makes) + @taken_by_jobs(full, makes)
    missing = needed - @free(makes) - @in_progress(makes)
    expect @gives(makes, scale - 1) < missing <= @gives(makes, scale)
  }
}

// What's spare of a material for the job at `turn`, with the jobs at these scales.
fn Lab.spare(self, board: Board, jobs: [(Stuff, Int)], turn: Int, stuff: Stuff) -> Int {
  stock = @gathered(Map(), jobs)[stuff]
  var spare = max(stock - @taken_by_jobs(jobs, stuff) - @wanted(stuff), 0)
  for at, (makes, _) in jobs {
    if at == turn or board.jobs[at].status is :held { continue }
    left = stock - @taken_by_jobs(jobs.filter(job => job.0 != makes), stuff)
    while spare > 0 and @denies_trial(makes, stuff, left - spare) { spare -= 1 }
  }

  spare
}

// Grows each job in its turn, and then buys what the grown jobs lack.
fn Lab.check_growth(self, board: Board, purchases: Map<Stuff, Int>) {
  var jobs = board.jobs.map(job => (stuff_named(job.makes), Int(job.least_scale_mg)))
  for turn, job in board.jobs {
    (makes, least) = jobs[turn]
    recipe = @recipes[makes]
    var lacks = Map<Text, Int>(), is_at_limit = job.scale_mg == job.full_scale_mg
    for input, _ in recipe.parts {
      if purchases.has(input) { continue }
      usable = recipe.takes(least, input) + @spare(board, jobs, turn, input)
      expect recipe.takes(job.scale_mg, input) <= usable
      if recipe.takes(job.scale_mg + 1, input) > usable { is_at_limit = true }
      lacking = recipe.takes(job.full_scale_mg, input) - usable
      if lacking > 0 { lacks[input.name] = lacking }
    }

    expect least <= job.scale_mg <= job.full_scale_mg and is_at_limit
    expect job.margin_lacks_mg == lacks
    jobs[turn] = (makes, job.scale_mg)
  }

  bought = Map.of(board.to_buy, purchase => (stuff_named(purchase.material), purchase.mg))
  for stuff, mg in @gathered(bought, jobs) {
    left = mg - @taken_by_jobs(jobs, stuff)
    expect left >= @wanted(stuff)
    if bought.has(stuff) {
      expect bought[stuff] >= purchases[stuff] and left == @wanted(stuff) + @margin(stuff)
    }

    if board.goals.first_where(goal => goal.product == stuff.name) is some(goal) {
      expect goal.planned_margin_mg == min(left - @wanted(stuff), @margin(stuff))
    }
  }
}

fn Lab.check_job(self, job: Job, planned: Map<Stuff, Int>) {
  makes = stuff_named(job.makes)
  recipe = @recipes[makes]
  expect job.estimated_yield_percent.units == @estimate(makes)
  expect job.shortfall_mg == @gives(makes, job.least_scale_mg)
  expect job.inputs_mg.size == recipe.parts.size
  for input, _ in recipe.parts {
    expect job.inputs_mg[input.name] == recipe.takes(job.scale_mg, input)
  }

  is_held = @is_held(makes, planned)
  expect (job.status is :ready) == (job.claimable_mg > 0) and (job.status is :held) == is_held
  expect job.covered_mg <= if is_held { 0 } else { job.least_scale_mg }
}

fn Lab.depends_on_purchase(self, board: Board, makes: Stuff) -> Bool {
  @recipes[makes].parts.any((input, _) => {
    board.to_buy.any(purchase => purchase.material == input.name)
      or (board.jobs.any(job => job.makes == input.name) and @depends_on_purchase(board, input))
  })
}

// Whether claiming this much leaves some goal with less on course than claiming the least would.
fn costs_a_goal(ann: TestClient, job: Job, scale: Int) -> Bool {
  if scale <= job.least_scale_mg { return false }
  at_least = on_course_after(ann, job.makes, job.least_scale_mg)
  at_scale = on_course_after(ann, job.makes, scale)
  any at, mg in at_least { at_scale[at] < mg }
}

// No offer costs a goal anything, and each is as much of its job as that and the rules allow.
fn Lab.check_offers(self, ann: TestClient, board: Board) {
  for job in board.jobs {
    (makes, offered) = (stuff_named(job.makes), job.claimable_mg)
    expect not costs_a_goal(ann, job, offered)

    limit = if @depends_on_purchase(board, makes) { job.least_scale_mg } else { job.scale_mg }
    expect offered <= limit and (offered == 0 or @allows(makes, offered))

    var most: Int = offered
    while most < limit and @allows(makes, most + 1) { most += 1 }
    expect offered == most or (offered == job.least_scale_mg and costs_a_goal(ann, job, most))
  }
}

fn Lab.check_board(self, board: Board) {
  expect Set.of(board.jobs.map(job => job.makes)).size == board.jobs.size
  purchases = Map.of(board.to_buy, purchase => (stuff_named(purchase.material), purchase.least_mg))
  expect purchases.size == board.to_buy.size
  jobs = board.jobs.map(job => (stuff_named(job.makes), Int(job.least_scale_mg)))
  expect @carry_out(purchases, jobs, @goals).is_empty()

  planned = @gathered(purchases, jobs)
  for job in board.jobs { @check_job(job, planned) }
  @check_full_scales(board.jobs)
  @check_growth(board, purchases)

  // Each goal in its turn gets all that the older ones leave, and not a milligram more.
  expect board.goals.map(goal => stuff_named(goal.product)) == @goals.keys()
  var on_course = Map<Stuff, Int>()
  for goal in board.goals {
    product = stuff_named(goal.product)
    expect (Int(goal.wanted_mg), Int(goal.in_stock_mg), goal.in_progress_mg)
      == (@goals[product], @free(product), @in_progress(product))
    expect goal.margin_percent.units == (@margins.get(product) else 0) * 100
    expect 0 <= goal.on_course_mg <= goal.wanted_mg
    on_course[product] = goal.on_course_mg + 1
    expect goal.on_course_mg == goal.wanted_mg or not @can_make(on_course, jobs, planned)
    on_course[product] = goal.on_course_mg
  }

  // The covered work allows each of its steps a trial, whichever job goes first, and makes
  // something extra only for that.
  covered = board.jobs
    .filter(job => job.covered_mg > 0)
    .map(job => (stuff_named(job.makes), Int(job.covered_mg)))
  stock = @gathered(Map(), covered)
  for stuff, mg in stock { expect not @strands_trial(covered, stuff, mg) }
  for extra in @carry_out(Map(), covered, on_course) {
    expect @strands_trial(covered, extra, stock[extra] - 1)
  }
}
