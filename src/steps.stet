// A step turns its inputs into one product.
import server/store
import ./amounts { max_mg, Mg, Percent, PositiveMg, whole, Yield }
import ./names { Name }

pub const max_inputs = 20

// Proportions by mass, such as 3 parts of one input to 1 of another.
pub type Parts = Int where 1 <= it <= 1_000_000
pub type Inputs = Map<Name, Parts> where 1 <= it.size <= max_inputs

// `id` tells a step from an earlier one that made the same product.
pub data Step { id: Text, inputs: Inputs, expected_yield: Yield, history: History = History {} }

// Weights have four decimal places, so this is a weight of 1.
const full_weight = 10_000

// The totals of a step's reported runs, including those that failed. `weighted_yields` is the sum
// of each one's weight times its yield, in a Percent's units.
pub data History {
  runs: Size = 0,
  successes: Size = 0,
  weight: Size = 0,
  weighted_yields: Size = 0,
  largest_scale: Mg = 0,
} where successes <= runs and weighted_yields <= weight * whole

pub History is store.Row {
  version = 2

  // A row doesn't know its runs' scales, so upgrade.stet fills in the largest as the server starts.
  fn upgrade(take old: HistoryV1) -> History {
    History {
      runs: old.runs,
      successes: old.successes,
      weight: old.runs * full_weight,
      weighted_yields: old.yields * full_weight,
    }
  }
}

// As it was saved when every run weighed 1. Runs are kept in memory, so no step had nearly so many.
data HistoryV1 { runs: Size = 0, successes: Size = 0, yields: Size = 0 }
  where successes <= runs and yields <= runs * whole and runs <= 700_000_000

pub HistoryV1 is store.Row

pub fn History.lacks_largest_scale(self) -> Bool { @runs > 0 and @largest_scale == 0 }

// How a run counts toward its step. These are fixed when it's first reported.
pub data Terms { step_id: Text, weight: Weight, expected_yield: Yield }

pub type Weight = Int where 0 <= it <= full_weight

// The terms for a run that's reported now.
pub fn Step.terms_for(self, scale: PositiveMg) -> Terms {
  weight = scale * full_weight / max(@history.largest_scale, scale)
  Terms { step_id: @id, weight, expected_yield: @expected_yield }
}

// 1 if the run is a success, and otherwise 0.
fn Terms.successes(self, scale: PositiveMg, obtained: Mg) -> Size {
  if 4 * obtained * whole >= scale * @expected_yield.units { 1 } else { 0 }
}

fn Terms.weighted_yield(self, scale: PositiveMg, obtained: Mg) -> Size {
  require obtained <= scale

  @weight * (obtained * whole / scale)
}

pub fn Step.with_run(self, scale: PositiveMg, obtained: Mg) -> Step {
  require obtained <= scale

  // A step's first success takes a quarter of what the leader expects, and no later run undoes it.
  claim result.has_succeeded()
    == (@has_succeeded() or 4 * obtained * whole >= scale * @expected_yield.units)

  // A run that comes up short never raises the estimate, which would shrink the jobs before it, and
  // one that does well never lowers it.
  claim if obtained * whole <= scale * @estimated_yield().units {
    result.estimated_yield() <= @estimated_yield()
  } else {
    result.estimated_yield() >= @estimated_yield()
  }

  // The run counts once. Its weight is its part of the largest scale so far, and both that and its
  // yield are rounded down.
  spec largest = result.history.largest_scale
  spec added = result.history.weight - @history.weight
  spec its_yield = obtained * whole / scale
  claim result.history.runs == @history.runs + 1
  claim largest == max(@history.largest_scale, scale)
  claim added * largest <= scale * full_weight < (added + 1) * largest
  claim result.history.weighted_yields == @history.weighted_yields + added * its_yield
  claim identical(result, Step { ..self, history: result.history })

  // The estimate moves by its fair part of the run's surprise, give or take the rounding.
  spec moved = result.estimated_yield().units - @estimated_yield().units
  spec surprise = its_yield - @estimated_yield().units
  spec total = full_weight + result.history.weight
  claim (moved - 1) * total < added * surprise < (moved + 1) * total

  terms = @terms_for(scale)
  history = History {
    runs: @history.runs + 1,
    successes: @history.successes + terms.successes(scale, obtained),
    weight: @history.weight + terms.weight,
    weighted_yields: @history.weighted_yields + terms.weighted_yield(scale, obtained),
    largest_scale: max(@history.largest_scale, scale),
  }

  Step { ..self, history }
}

// Counts a run that was reported on these terms as giving `obtained`, in place of `typed`.
pub fn Step.with_correction(
  self,
  terms: Terms,
  scale: PositiveMg,
  typed: Mg,
  obtained: Mg,
) -> Step {
  require typed <= scale, obtained <= scale

  // Owning up to less never flatters a step, and finding more never counts against it.
  claim if obtained <= typed {
    result.estimated_yield() <= @estimated_yield()
      and result.history.successes <= @history.successes
  } else {
    result.estimated_yield() >= @estimated_yield()
      and result.history.successes >= @history.successes
  }

  history = History {
    ..@history,
    successes: @history.successes
      - terms.successes(scale, typed)
      + terms.successes(scale, obtained),
    weighted_yields: @history.weighted_yields
      - terms.weighted_yield(scale, typed)
      + terms.weighted_yield(scale, obtained),
  }

  Step { ..self, history }
}

// Correcting a run at once leaves its step as the right report would have.
pub proof fn correction_replaces_report(step: Step, scale: PositiveMg, typed: Mg, actual: Mg) {
  require typed <= scale, actual <= scale, has_room(step.history)
  claim includes(step.with_run(scale, typed).history, step.terms_for(scale), scale, typed)
  claim identical(
    step.with_run(scale, typed).with_correction(step.terms_for(scale), scale, typed, actual),
    step.with_run(scale, actual),
  )
}

// Nor does it matter if the expected yield is revised, or another run is reported, in between.
pub proof fn correction_can_wait(
  step: Step,
  terms: Terms,
  scale: PositiveMg,
  typed: Mg,
  actual: Mg,
  expected_yield: Yield,
  next_scale: PositiveMg,
  next_obtained: Mg,
) {
  require typed <= scale, actual <= scale, next_obtained <= next_scale
  require has_room(step.history), includes(step.history, terms, scale, typed)
  claim identical(
    Step { ..step, expected_yield }.with_correction(terms, scale, typed, actual),
    Step { ..step.with_correction(terms, scale, typed, actual), expected_yield },
  )

  claim identical(
    step.with_run(next_scale, next_obtained).with_correction(terms, scale, typed, actual),
    step.with_correction(terms, scale, typed, actual).with_run(next_scale, next_obtained),
  )

  claim step.with_correction(terms, scale, typed, actual).terms_for(next_scale)
    == step.terms_for(next_scale)
}

// Under some 700 million runs, no total can overflow.
spec fn has_room(history: History) -> Bool {
  history.runs <= 700_000_000 and history.weight <= 700_000_000 * full_weight
}

// The totals could have this run among them, as they must for it to be corrected.
spec fn includes(history: History, terms: Terms, scale: PositiveMg, obtained: Mg) -> Bool {
  obtained <= scale
    and 0 <= history.successes - terms.successes(scale, obtained) <= history.runs - 1
    and 0
      <= history.weighted_yields - terms.weighted_yield(scale, obtained)
      <= (history.weight - terms.weight) * whole
}

pub fn Step.has_succeeded(self) -> Bool { @history.successes > 0 }

// The yield to plan by: the weighted mean of the runs' yields and the leader's figure, which weighs
// 1. It's rounded up, so that it never reaches 0 and a plan always exists.
pub fn Step.estimated_yield(self) -> Yield {
  claim if @history.weight == 0 { result == @expected_yield }
  claim (result.units - 1) * (full_weight + @history.weight)
    < full_weight * @expected_yield.units + @history.weighted_yields
    <= result.units * (full_weight + @history.weight)

  sum = full_weight * @expected_yield.units + @history.weighted_yields
  Percent.units(sum.ceil_div(full_weight + @history.weight))
}

pub fn Step.total_parts(self) -> Int {
  claim never panics
  claim 1 <= result <= max_inputs * 1_000_000

  @inputs.values().sum()
}

// How much of an input it takes to run a step at `scale`, which is the mass of all its inputs
// together. It's rounded up, so that no run is small enough to get an input for nothing.
pub fn input_at(scale: Mg, parts: Parts, total_parts: Int) -> Mg {
  require parts <= total_parts
  claim (result - 1) * total_parts < scale * parts <= result * total_parts
  claim if scale > 0 { result > 0 }

  (scale * parts).ceil_div(total_parts)
}

// A run's inputs weigh at least its scale, which is the most that it may give, and rounding adds
// less than a milligram to each.
pub proof fn inputs_come_to_scale(step: Step, scale: Mg) {
  spec mass = step.inputs.values().sum(parts => (scale * parts).ceil_div(step.total_parts()))
  claim scale <= mass < scale + step.inputs.size

  round_up_each(step.inputs.values(), scale, step.total_parts())
}

proof fn round_up_each(parts: [Parts], scale: Mg, total: Int) {
  require total > 0

  spec mass = parts.sum(each => (scale * each).ceil_div(total))
  claim scale * parts.sum() <= mass * total <= scale * parts.sum() + parts.size * (total - 1)

  if parts.size > 0 { round_up_each(parts[..parts.size - 1], scale, total) }
}

expect input_at(1_000, 3, 4) == 750
expect input_at(1_001, 1, 4) == 251

// The largest scale, up to `scale`, that takes no more of an input than is `usable`.
pub fn scale_within(scale: Mg, usable: Mg, parts: Parts, total_parts: Int) -> Mg {
  require parts <= total_parts
  claim result <= scale and input_at(result, parts, total_parts) <= usable
  claim if result < scale { input_at(result + 1, parts, total_parts) > usable }

  if input_at(scale, parts, total_parts) <= usable { scale } else { usable * total_parts / parts }
}

// What a run at this scale should give.
pub fn product_at(scale: Mg, estimate: Yield) -> Mg {
  claim result * whole <= scale * estimate.units < (result + 1) * whole

  scale * estimate.units / whole
}

// The smallest scale that should give this much product, or none if no run could be that large.
pub fn scale_for(product: Int, estimate: Yield) -> PositiveMg? {
  require product > 0
  claim (result is none) == (product_at(max_mg, estimate) < product)
  claim if result is some(scale) {
    product_at(scale - 1, estimate) < product and product_at(scale, estimate) == product
  }

  if product > max_mg { return none }
  PositiveMg.of((product * whole).ceil_div(estimate.units))
}
