// A plan, followed one seed at a time. Only proofs use this. Two plans can be compared seed by seed
// even if their batches differ, which promise.stet's sums over counts make hard.
import big { power }
import ./odds { Odds, no_count_is_negative, tail_by_last_seed, tail_without_seeds }
import ./plan { Plan }
import ./promise

// What's left of a plan. Its counts are of the seeds still to come, so they may be negative.
pub spec data Rest { first: Int, second: Int, fail_below: Int, pass_from: Int, total_to_pass: Int }

pub spec fn start(plan: Plan) -> Rest {
  Rest {
    first: plan.first,
    second: plan.second,
    fail_below: plan.fail_below,
    pass_from: plan.pass_from,
    total_to_pass: plan.total_to_pass,
  }
}

// One more seed is looked at, and adds `count`, which is 1 or 0. A plan ignores seeds past its
// last.
pub spec fn Rest.after(self, count: Int) -> Rest {
  if @first > 0 {
    return Rest {
      first: @first - 1,
      second: @second,
      fail_below: @fail_below - count,
      pass_from: @pass_from - count,
      total_to_pass: @total_to_pass - count,
    }
  }

  if @second <= 0 { return self }
  Rest { ..self, second: @second - 1, total_to_pass: @total_to_pass - count }
}

// Whether the lot passes, if no more seeds germinate.
pub spec fn Rest.passes(self) -> Bool {
  @fail_below <= 0 and (@pass_from <= 0 or @total_to_pass <= 0)
}

// The weight of the outcomes of this many more seeds that pass the lot.
pub spec fn Rest.passing(self, odds: Odds, seeds: Int) -> Int {
  decreases seeds
  claim 0 <= result <= power(odds.whole(), seeds)

  if seeds <= 0 {
    return if @passes() { 1 } else { 0 }
  }

  odds.germinated * @after(1).passing(odds, seeds - 1)
    + odds.dormant * @after(0).passing(odds, seeds - 1)
}

// The weight of the outcomes that have a first count in `from..to`, and reach a total.
pub spec fn reaching(odds: Odds, first: Int, second: Int, total: Int, from: Int, to: Int) -> Int {
  decreases to - from

  if from >= to { return 0 }
  odds.exactly(first, from) * odds.at_least(second, total - from)
    + reaching(odds, first, second, total, from + 1, to)
}

// The same weight as `passing` gives for a plan's own seeds, as a sum over first counts.
pub spec fn Rest.passing_by_counts(self, odds: Odds) -> Int {
  odds.at_least(@first, @pass_from) * power(odds.whole(), @second)
    + reaching(odds, @first, @second, @total_to_pass, @fail_below, @pass_from)
}

// A walk agrees with promise.stet, however many spare seeds it has.
pub proof fn walk_is_the_plan(plan: Plan, odds: Odds, seeds: Int) {
  require seeds >= plan.first + plan.second
  claim start(plan).passing(odds, seeds)
    == promise.passing_weight(plan, odds, 0) * power(odds.whole(), seeds - plan.first - plan.second)

  plan_by_counts(plan, odds)
  walk_by_counts(start(plan), odds)
  spare_seeds_scale(start(plan), odds, seeds)
}

pub proof fn plan_by_counts(plan: Plan, odds: Odds) {
  claim promise.passing_weight(plan, odds, 0) == start(plan).passing_by_counts(odds)

  promise.early_failures_add_nothing(plan, odds, 0)
  undecided_by_counts(plan, odds, plan.fail_below)
}

proof fn undecided_by_counts(plan: Plan, odds: Odds, from: Size) {
  require plan.fail_below <= from <= plan.pass_from
  decreases plan.pass_from - from
  claim promise.passing_weight(plan, odds, from)
    == odds.at_least(plan.first, plan.pass_from) * power(odds.whole(), plan.second)
      + reaching(odds, plan.first, plan.second, plan.total_to_pass, from, plan.pass_from)

  if from == plan.pass_from {
    promise.early_passes_are_a_tail(plan, odds, from)
  } else {
    undecided_by_counts(plan, odds, from + 1)
    promise.late_passes_are_a_tail(plan, odds, from, 0)
    no_count_is_negative(odds, plan.second, plan.total_to_pass - from)
  }
}

proof fn spare_seeds_scale(rest: Rest, odds: Odds, seeds: Int) {
  require rest.first >= 0, rest.second >= 0, seeds >= rest.first + rest.second
  decreases seeds
  claim rest.passing(odds, seeds)
    == rest.passing(odds, rest.first + rest.second)
      * power(odds.whole(), seeds - rest.first - rest.second)

  if seeds > 0 {
    spare_seeds_scale(rest.after(1), odds, seeds - 1)
    spare_seeds_scale(rest.after(0), odds, seeds - 1)
  }
}

proof fn walk_by_counts(rest: Rest, odds: Odds) {
  require rest.first >= 0, rest.second >= 0, rest.fail_below <= rest.pass_from
  decreases rest.first
  claim rest.passing(odds, rest.first + rest.second) == rest.passing_by_counts(odds)

  Rest { first, second, fail_below, pass_from, total_to_pass } = rest
  if first == 0 {
    second_batch_by_counts(rest, odds)
    reaching_without_first(odds, second, total_to_pass, fail_below, pass_from)
    tail_without_seeds(odds, pass_from)
  } else {
    walk_by_counts(rest.after(1), odds)
    walk_by_counts(rest.after(0), odds)
    tail_by_last_seed(odds, first, pass_from)
    reaching_by_last_seed(odds, first, second, total_to_pass, fail_below, pass_from)
  }
}

proof fn second_batch_by_counts(rest: Rest, odds: Odds) {
  require rest.first == 0, rest.second >= 0
  decreases rest.second
  claim rest.passing(odds, rest.second)
    == if rest.fail_below > 0 {
      0
    } else if rest.pass_from > 0 {
      odds.at_least(rest.second, rest.total_to_pass)
    } else {
      power(odds.whole(), rest.second)
    }

  if rest.second == 0 {
    tail_without_seeds(odds, rest.total_to_pass)
  } else {
    second_batch_by_counts(rest.after(1), odds)
    second_batch_by_counts(rest.after(0), odds)
    tail_by_last_seed(odds, rest.second, rest.total_to_pass)
  }
}

proof fn reaching_without_first(odds: Odds, second: Int, total: Int, from: Int, to: Int) {
  decreases to - from
  claim reaching(odds, 0, second, total, from, to)
    == if from <= 0 < to { odds.at_least(second, total) } else { 0 }

  if from < to { reaching_without_first(odds, second, total, from + 1, to) }
}

proof fn reaching_by_last_seed(
  odds: Odds,
  first: Int,
  second: Int,
  total: Int,
  from: Int,
  to: Int,
) {
  require first > 0
  decreases to - from
  claim reaching(odds, first, second, total, from, to)
    == odds.germinated * reaching(odds, first - 1, second, total - 1, from - 1, to - 1)
      + odds.dormant * reaching(odds, first - 1, second, total, from, to)

  if from < to {
    reaching_by_last_seed(odds, first, second, total, from + 1, to)
  }
}
