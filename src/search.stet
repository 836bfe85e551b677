// Finds the plan that uses the fewest seeds on average for a good lot, by branch and bound.
//
// Families of plans are taken in order of their cheapest member. If that meets the limits, it's the
// family's best. Otherwise the family is ruled out, or split in two. The search ends when the
// cheapest family that's left costs more than the best plan so far.
import ./bisect { last_where }
import ./estimates { Cuts, Estimator }
import ./exact
import ./family { Family, Span }
import ./plan { Plan }
import ./promise { is_smallest_single_stage, keeps_promise }
import ./request { Rate, Request }

// Returns the smallest single-stage test that meets both limits and fits the bench.
pub fn best_single_stage(edit estimator: Estimator) -> Plan? {
  claim estimator.request == old estimator.request
  claim if succeeds { is_smallest_single_stage(result, estimator.request) }

  request = estimator.request

  // One more tray can spoil a test, since counts are whole numbers. So each size has to be tried.
  for trays in (try fewest_conceivable_trays(edit estimator))..request.bench + 1 {
    invariant estimator.request == request
    invariant every other: Plan {
      if other.second == 0 and keeps_promise(other, request) { other.first / request.tray >= trays }
    }

    seeds = trays * request.tray
    cuts = estimator.sowing(seeds, 0).boldest_cuts()
    if cuts.pass_from <= cuts.fail_below { return Plan.single_stage(seeds, cuts.fail_below) }
  }

  none
}

// No test of any kind meets both limits with fewer trays than this in all. Returns none if the
// whole bench is too few. It doubles its way up, so that a huge bench costs nothing.
fn fewest_conceivable_trays(edit estimator: Estimator) -> Size? {
  claim estimator.request == old estimator.request
  claim if succeeds {
    if result is some(trays) {
      trays <= estimator.request.bench and are_too_few(trays - 1, estimator.request)
    } else {
      are_too_few(estimator.request.bench, estimator.request)
    }
  }

  request = estimator.request
  bench = request.bench
  var too_few = 0, trays = 1
  while not may_suffice(edit estimator, trays) {
    invariant estimator.request == request and trays <= bench and are_too_few(too_few, request)

    if trays == bench { return none }
    (too_few, trays) = (trays, min(2 * trays, bench))
  }

  last_where(too_few, trays - 1, fewer => not may_suffice(edit estimator, fewer)) + 1
}

// Every qualifying plan takes more trays than this, with both batches together.
spec fn are_too_few(trays: Int, request: Request) -> Bool {
  every other: Plan {
    if keeps_promise(other, request) { other.first + other.second > trays * request.tray }
  }
}

fn may_suffice(edit estimator: Estimator, trays: Size) -> Bool {
  claim estimator.request == old estimator.request
  claim if succeeds { result or are_too_few(trays, estimator.request) }

  seeds = trays * estimator.request.tray
  estimator.sowing(seeds, 0).first_batch_may_suffice()
}

// Returns the best plan of one stage or two, given the best of one.
pub fn best_plan(edit estimator: Estimator, single_stage: Plan?) -> Plan? {
  request = estimator.request

  // A perfect lot always takes the same path through a plan, so one batch of that many seeds does
  // as well. Searching would only turn up a tie for each way to divide that batch.
  if request.good == 100 { return single_stage }

  var search = Search {}
  if single_stage is some(plan) { search.offer(edit estimator, plan) }
  if single_stage is none and not may_suffice(edit estimator, request.bench) { return none }

  // A first batch that's as large as the single-stage test can't save anything.
  too_many_trays = if single_stage is some(plan) {
    plan.first / request.tray
  } else {
    request.bench
  }

  for trays in 1..too_many_trays {
    search.add(edit estimator, starting_with(edit estimator, trays))
  }

  while search.waiting.pop(is_cheaper) is some(next) and next.least_average <= search.to_beat {
    search.examine(edit estimator, next.family)
  }

  search.best
}

// Returns all the two-stage plans worth trying with this first batch, which mustn't be a test by
// itself.
fn starting_with(edit estimator: Estimator, trays: Size) -> Family {
  first = trays * estimator.request.tray
  boldest = estimator.sowing(first, 0).boldest_cuts()
  Family {
    first,
    second_trays: Span { low: 1, high: estimator.request.bench - trays },
    fail_below: Span { low: 0, high: boldest.fail_below },
    pass_from: Span { low: boldest.pass_from, high: first + 1 },
  }
}

type Waiting { family: Family, least_average: F64 }

fn is_cheaper(one: Waiting, other: Waiting) -> Bool { one.least_average < other.least_average }

type Search {
  waiting: Heap<Waiting> = Heap(),
  best: Plan? = none,
  to_beat: F64 = F64.infinity(),  // a little over the best plan's average, so that ties are found
}

fn Search.add(edit self, edit estimator: Estimator, family: Family) {
  second = family.second_trays.low * estimator.request.tray
  (least_average, _) = estimator.average_bounds(family.first, second, family.narrowest_cuts())
  if least_average <= @to_beat { @waiting.push(Waiting { family, least_average }, is_cheaper) }
}

fn Search.examine(edit self, edit estimator: Estimator, family: Family) {
  if not family.is_sprawling() {
    if is_hopeless(edit estimator, family) { return }
    if cheapest_member(edit estimator, family) is some(plan) { return @offer(edit estimator, plan) }
  }

  if family.split(estimator.good_counts(family.first)) is some((one, other)) {
    @add(edit estimator, one)
    @add(edit estimator, other)
  }
}

fn Search.offer(edit self, edit estimator: Estimator, plan: Plan) {
  if @best is some(best) and not is_better(plan, best, estimator.request.good) { return }

  @best = plan
  @to_beat = estimator.average_bounds(plan.first, plan.second, Cuts.of(plan)).1
}

// Returns true only if none of the family's plans meets both limits.
fn is_hopeless(edit estimator: Estimator, family: Family) -> Bool {
  largest = estimator.sowing(family.first, family.second_trays.high * estimator.request.tray)
  if not largest.may_suffice(family.widest_cuts()) { return true }

  family.has_one_second_batch()
    and not largest.may_have_plan(family.most_lenient_cuts(), family.strictest_cuts())
}

// Returns the family's cheapest plan, if that meets both limits.
fn cheapest_member(edit estimator: Estimator, family: Family) -> Plan? {
  smallest = estimator.sowing(family.first, family.second_trays.low * estimator.request.tray)
  smallest.qualifying_plan(family.narrowest_cuts())
}

fn is_better(plan: Plan, other: Plan, good: Rate) -> Bool {
  order = exact.average_seeds(plan, good).compare(exact.average_seeds(other, good))
  order < 0 or (order == 0 and tie_rank(plan) < tie_rank(other))
}

// Between equal averages, the winner takes less of the bench, or else sows more at first. A
// family's cheapest member has to rank first in it, so the narrower cuts come next.
fn tie_rank(plan: Plan) -> (Int, Int, Int, Int) {
  (plan.most_seeds(), plan.second, -plan.fail_below, plan.pass_from)
}
