// Quick answers about risks, from floating point. Each allows for rounding, so that none is wrong:
// a close call is either settled exactly, or answered "maybe".
import ./binomial { Distribution, rounding }
import ./bisect { last_where }
import ./exact
import ./plan { Plan }
import ./request { Party, Request }

// What a batch of some size gives, from each kind of lot.
type Batch { seeds: Size, good: Frozen<Distribution>, poor: Frozen<Distribution> }

// Keeps each batch size's distributions, since a search asks for the same ones many times.
pub type Estimator { pub readonly request: Request, batches: Map<Size, Batch> }

pub fn Estimator.new(request: Request) -> Estimator { Estimator { request, batches: Map() } }

pub fn Estimator.sowing(edit self, first: Size, second: Size) -> Sowing {
  margin = 4.0 * (rounding(first) + rounding(second))
  Sowing { request: @request, first: @batch(first), second: @batch(second), margin }
}

// Returns what a batch of this many seeds from a good lot gives.
pub fn Estimator.good_counts(edit self, seeds: Size) -> Frozen<Distribution> { @batch(seeds).good }

// Returns two numbers that the average seeds for a good lot lie between.
pub fn Estimator.average_bounds(edit self, first: Size, second: Size, cuts: Cuts) -> (F64, F64) {
  average = F64(first) + weigh_undecided(@batch(first).good, cuts, _ => F64(second))
  slack = 2.0 * rounding(first) * average
  (average - slack, average + slack)
}

fn Estimator.batch(edit self, seeds: Size) -> Batch {
  if @batches.get(seeds) is some(known) { return known }

  good = Frozen.of(Distribution.new(seeds, @request.good))
  poor = Frozen.of(Distribution.new(seeds, @request.poor))
  batch = Batch { seeds, good, poor }
  @batches[seeds] = batch
  batch
}

// The first batch's counts that decide a lot, as in a Plan.
pub data Cuts { fail_below: Size, pass_from: Size }

pub fn Cuts.of(plan: Plan) -> Cuts {
  Cuts { fail_below: plan.fail_below, pass_from: plan.pass_from }
}

// A first and a second batch, whose sizes are fixed but whose counts are still to be chosen.
pub type Sowing {
  request: Request,
  first: Batch,
  second: Batch,
  margin: F64,  // how far an estimate has to be from a limit, relative to it, to be trusted
}

// Returns the highest count below which the first batch may fail lots, and the lowest from which it
// may pass them. Going past either breaks a limit, whatever else the plan does. If the two meet or
// cross, the first batch is a test by itself.
pub fn Sowing.boldest_cuts(self) -> Cuts {
  seeds = @first.seeds
  fail_below = last_where(0, seeds, count => @meets_limit(Plan.single_stage(seeds, count), :grower))
  too_low = last_where(0, seeds, count => not @meets_limit(Plan.single_stage(seeds, count), :buyer))
  Cuts { fail_below, pass_from: too_low + 1 }
}

// Returns false only if no way of judging the second batch meets both limits, given these cuts.
//
// By the Neyman-Pearson lemma, the best way is a pass mark on the total, with a weighted coin to
// decide the count just under it. A smaller second batch or narrower cuts can't do better, because
// this test could ignore the extra seeds, or decide from the first batch alone.
pub fn Sowing.may_suffice(self, cuts: Cuts) -> Bool {
  mark = @highest_possible_mark(cuts)
  var buyer_risk = @risk(:buyer, cuts, mark)
  if mark < @unreachable_mark() {
    (lenient, strict) = (@risk(:grower, cuts, mark), @risk(:grower, cuts, mark + 1))
    coin = (@loose_limit(:grower) - lenient) / (strict - lenient)
    buyer_risk = (1.0 - coin) * buyer_risk + coin * @risk(:buyer, cuts, mark + 1)
  }

  buyer_risk <= @loose_limit(:buyer)
}

// Returns false only if no plan with these batches, and cuts between the two, meets both limits.
// Unlike `may_suffice` it allows no coin, so it rules out the plans that only a coin would save.
pub fn Sowing.may_have_plan(self, lenient: Cuts, strict: Cuts) -> Bool {
  @risk(:buyer, strict, @highest_possible_mark(lenient)) <= @loose_limit(:buyer)
}

// Returns the plan with these cuts that meets both limits, if any pass mark gives one. It has the
// highest such mark. The cuts can't be bolder than `boldest_cuts`.
pub fn Sowing.qualifying_plan(self, cuts: Cuts) -> Plan? {
  // A close call on one limit isn't worth settling if the other is surely broken.
  if not @may_have_plan(cuts, cuts) { return none }

  mark = last_where(0, @unreachable_mark(), tried => @meets_limit(@plan(cuts, tried), :grower))
  plan = @plan(cuts, mark)
  if @meets_limit(plan, :buyer) { plan } else { none }
}

fn Sowing.plan(self, cuts: Cuts, total_to_pass: Size) -> Plan {
  Cuts { fail_below, pass_from } = cuts
  Plan { first: @first.seeds, second: @second.seeds, fail_below, pass_from, total_to_pass }
}

// Any higher pass mark on the total surely breaks the grower's limit.
fn Sowing.highest_possible_mark(self, cuts: Cuts) -> Size {
  last_where(0, @unreachable_mark(), mark => @risk(:grower, cuts, mark) <= @loose_limit(:grower))
}

fn Sowing.unreachable_mark(self) -> Size { @first.seeds + @second.seeds + 1 }

fn Sowing.meets_limit(self, plan: Plan, party: Party) -> Bool {
  risk = @risk(party, Cuts.of(plan), plan.total_to_pass)
  if risk > @loose_limit(party) { return false }
  risk < @limit(party) * (1.0 - @margin) or exact.meets_limit(plan, @request, party)
}

fn Sowing.limit(self, party: Party) -> F64 { F64(@request.limit(party)) / 100.0 }

// An estimate above this is surely above the limit.
fn Sowing.loose_limit(self, party: Party) -> F64 { @limit(party) * (1.0 + @margin) }

// Only positive terms are added up, so the error stays small beside the risk itself.
fn Sowing.risk(self, party: Party, cuts: Cuts, total_to_pass: Size) -> F64 {
  match party {
    :grower => @first.good.below(cuts.fail_below)
      + weigh_undecided(@first.good, cuts, count => @second.good.below(total_to_pass - count))
    :buyer => @first.poor.at_least(cuts.pass_from)
      + weigh_undecided(@first.poor, cuts, count => @second.poor.at_least(total_to_pass - count))
  }
}

// Adds up a value over the first counts that call for a second batch, weighted by their chances.
fn weigh_undecided(first: Distribution, cuts: Cuts, value: fn(Int) -> F64) -> F64 {
  (lowest, chances) = first.between(cuts.fail_below, cuts.pass_from)
  var sum = 0.0
  for at, chance in chances { sum += chance * value(lowest + at) }
  sum
}
