// Quick answers about risks, from floating point. Each allows for rounding, so that none is wrong:
// a close call is either settled exactly, or answered "maybe".
import ./binomial { Distribution, rounding }
import ./bisect { last_where }
import ./exact
import ./plan { Plan }
import ./request { Party, Request }

// What a batch of some size gives, from each kind of lot.
type Batch { seeds: Size, good: Distribution, poor: Distribution }

// Keeps each batch size's distributions, since a search asks for the same ones many times.
pub type Estimator { pub readonly request: Request, batches: Map<Size, Frozen<Batch>> }

pub fn Estimator.new(request: Request) -> Estimator { Estimator { request, batches: Map() } }

pub fn Estimator.sowing(edit self, first: Size, second: Size) -> Sowing {
  margin = 4.0 * (rounding(first) + rounding(second))
  Sowing { request: @request, first: @batch(first), second: @batch(second), margin }
}

fn Estimator.batch(edit self, seeds: Size) -> Frozen<Batch> {
  if @batches.get(seeds) is some(known) { return known }

  good = Distribution.new(seeds, @request.good)
  poor = Distribution.new(seeds, @request.poor)
  batch = Frozen.of(Batch { seeds, good, poor })
  @batches[seeds] = batch
  batch
}

// The first batch's counts that decide a lot, as in a Plan.
pub data Cuts { fail_below: Size, pass_from: Size }

// A first and a second batch, whose sizes are fixed but whose counts are still to be chosen.
pub type Sowing {
  request: Request,
  first: Frozen<Batch>,
  second: Frozen<Batch>,
  margin: F64,  // how far an estimate has to be from a limit, relative to it, to be trusted
}

// Returns the highest count below which the first batch may fail lots, and the lowest from which it
// may pass them. Going past either breaks a limit, whatever else the plan does. If the two meet or
// cross, the first batch is a test by itself.
pub fn Sowing.boldest_cuts(self) -> Cuts {
  seeds = @first.seeds
  fail_below = last_where(0, seeds, count => @meets_limit(Plan.single_stage(seeds, count), :grower))
  too_low = last_where(0, seeds, count => not @meets_limit(Plan.single_stage(seeds, count), :buyer))
  Cuts { fail_below, pass_from: too_low + 1 }
}

// Returns false only if no way of judging the second batch meets both limits, given these cuts.
//
// By the Neyman-Pearson lemma, the best way is a pass mark on the total, with a weighted coin to
// decide the count just under it. A smaller second batch or narrower cuts can't do better, because
// this test could ignore the extra seeds, or decide from the first batch alone.
pub fn Sowing.may_suffice(self, cuts: Cuts) -> Bool {
  mark = @highest_possible_mark(cuts)
  var buyer_risk = @risk(:buyer, cuts, mark)
  if mark < @unreachable_mark() {
    (lenient, strict) = (@risk(:grower, cuts, mark), @risk(:grower, cuts, mark + 1))
    coin = (@loose_limit(:grower) - lenient) / (strict - lenient)
    buyer_risk = (1.0 - coin) * buyer_risk + coin * @risk(:buyer, cuts, mark + 1)
  }

  buyer_risk <= @loose_limit(:buyer)
}

// Any higher pass mark on the total surely breaks the grower's limit.
fn Sowing.highest_possible_mark(self, cuts: Cuts) -> Size {
  last_where(0, @unreachable_mark(), mark => @risk(:grower, cuts, mark) <= @loose_limit(:grower))
}

fn Sowing.unreachable_mark(self) -> Size { @first.seeds + @second.seeds + 1 }

fn Sowing.meets_limit(self, plan: Plan, party: Party) -> Bool {
  cuts = Cuts { fail_below: plan.fail_below, pass_from: plan.pass_from }
  risk = @risk(party, cuts, plan.total_to_pass)
  if risk > @loose_limit(party) { return false }
  risk < @limit(party) * (1.0 - @margin) or exact.meets_limit(plan, @request, party)
}

fn Sowing.limit(self, party: Party) -> F64 { F64(@request.limit(party)) / 100.0 }

// An estimate above this is surely above the limit.
fn Sowing.loose_limit(self, party: Party) -> F64 { @limit(party) * (1.0 + @margin) }

// Only positive terms are added up, so the error stays small beside the risk itself.
fn Sowing.risk(self, party: Party, cuts: Cuts, total_to_pass: Size) -> F64 {
  match party {
    :grower => @first.good.below(cuts.fail_below)
      + weigh_undecided(@first.good, cuts, count => @second.good.below(total_to_pass - count))
    :buyer => @first.poor.at_least(cuts.pass_from)
      + weigh_undecided(@first.poor, cuts, count => @second.poor.at_least(total_to_pass - count))
  }
}

// Adds up a value over the first counts that call for a second batch, weighted by their chances.
fn weigh_undecided(first: Distribution, cuts: Cuts, value: fn(Int) -> F64) -> F64 {
  (lowest, chances) = first.between(cuts.fail_below, cuts.pass_from)
  var sum = 0.0
  for at, chance in chances { sum += chance * value(lowest + at) }
  sum
}
