// Bounds on how often a plan sows a second batch, in the fixed point of lower_bounds.stet, and
// whether that keeps the second-batch limit.
import big { power }
import ./exact
import ./lower_bounds { LowerBounds, is_under, one }
import ./odds { Odds, tails_shrink }
import ./plan { Plan }
import ./promise { keeps_second_batch_limit, second_batch_by_tails, second_batch_weight }
import ./promise { sows_again_at_most }
import ./request { Rate, Request, certain }
import ./risk_bounds { BatchBounds }

pub fn least_chance(plan: Plan, first: LowerBounds) -> Int {
  proved require first.seeds == plan.first
  spec all = power(first.odds.whole(), plan.first)
  claim is_under(result, second_batch_weight(plan, first.odds, 0), all)

  proof second_batch_by_tails(plan, first.odds, 0)
  first.between(plan.fail_below, plan.pass_from)
}

pub fn most_chance(plan: Plan, first: LowerBounds) -> Int {
  proved require first.seeds == plan.first
  spec all = power(first.odds.whole(), plan.first)
  claim result * all >= one * second_batch_weight(plan, first.odds, 0)

  proof second_batch_by_tails(plan, first.odds, 0)
  one - first.below(plan.fail_below) - first.at_least(plan.pass_from)
}

// The bounds settle all but a close call, which takes exact fractions.
pub fn meets_limit(plan: Plan, request: Request, first: BatchBounds) -> Bool {
  proved require first.are_for(request, plan.first)
  claim result == keeps_second_batch_limit(plan, request)

  limit = request.second_batch_limit else return true
  is_within(limit, plan, request.good, first.good)
    and is_within(limit, plan, request.poor, first.poor)
}

fn is_within(limit: Rate, plan: Plan, rate: Rate, first: LowerBounds) -> Bool {
  proved require first.odds == Odds.of(rate) and first.seeds == plan.first
  claim result == sows_again_at_most(plan, rate, limit)

  (least, most) = (least_chance(plan, first), most_chance(plan, first))
  allowed = i128(limit.units) * one
  if i128(least) * certain > allowed { return false }
  i128(most) * certain <= allowed or exact.sows_again_at_most(plan, rate, limit)
}

// Whether the other plan has the same first batch, and sows as large a second whenever this does.
pub spec fn sows_as_much(other: Plan, plan: Plan) -> Bool {
  other.first == plan.first
    and other.second >= plan.second
    and other.fail_below <= plan.fail_below
    and other.pass_from >= plan.pass_from
}

// Narrower cuts call for a second batch less often, whatever the lot.
pub proof fn sowing_less_keeps_the_limit(plan: Plan, other: Plan, request: Request) {
  require sows_as_much(other, plan), keeps_second_batch_limit(other, request)
  claim keeps_second_batch_limit(plan, request)

  // The prover can do without the second step, but the limit is on both kinds of lot.
  sowing_less_is_rarer(plan, other, Odds.of(request.good))
  sowing_less_is_rarer(plan, other, Odds.of(request.poor))
}

pub proof fn sowing_less_is_rarer(plan: Plan, other: Plan, odds: Odds) {
  require sows_as_much(other, plan)
  claim 0 <= second_batch_weight(plan, odds, 0) <= second_batch_weight(other, odds, 0)

  // The other sows again for the counts below the plan's cuts, between them and above them.
  tails_shrink(odds, plan.first, other.fail_below, plan.fail_below)
  tails_shrink(odds, plan.first, plan.fail_below, plan.pass_from)
  tails_shrink(odds, plan.first, plan.pass_from, other.pass_from)
}
