// Whether a plan keeps the second-batch limit. The bounds in whole numbers settle all but a close
// call, which takes exact fractions.
import ./average_bounds { sows_as_much }
import ./exact
import ./lower_bounds { LowerBounds, one }
import ./odds { Odds, tails_shrink }
import ./plan { Plan }
import ./promise { keeps_second_batch_limit, second_batch_by_tails, sows_again_at_most }
import ./request { Rate, Request, certain }
import ./risk_bounds { BatchBounds }

pub fn meets_limit(plan: Plan, request: Request, first: BatchBounds) -> Bool {
  proved require first.are_for(request, plan.first)
  claim result == keeps_second_batch_limit(plan, request)

  limit = request.second_batch_limit else return true
  is_within(limit, plan, request.good, first.good)
    and is_within(limit, plan, request.poor, first.poor)
}

fn is_within(limit: Rate, plan: Plan, rate: Rate, first: LowerBounds) -> Bool {
  proved require first.odds == Odds.of(rate) and first.seeds == plan.first
  claim result == sows_again_at_most(plan, rate, limit)

  proof second_batch_by_tails(plan, first.odds, 0)
  least = first.between(plan.fail_below, plan.pass_from)
  most = one - first.below(plan.fail_below) - first.at_least(plan.pass_from)
  allowed = i128(limit.units) * one
  if i128(least) * certain > allowed { return false }
  i128(most) * certain <= allowed or exact.sows_again_at_most(plan, rate, limit)
}

// Narrower cuts call for a second batch less often, whatever the lot.
pub proof fn sowing_less_keeps_the_limit(plan: Plan, other: Plan, request: Request) {
  require sows_as_much(other, plan), keeps_second_batch_limit(other, request)
  claim keeps_second_batch_limit(plan, request)

  // The prover can do without the second step, but the limit is on both kinds of lot.
  sowing_less_is_rarer(plan, other, Odds.of(request.good))
  sowing_less_is_rarer(plan, other, Odds.of(request.poor))
}

proof fn sowing_less_is_rarer(plan: Plan, other: Plan, odds: Odds) {
  require sows_as_much(other, plan)
  claim promise.second_batch_weight(plan, odds, 0) <= promise.second_batch_weight(other, odds, 0)

  tails_shrink(odds, plan.first, other.fail_below, plan.fail_below)
  tails_shrink(odds, plan.first, plan.pass_from, other.pass_from)
}
