// Bounds on the seeds that a plan uses on average, in the fixed point of lower_bounds.stet.
import big { power }
import ./lower_bounds { LowerBounds, one }
import ./odds { Odds, tails_shrink }
import ./plan { Plan }
import ./promise { is_no_dearer, second_batch_by_tails, second_batch_weight }
import ./promise { seeds_by_tails, seeds_weight }
import ./request { Request }
import ./second_batch { sowing_less_is_rarer, sows_as_much }

pub spec fn averages_at_least(plan: Plan, odds: Odds, bound: Int) -> Bool {
  bound * power(odds.whole(), plan.first) <= one * seeds_weight(plan, odds, 0)
}

pub spec fn averages_at_most(plan: Plan, odds: Odds, bound: Int) -> Bool {
  bound * power(odds.whole(), plan.first) >= one * seeds_weight(plan, odds, 0)
}

pub fn least_average(plan: Plan, first: LowerBounds) -> i128 {
  proved require first.seeds == plan.first
  claim averages_at_least(plan, first.odds, result)

  proof seeds_by_second_batch(plan, first.odds)
  i128(plan.first) * one + i128(plan.second) * second_batch.least_chance(plan, first)
}

pub fn most_average(plan: Plan, first: LowerBounds) -> i128 {
  proved require first.seeds == plan.first
  claim averages_at_most(plan, first.odds, result)

  proof seeds_by_second_batch(plan, first.odds)
  i128(plan.first) * one + i128(plan.second) * second_batch.most_chance(plan, first)
}

proof fn seeds_by_second_batch(plan: Plan, odds: Odds) {
  claim seeds_weight(plan, odds, 0)
    == plan.first * power(odds.whole(), plan.first)
      + plan.second * second_batch_weight(plan, odds, 0)

  seeds_by_tails(plan, odds)
  second_batch_by_tails(plan, odds, 0)
}

pub proof fn bounds_put_in_order(plan: Plan, other: Plan, request: Request, most: Int, least: Int) {
  spec odds = Odds.of(request.good)

  require averages_at_most(plan, odds, most), averages_at_least(other, odds, least), most <= least

  claim is_no_dearer(plan, other, request)

  (all, others_all) = (power(odds.whole(), plan.first), power(odds.whole(), other.first))
  mul_monotonic(one * seeds_weight(plan, odds, 0), most * all, others_all)
  mul_monotonic(most, least, all * others_all)
  mul_monotonic(least * others_all, one * seeds_weight(other, odds, 0), all)
}

pub proof fn sowing_more_is_dearer(plan: Plan, other: Plan, request: Request) {
  require sows_as_much(other, plan)
  claim is_no_dearer(plan, other, request)

  odds = Odds.of(request.good)
  seeds_by_second_batch(plan, odds)
  seeds_by_second_batch(other, odds)
  sowing_less_is_rarer(plan, other, odds)

  // The other's second batch is at least as large, and is sown at least as often.
  product_grows(
    plan.second,
    second_batch_weight(plan, odds, 0),
    other.second,
    second_batch_weight(other, odds, 0),
  )
  mul_monotonic(
    seeds_weight(plan, odds, 0),
    seeds_weight(other, odds, 0),
    power(odds.whole(), plan.first),
  )
}

// A single-stage test is no dearer than any plan whose first batch is as large.
pub proof fn first_batch_is_always_sown(single: Plan, other: Plan, request: Request) {
  require single.second == 0, single.first <= other.first
  claim is_no_dearer(single, other, request)

  odds = Odds.of(request.good)
  seeds_by_tails(single, odds)
  tails_shrink(odds, other.first, other.fail_below, other.pass_from)
  bounds_put_in_order(single, other, request, single.first * one, other.first * one)
}
