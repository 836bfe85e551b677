// Bounds on the seeds that a plan uses on average, in the fixed point of lower_bounds.stet.
import big { power }
import ./lower_bounds { LowerBounds, one }
import ./odds { Odds, tails_shrink }
import ./plan { Plan }
import ./promise { is_no_dearer, seeds_by_tails, seeds_weight }
import ./request { Request }

pub spec fn averages_at_least(plan: Plan, odds: Odds, bound: Int) -> Bool {
  bound * power(odds.whole(), plan.first) <= one * seeds_weight(plan, odds, 0)
}

pub spec fn averages_at_most(plan: Plan, odds: Odds, bound: Int) -> Bool {
  bound * power(odds.whole(), plan.first) >= one * seeds_weight(plan, odds, 0)
}

// Whether the other plan has the same first batch, and sows as large a second whenever this does.
pub spec fn sows_as_much(other: Plan, plan: Plan) -> Bool {
  other.first == plan.first
    and other.second >= plan.second
    and other.fail_below <= plan.fail_below
    and other.pass_from >= plan.pass_from
}

pub fn least_average(plan: Plan, first: LowerBounds) -> i128 {
  proved require first.seeds == plan.first
  claim averages_at_least(plan, first.odds, result)

  undecided = first.between(plan.fail_below, plan.pass_from)
  proof seeds_by_tails(plan, first.odds)
  i128(plan.first) * one + i128(plan.second) * undecided
}

pub fn most_average(plan: Plan, first: LowerBounds) -> i128 {
  proved require first.seeds == plan.first
  claim averages_at_most(plan, first.odds, result)

  undecided = one - first.below(plan.fail_below) - first.at_least(plan.pass_from)
  proof seeds_by_tails(plan, first.odds)
  i128(plan.first) * one + i128(plan.second) * undecided
}

spec fn undecided_weight(plan: Plan, odds: Odds) -> Int {
  odds.at_least(plan.first, plan.fail_below) - odds.at_least(plan.first, plan.pass_from)
}

pub proof fn bounds_put_in_order(plan: Plan, other: Plan, request: Request, most: Int, least: Int) {
  spec odds = Odds.of(request.good)

  require averages_at_most(plan, odds, most), averages_at_least(other, odds, least), most <= least

  claim is_no_dearer(plan, other, request)

  (all, others_all) = (power(odds.whole(), plan.first), power(odds.whole(), other.first))
  mul_monotonic(one * seeds_weight(plan, odds, 0), most * all, others_all)
  mul_monotonic(most, least, all * others_all)
  mul_monotonic(least * others_all, one * seeds_weight(other, odds, 0), all)
}

pub proof fn sowing_more_is_dearer(plan: Plan, other: Plan, request: Request) {
  require sows_as_much(other, plan)
  claim is_no_dearer(plan, other, request)

  odds = Odds.of(request.good)
  seeds_by_tails(plan, odds)
  tails_shrink(odds, plan.first, other.fail_below, plan.fail_below)
  tails_shrink(odds, plan.first, plan.fail_below, plan.pass_from)
  tails_shrink(odds, plan.first, plan.pass_from, other.pass_from)
  product_grows(
    plan.second,
    undecided_weight(plan, odds),
    other.second,
    undecided_weight(other, odds),
  )
  mul_monotonic(
    seeds_weight(plan, odds, 0),
    seeds_weight(other, odds, 0),
    power(odds.whole(), plan.first),
  )
}

// A single-stage test is no dearer than any plan whose first batch is as large.
pub proof fn first_batch_is_always_sown(single: Plan, other: Plan, request: Request) {
  require single.second == 0, single.first <= other.first
  claim is_no_dearer(single, other, request)

  odds = Odds.of(request.good)
  seeds_by_tails(single, odds)
  tails_shrink(odds, other.first, other.fail_below, other.pass_from)
  bounds_put_in_order(single, other, request, single.first * one, other.first * one)
}
