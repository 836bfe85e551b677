// If a plan fails good lots too often, so does any stricter one, and if it passes poor lots too
// often, so does any more lenient one. Only proofs use this.
import big { power }
import ./odds { Odds }
import ./plan { Plan }
import ./promise { all_weight, is_at_limit, protects_both, protects_buyer, protects_grower }
import ./promise { passing_weight, risk_weight }
import ./request { Party, Request, certain }
import ./walk { Rest, start, walk_is_the_plan }

// Whether one plan passes a lot only when the other does. Either it fails every first count that
// the other doesn't pass at once, or none of its marks is lower, even after taking off any extra
// seeds in its second batch.
pub spec fn is_stricter(strict: Rest, lenient: Rest) -> Bool {
  has_higher_marks = strict.pass_from >= lenient.pass_from
    and strict.total_to_pass >= lenient.total_to_pass + max(strict.second - lenient.second, 0)

  strict.first == lenient.first
    and strict.fail_below >= lenient.fail_below
    and (strict.fail_below >= lenient.pass_from or has_higher_marks)
}

pub proof fn stricter_shifts_the_risk(strict: Plan, lenient: Plan, request: Request) {
  require is_stricter(start(strict), start(lenient))
  claim if protects_grower(strict, request) { protects_grower(lenient, request) }
  claim if protects_buyer(lenient, request) { protects_buyer(strict, request) }

  seeds = strict.first + strict.second + lenient.second
  limits_by_walk(strict, request, seeds)
  limits_by_walk(lenient, request, seeds)
  stricter_passes_less(start(strict), start(lenient), Odds.of(request.good), seeds)
  stricter_passes_less(start(strict), start(lenient), Odds.of(request.poor), seeds)
}

pub proof fn stricter_passes_fewer(strict: Plan, lenient: Plan, odds: Odds) {
  require is_stricter(start(strict), start(lenient)), strict.second == lenient.second
  claim passing_weight(strict, odds, 0) <= passing_weight(lenient, odds, 0)

  seeds = strict.first + strict.second
  walk_is_the_plan(strict, odds, seeds)
  walk_is_the_plan(lenient, odds, seeds)
  stricter_passes_less(start(strict), start(lenient), odds, seeds)
}

proof fn stricter_passes_less(strict: Rest, lenient: Rest, odds: Odds, seeds: Int) {
  require is_stricter(strict, lenient)
  decreases seeds
  claim strict.passing(odds, seeds) <= lenient.passing(odds, seeds)

  if seeds > 0 {
    stricter_passes_less(strict.after(1), lenient.after(1), odds, seeds - 1)
    stricter_passes_less(strict.after(0), lenient.after(0), odds, seeds - 1)
  }
}

// If one of a plan's cuts uses up a limit by itself, the second batch can never rule against that
// party. So the cut is as good a test without it.
pub proof fn spent_limit_ends_the_test(plan: Plan, request: Request, party: Party) {
  spec cut = if party == :grower { plan.fail_below } else { plan.pass_from }
  spec single = Plan.single_stage(plan.first, cut)

  require protects_both(plan, request), is_at_limit(single, request, party)

  claim protects_both(single, request)

  seeds = plan.first + plan.second
  (good, poor) = (Odds.of(request.good), Odds.of(request.poor))
  odds = Odds.of(request.rate(party))
  limits_by_walk(plan, request, seeds)
  limits_by_walk(single, request, seeds)
  risk_by_walk(single, odds, party, request.limit(party).units, seeds)
  if odds.germinated == 0 or odds.dormant == 0 {
    sure_lots_have_one_fate(start(single), odds, seeds)
  } else if party == :grower {
    any_difference_shows(start(plan), start(single), good, poor, seeds)
  } else {
    any_difference_shows(start(single), start(plan), poor, good, seeds)
  }
}

// A lot that can give any count tells two plans apart, if another lot does.
proof fn any_difference_shows(strict: Rest, lenient: Rest, mixed: Odds, other: Odds, seeds: Int) {
  require is_stricter(strict, lenient), mixed.germinated > 0, mixed.dormant > 0
  decreases seeds
  claim strict.passing(mixed, seeds) < lenient.passing(mixed, seeds)
    or (strict.passing(mixed, seeds) == lenient.passing(mixed, seeds)
      and strict.passing(other, seeds) == lenient.passing(other, seeds))

  if seeds > 0 {
    any_difference_shows(strict.after(1), lenient.after(1), mixed, other, seeds - 1)
    any_difference_shows(strict.after(0), lenient.after(0), mixed, other, seeds - 1)
  }
}

proof fn sure_lots_have_one_fate(rest: Rest, odds: Odds, seeds: Int) {
  require odds.germinated == 0 or odds.dormant == 0, seeds >= 0
  decreases seeds
  claim rest.passing(odds, seeds) == 0 or rest.passing(odds, seeds) == power(odds.whole(), seeds)

  if seeds > 0 {
    sure_lots_have_one_fate(rest.after(1), odds, seeds - 1)
    sure_lots_have_one_fate(rest.after(0), odds, seeds - 1)
  }
}

// Whether a plan meets a limit doesn't depend on how many spare seeds its walk has.
pub proof fn limits_by_walk(plan: Plan, request: Request, seeds: Int) {
  require seeds >= plan.first + plan.second

  spec good = Odds.of(request.good)
  spec poor = Odds.of(request.poor)
  claim protects_grower(plan, request)
    == ((power(good.whole(), seeds) - start(plan).passing(good, seeds)) * certain
      <= request.grower_risk.units * power(good.whole(), seeds))
  claim protects_buyer(plan, request)
    == (start(plan).passing(poor, seeds) * certain
      <= request.buyer_risk.units * power(poor.whole(), seeds))

  risk_by_walk(plan, good, :grower, request.grower_risk.units, seeds)
  risk_by_walk(plan, poor, :buyer, request.buyer_risk.units, seeds)
}

proof fn risk_by_walk(plan: Plan, odds: Odds, party: Party, limit: Int, seeds: Int) {
  require seeds >= plan.first + plan.second

  spec all = power(odds.whole(), seeds)
  spec passing = start(plan).passing(odds, seeds)
  spec risk = if party == :grower { all - passing } else { passing }
  claim (risk * certain <= limit * all)
    == (risk_weight(plan, odds, party) * certain <= limit * all_weight(plan, odds))
  claim (risk * certain == limit * all)
    == (risk_weight(plan, odds, party) * certain == limit * all_weight(plan, odds))

  spare = seeds - plan.first - plan.second
  walk_is_the_plan(plan, odds, seeds)
  big.exponents_add(odds.whole(), plan.first + plan.second, spare)
}
