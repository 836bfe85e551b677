// When every seed of a good lot germinates, a second batch saves no seeds. Only proofs use this.
import big { power }
import ./average_bounds { bounds_put_in_order, first_batch_is_always_sown }
import ./lower_bounds { one }
import ./odds { Odds, all_germinate, tails_shrink }
import ./plan { Plan }
import ./promise { is_no_dearer, is_smallest_single_stage, keeps_promise, seeds_by_tails }
import ./request { Request }
import ./stricter { limits_by_walk }
import ./walk { Rest, start }

// Sow at once all that the other plan sows of a perfect lot, and pass only if every seed comes up.
pub proof fn one_stage_is_enough(smallest: Plan?, other: Plan, request: Request) {
  require request.good == 100, is_smallest_single_stage(smallest, request)
  require keeps_promise(other, request), smallest is not none or not request.clear_bench
  claim smallest is some(plan) and is_no_dearer(plan, other, request)

  (good, poor) = (Odds.of(request.good), Odds.of(request.poor))
  all_seeds = other.first + other.second
  seeds = if other.pass_from <= other.first { other.first } else { all_seeds }
  whole_trays_add_up(other.first, other.second, request.tray)
  single = Plan.single_stage(seeds, seeds)

  limits_by_walk(other, request, all_seeds)
  limits_by_walk(single, request, all_seeds)
  one_path_decides(start(other), good, all_seeds)
  one_path_decides(start(single), good, all_seeds)
  passing_only_perfect_is_strictest(start(single), start(other), poor, all_seeds)

  // If that doesn't fit the bench, it's larger than any single-stage test that does.
  prove keeps_promise(single, request)
    or (request.clear_bench and seeds / request.tray > request.bench)

  if smallest is some(plan) {
    if seeds == other.first {
      first_batch_is_always_sown(plan, other, request)
    } else {
      seeds_by_tails(plan, good)
      seeds_by_tails(other, good)
      all_germinate(good, other.first)
      tails_shrink(good, other.first, other.fail_below, other.first)
      mul_monotonic(
        power(good.whole(), other.first),
        good.at_least(other.first, other.fail_below),
        other.second,
      )
      bounds_put_in_order(plan, other, request, plan.first * one, seeds * one)
    }
  }
}

proof fn whole_trays_add_up(first: Size, second: Size, tray: Int) {
  require tray > 0, first % tray == 0, second % tray == 0
  claim (first + second) % tray == 0 and (first + second) / tray == first / tray + second / tray
}

// Whether the lot is sure to pass once this many more seeds have all germinated.
spec fn passes_if_perfect(rest: Rest, seeds: Int) -> Bool {
  passes_early = rest.pass_from <= rest.first <= seeds
  passes_late = rest.total_to_pass <= rest.first + rest.second <= seeds
  rest.fail_below <= rest.first and (passes_early or passes_late)
}

proof fn one_path_decides(rest: Rest, odds: Odds, seeds: Int) {
  require odds.dormant == 0, rest.first >= 0, rest.second >= 0, seeds >= rest.first + rest.second
  decreases seeds
  claim rest.passing(odds, seeds)
    == if passes_if_perfect(rest, seeds) { power(odds.whole(), seeds) } else { 0 }

  if seeds > 0 { one_path_decides(rest.after(1), odds, seeds - 1) }
}

proof fn passing_only_perfect_is_strictest(single: Rest, other: Rest, odds: Odds, seeds: Int) {
  require 0 <= single.first <= seeds, other.first >= 0, other.second >= 0
  require single.fail_below > single.first
    or (single.fail_below == single.first and passes_if_perfect(other, single.first))
  decreases seeds
  claim single.passing(odds, seeds) <= other.passing(odds, seeds)

  if seeds > 0 {
    passing_only_perfect_is_strictest(single.after(1), other.after(1), odds, seeds - 1)
    passing_only_perfect_is_strictest(single.after(0), other.after(0), odds, seeds - 1)
  }
}
