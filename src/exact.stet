// A plan's risks and average size, with no rounding. This is too slow to search with, so it settles
// the search's close calls and checks its answer.
import big { Integer, power }
import ./fraction { Fraction }
import ./odds { Odds, all_germinate, neighbors_ratio, no_count_is_negative, none_can_germinate }
import ./odds { reversing_mirrors }
import ./plan { Plan }
import ./promise
import ./request { Party, Rate, Request }

pub fn meets_limit(plan: Plan, request: Request, party: Party) -> Bool {
  claim if party == :grower { result == promise.protects_grower(plan, request) }
  claim if party == :buyer { result == promise.protects_buyer(plan, request) }

  risk(plan, request, party).compare(Fraction.of_percent(request.limit(party))) <= 0
}

pub fn is_at_limit(plan: Plan, request: Request, party: Party) -> Bool {
  claim result == promise.is_at_limit(plan, request, party)

  risk(plan, request, party).compare(Fraction.of_percent(request.limit(party))) == 0
}

pub fn risk(plan: Plan, request: Request, party: Party) -> Fraction {
  match party {
    :grower => pass_chance(plan, Odds.of(request.good)).complement()
    :buyer => pass_chance(plan, Odds.of(request.poor))
  }
}

pub fn meets_second_batch_limit(plan: Plan, request: Request) -> Bool {
  claim result == promise.keeps_second_batch_limit(plan, request)

  limit = request.second_batch_limit else return true
  sows_again_at_most(plan, request.good, limit) and sows_again_at_most(plan, request.poor, limit)
}

pub fn sows_again_at_most(plan: Plan, rate: Rate, limit: Rate) -> Bool {
  claim result == promise.sows_again_at_most(plan, rate, limit)

  proof promise.second_batch_by_tails(plan, Odds.of(rate), 0)
  second_batch_chance(plan, rate).compare(Fraction.of_percent(limit)) <= 0
}

pub fn second_batch_chance(plan: Plan, rate: Rate) -> Fraction {
  odds = Odds.of(rate)
  tails = upper_tails(odds, plan.first, plan.fail_below, plan.pass_from)
  Fraction {
    numerator: tails[0].sub(tails[tails.size - 1]),
    denominator: total_weight(odds, plan.first),
  }
}

pub fn average_seeds(plan: Plan, rate: Rate) -> Fraction {
  claim result.numerator.value() == promise.seeds_weight(plan, Odds.of(rate), 0)
  claim result.denominator.value() == power(Odds.of(rate).whole(), plan.first)

  proof promise.seeds_by_tails(plan, Odds.of(rate))
  Fraction { numerator, denominator } = second_batch_chance(plan, rate)
  seeds = denominator.mul_int(plan.first).add(numerator.mul_int(plan.second))
  Fraction { numerator: seeds, denominator }
}

// Returns the weight of all of a batch's outcomes together.
fn total_weight(odds: Odds, seeds: Size) -> Integer {
  claim result.value() == power(odds.whole(), seeds)

  Integer.from_int(odds.whole()).pow(seeds)
}

fn pass_chance(plan: Plan, odds: Odds) -> Fraction {
  claim result.numerator.value() == promise.passing_weight(plan, odds, 0)
  claim result.denominator.value() == promise.all_weight(plan, odds)

  Plan { first, second, fail_below, pass_from, total_to_pass } = plan
  if is_toss_up(plan, odds) {
    proof toss_up_passes_half(plan, odds)
    numerator = total_weight(odds, first - 1)
    return Fraction { numerator, denominator: total_weight(odds, first) }
  }

  first_tails = upper_tails(odds, first, fail_below, pass_from)
  second_tails = upper_tails(odds, second, total_to_pass - pass_from, total_to_pass - fail_below)

  proof promise.early_passes_are_a_tail(plan, odds, pass_from)
  var passing = first_tails[pass_from - fail_below].mul(total_weight(odds, second))
  for count in reverse fail_below..pass_from {
    invariant passing.value() == promise.passing_weight(plan, odds, count)

    proof promise.late_passes_are_a_tail(plan, odds, count, 0)
    proof no_count_is_negative(odds, second, total_to_pass - count)
    exactly = first_tails[count - fail_below].sub(first_tails[count - fail_below + 1])
    passing = passing.add(exactly.mul(second_tails[pass_from - count]))
  }

  proof promise.early_failures_add_nothing(plan, odds, 0)
  Fraction { numerator: passing, denominator: total_weight(odds, first + second) }
}

// At a rate of 50%, just half of the lots have most of an odd number of seeds come up. If a limit
// is 50% too, that's a close call at every other size of batch, and adding each up would be slow.
fn is_toss_up(plan: Plan, odds: Odds) -> Bool {
  odds == Odds { germinated: 1, dormant: 1 }
    and plan.second == 0
    and 2 * plan.pass_from == plan.first + 1
}

proof fn toss_up_passes_half(plan: Plan, odds: Odds) {
  require is_toss_up(plan, odds)
  claim promise.passing_weight(plan, odds, 0) == power(2, plan.first - 1)

  promise.early_passes_are_a_tail(plan, odds, plan.pass_from)
  reversing_mirrors(odds, plan.first, plan.pass_from)
}

// Returns the weight of at least `low` seeds germinating, then of at least `low` + 1, and so on
// through `high`.
fn upper_tails(odds: Odds, seeds: Size, low: Int, high: Int) -> List<Integer> {
  require low <= high
  claim result.size == high - low + 1
  claim every at in 0..result.size { result[at].value() == odds.at_least(seeds, low + at) }

  var tails = List<Integer>(), weight = Integer.from_int(0), tail = Integer.from_int(0)
  var count = max(high, seeds) + 1
  while count > low {
    // Between passes, these stand at the lowest count that has been added.
    invariant count >= low and weight.value() == odds.exactly(seeds, count)
    invariant tail.value() == odds.at_least(seeds, count)
    invariant tails.size == max(high + 1 - count, 0)
    invariant every at in 0..tails.size { tails[at].value() == odds.at_least(seeds, high - at) }

    if odds.germinated > 0 and max(high, 0) + leap_counts < count <= seeds {
      (landing, passed) = leap(odds, seeds, count, count - leap_counts, weight)
      (count, weight, tail) = (count - leap_counts, landing, tail.add(passed))
    } else {
      count -= 1
      weight = weight_of(odds, seeds, count, weight)
      tail = tail.add(weight)
      if count <= high { tails.push(tail) }
    }
  }

  tails.reversed()
}

// A long division is slow, so this many counts share one where their own tails aren't wanted.
const leap_counts = 64

// Given the weight of the count `from`, returns that of the lower count `to`, and that of all the
// counts in `to..from` together.
fn leap(odds: Odds, seeds: Size, from: Size, to: Size, weight: Integer) -> (Integer, Integer) {
  proved require to <= from <= seeds and odds.germinated > 0
  proved require weight.value() == odds.exactly(seeds, from)
  claim result.0.value() == odds.exactly(seeds, to)
  claim result.1.value() == odds.at_least(seeds, to) - odds.at_least(seeds, from)

  // The latest count's weight, and the sum so far, are these multiples of `weight` over `divisor`.
  var latest = Integer.from_int(1), sum = Integer.from_int(0), divisor = Integer.from_int(1)
  for count in reverse to..from {
    invariant divisor.value() > 0
    invariant odds.exactly(seeds, count) * divisor.value() == weight.value() * latest.value()
    invariant (odds.at_least(seeds, count) - odds.at_least(seeds, from)) * divisor.value()
      == weight.value() * sum.value()

    proof neighbors_ratio(odds, seeds, count)
    fall = (seeds - count) * odds.germinated
    latest = latest.mul_int((count + 1) * odds.dormant)
    sum = sum.mul_int(fall).add(latest)
    divisor = divisor.mul_int(fall)
  }

  (quotient(weight.mul(latest), divisor), quotient(weight.mul(sum), divisor))
}

fn quotient(dividend: Integer, divisor: Integer) -> Integer {
  division = dividend.div_rem_floor(divisor) else panic("the divisor's factors are all positive")
  division.quotient
}

// Returns the weight of exactly `count` seeds germinating, given that of one more.
fn weight_of(odds: Odds, seeds: Size, count: Int, one_more: Integer) -> Integer {
  proved require one_more.value() == odds.exactly(seeds, count + 1)
  claim result.value() == odds.exactly(seeds, count)

  if count < 0 or count > seeds { return Integer.from_int(0) }
  if odds.germinated == 0 {
    proof none_can_germinate(odds, seeds, count)
    return if count == 0 { total_weight(odds, seeds) } else { Integer.from_int(0) }
  }

  proof all_germinate(odds, seeds)
  if count == seeds { return Integer.from_int(odds.germinated).pow(seeds) }

  proof neighbors_ratio(odds, seeds, count)
  divisor = Integer.from_int((seeds - count) * odds.germinated)
  quotient(one_more.mul_int((count + 1) * odds.dormant), divisor)
}
