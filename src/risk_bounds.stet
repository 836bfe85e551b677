// Shows that plans break a risk limit, from lower bounds on their risks. A "true" here is proved to
// be right. A "false" only means that the bounds can't tell.
import big { power }
import ./lower_bounds { LowerBounds, is_under, one }
import ./neyman_pearson { Mix, are_one_mark_apart, leaves_as_much_open, no_plan_beats_a_mix }
import ./odds { Odds, tail_is_a_chance, weights_are_not_negative }
import ./plan { Plan }
import ./promise { all_weight, protects, protects_both, risk_weight }
import ./request { Party, Request, certain }
import ./walk { plan_by_counts, reaching, start }

// The bounds for a batch of some size, from each kind of lot.
pub data BatchBounds { good: LowerBounds, poor: LowerBounds }

pub fn BatchBounds.new(request: Request, seeds: Size) -> BatchBounds {
  claim result.are_for(request, seeds)

  BatchBounds {
    good: LowerBounds.new(Odds.of(request.good), seeds),
    poor: LowerBounds.new(Odds.of(request.poor), seeds),
  }
}

pub spec fn BatchBounds.are_for(self, request: Request, seeds: Int) -> Bool {
  @good.odds == Odds.of(request.good)
    and @poor.odds == Odds.of(request.poor)
    and @good.seeds == seeds
    and @poor.seeds == seeds
}

// The bounds for both batches of the plans that they judge.
pub type RiskBounds {
  pub readonly request: Request,
  pub readonly first: Frozen<BatchBounds>,
  pub readonly second: Frozen<BatchBounds>,
}
  claim @first.are_for(@request, @first.good.seeds)
    and @second.are_for(@request, @second.good.seeds)

pub fn RiskBounds.new(
  request: Request,
  first: Frozen<BatchBounds>,
  second: Frozen<BatchBounds>,
) -> RiskBounds {
  proved require first.are_for(request, first.good.seeds)
  proved require second.are_for(request, second.good.seeds)

  RiskBounds { request, first, second }
}

pub fn RiskBounds.can_judge(self, plan: Plan) -> Bool {
  plan.first == @first.good.seeds and plan.second == @second.good.seeds
}

pub fn RiskBounds.breaks_limit(self, plan: Plan, party: Party) -> Bool {
  proved require @can_judge(plan)
  claim if result { not protects(plan, @request, party) }

  least = @least_risk(plan, party)
  spec odds = Odds.of(@request.rate(party))
  proof over_the_limit(
    least,
    risk_weight(plan, odds, party),
    all_weight(plan, odds),
    1,
    @request,
    party,
  )
  least >= just_over(@request, party)
}

// Tries a coin that chooses between two neighboring pass marks, and is weighted to just break the
// grower's limit. If that breaks the buyer's too, no other way to judge these seeds meets both.
pub fn RiskBounds.mix_breaks_limits(self, lenient: Plan, strict: Plan) -> Bool {
  proved require @can_judge(lenient) and are_one_mark_apart(lenient, strict)
  claim if result {
    every other: Plan {
      if leaves_as_much_open(start(lenient), start(other))
          and leaves_as_much_open(start(strict), start(other)) {
        not protects_both(other, @request)
      }
    }
  }

  // These lots never give the same count, and the lemma doesn't cover them.
  if @request.poor == 0 and @request.good == 100 { return false }

  grower = (@least_risk(lenient, :grower), @least_risk(strict, :grower))
  buyer = (@least_risk(lenient, :buyer), @least_risk(strict, :buyer))
  too_high = just_over(@request, :grower)
  tosses = (max(grower.1 - too_high, 0), max(too_high - grower.0, 0))
  if not mix_reaches(grower, tosses, too_high) { return false }
  if not mix_reaches(buyer, tosses, just_over(@request, :buyer)) { return false }

  spec mix = Mix { lenient, strict, lenient_tosses: tosses.0, strict_tosses: tosses.1 }
  proof mix_is_over(mix, grower.0, grower.1, @request, :grower)
  proof mix_is_over(mix, buyer.0, buyer.1, @request, :buyer)
  prove every other: Plan {
    if leaves_as_much_open(start(lenient), start(other))
        and leaves_as_much_open(start(strict), start(other)) {
      not protects_both(other, @request)
    }
  } by {
    no_plan_beats_a_mix(mix, other, @request)
  }

  true
}

// Whether the weighted average of two risks is at least this bound.
fn mix_reaches(risks: (Int, Int), tosses: (Int, Int), bound: Int) -> Bool {
  total = i128(tosses.0) + tosses.1
  total > 0 and i128(tosses.0) * risks.0 + i128(tosses.1) * risks.1 >= total * bound
}

// Returns the lowest bound that's above a party's limit.
fn just_over(request: Request, party: Party) -> Int {
  claim result * certain > request.limit(party).units * one

  Int(i128(request.limit(party).units) * one / certain) + 1
}

fn RiskBounds.least_risk(self, plan: Plan, party: Party) -> Int {
  proved require @can_judge(plan)
  spec odds = Odds.of(@request.rate(party))
  claim is_under(result, risk_weight(plan, odds, party), all_weight(plan, odds))

  match party {
    :grower => least_risk(plan, party, @first.good, @second.good)
    :buyer => least_risk(plan, party, @first.poor, @second.poor)
  }
}

fn least_risk(plan: Plan, party: Party, first: LowerBounds, second: LowerBounds) -> Int {
  proved require first.seeds == plan.first and second.seeds == plan.second
  proved require first.odds == second.odds
  claim is_under(result, risk_weight(plan, first.odds, party), all_weight(plan, first.odds))

  spec odds = first.odds
  spec all = all_weight(plan, odds)
  proof big.exponents_add(odds.whole(), plan.first, plan.second)

  from = first.lowest.clamp(plan.fail_below, plan.pass_from)
  to = first.end().clamp(from, plan.pass_from)
  var late: i128 = 0
  for count in reverse from..to {
    invariant is_under(late, one * late_risk(plan, odds, party, count, to), all)

    needed = plan.total_to_pass - count
    chance = first.exactly(count)
    then_wrong = if party == :grower { second.below(needed) } else { second.at_least(needed) }
    proof product_grows(
      chance * power(odds.whole(), plan.first),
      then_wrong * power(odds.whole(), plan.second),
      one * odds.exactly(plan.first, count),
      one * wrong_after(plan, odds, party, count),
    )
    late += i128(chance) * then_wrong
  }

  early = if party == :grower {
    first.below(plan.fail_below)
  } else {
    first.at_least(plan.pass_from)
  }

  proof some_counts_risk_less(plan, odds, party, plan.fail_below, from, to, plan.pass_from)
  proof risk_by_stages(plan, odds, party)
  proof mul_monotonic(
    early * power(odds.whole(), plan.first),
    one * early_risk(plan, odds, party),
    power(odds.whole(), plan.second),
  )
  proof mul_monotonic(late / one * one, late, all)
  early + Int(late / one)
}

// The weight of the first counts that hurt this party at once.
spec fn early_risk(plan: Plan, odds: Odds, party: Party) -> Int {
  match party {
    :grower => power(odds.whole(), plan.first) - odds.at_least(plan.first, plan.fail_below)
    :buyer => odds.at_least(plan.first, plan.pass_from)
  }
}

// The weight of the second counts that hurt this party, after this first count.
spec fn wrong_after(plan: Plan, odds: Odds, party: Party, count: Int) -> Int {
  passing = odds.at_least(plan.second, plan.total_to_pass - count)
  if party == :grower { power(odds.whole(), plan.second) - passing } else { passing }
}

// The weight of the outcomes that hurt this party after a first count in `from..to`.
spec fn late_risk(plan: Plan, odds: Odds, party: Party, from: Int, to: Int) -> Int {
  decreases to - from

  if from >= to { return 0 }
  odds.exactly(plan.first, from) * wrong_after(plan, odds, party, from)
    + late_risk(plan, odds, party, from + 1, to)
}

proof fn risk_by_stages(plan: Plan, odds: Odds, party: Party) {
  claim risk_weight(plan, odds, party)
    == early_risk(plan, odds, party) * power(odds.whole(), plan.second)
      + late_risk(plan, odds, party, plan.fail_below, plan.pass_from)

  big.exponents_add(odds.whole(), plan.first, plan.second)
  plan_by_counts(plan, odds)
  late_risks_by_totals(plan, odds, plan.fail_below, plan.pass_from)
}

proof fn late_risks_by_totals(plan: Plan, odds: Odds, from: Int, to: Int) {
  require from <= to
  decreases to - from

  spec passing = reaching(odds, plan.first, plan.second, plan.total_to_pass, from, to)
  spec undecided = odds.at_least(plan.first, from) - odds.at_least(plan.first, to)
  claim late_risk(plan, odds, :buyer, from, to) == passing
  claim late_risk(plan, odds, :grower, from, to)
    == undecided * power(odds.whole(), plan.second) - passing

  if from < to { late_risks_by_totals(plan, odds, from + 1, to) }
}

proof fn some_counts_risk_less(
  plan: Plan,
  odds: Odds,
  party: Party,
  low: Int,
  from: Int,
  to: Int,
  high: Int,
) {
  require low <= from <= to <= high
  decreases high - low
  claim late_risk(plan, odds, party, from, to) <= late_risk(plan, odds, party, low, high)

  if low < high {
    weights_are_not_negative(odds, plan.first, low)
    tail_is_a_chance(odds, plan.second, plan.total_to_pass - low)
    some_counts_risk_less(plan, odds, party, low + 1, max(from, low + 1), max(to, low + 1), high)
  }
}

// If a bound on the sum of some risks reaches as many times `just_over`, their average is too high.
proof fn over_the_limit(
  bound: Int,
  weight: Int,
  all: Int,
  times: Int,
  request: Request,
  party: Party,
) {
  require is_under(bound, weight, all), all > 0, times > 0
  claim if bound >= times * just_over(request, party) {
    weight * certain > times * (request.limit(party).units * all)
  }

  if bound >= times * just_over(request, party) {
    mul_monotonic(times * just_over(request, party), bound, all)
  }
}

proof fn mix_is_over(mix: Mix, lenient: Int, strict: Int, request: Request, party: Party) {
  spec odds = Odds.of(request.rate(party))
  spec all = all_weight(mix.lenient, odds)
  spec tosses = mix.lenient_tosses + mix.strict_tosses
  spec bound = mix.lenient_tosses * lenient + mix.strict_tosses * strict

  require mix.lenient_tosses >= 0, mix.strict_tosses >= 0, tosses > 0
  require is_under(lenient, risk_weight(mix.lenient, odds, party), all)
  require is_under(strict, risk_weight(mix.strict, odds, party), all)
  require bound >= tosses * just_over(request, party)

  claim mix.breaks_limit(request, party)

  lenient_weight = risk_weight(mix.lenient, odds, party)
  strict_weight = risk_weight(mix.strict, odds, party)
  weight = mix.lenient_tosses * lenient_weight + mix.strict_tosses * strict_weight
  over_the_limit(bound, weight, all, tosses, request, party)
}
