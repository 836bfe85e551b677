// What a recommended plan promises, in the spec's terms. Only claims use these definitions. They
// follow the card's instructions for every count, and share no arithmetic with the code.
import big { power }
import ./odds { Odds, tail_of_all }
import ./plan { Plan }
import ./request { Party, Rate, Request, certain }

// The chance that a good lot doesn't pass is at most the grower's limit.
pub spec fn protects_grower(plan: Plan, request: Request) -> Bool {
  odds = Odds.of(request.good)
  all = all_weight(plan, odds)
  (all - passing_weight(plan, odds, 0)) * certain <= request.grower_risk.units * all
}

// The chance that a poor lot passes is at most the buyer's limit.
pub spec fn protects_buyer(plan: Plan, request: Request) -> Bool {
  odds = Odds.of(request.poor)
  passing_weight(plan, odds, 0) * certain <= request.buyer_risk.units * all_weight(plan, odds)
}

pub spec fn protects(plan: Plan, request: Request, party: Party) -> Bool {
  match party {
    :grower => protects_grower(plan, request)
    :buyer => protects_buyer(plan, request)
  }
}

pub spec fn protects_both(plan: Plan, request: Request) -> Bool {
  protects_grower(plan, request) and protects_buyer(plan, request)
}

// Whether the party's risk is exactly at its limit.
pub spec fn is_at_limit(plan: Plan, request: Request, party: Party) -> Bool {
  odds = Odds.of(request.rate(party))
  risk_weight(plan, odds, party) * certain == request.limit(party).units * all_weight(plan, odds)
}

pub spec fn fills_whole_trays_on_bench(plan: Plan, request: Request) -> Bool {
  (first, second) = (plan.first / request.tray, plan.second / request.tray)
  plan.first % request.tray == 0
    and plan.second % request.tray == 0
    and first <= request.bench
    and second <= request.bench
    and (request.clear_bench or first + second <= request.bench)
}

// The chance that a lot with this rate needs a second batch is at most the limit.
pub spec fn sows_again_at_most(plan: Plan, rate: Rate, limit: Rate) -> Bool {
  odds = Odds.of(rate)
  second_batch_weight(plan, odds, 0) * certain
    <= limit.units * power(odds.germinated + odds.dormant, plan.first)
}

pub spec fn keeps_second_batch_limit(plan: Plan, request: Request) -> Bool {
  limit = request.second_batch_limit else return true
  sows_again_at_most(plan, request.good, limit) and sows_again_at_most(plan, request.poor, limit)
}

pub spec fn keeps_promise(plan: Plan, request: Request) -> Bool {
  protects_grower(plan, request)
    and protects_buyer(plan, request)
    and fills_whole_trays_on_bench(plan, request)
    and keeps_second_batch_limit(plan, request)
}

pub spec fn can_be_met(request: Request) -> Bool {
  any plan: Plan { keeps_promise(plan, request) }
}

// Whether a good lot takes no more seeds on average with this plan than with the other.
pub spec fn is_no_dearer(plan: Plan, other: Plan, request: Request) -> Bool {
  odds = Odds.of(request.good)
  seeds_weight(plan, odds, 0) * power(odds.germinated + odds.dormant, other.first)
    <= seeds_weight(other, odds, 0) * power(odds.germinated + odds.dormant, plan.first)
}

// No plan that keeps the promise is cheaper than this one. If this is none, no plan keeps it.
pub spec fn is_cheapest(found: Plan?, request: Request) -> Bool {
  every other: Plan {
    if keeps_promise(other, request) { found is some(plan) and is_no_dearer(plan, other, request) }
  }
}

// No single-stage test that keeps the promise is smaller than this one. If this is none, none does.
pub spec fn is_smallest_single_stage(found: Plan?, request: Request) -> Bool {
  (if found is some(plan) { is_one_batch_on_bench(plan, request) } else { true })
    and every other: Plan {
      if other.second == 0 and keeps_promise(other, request) {
        found is some(plan) and plan.first <= other.first
      }
    }
}

spec fn is_one_batch_on_bench(plan: Plan, request: Request) -> Bool {
  plan.second == 0 and fills_whole_trays_on_bench(plan, request)
}

// With each risk divided by its limit, no other final pass mark makes the larger ratio
// smaller, and no higher one ties.
pub spec fn has_fairest_mark(plan: Plan, request: Request) -> Bool {
  every other: Plan {
    if differs_only_in_mark(plan, other) { is_no_less_fair(plan, other, request) }
  }
}

pub spec fn is_no_less_fair(plan: Plan, other: Plan, request: Request) -> Bool {
  (ratio, others_ratio) = (larger_ratio(plan, request), larger_ratio(other, request))
  ratio < others_ratio or (ratio == others_ratio and plan.final_mark() >= other.final_mark())
}

pub spec fn differs_only_in_mark(plan: Plan, other: Plan) -> Bool {
  same_cuts = other.fail_below == plan.fail_below and other.pass_from == plan.pass_from
  other.first == plan.first and other.second == plan.second and (same_cuts or plan.second == 0)
}

pub spec fn larger_ratio(plan: Plan, request: Request) -> Int {
  max(ratio_to_limit(plan, request, :grower), ratio_to_limit(plan, request, :buyer))
}

// The party's risk divided by its limit. It's over a denominator that's the same for both parties,
// and for all plans with as many seeds.
pub spec fn ratio_to_limit(plan: Plan, request: Request, party: Party) -> Int {
  other: Party = if party == :grower { :buyer } else { :grower }
  risk_weight(plan, Odds.of(request.rate(party)), party)
    * (all_weight(plan, Odds.of(request.rate(other))) * request.limit(other).units)
}

pub spec fn all_weight(plan: Plan, odds: Odds) -> Int {
  power(odds.germinated + odds.dormant, plan.first + plan.second)
}

// The weight of the outcomes that hurt this party.
pub spec fn risk_weight(plan: Plan, odds: Odds, party: Party) -> Int {
  match party {
    :grower => all_weight(plan, odds) - passing_weight(plan, odds, 0)
    :buyer => passing_weight(plan, odds, 0)
  }
}

// The weight of the outcomes of both batches that pass the lot, with a first count of `from` or
// more.
pub spec fn passing_weight(plan: Plan, odds: Odds, from: Int) -> Int {
  decreases plan.first + 1 - from

  if from < 0 or from > plan.first { return 0 }
  then_passing = match plan.after_first(from) {
    :fail_lot => 0
    :sow_again => second_passing_weight(plan, odds, from, 0)
    :pass_lot => power(odds.germinated + odds.dormant, plan.second)
  }

  odds.exactly(plan.first, from) * then_passing + passing_weight(plan, odds, from + 1)
}

// The weight of the second counts, of `from` or more, that pass the lot after this first count.
pub spec fn second_passing_weight(plan: Plan, odds: Odds, first_count: Size, from: Int) -> Int {
  decreases plan.second + 1 - from

  if from < 0 or from > plan.second { return 0 }
  passes = plan.after_second(first_count + from) == :pass_lot
  (if passes { odds.exactly(plan.second, from) } else { 0 })
    + second_passing_weight(plan, odds, first_count, from + 1)
}

// The seeds that are sown in all, times the weight of the first count, for counts of `from` or
// more.
pub spec fn seeds_weight(plan: Plan, odds: Odds, from: Int) -> Int {
  decreases plan.first + 1 - from

  if from < 0 or from > plan.first { return 0 }
  sown = if plan.after_first(from) == :sow_again { plan.first + plan.second } else { plan.first }
  odds.exactly(plan.first, from) * sown + seeds_weight(plan, odds, from + 1)
}

// The weight of the first counts, of `from` or more, that call for a second batch.
pub spec fn second_batch_weight(plan: Plan, odds: Odds, from: Int) -> Int {
  decreases plan.first + 1 - from

  if from < 0 or from > plan.first { return 0 }
  (if plan.after_first(from) == :sow_again { odds.exactly(plan.first, from) } else { 0 })
    + second_batch_weight(plan, odds, from + 1)
}

// The lemmas below turn those sums into the tails that the code adds up.

pub proof fn early_passes_are_a_tail(plan: Plan, odds: Odds, from: Int) {
  require from >= plan.pass_from
  decreases plan.first + 1 - from
  claim passing_weight(plan, odds, from)
    == odds.at_least(plan.first, from) * power(odds.germinated + odds.dormant, plan.second)

  if from <= plan.first { early_passes_are_a_tail(plan, odds, from + 1) }
}

pub proof fn early_failures_add_nothing(plan: Plan, odds: Odds, from: Int) {
  require 0 <= from <= plan.fail_below
  decreases plan.fail_below - from
  claim passing_weight(plan, odds, from) == passing_weight(plan, odds, plan.fail_below)

  if from < plan.fail_below { early_failures_add_nothing(plan, odds, from + 1) }
}

pub proof fn late_passes_are_a_tail(plan: Plan, odds: Odds, first_count: Size, from: Int) {
  require from >= 0
  decreases plan.second + 1 - from
  claim second_passing_weight(plan, odds, first_count, from)
    == odds.at_least(plan.second, max(from, plan.total_to_pass - first_count))

  if from <= plan.second { late_passes_are_a_tail(plan, odds, first_count, from + 1) }
}

pub proof fn second_batch_by_tails(plan: Plan, odds: Odds, from: Int) {
  require from >= 0
  decreases plan.first + 1 - from
  claim second_batch_weight(plan, odds, from)
    == odds.at_least(plan.first, max(from, plan.fail_below))
      - odds.at_least(plan.first, max(from, plan.pass_from))

  if from <= plan.first { second_batch_by_tails(plan, odds, from + 1) }
}

pub proof fn seeds_by_tails(plan: Plan, odds: Odds) {
  spec undecided =
    odds.at_least(plan.first, plan.fail_below) - odds.at_least(plan.first, plan.pass_from)
  claim seeds_weight(plan, odds, 0)
    == plan.first * power(odds.whole(), plan.first) + plan.second * undecided

  tail_of_all(odds, plan.first, 0)
  seeds_from_by_tails(plan, odds, 0)
}

proof fn seeds_from_by_tails(plan: Plan, odds: Odds, from: Int) {
  require from >= 0
  decreases plan.first + 1 - from

  spec undecided = odds.at_least(plan.first, max(from, plan.fail_below))
    - odds.at_least(plan.first, max(from, plan.pass_from))
  claim seeds_weight(plan, odds, from)
    == plan.first * odds.at_least(plan.first, from) + plan.second * undecided

  if from <= plan.first { seeds_from_by_tails(plan, odds, from + 1) }
}
