// Chooses a plan's final pass mark, once its batches and its cuts on the first count are settled.
//
// A party's *ratio* is its risk divided by its limit. Raising the mark raises the grower's ratio
// and lowers the buyer's, so the larger of the two is least where they cross. Floating point
// guesses where that is, and exact arithmetic settles it.
import big { Integer }
import ./batch_cache { BatchCache }
import ./bisect { last_where }
import ./exact
import ./odds { Odds }
import ./plan { Plan }
import ./promise { differs_only_in_mark, has_fairest_mark, is_no_less_fair, larger_ratio }
import ./promise { ratio_to_limit }
import ./request { Request }
import ./sowing { Sowing }
import ./stricter { stricter_passes_fewer }

pub fn with_fairest_mark(edit batches: BatchCache, plan: Plan) -> Plan {
  spec request = old batches.request
  claim batches.request == request
  claim if succeeds {
    differs_only_in_mark(plan, result) and has_fairest_mark(result, request)
  }

  guess = guess_mark(edit batches, plan)
  settle_mark(plan, batches.request, guess)
}

// Estimates the last final mark at which the grower's risk takes no more of its limit than the
// buyer's does.
fn guess_mark(edit batches: BatchCache, plan: Plan) -> Size {
  claim batches.request == old batches.request

  sowing = Sowing.new(edit batches, plan.first, plan.second)
  mark = last_where(0, sowing.unreachable_mark(), tried => {
    marked = plan.with_final_mark(tried)
    sowing.ratio_to_limit(marked, :grower) <= sowing.ratio_to_limit(marked, :buyer)
  })

  if sowing.ratio_to_limit(plan.with_final_mark(mark), :buyer) >= least_telling_ratio {
    return mark
  }

  balancing_count(plan.most_seeds(), batches.request)
}

// An estimate below this may be swamped by the unlikely counts that a Distribution leaves out.
const least_telling_ratio = 1e-18

// Returns the count whose chances from a good lot and a poor one are in the ratio of the limits.
// Far out in a tail, that's about where the risks are too.
fn balancing_count(seeds: Size, request: Request) -> Size {
  if request.good == 100 { return seeds }
  if request.poor == 0 { return 0 }

  (good, poor) = (F64(request.good), F64(request.poor))
  (per_germinated, per_dormant) = ((good / poor).ln(), ((100.0 - poor) / (100.0 - good)).ln())
  limits = (F64(request.grower_risk) / F64(request.buyer_risk)).ln()
  ((F64(seeds) * per_dormant + limits) / (per_germinated + per_dormant)).to_int_clamped(0, seeds)
}

// The answer is exact whatever the guess is, but each mark that lies between them takes time.
fn settle_mark(plan: Plan, request: Request, guess: Size) -> Plan {
  require guess <= plan.most_seeds() + 1
  claim differs_only_in_mark(plan, result) and has_fairest_mark(result, request)

  var best = plan.with_final_mark(guess), ratios = Ratios.of(best, request)
  while best.final_mark() > 0 and ratios.grower.compare(ratios.buyer) > 0 {
    invariant differs_only_in_mark(plan, best) and ratios.are_of(best, request)

    best = plan.with_final_mark(best.final_mark() - 1)
    ratios = Ratios.of(best, request)
  }

  proof no_lower_mark_is_fairer(best, request)
  while best.final_mark() <= plan.most_seeds() {
    invariant differs_only_in_mark(plan, best) and ratios.are_of(best, request)
    invariant is_fairest_so_far(best, request)

    next = plan.with_final_mark(best.final_mark() + 1)
    next_ratios = Ratios.of(next, request)
    if next_ratios.larger().compare(ratios.larger()) > 0 {
      proof no_higher_mark_is_as_fair(best, next, request)
      return best
    }

    proof next_mark_takes_over(best, next, request)
    (best, ratios) = (next, next_ratios)
  }

  best
}

// Each risk divided by its limit, over a common denominator.
data Ratios { grower: Integer, buyer: Integer }

fn Ratios.of(plan: Plan, request: Request) -> Ratios {
  claim result.are_of(plan, request)

  (grower, buyer) = (exact.risk(plan, request, :grower), exact.risk(plan, request, :buyer))
  Ratios {
    grower: grower.numerator.mul(buyer.denominator.mul_int(request.buyer_risk.units)),
    buyer: buyer.numerator.mul(grower.denominator.mul_int(request.grower_risk.units)),
  }
}

spec fn Ratios.are_of(self, plan: Plan, request: Request) -> Bool {
  @grower.value() == ratio_to_limit(plan, request, :grower)
    and @buyer.value() == ratio_to_limit(plan, request, :buyer)
}

fn Ratios.larger(self) -> read Integer {
  if @grower.compare(@buyer) > 0 { @grower } else { @buyer }
}

spec fn is_fairest_so_far(plan: Plan, request: Request) -> Bool {
  every other: Plan {
    if differs_only_in_mark(plan, other) and other.final_mark() <= plan.final_mark() {
      larger_ratio(plan, request) <= larger_ratio(other, request)
    }
  }
}

proof fn no_lower_mark_is_fairer(plan: Plan, request: Request) {
  require plan.final_mark() == 0
    or ratio_to_limit(plan, request, :grower) <= ratio_to_limit(plan, request, :buyer)
  claim is_fairest_so_far(plan, request)

  prove every other: Plan {
    if differs_only_in_mark(plan, other) and other.final_mark() <= plan.final_mark() {
      larger_ratio(plan, request) <= larger_ratio(other, request)
    }
  } by {
    raising_shifts_the_ratios(other, plan, request)
    if plan.final_mark() == 0 { raising_shifts_the_ratios(plan, other, request) }
  }
}

proof fn next_mark_takes_over(plan: Plan, next: Plan, request: Request) {
  require is_fairest_so_far(plan, request), differs_only_in_mark(plan, next)
  require next.final_mark() == plan.final_mark() + 1
  require larger_ratio(next, request) <= larger_ratio(plan, request)
  claim is_fairest_so_far(next, request)

  prove every other: Plan {
    if differs_only_in_mark(next, other) and other.final_mark() <= next.final_mark() {
      larger_ratio(next, request) <= larger_ratio(other, request)
    }
  } by {
    if other.final_mark() == next.final_mark() { raising_shifts_the_ratios(other, next, request) }
  }
}

// If the next mark is less fair, then that's by the grower's ratio, which only goes on rising.
proof fn no_higher_mark_is_as_fair(plan: Plan, next: Plan, request: Request) {
  require is_fairest_so_far(plan, request), differs_only_in_mark(plan, next)
  require next.final_mark() == plan.final_mark() + 1
  require larger_ratio(next, request) > larger_ratio(plan, request)
  claim has_fairest_mark(plan, request)

  raising_shifts_the_ratios(plan, next, request)
  prove every other: Plan {
    if differs_only_in_mark(plan, other) { is_no_less_fair(plan, other, request) }
  } by {
    if other.final_mark() > plan.final_mark() { raising_shifts_the_ratios(next, other, request) }
  }
}

proof fn raising_shifts_the_ratios(lower: Plan, higher: Plan, request: Request) {
  require differs_only_in_mark(lower, higher), lower.final_mark() <= higher.final_mark()
  claim ratio_to_limit(lower, request, :grower) <= ratio_to_limit(higher, request, :grower)
  claim ratio_to_limit(lower, request, :buyer) >= ratio_to_limit(higher, request, :buyer)

  stricter_passes_fewer(higher, lower, Odds.of(request.good))
  stricter_passes_fewer(higher, lower, Odds.of(request.poor))
}
