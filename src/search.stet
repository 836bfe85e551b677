// Finds the plan that uses the fewest seeds on average for a good lot, by branch and bound.
//
// Each size of first batch is searched in turn, and its families of plans are taken in order of
// their cheapest member. If that meets the limits, it's the family's best. Otherwise the family is
// ruled out, or split in two. A family that costs more than the best plan so far is dropped, and so
// is one that sows a second batch too often.
//
// The proof is that the search always *accounts for* each qualifying plan: either the best so far
// is no dearer, so that it's *matched*, or the plan is in a family that's waiting.
//
// The search itself comes first in this file, then its shortcuts, and then the terms of its proof.
import ./average_bounds { averages_at_most, bounds_put_in_order, first_batch_is_always_sown }
import ./average_bounds { sowing_more_is_dearer }
import ./batch_cache { BatchCache }
import ./bisect { last_where }
import ./family { Family, Span, is_cheapest_in }
import ./family_checks { cheapest_member, is_hopeless, qualifies_after, sows_again_too_often }
import ./family_checks { starting_with }
import ./fewest_trays { are_too_few }
import ./odds { Odds }
import ./perfect_lot { one_stage_is_enough }
import ./plan { Plan }
import ./promise { is_cheapest, is_no_dearer, is_smallest_single_stage, keeps_promise }
import ./ranking { is_better }
import ./request { Request }

// Returns the best plan of one stage or two, given the best of one. Its batches and cuts are final,
// but its pass mark is only the highest that will do. pass_mark.stet replaces it with the fairest.
pub fn best_plan(edit batches: BatchCache, single_stage: Plan?) -> Plan? {
  proved require is_smallest_single_stage(single_stage, batches.request)
  claim batches.request == old batches.request
  claim if succeeds { is_cheapest(result, old batches.request) }

  request = batches.request
  if is_settled_by_perfect_lot(single_stage, request) { return single_stage }

  var search = Search { request, is_cramped: is_cramped(edit batches, single_stage) }
  if single_stage is some(plan) { search.offer(edit batches, plan) }
  if single_stage is none and are_too_few(edit batches, request.most_trays()) { return none }

  too_many_trays = too_many_first_trays(single_stage, request)
  proof if single_stage is some(plan) { matches_all_that_start_as_large(plan, request) }
  search.sample(edit batches, too_many_trays)
  search.sweep(edit batches, too_many_trays)
  search.best
}

// Returns the fewest trays that aren't worth trying as a first batch. One that's as large as the
// single-stage test can't save anything. Otherwise it only has to leave room for a second.
fn too_many_first_trays(single_stage: Plan?, request: Request) -> Size {
  if single_stage is some(plan) { return plan.first / request.tray }
  if request.clear_bench { request.bench + 1 } else { request.bench }
}

type Waiting { family: Family, least_average: i128 }

fn is_cheaper(one: Waiting, other: Waiting) -> Bool { one.least_average < other.least_average }

type Search {
  request: Request,
  is_cramped: Bool,
  waiting: Heap<Waiting> = Heap(),
  best: Plan? = none,
  to_beat: i128 = 0,  // at least the best plan's average. Only more is dropped, so ties are found.
}
  claim if @best is some(plan) { averages_at_most(plan, Odds.of(@request.good), @to_beat) }

// Searches every size of first batch below this many trays.
fn Search.sweep(edit self, edit batches: BatchCache, too_many_trays: Size) {
  proved require batches.request == @request and @has_matched_all_but(1, too_many_trays)
  claim batches.request == old batches.request
  claim if succeeds { is_cheapest(@best, old @request) }

  for trays in 1..too_many_trays {
    invariant @has_matched_all_but(trays, too_many_trays)

    @try_first_batch(edit batches, trays)
  }
}

// Searches all the two-stage plans whose first batch has this many trays.
fn Search.try_first_batch(edit self, edit batches: BatchCache, trays: Size) {
  proved require batches.request == @request
  spec before = old self
  claim batches.request == old batches.request
  claim if succeeds { @request == before.request }
  claim if succeeds {
    every other: Plan {
      if before.is_due(other, trays) { @has_matched(other) }
    }
  }

  @add(edit batches, starting_with(edit batches, trays))
  while not @waiting.is_empty() {
    invariant every other: Plan {
      if before.is_due(other, trays) { @accounts_for(other) }
    }

    family = @take_cheapest()
    @examine(edit batches, family)
  }
}

// Has the family wait its turn, unless it can be dropped at once.
fn Search.add(edit self, edit batches: BatchCache, family: Family) {
  proved require batches.request == @request
  claim batches.request == old batches.request
  claim if succeeds { @has_taken_in(old self, family) }

  if @is_too_dear(edit batches, family) { return }
  if sows_again_too_often(edit batches, family) { return }
  least_average = batches.least_average(family.cheapest_plan(@request.tray))
  @waiting.push(Waiting { family: @trim(edit batches, family), least_average }, is_cheaper)
}

fn Search.take_cheapest(edit self) -> Family {
  claim @request == old @request
  claim every other: Plan {
    if (old self).accounts_for(other) {
      @accounts_for(other) or result.has_plan(other, @request.tray)
    }
  }

  next = @waiting.pop(is_cheaper) else panic("a family is waiting")
  next.family
}

// Drops the family, takes its best plan, or splits it.
fn Search.examine(edit self, edit batches: BatchCache, family: Family) {
  proved require batches.request == @request
  claim batches.request == old batches.request
  claim if succeeds { @has_taken_in(old self, family) }

  if @is_too_dear(edit batches, family) { return }
  if not family.is_sprawling() {
    if is_hopeless(edit batches, family) { return }
    if cheapest_member(edit batches, family) is some(plan) {
      @offer(edit batches, plan)
      proof if @best is some(best) { matching_cheapest_matches_all(best, plan, family, @request) }
      return
    }
  }

  if @split(edit batches, family) is some((one, other)) {
    @add(edit batches, one)
    @add(edit batches, other)
  }
}

// Keeps a qualifying plan, if it's the best so far.
fn Search.offer(edit self, edit batches: BatchCache, plan: Plan) {
  proved require batches.request == @request
  claim batches.request == old batches.request and @request == old @request
  claim identical(@waiting, old @waiting)
  claim if succeeds { @has_matched(plan) }
  claim if succeeds {
    every other: Plan {
      if (old self).has_matched(other) or is_no_dearer(plan, other, @request) {
        @has_matched(other)
      }
    }
  }

  if @best is some(best) and not is_better(edit batches, plan, best) { return }

  @to_beat = batches.most_average(plan)
  @best = plan
}

fn Search.is_too_dear(self, edit batches: BatchCache, family: Family) -> Bool {
  proved require batches.request == @request
  claim batches.request == old batches.request
  claim if succeeds and result {
    every other: Plan {
      if family.has_plan(other, @request.tray) { @has_matched(other) }
    }
  }

  best = @best else return false
  cheapest = family.cheapest_plan(@request.tray)
  least_average = batches.least_average(cheapest)
  if least_average <= @to_beat { return false }

  proof bounds_put_in_order(best, cheapest, @request, @to_beat, least_average)
  proof matching_cheapest_matches_all(best, cheapest, family, @request)
  true
}

// The shortcuts. Without them the search would find the same plan, but take much longer.

// A perfect lot always takes the same path through a plan, so one batch of that many seeds does as
// well. Searching would only turn up a tie for each way to divide that batch. But a bench that's
// cleared may hold the parts and not the whole.
fn is_settled_by_perfect_lot(single_stage: Plan?, request: Request) -> Bool {
  proved require is_smallest_single_stage(single_stage, request)
  claim if result { is_cheapest(single_stage, request) }

  if request.good < 100 or (single_stage is none and request.clear_bench) { return false }

  prove every other: Plan {
    if keeps_promise(other, request) {
      single_stage is some(plan) and is_no_dearer(plan, other, request)
    }
  } by {
    one_stage_is_enough(single_stage, other, request)
  }

  true
}

// A cheap plan rules out most others at a glance, so a sample of sizes goes ahead to find one.
fn Search.sample(edit self, edit batches: BatchCache, too_many_trays: Size) {
  proved require batches.request == @request and @has_matched_all_but(1, too_many_trays)
  claim batches.request == old batches.request
  claim if succeeds {
    @request == old @request and @has_matched_all_but(1, too_many_trays)
  }

  stride = too_many_trays.isqrt()
  for step in reverse 1..too_many_trays / stride { @try_first_batch(edit batches, step * stride) }
}

// Drops the widest cuts, where they're too dear whatever else is chosen. What's left has less room
// to meet the limits in, and so is ruled out sooner.
fn Search.trim(self, edit batches: BatchCache, family: Family) -> Family {
  proved require batches.request == @request
  claim batches.request == old batches.request
  claim if succeeds {
    every other: Plan {
      if family.has_plan(other, @request.tray) {
        result.has_plan(other, @request.tray) or @has_matched(other)
      }
    }
  }

  (failing, passing) = (family.fail_below, family.pass_from)
  low = last_where(failing.low, failing.high, cut => {
    @is_too_dear(edit batches, Family { ..family, fail_below: Span { ..failing, high: cut - 1 } })
  })

  high = last_where(passing.low, passing.high, cut => {
    not @is_too_dear(edit batches, Family { ..family, pass_from: Span { ..passing, low: cut } })
  })

  Family { ..family, fail_below: Span { ..failing, low }, pass_from: Span { ..passing, high } }
}

// On a cramped bench few plans qualify, so their cost rules out little. Many families would also
// qualify if a coin could choose the pass mark (see sowing.stet), and only a bound that allows no
// coin rules those out. So there, a family that's all cheap enough is split to suit that bound.
fn Search.split(self, edit batches: BatchCache, family: Family) -> (Family, Family)? {
  claim batches.request == old batches.request
  claim if succeeds { family.is_split_into(result) }

  good = batches.get(family.first).good
  if not @is_cramped or @may_drop_some_of(edit batches, family) {
    return family.split_by_cost(good)
  }

  family.split_by_risk(good, batches.get(family.first).poor, @request)
}

// Whether any of the family's plans costs more than the best so far.
fn Search.may_drop_some_of(self, edit batches: BatchCache, family: Family) -> Bool {
  @best is not none and batches.least_average(family.dearest_plan(@request.tray)) > @to_beat
}

// A bench is cramped if it has fewer seeds than this to spare. The exact number matters little:
// tests of ten thousand seeds took as long with 16 or 256. But with 0 the tightest benches took
// several times as long, and so did a roomy one when every bench counted as cramped.
const cramped_seeds = 64

// Whether no plan could qualify on a slightly smaller bench.
fn is_cramped(edit batches: BatchCache, single_stage: Plan?) -> Bool {
  claim batches.request == old batches.request

  request = batches.request
  fewer = request.most_trays() - cramped_seeds.ceil_div(request.tray)
  if single_stage is some(plan) and plan.first <= fewer * request.tray { return false }
  fewer < 1 or are_too_few(edit batches, fewer)
}

// The terms of the proof, and its lemmas.

spec fn Search.has_matched(self, other: Plan) -> Bool {
  @best is some(plan) and is_no_dearer(plan, other, @request)
}

// Whether the only qualifying plans that may be cheaper have two stages, and `from..to` trays in
// the first.
spec fn Search.has_matched_all_but(self, from: Int, to: Int) -> Bool {
  every other: Plan {
    is_left = other.second > 0 and from <= other.first / @request.tray < to
    if keeps_promise(other, @request) and not is_left { @has_matched(other) }
  }
}

spec fn Search.accounts_for(self, other: Plan) -> Bool {
  @has_matched(other) or any each in @waiting.items() { each.family.has_plan(other, @request.tray) }
}

// Whether this search accounts for all that an earlier one did, and for a family's qualifying
// plans.
spec fn Search.has_taken_in(self, earlier: Search, family: Family) -> Bool {
  @request == earlier.request and every other: Plan {
    is_new = family.has_plan(other, @request.tray) and keeps_promise(other, @request)
    if earlier.accounts_for(other) or is_new { @accounts_for(other) }
  }
}

// Whether the plan has to be matched once the first batch of this many trays has been tried.
spec fn Search.is_due(self, other: Plan, trays: Int) -> Bool {
  (keeps_promise(other, @request) and @has_matched(other))
    or qualifies_after(trays, other, @request)
}

proof fn matches_all_that_start_as_large(single: Plan, request: Request) {
  require is_smallest_single_stage(single, request)
  claim every other: Plan {
    starts_as_large = other.first / request.tray >= single.first / request.tray
    if keeps_promise(other, request) and (other.second == 0 or starts_as_large) {
      is_no_dearer(single, other, request)
    }
  } by {
    if single.first <= other.first { first_batch_is_always_sown(single, other, request) }
  }
}

proof fn matching_cheapest_matches_all(
  best: Plan,
  cheapest: Plan,
  family: Family,
  request: Request,
) {
  require is_cheapest_in(cheapest, family, request.tray), is_no_dearer(best, cheapest, request)
  claim every other: Plan {
    if family.has_plan(other, request.tray) { is_no_dearer(best, other, request) }
  } by {
    sowing_more_is_dearer(cheapest, other, request)
  }
}
