// Judges the plans that sow a first and a second batch of given sizes, and rules them out.
//
// Floating point finds the cuts and pass marks that matter, but rules nothing out: each "no" comes
// from a proved lower bound, or else from exact arithmetic.
//
// Some of the bounds allow a *coin*. Counts are whole numbers, so one pass mark may be too low for
// the buyer and the next too high for the grower, while tossing a weighted coin to choose between
// them would suit both. No card does that. But no plan can beat the best test that does, so where
// even that test breaks a limit, many plans are ruled out at once.
import ./batch_cache { Batch, BatchCache }
import ./binomial { rounding }
import ./bisect { last_where }
import ./exact
import ./plan { Cuts, Plan, cuts_between }
import ./promise { protects, protects_both, protects_buyer, protects_grower }
import ./request { Party, Request }
import ./risk_bounds { RiskBounds }
import ./stricter { stricter_shifts_the_risk }

// A first and a second batch, whose sizes are fixed but whose counts are still to be chosen.
pub type Sowing {
  first: Batch,
  second: Batch,
  pub readonly bounds: RiskBounds,
  margin: F64,  // how far an estimate has to be from a limit, relative to it, to be trusted
}
  claim @first.seeds == @bounds.first.good.seeds and @second.seeds == @bounds.second.good.seeds

pub fn Sowing.new(edit batches: BatchCache, first: Size, second: Size) -> Sowing {
  claim batches.request == old batches.request
  claim if succeeds { result.is_of(batches.request, first, second) }

  (one, other) = (batches.get(first), batches.get(second))
  bounds = RiskBounds.new(batches.request, one.bounds, other.bounds)
  margin = 4.0 * (rounding(first) + rounding(second))
  Sowing { first: one, second: other, bounds, margin }
}

pub spec fn Sowing.is_of(self, request: Request, first: Int, second: Int) -> Bool {
  @bounds.request == request and @first.seeds == first and @second.seeds == second
}

// Returns true only if no way of judging the second batch meets both limits, given these cuts.
//
// By the Neyman-Pearson lemma, the best way is a pass mark on the total, with a weighted coin to
// decide the count just under it. A smaller second batch or narrower cuts can't do better, because
// this test could ignore the extra seeds, or decide from the first batch alone.
pub fn Sowing.is_hopeless_with_coin(self, cuts: Cuts) -> Bool {
  claim if result {
    every other: Plan {
      if other.first == @first.seeds
          and other.second <= @second.seeds
          and other.fail_below >= cuts.fail_below
          and other.pass_from <= cuts.pass_from {
        not protects_both(other, @bounds.request)
      }
    }
  }

  mark = @highest_possible_mark(cuts)
  mark != @unreachable_mark()
    and not @is_well_within_limit(@plan(cuts, mark), :buyer)
    and @bounds.mix_breaks_limits(@plan(cuts, mark), @plan(cuts, mark + 1))
}

// Returns true only if no plan meets both limits with a second batch from this one's size to the
// other's, and cuts between the two. It allows no coin, so it also rules out the plans that only a
// coin would save.
//
// The grower's risk is judged at this end, and the buyer's at the other. So if this end is the
// smaller, every size is allowed as many dormant seeds, and otherwise it has the same pass mark.
pub fn Sowing.is_hopeless_without_coin(
  self,
  other_end: Sowing,
  lenient: Cuts,
  strict: Cuts,
) -> Bool {
  proved require @differs_only_in_second(other_end)
  claim if result { @has_no_plan(other_end, lenient, strict) }

  mark = @highest_possible_mark(lenient)
  other_mark = @mark_for(other_end.second.seeds, mark)
  if other_mark > other_end.unreachable_mark() { return false }

  too_low = other_end.plan(strict, other_mark)
  if other_end.is_well_within_limit(too_low, :buyer) { return false }
  if not other_end.bounds.breaks_limit(too_low, :buyer) { return false }
  if mark < @unreachable_mark() and not @bounds.breaks_limit(@plan(lenient, mark + 1), :grower) {
    return false
  }

  proof no_mark_is_left(self, other_end, lenient, strict, mark)
  true
}

// Carries a mark over to a second batch of another size, so that it's no easier to reach.
fn Sowing.mark_for(self, second: Size, mark: Size) -> Int { mark + max(second - @second.seeds, 0) }

spec fn Sowing.differs_only_in_second(self, other: Sowing) -> Bool {
  other.bounds.request == @bounds.request and other.first.seeds == @first.seeds
}

// Returns the plan with these cuts that meets both limits, if any pass mark gives one. It has the
// highest such mark. The cuts can't be bolder than `FirstBatch.boldest_cuts`.
pub fn Sowing.qualifying_plan(self, cuts: Cuts) -> Plan? {
  claim if result is none { @has_no_plan(self, cuts, cuts) }
  claim if result is some(plan) { @bounds.can_judge(plan) and Cuts.of(plan) == cuts }

  // A close call on one limit isn't worth settling if the other is surely broken.
  if @is_hopeless_without_coin(self, cuts, cuts) { return none }

  mark = last_where(0, @unreachable_mark(), tried => @meets_limit(@plan(cuts, tried), :grower))
  plan = @plan(cuts, mark)
  if @meets_limit(plan, :buyer) { return plan }

  proof no_mark_is_left(self, self, cuts, cuts, mark)
  none
}

pub spec fn Sowing.has_no_plan(self, other_end: Sowing, lenient: Cuts, strict: Cuts) -> Bool {
  every other: Plan {
    if @batches_between(other_end, other) and cuts_between(other, lenient, strict) {
      not protects_both(other, @bounds.request)
    }
  }
}

spec fn Sowing.batches_between(self, other_end: Sowing, plan: Plan) -> Bool {
  (one, other) = (@second.seeds, other_end.second.seeds)
  plan.first == @first.seeds and min(one, other) <= plan.second <= max(one, other)
}

// This mark is too low for the buyer even with the strict cuts, and the next is too high for the
// grower even with the lenient ones. Each is judged at the end that suits that party best.
proof fn no_mark_is_left(
  sowing: Sowing,
  other_end: Sowing,
  lenient: Cuts,
  strict: Cuts,
  mark: Size,
) {
  spec request = sowing.bounds.request
  spec too_low = other_end.plan(strict, sowing.mark_for(other_end.second.seeds, mark))

  require sowing.differs_only_in_second(other_end)
  require not protects_buyer(too_low, request)
  require mark == sowing.unreachable_mark()
    or not protects_grower(sowing.plan(lenient, mark + 1), request)

  claim sowing.has_no_plan(other_end, lenient, strict)

  prove every other: Plan {
    if sowing.batches_between(other_end, other) and cuts_between(other, lenient, strict) {
      not protects_both(other, request)
    }
  } by {
    if other.total_to_pass <= sowing.mark_for(other.second, mark) {
      stricter_shifts_the_risk(too_low, other, request)
    } else {
      stricter_shifts_the_risk(other, sowing.plan(lenient, mark + 1), request)
    }
  }
}

fn Sowing.plan(self, cuts: Cuts, total_to_pass: Size) -> Plan {
  Cuts { fail_below, pass_from } = cuts
  Plan { first: @first.seeds, second: @second.seeds, fail_below, pass_from, total_to_pass }
}

// By the estimates, any higher pass mark on the total breaks the grower's limit.
pub fn Sowing.highest_possible_mark(self, cuts: Cuts) -> Size {
  // The estimates only tell apart the marks among a good lot's likely totals.
  lowest = @first.good.lowest + @second.good.lowest
  end = @first.good.end() + @second.good.end() - 1
  mark = last_where(lowest, end, tried => @risk(:grower, cuts, tried) <= @loose_limit(:grower))
  if mark == end { @unreachable_mark() } else { mark }
}

// Estimates the party's risk, divided by its limit.
pub fn Sowing.ratio_to_limit(self, plan: Plan, party: Party) -> F64 {
  @risk(party, Cuts.of(plan), plan.total_to_pass) / @limit(party)
}

pub fn Sowing.unreachable_mark(self) -> Size { @first.seeds + @second.seeds + 1 }

// A "yes" may rest on an estimate, since the plan that's recommended is checked again.
pub fn Sowing.meets_limit(self, plan: Plan, party: Party) -> Bool {
  require @bounds.can_judge(plan)
  claim result or not protects(plan, @bounds.request, party)

  if @is_well_within_limit(plan, party) { return true }
  not @bounds.breaks_limit(plan, party) and exact.meets_limit(plan, @bounds.request, party)
}

pub fn Sowing.is_well_within_limit(self, plan: Plan, party: Party) -> Bool {
  @risk(party, Cuts.of(plan), plan.total_to_pass) < @limit(party) * (1.0 - @margin)
}

fn Sowing.limit(self, party: Party) -> F64 { F64(@bounds.request.limit(party)) / 100.0 }

// An estimate above this is surely above the limit.
fn Sowing.loose_limit(self, party: Party) -> F64 { @limit(party) * (1.0 + @margin) }

// Only positive terms are added up, so the error stays small beside the risk itself.
fn Sowing.risk(self, party: Party, cuts: Cuts, total_to_pass: Size) -> F64 {
  Cuts { fail_below, pass_from } = cuts
  match party {
    :grower => @first.good.below(fail_below)
      + @first.good.then_below(fail_below, pass_from, @second.good, total_to_pass)
    :buyer => @first.poor.at_least(pass_from)
      + @first.poor.then_at_least(fail_below, pass_from, @second.poor, total_to_pass)
  }
}
