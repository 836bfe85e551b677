// What a first batch can decide by itself, whatever is sown after it.
import ./batch_cache { BatchCache }
import ./bisect { last_where }
import ./exact
import ./plan { Cuts, Plan }
import ./promise { is_at_limit, protects_both, protects_buyer, protects_grower }
import ./request { Party, Request }
import ./sowing { Sowing }
import ./stricter { spent_limit_ends_the_test, stricter_shifts_the_risk }

// Each cut on its count is judged as a single-stage test, which is a plan that sows no more.
pub type FirstBatch { pub readonly request: Request, pub readonly seeds: Size, sowing: Sowing }
  claim @sowing.is_of(@request, @seeds, 0)

pub fn FirstBatch.new(edit batches: BatchCache, seeds: Size) -> FirstBatch {
  claim batches.request == old batches.request
  claim if succeeds { result.request == batches.request and result.seeds == seeds }

  sowing = Sowing.new(edit batches, seeds, 0)
  FirstBatch { request: batches.request, seeds, sowing }
}

// Returns the highest count below which the first batch may fail lots, and the lowest from which it
// may pass them. Going past either breaks a limit, whatever else the plan does. If the two meet or
// cross, the first batch is a test by itself.
pub fn FirstBatch.boldest_cuts(self) -> Cuts {
  claim @has_no_bolder_plan(result)

  fail_below = @highest_failing_cut()
  pass_from = @lowest_passing_cut()
  prove every other: Plan {
    if other.first == @seeds and protects_both(other, @request) {
      other.fail_below <= fail_below and other.pass_from >= pass_from
    }
  } by {
    if other.fail_below > fail_below {
      stricter_shifts_the_risk(other, Plan.single_stage(@seeds, fail_below + 1), @request)
    }

    if other.pass_from < pass_from {
      stricter_shifts_the_risk(Plan.single_stage(@seeds, pass_from - 1), other, @request)
    }
  }

  Cuts { fail_below, pass_from }
}

// Returns the boldest cuts for a first batch that isn't a test by itself. If a cut uses up a limit,
// the next one is returned, since the second batch needs some risk to take. The bounds can't show
// that, because a large second batch breaks the limit by less than they round off.
pub fn FirstBatch.boldest_cuts_with_room(self) -> Cuts {
  claim @has_no_bolder_plan(result)

  Cuts { fail_below, pass_from } = @boldest_cuts()
  if pass_from <= fail_below { panic("this first batch needs a second") }
  cuts = Cuts {
    fail_below: if @uses_up_limit(fail_below, :grower) { fail_below - 1 } else { fail_below },
    pass_from: if @uses_up_limit(pass_from, :buyer) { pass_from + 1 } else { pass_from },
  }

  prove every other: Plan {
    if other.first == @seeds and protects_both(other, @request) {
      other.fail_below <= cuts.fail_below and other.pass_from >= cuts.pass_from
    }
  } by {
    if other.fail_below > cuts.fail_below { spent_limit_ends_the_test(other, @request, :grower) }
    if other.pass_from < cuts.pass_from { spent_limit_ends_the_test(other, @request, :buyer) }
  }

  cuts
}

spec fn FirstBatch.has_no_bolder_plan(self, cuts: Cuts) -> Bool {
  every other: Plan {
    if other.first == @seeds and protects_both(other, @request) {
      other.fail_below <= cuts.fail_below and other.pass_from >= cuts.pass_from
    }
  }
}

// Whether a cut on the first count, which meets the party's limit, leaves none of it.
fn FirstBatch.uses_up_limit(self, cut: Size, party: Party) -> Bool {
  claim if result { is_at_limit(Plan.single_stage(@seeds, cut), @request, party) }

  single = Plan.single_stage(@seeds, cut)
  not @sowing.is_well_within_limit(single, party) and exact.is_at_limit(single, @request, party)
}

fn FirstBatch.highest_failing_cut(self) -> Size {
  claim result > @seeds or not protects_grower(Plan.single_stage(@seeds, result + 1), @request)

  last_where(0, @seeds + 1, cut => @meets_limit(cut, :grower))
}

fn FirstBatch.lowest_passing_cut(self) -> Size {
  claim result <= @seeds + 1
  claim result == 0 or not protects_buyer(Plan.single_stage(@seeds, result - 1), @request)

  // The bisection never tries its low end, so there's always a cut below.
  last_where(0, @seeds + 1, cut => not @meets_limit(cut - 1, :buyer))
}

fn FirstBatch.meets_limit(self, cut: Size, party: Party) -> Bool {
  @sowing.meets_limit(Plan.single_stage(@seeds, cut), party)
}

// Returns true only if no plan with as few seeds as this meets both limits, even with a coin.
pub fn FirstBatch.is_too_small(self) -> Bool {
  claim if result {
    every other: Plan {
      if other.first + other.second <= @seeds { not protects_both(other, @request) }
    }
  }

  mark = @sowing.highest_possible_mark(Cuts { fail_below: 0, pass_from: @seeds + 1 })
  mark != @sowing.unreachable_mark()
    and @sowing.bounds.mix_breaks_limits(
      Plan.single_stage(@seeds, mark),
      Plan.single_stage(@seeds, mark + 1),
    )
}
