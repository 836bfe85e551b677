// Families of two-stage plans, which the search rules out or splits as a whole.
import ./binomial { Distribution }
import ./bisect { last_where }
import ./plan { Cuts, Plan }
import ./promise { keeps_promise }
import ./request { Request }

// The numbers from `low` through `high`.
pub data Span { low: Size, high: Size } where low <= high

fn Span.is_single(self) -> Bool { @low == @high }

fn Span.split_after(self, last: Size) -> (Span, Span) {
  require @low <= last < @high

  (Span { low: @low, high: last }, Span { low: last + 1, high: @high })
}

// Returns the number to split after that has the most factors of 2. Spans that are nearly alike
// then share most of their ends, so that few sizes of batch have to be worked out.
fn Span.roundest(self) -> Size {
  require @low < @high

  var step = 1
  while @low.round_up(2 * step) < @high { step *= 2 }
  @low.round_up(step)
}

// Returns a round number that's at least `high`, and over it by at most an eighth of the span.
pub fn Span.round_ceiling(self) -> Size {
  claim result >= @high

  var step = 1
  while 16 * step <= @high - @low { step *= 2 }
  @high.round_up(step)
}

// The plans with this first batch, any choice from each span, and any pass mark on the total.
pub data Family { first: Size, second_trays: Span, fail_below: Span, pass_from: Span }
  where first >= 1,
    second_trays.low >= 1,
    fail_below.high < pass_from.low,
    pass_from.high <= first + 1

// Whether the family has the plans with this second batch and these cuts.
pub spec fn Family.has(self, second_trays: Int, fail_below: Int, pass_from: Int) -> Bool {
  @second_trays.low <= second_trays <= @second_trays.high
    and @fail_below.low <= fail_below <= @fail_below.high
    and @pass_from.low <= pass_from <= @pass_from.high
}

pub spec fn Family.has_plan(self, plan: Plan, tray: Int) -> Bool {
  tray > 0
    and plan.first == @first
    and plan.second % tray == 0
    and @has(plan.second / tray, plan.fail_below, plan.pass_from)
}

pub spec fn Family.has_no_qualifying_plan(self, request: Request) -> Bool {
  every plan: Plan {
    if @has_plan(plan, request.tray) { not keeps_promise(plan, request) }
  }
}

pub spec fn is_cheapest_in(plan: Plan, family: Family, tray: Int) -> Bool {
  plan.first == family.first
    and plan.second == family.second_trays.low * tray
    and plan.fail_below == family.fail_below.high
    and plan.pass_from == family.pass_from.low
}

// Returns a plan that uses the fewest seeds in the family. Its pass mark makes no difference to
// that.
pub fn Family.cheapest_plan(self, tray: Int) -> Plan {
  @plan(@second_trays.low * tray, @narrowest_cuts())
}

pub fn Family.dearest_plan(self, tray: Int) -> Plan {
  @plan(@second_trays.high * tray, @widest_cuts())
}

fn Family.plan(self, second: Size, cuts: Cuts) -> Plan {
  Cuts { fail_below, pass_from } = cuts
  Plan { first: @first, second, fail_below, pass_from, total_to_pass: 0 }
}

// These cuts call for a second batch least often, and so use the fewest seeds.
pub fn Family.narrowest_cuts(self) -> Cuts {
  Cuts { fail_below: @fail_below.high, pass_from: @pass_from.low }
}

// These cuts leave the most to the second batch, and so allow the lowest risks.
pub fn Family.widest_cuts(self) -> Cuts {
  Cuts { fail_below: @fail_below.low, pass_from: @pass_from.high }
}

pub fn Family.most_lenient_cuts(self) -> Cuts {
  Cuts { fail_below: @fail_below.low, pass_from: @pass_from.low }
}

pub fn Family.strictest_cuts(self) -> Cuts {
  Cuts { fail_below: @fail_below.high, pass_from: @pass_from.high }
}

// A sprawling family is split before it's looked at, so that a huge bench doesn't bring huge
// batches into the search.
pub fn Family.is_sprawling(self) -> Bool { @second_trays.high > 2 * @second_trays.low }

// No plan is lost: each is in one of the parts. There are none just if each span has one choice.
pub spec fn Family.is_split_into(self, parts: (Family, Family)?) -> Bool {
  is_single = @second_trays.is_single() and @has_single_cuts()
  (one, other) = parts else return is_single
  not is_single
    and one.first == @first
    and other.first == @first
    and every trays: Int, low: Int, high: Int {
      @has(trays, low, high) == (one.has(trays, low, high) or other.has(trays, low, high))
    }
}

// Splits the span that makes the most difference to the seeds that a good lot uses, given what the
// first batch of such a lot gives.
pub fn Family.split_by_cost(self, good: Distribution) -> (Family, Family)? {
  claim @is_split_into(result)

  (low, high) = (@second_trays.low, @second_trays.high)
  if @is_sprawling() { return @split_second() }

  always_sown = good.below(@pass_from.low) - good.below(@fail_below.high)
  second_spread = F64(high - low) / F64(low) * always_sown
  (fail_spread, pass_spread) = (spread(@fail_below, good), spread(@pass_from, good))
  if low < high and (@has_single_cuts() or second_spread >= max(fail_spread, pass_spread)) {
    return @split_second()
  }

  @split_cuts(fail_spread > pass_spread, good, good)
}

// Splits a family that only its risks can rule out. The second batch comes first, because the bound
// that allows no coin is loose for more than one size. Then it's the cut that can use up more
// of a limit, on the lots that it would wrong.
pub fn Family.split_by_risk(
  self,
  good: Distribution,
  poor: Distribution,
  request: Request,
) -> (Family, Family)? {
  claim @is_split_into(result)

  if not @second_trays.is_single() { return @split_second() }

  grower_ratio = spread(@fail_below, good) / F64(request.grower_risk)
  buyer_ratio = spread(@pass_from, poor) / F64(request.buyer_risk)
  @split_cuts(grower_ratio > buyer_ratio, good, poor)
}

fn Family.has_single_cuts(self) -> Bool { @fail_below.is_single() and @pass_from.is_single() }

// Halves one span of cuts, by the chances that are given for it.
fn Family.split_cuts(
  self,
  failing_matters_more: Bool,
  for_failing: Distribution,
  for_passing: Distribution,
) -> (Family, Family)? {
  if @has_single_cuts() { return none }
  if @pass_from.is_single() or (not @fail_below.is_single() and failing_matters_more) {
    (lower, upper) = @fail_below.split_after(median(@fail_below, for_failing))
    return (Family { ..self, fail_below: lower }, Family { ..self, fail_below: upper })
  }

  (lower, upper) = @pass_from.split_after(median(@pass_from, for_passing))
  (Family { ..self, pass_from: lower }, Family { ..self, pass_from: upper })
}

fn Family.split_second(self) -> (Family, Family) {
  require not @second_trays.is_single()

  // The lower part is never left sprawling.
  Span { low, high } = @second_trays
  last = Span { low, high: min(high, 2 * low + 1) }.roundest()
  (lower, upper) = @second_trays.split_after(last)
  (Family { ..self, second_trays: lower }, Family { ..self, second_trays: upper })
}

// Returns how much the choice of a cut from this span can change the chance of a second batch.
fn spread(cuts: Span, counts: Distribution) -> F64 {
  counts.below(cuts.high) - counts.below(cuts.low)
}

// Halving a span by chance keeps the many cuts in a far tail, which all act alike, in one family.
fn median(cuts: Span, counts: Distribution) -> Size {
  require cuts.low < cuts.high

  halfway = counts.below(cuts.low) + spread(cuts, counts) / 2.0
  last_where(cuts.low, cuts.high - 1, cut => counts.below(cut) <= halfway)
}
