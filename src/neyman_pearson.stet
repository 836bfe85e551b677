// The Neyman-Pearson lemma, which the search rules out families of plans by. Only proofs use this.
//
// Put a price on each kind of mistake, such that a lot with some total is as costly to pass as to
// fail. Then a pass mark at that total, or just above it, has the lowest cost of all ways to judge
// the same seeds. So no plan can have both risks lower than a mix of those two marks has.
import big { power }
import ./odds { Odds }
import ./plan { Plan }
import ./promise { all_weight, protects_buyer, protects_grower, risk_weight }
import ./request { Party, Request, certain }
import ./stricter { limits_by_walk }
import ./walk { Rest, start, walk_is_the_plan }

// Whether the wide plan sees all the seeds that the other does, and where it decides without a look
// at its total, the other decides the same.
pub spec fn leaves_as_much_open(wide: Rest, other: Rest) -> Bool {
  is_one_mark = wide.second == 0
    and wide.fail_below == wide.total_to_pass
    and wide.pass_from == wide.total_to_pass
  has_wider_cuts = wide.first == other.first
    and wide.fail_below <= other.fail_below <= other.pass_from <= wide.pass_from

  wide.first + wide.second >= other.first + other.second and (is_one_mark or has_wider_cuts)
}

// Whether two plans differ only in that the second one's final pass mark is one higher.
pub spec fn are_one_mark_apart(lenient: Plan, strict: Plan) -> Bool {
  same_cuts = strict.fail_below == lenient.fail_below and strict.pass_from == lenient.pass_from
  strict.first == lenient.first
    and strict.second == lenient.second
    and strict.total_to_pass == lenient.total_to_pass + 1
    and (same_cuts or lenient.second == 0)
}

// A weighted coin, which chooses the plan to follow. Its tosses fall to each in this proportion.
pub spec data Mix { lenient: Plan, strict: Plan, lenient_tosses: Int, strict_tosses: Int }

pub spec fn Mix.breaks_limit(self, request: Request, party: Party) -> Bool {
  odds = Odds.of(request.rate(party))
  risk = @lenient_tosses * risk_weight(@lenient, odds, party)
    + @strict_tosses * risk_weight(@strict, odds, party)
  risk * certain
    > (@lenient_tosses + @strict_tosses) * (request.limit(party).units * all_weight(@lenient, odds))
}

// If the mix breaks both limits, then the other plan breaks at least one.
pub proof fn no_plan_beats_a_mix(mix: Mix, other: Plan, request: Request) {
  require mix.lenient_tosses >= 0,
    mix.strict_tosses >= 0,
    are_one_mark_apart(mix.lenient, mix.strict)
  require leaves_as_much_open(start(mix.lenient), start(other))
  require leaves_as_much_open(start(mix.strict), start(other))
  require mix.breaks_limit(request, :grower), mix.breaks_limit(request, :buyer)
  require request.poor > 0 or request.good < 100  // Otherwise both prices may be 0.
  claim not (protects_grower(other, request) and protects_buyer(other, request))

  Mix { lenient, strict, lenient_tosses, strict_tosses } = mix
  (good, poor) = (Odds.of(request.good), Odds.of(request.poor))
  seeds = lenient.first + lenient.second
  lots = Lots { good, poor, seeds, tie: lenient.total_to_pass }
  good_is_likelier(request)
  one_price_is_positive(lots)
  mark_gains_most(lots, start(lenient), start(other), 0, 0)
  mark_gains_most(lots, start(strict), start(other), 0, 0)

  limits_by_walk(other, request, seeds)
  walk_is_the_plan(lenient, good, seeds)
  walk_is_the_plan(lenient, poor, seeds)
  walk_is_the_plan(strict, good, seeds)
  walk_is_the_plan(strict, poor, seeds)
  cheapest_risks_cant_both_be_higher(
    Pair { grower: lots.grower_price(0, 0), buyer: lots.buyer_price(0, 0) },
    lots.risks(start(lenient)),
    lots.risks(start(strict)),
    lots.risks(start(other)),
    Pair {
      grower: request.grower_risk.units * power(good.whole(), seeds),
      buyer: request.buyer_risk.units * power(poor.whole(), seeds),
    },
    lenient_tosses,
    strict_tosses,
  )
}

// The two kinds of lot, the seeds that are judged, and the total that the prices make a tie.
spec data Lots { good: Odds, poor: Odds, seeds: Int, tie: Int }

spec data Pair { grower: Int, buyer: Int }

spec fn Lots.is_valid(self) -> Bool {
  0 <= @tie <= @seeds and @good.germinated * @poor.dormant >= @poor.germinated * @good.dormant
}

// The weight of one particular order in which seeds germinate or stay dormant.
spec fn sequence(odds: Odds, germinated: Int, dormant: Int) -> Int {
  claim result >= 0

  proof big.power_is_nonnegative(odds.germinated, germinated)
  proof big.power_is_nonnegative(odds.dormant, dormant)

  power(odds.germinated, germinated) * power(odds.dormant, dormant)
}

// The price of failing a good lot, times the weight of the seeds that have been seen so far.
spec fn Lots.grower_price(self, germinated: Int, dormant: Int) -> Int {
  sequence(@poor, @tie, @seeds - @tie) * sequence(@good, germinated, dormant)
}

spec fn Lots.buyer_price(self, germinated: Int, dormant: Int) -> Int {
  sequence(@good, @tie, @seeds - @tie) * sequence(@poor, germinated, dormant)
}

spec fn Lots.risks(self, whole_plan: Rest) -> Pair {
  Pair {
    grower: power(@good.whole(), @seeds) - whole_plan.passing(@good, @seeds),
    buyer: whole_plan.passing(@poor, @seeds),
  }
}

// What the rest of a plan saves, against failing every lot.
spec fn Lots.gain(self, rest: Rest, germinated: Int, dormant: Int) -> Int {
  left = @seeds - germinated - dormant
  @grower_price(germinated, dormant) * rest.passing(@good, left)
    - @buyer_price(germinated, dormant) * rest.passing(@poor, left)
}

proof fn good_is_likelier(request: Request) {
  spec good = Odds.of(request.good)
  spec poor = Odds.of(request.poor)
  claim good.germinated * poor.dormant >= poor.germinated * good.dormant
  claim good.germinated > 0 and poor.dormant > 0
  claim if request.poor > 0 { poor.germinated > 0 }
  claim if request.good < 100 { good.dormant > 0 }

  mul_monotonic(request.poor.units, request.good.units, good.whole() * poor.whole())
}

proof fn one_price_is_positive(lots: Lots) {
  require lots.good.germinated > 0, lots.poor.dormant > 0
  require lots.poor.germinated > 0 or lots.good.dormant > 0
  claim lots.grower_price(0, 0) >= 0 and lots.buyer_price(0, 0) >= 0
  claim lots.grower_price(0, 0) + lots.buyer_price(0, 0) > 0
}

proof fn mark_gains_most(lots: Lots, wide: Rest, other: Rest, germinated: Int, dormant: Int) {
  require lots.is_valid(), germinated >= 0, dormant >= 0, leaves_as_much_open(wide, other)
  require wide.first >= 0, wide.second >= 0, other.first >= 0, other.second >= 0
  require wide.first + wide.second == lots.seeds - germinated - dormant
  require lots.tie <= wide.total_to_pass + germinated <= lots.tie + 1
  decreases wide.first + wide.second
  claim lots.gain(other, germinated, dormant) <= lots.gain(wide, germinated, dormant)

  if wide.first + wide.second == 0 {
    prices_cross_at_the_tie(lots, germinated, dormant)
  } else {
    mark_gains_most(lots, wide.after(1), other.after(1), germinated + 1, dormant)
    mark_gains_most(lots, wide.after(0), other.after(0), germinated, dormant + 1)
    gain_by_next_seed(lots, wide, germinated, dormant)
    gain_by_next_seed(lots, other, germinated, dormant)
  }
}

proof fn gain_by_next_seed(lots: Lots, rest: Rest, germinated: Int, dormant: Int) {
  require germinated >= 0, dormant >= 0, germinated + dormant < lots.seeds
  claim lots.gain(rest, germinated, dormant)
    == lots.gain(rest.after(1), germinated + 1, dormant)
      + lots.gain(rest.after(0), germinated, dormant + 1)
}

proof fn prices_cross_at_the_tie(lots: Lots, germinated: Int, dormant: Int) {
  require lots.is_valid(), germinated >= 0, dormant >= 0, germinated + dormant == lots.seeds

  spec grower = lots.grower_price(germinated, dormant)
  spec buyer = lots.buyer_price(germinated, dormant)
  claim if germinated >= lots.tie { grower >= buyer }
  claim if germinated <= lots.tie { grower <= buyer }

  if germinated >= lots.tie {
    more_favors_good(lots.good, lots.poor, lots.tie, dormant, germinated - lots.tie)
  } else {
    more_favors_good(lots.good, lots.poor, germinated, lots.seeds - lots.tie, lots.tie - germinated)
  }
}

// The more seeds germinate, the likelier a good lot is against a poor one.
proof fn more_favors_good(good: Odds, poor: Odds, germinated: Int, dormant: Int, more: Int) {
  require germinated >= 0, dormant >= 0, more >= 0
  require good.germinated * poor.dormant >= poor.germinated * good.dormant
  decreases more
  claim sequence(poor, germinated, dormant + more) * sequence(good, germinated + more, dormant)
    >= sequence(good, germinated, dormant + more) * sequence(poor, germinated + more, dormant)

  if more > 0 {
    more_favors_good(good, poor, germinated, dormant, more - 1)
    last = more - 1
    product_grows(
      sequence(good, germinated, dormant + last) * sequence(poor, germinated + last, dormant),
      poor.germinated * good.dormant,
      sequence(poor, germinated, dormant + last) * sequence(good, germinated + last, dormant),
      good.germinated * poor.dormant,
    )
  }
}

spec fn cost(prices: Pair, risks: Pair) -> Int {
  prices.grower * risks.grower + prices.buyer * risks.buyer
}

proof fn cheapest_risks_cant_both_be_higher(
  prices: Pair,
  lenient: Pair,
  strict: Pair,
  other: Pair,
  limits: Pair,
  lenient_tosses: Int,
  strict_tosses: Int,
) {
  spec tosses = lenient_tosses + strict_tosses
  spec grower = lenient_tosses * lenient.grower + strict_tosses * strict.grower
  spec buyer = lenient_tosses * lenient.buyer + strict_tosses * strict.buyer

  require prices.grower >= 0, prices.buyer >= 0, prices.grower + prices.buyer > 0
  require lenient_tosses >= 0, strict_tosses >= 0
  require cost(prices, lenient) <= cost(prices, other), cost(prices, strict) <= cost(prices, other)
  require grower * certain > tosses * limits.grower, buyer * certain > tosses * limits.buyer

  claim other.grower * certain > limits.grower or other.buyer * certain > limits.buyer

  mul_monotonic(cost(prices, lenient), cost(prices, other), lenient_tosses)
  mul_monotonic(cost(prices, strict), cost(prices, other), strict_tosses)
  if other.grower * certain <= limits.grower and other.buyer * certain <= limits.buyer {
    scaling_keeps_order(tosses * other.grower, grower, prices.grower)
    scaling_keeps_order(tosses * other.buyer, buyer, prices.buyer)
  }
}
