// The binomial distribution in whole numbers, as the claims about risks define it.
//
// A chance for n seeds is a whole number, its *weight*, out of `odds.whole()` to the nth power.
import big { power }
import ./request { Rate, certain }

// A germination rate, such as 9 to 1 for 90%.
pub data Odds { germinated: Size, dormant: Size } where 1 <= germinated + dormant <= certain

// The odds are in their lowest terms, which keeps the weights short.
pub fn Odds.of(rate: Rate) -> Odds {
  claim result.germinated * certain == rate.units * (result.germinated + result.dormant)

  common = rate.units.gcd(certain)
  germinated = rate.units / common
  Odds { germinated, dormant: certain / common - germinated }
}

pub fn Odds.whole(self) -> Int { @germinated + @dormant }

// The weight of exactly `count` seeds germinating. The last seed either did or didn't.
pub spec fn Odds.exactly(self, seeds: Int, count: Int) -> Int {
  decreases seeds
  claim if count < 0 or count > max(seeds, 0) { result == 0 }

  if seeds <= 0 {
    return if count == 0 { 1 } else { 0 }
  }

  @germinated * @exactly(seeds - 1, count - 1) + @dormant * @exactly(seeds - 1, count)
}

pub spec fn Odds.at_least(self, seeds: Int, count: Int) -> Int {
  decreases seeds + 1 - count

  if count > seeds { 0 } else { @exactly(seeds, count) + @at_least(seeds, count + 1) }
}

pub proof fn all_germinate(odds: Odds, seeds: Int) {
  require seeds >= 0
  claim odds.exactly(seeds, seeds) == power(odds.germinated, seeds)

  if seeds > 0 { all_germinate(odds, seeds - 1) }
}

pub proof fn none_can_germinate(odds: Odds, seeds: Int, count: Int) {
  require seeds >= 0, odds.germinated == 0
  claim odds.exactly(seeds, count) == if count == 0 { power(odds.dormant, seeds) } else { 0 }

  if seeds > 0 { none_can_germinate(odds, seeds - 1, count) }
}

// Each count's weight is a simple multiple of the next one's.
pub proof fn neighbors_ratio(odds: Odds, seeds: Int, count: Int) {
  require seeds >= 0
  claim odds.exactly(seeds, count) * ((seeds - count) * odds.germinated)
    == odds.exactly(seeds, count + 1) * ((count + 1) * odds.dormant)

  if seeds > 0 {
    neighbors_ratio(odds, seeds - 1, count - 1)
    neighbors_ratio(odds, seeds - 1, count)
  }
}

pub proof fn no_count_is_negative(odds: Odds, seeds: Int, count: Int) {
  require seeds >= 0
  decreases -count
  claim odds.at_least(seeds, count) == odds.at_least(seeds, max(count, 0))

  if count < 0 { no_count_is_negative(odds, seeds, count + 1) }
}

pub proof fn tail_without_seeds(odds: Odds, count: Int) {
  claim odds.at_least(0, count) == if count <= 0 { 1 } else { 0 }

  no_count_is_negative(odds, 0, count)
}

pub proof fn tail_by_last_seed(odds: Odds, seeds: Int, count: Int) {
  require seeds > 0
  decreases seeds + 1 - count
  claim odds.at_least(seeds, count)
    == odds.germinated * odds.at_least(seeds - 1, count - 1)
      + odds.dormant * odds.at_least(seeds - 1, count)

  if count <= seeds { tail_by_last_seed(odds, seeds, count + 1) }
}

// The exact distribution sums to one.
pub proof fn tail_of_all(odds: Odds, seeds: Int, count: Int) {
  require seeds >= 0, count <= 0
  decreases seeds
  claim odds.at_least(seeds, count) == power(odds.whole(), seeds)

  if seeds == 0 {
    tail_without_seeds(odds, count)
  } else {
    tail_by_last_seed(odds, seeds, count)
    tail_of_all(odds, seeds - 1, count - 1)
    tail_of_all(odds, seeds - 1, count)
  }
}

// The same odds, with dormant seeds counted in place of those that germinate.
pub fn Odds.reversed(self) -> Odds { Odds { germinated: @dormant, dormant: @germinated } }

pub proof fn reversing_mirrors(odds: Odds, seeds: Int, count: Int) {
  require seeds >= 0
  decreases seeds
  claim odds.reversed().exactly(seeds, seeds - count) == odds.exactly(seeds, count)
  claim odds.reversed().at_least(seeds, seeds + 1 - count) + odds.at_least(seeds, count)
    == power(odds.whole(), seeds)

  if seeds == 0 {
    tail_without_seeds(odds, count)
    tail_without_seeds(odds.reversed(), 1 - count)
  } else {
    reversing_mirrors(odds, seeds - 1, count - 1)
    reversing_mirrors(odds, seeds - 1, count)
    tail_by_last_seed(odds, seeds, count)
    tail_by_last_seed(odds.reversed(), seeds, seeds + 1 - count)
  }
}

pub proof fn weights_are_not_negative(odds: Odds, seeds: Int, count: Int) {
  decreases seeds
  claim odds.exactly(seeds, count) >= 0

  if seeds > 0 {
    weights_are_not_negative(odds, seeds - 1, count - 1)
    weights_are_not_negative(odds, seeds - 1, count)
  }
}

pub proof fn tails_shrink(odds: Odds, seeds: Int, from: Int, to: Int) {
  require from <= to
  decreases to - from
  claim odds.at_least(seeds, from) >= odds.at_least(seeds, to)

  if from < to {
    weights_are_not_negative(odds, seeds, from)
    tails_shrink(odds, seeds, from + 1, to)
  }
}

pub proof fn tail_is_a_chance(odds: Odds, seeds: Int, count: Int) {
  require seeds >= 0
  claim 0 <= odds.at_least(seeds, count) <= power(odds.whole(), seeds)

  tails_shrink(odds, seeds, count, max(count, seeds + 1))
  tail_of_all(odds, seeds, min(count, 0))
}
