// Bounds of 0 would meet the claims, so these tests see that the bounds are tight.
import ./binomial { Distribution, rounding }
import ./request { Rate }

test "the bounds for three seeds at 50% are just under the chances worked by hand" {
  bounds = LowerBounds.new(Odds.of(50), 3)
  for count, eighths in [1, 3, 3, 1] {
    expect 0 <= one / 8 * eighths - bounds.between(count, count + 1) < 100
  }

  expect bounds.below(0) == 0 and bounds.at_least(4) == 0
  expect bounds.below(2) == bounds.between(-5, 2) and bounds.at_least(2) == bounds.between(2, 99)
}

test "a count that's certain has all of the chance" {
  expect one - LowerBounds.new(Odds.of(0), 50).below(1) < 1_000
  expect LowerBounds.new(Odds.of(100), 50).at_least(50) > one - 1_000
  expect LowerBounds.new(Odds.of(90), 0).at_least(0) == one
}

// No bound is too high, so what their sum lacks is the most that any of them can lack.
fn shortfall(seeds: Size, rate: Rate) -> F64 {
  F64(one - LowerBounds.new(Odds.of(rate), seeds).at_least(0)) / F64(one)
}

test "the bounds lose less than floats may" (seeds: u16, rate: Rate) {
  expect 0.0 <= shortfall(seeds, rate) <= rounding(seeds)
}

test "the bounds lose less than floats may for the largest batch that the search takes on" {
  set_time_limit(120s)
  seeds = 7_000_000_000
  expect 0.0 <= shortfall(seeds, each(0.0001, 50, 99.9999)) <= rounding(seeds)
}

test "the bounds agree with lgamma's chances, which share no arithmetic with them" (
  seeds: u16,
  rate: Rate,
) {
  (bounds, floats) = (LowerBounds.new(Odds.of(rate), seeds), Distribution.new(seeds, rate))
  for count in floats.lowest - 1..=floats.lowest + floats.chances.size {
    expect (F64(bounds.below(count)) / F64(one) - floats.below(count)).abs() <= rounding(seeds)
  }
}
