fn is_close(found: F64, wanted: F64) -> Bool { (found - wanted).abs() <= 1e-12 * wanted }

test "the chances for three seeds at 90% are those worked by hand" {
  counts = Distribution.new(3, 90)
  for count, chance in [0.001, 0.027, 0.243, 0.729] {
    expect is_close(counts.chances[count], chance)
  }

  expect is_close(counts.below(2), 0.028) and is_close(counts.at_least(2), 0.972)
  expect counts.below(0) == 0.0 and counts.at_least(4) == 0.0
  expect is_close(counts.below(99), 1.0) and is_close(counts.at_least(-5), 1.0)
  expect counts.between(1, 3) == (1, counts.chances[1..3])
}

test "two batches together give what's added up one count at a time" {
  (first, second) = (Distribution.new(600, 70), Distribution.new(each(0, 5, 600), 70))
  (from, to) = each((0, 601), (0, 100), (400, 430), (420, 420))
  total = each(0, 300, 423, 840, 1000, 1201)
  var below = 0.0, at_least = 0.0
  for at, chance in first.chances {
    count = first.lowest + at
    if not (from <= count < to) { continue }
    below += chance * second.below(total - count)
    at_least += chance * second.at_least(total - count)
  }

  expect is_close(first.then_below(from, to, second, total), below)
  expect is_close(first.then_at_least(from, to, second, total), at_least)
}

test "a rate of 0% or 100% gives one count" {
  expect Distribution.new(50, 0).below(1) == 1.0 and Distribution.new(50, 0).at_least(1) == 0.0
  expect Distribution.new(50, 100).below(50) == 0.0 and Distribution.new(50, 100).below(51) == 1.0
}

test "a tiny tail keeps its digits" {
  expect is_close(Distribution.new(12, 10).at_least(12), 1e-12)
  expect is_close(Distribution.new(12, 90).below(1), 1e-12)
}

test "every distribution sums to one, with room to spare" (seeds: u16, rate: Rate) {
  expect (Distribution.new(seeds, rate).chances.sum() - 1.0).abs() <= rounding(seeds) / 4.0
}

test "a distribution of ten million seeds sums to one, with room to spare" {
  rate: Rate = each(0.0001, 50, 93.7, 99.9999)
  seeds = 10_000_000
  expect (Distribution.new(seeds, rate).chances.sum() - 1.0).abs() <= rounding(seeds) / 4.0
}

test "a wrong answer from the C library is caught by the sum" {
  LogFactorials.through.answer_next([each(6.0.ln() + 1e-9, 0.0, F64.nan(), F64.infinity())])
  expect Distribution.new(3, 90) fails :wrong_sum(3, _)
}

test "a batch that's too large for the check is refused" {
  expect Distribution.new(1 << 40, 90) fails :too_many_seeds(_)
}
