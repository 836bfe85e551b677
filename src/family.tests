import ./helpers { usual_request }

// Splits a family for as long as it can be, and counts the choices that it ends with.
fn count_choices(
  family: Family,
  split: fn(Family) -> (Family, Family)?,
  edit seen: Map<(Int, Int, Int), Int>,
) {
  (one, other) = split(family) else {
    expect family.second_trays.is_single() and family.narrowest_cuts() == family.widest_cuts()
    seen.increment((family.second_trays.low, family.fail_below.low, family.pass_from.low))
    return
  }

  count_choices(one, split, edit seen)
  count_choices(other, split, edit seen)
}

test "splitting reaches each choice once" {
  family = Family {
    first: 12,
    second_trays: Span { low: 1, high: 9 },
    fail_below: Span { low: 0, high: 7 },
    pass_from: Span { low: 9, high: 13 },
  }

  (good, poor) = (Distribution.new(12, each(10, 70, 100)), Distribution.new(12, each(0, 5)))
  by_risk = each(false, true)
  var seen = Map<(Int, Int, Int), Int>()
  count_choices(family, part => {
    if by_risk { part.split_by_risk(good, poor, usual_request) } else { part.split_by_cost(good) }
  }, edit seen)

  expect seen.size == 9 * 8 * 5 and seen.all((_, times) => times == 1)
}

test "by risk, the second batch is settled first, and then the cut that wrongs more lots" {
  (good, poor) = (Distribution.new(100, 90), Distribution.new(100, 80))
  family = Family {
    first: 100,
    second_trays: Span { low: 7, high: 8 },
    fail_below: Span { low: 0, high: 84 },
    pass_from: Span { low: 90, high: 101 },
  }

  (smaller, _) = try family.split_by_risk(good, poor, usual_request)
  expect smaller == Family { ..family, second_trays: Span { low: 7, high: 7 } }

  // The choice of `pass_from` matters to 58% of good lots, but only to 0.6% of poor ones.
  expect smaller.split_by_cost(good) is some((one, _)) and one.fail_below == family.fail_below
  expect smaller.split_by_risk(good, poor, usual_request) is some((other, _))
    and other.pass_from == family.pass_from
}

expect Span { low: 1, high: 2 }.roundest() == 1
expect Span { low: 4097, high: 7886 }.roundest() == 6144
expect Span { low: 4097, high: 8192 }.roundest() == 6144
expect Span { low: 4096, high: 8192 }.roundest() == 4096

test "a round ceiling is near the span's end" (low: u16, width: u16) {
  span = Span { low, high: Int(low) + width }
  expect span.high <= span.round_ceiling() <= span.high + width / 8
}

expect Span { low: 8193, high: 15932 }.round_ceiling() == 16384
