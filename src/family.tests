// Splits a family for as long as it can be, and counts the choices that it ends with.
fn count_choices(family: Family, good: Distribution, edit seen: Map<(Int, Int, Int), Int>) {
  (one, other) = family.split(good) else {
    expect family.second_trays.is_single() and family.narrowest_cuts() == family.widest_cuts()
    seen.increment((family.second_trays.low, family.fail_below.low, family.pass_from.low))
    return
  }

  count_choices(one, good, edit seen)
  count_choices(other, good, edit seen)
}

test "splitting reaches each choice once" {
  family = Family {
    first: 12,
    second_trays: Span { low: 1, high: 9 },
    fail_below: Span { low: 0, high: 7 },
    pass_from: Span { low: 9, high: 13 },
  }

  var seen = Map<(Int, Int, Int), Int>()
  count_choices(family, Distribution.new(12, each(10, 70, 100)), edit seen)
  expect seen.size == 9 * 8 * 5 and seen.all((_, times) => times == 1)
}
