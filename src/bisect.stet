// Bisection over whole numbers.

// Returns the last number from `low` through `high` that passes the test, taking it that `low`
// does. Even if rounding makes the test waver, the result passes and the number after it doesn't.
pub fn last_where<E>(low: Size, high: Size, passes: fn(Size) -> Bool fails E) -> Size {
  require low <= high
  claim if succeeds { low <= result <= high }

  var passing = low, failing = high + 1
  while failing - passing > 1 {
    middle = passing + (failing - passing) / 2
    if passes(middle) { passing = middle } else { failing = middle }
  }

  passing
}

test "bisection finds the edge, or stops at an end" (low: u8, width: u8, edge: u16) {
  high = Int(low) + width
  expect last_where(low, high, n => n <= edge) == Int(edge).clamp(low, high)
}
