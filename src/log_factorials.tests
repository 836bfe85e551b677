// These tests call the real C code, in its sandbox.

test "each log factorial is the sum of the logs up to it" {
  var sum = 0.0
  for k, log in LogFactorials.through(0, 500) {
    if k > 1 { sum += F64(k).ln() }
    expect (log - sum).abs() <= 1e-14 * sum
  }
}

test "a range may start anywhere, and includes its end" {
  expect LogFactorials.through(7, 9) == LogFactorials.through(0, 9)[7..]
  expect LogFactorials.through(1, 1) == [0.0]
}
