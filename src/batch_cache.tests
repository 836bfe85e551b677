import ./helpers { usual_request }
import ./log_factorials { LogFactorials }

test "a batch that's asked for often is worked out once, however many others are dropped" {
  var batches = BatchCache.new(usual_request)
  _ = batches.get(1)
  calls_for_each = LogFactorials.through.calls.size
  for seeds in 2..=most_kept_batches + 2 {
    expect batches.get(seeds).seeds == seeds and batches.get(1).seeds == 1
  }

  expect LogFactorials.through.calls.size == calls_for_each * (most_kept_batches + 2)
  expect not batches.recent.has(2) and not batches.older.has(2)
}
