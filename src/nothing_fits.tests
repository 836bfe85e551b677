// What the real main prints when nothing fits on the bench.
import server/scenarios { CommandResult }
import ./helpers { usual_request }
import ./main { run_request, with_tool }
import ./request { Request }

// Expects no card, and these lines after the one that gives the reason.
fn expect_nothing_fits(request: Request, reason: Str, ways_forward: [Str]) {
  stderr = "seedplan: nothing fits on the bench: {reason}\n{ways_forward.join("\n")}\n"
  with_tool(() => {
    expect run_request(request) == CommandResult { exit_code: 1, stderr }
  })
}

test "when nothing fits on the bench, the program says so" with scenarios {
  expect_nothing_fits(
    Request { ..usual_request, bench: 4 },
    "no test of up to 100 seeds (4 trays) with one final pass mark meets both risk limits",
    [
      "The smallest bench that would do is 125 seeds (5 trays).",
      "A test fits this bench with --clear-bench.",
    ],
  )
}

test "when nothing fits on a bench that's cleared, the size is given for a batch" with scenarios {
  expect_nothing_fits(
    Request { ..usual_request, bench: 2, clear_bench: true },
    "no test of up to 50 seeds (2 trays) a batch with one final pass mark meets both risk limits",
    ["The smallest bench that would do is 75 seeds (3 trays)."],
  )
}

test "when nothing fits under a second-batch limit, that limit is named" with scenarios {
  perfect = Request { ..usual_request, good: 100, poor: 90, buyer_risk: 1 }
  expect_nothing_fits(
    Request { ..perfect, bench: 1, clear_bench: true, second_batch_limit: 99 },
    "no test of up to 25 seeds (1 tray) a batch with one final pass mark"
      + " meets both risk limits and the second-batch limit",
    [
      "The smallest bench that would do is 50 seeds (2 trays).",
      "A test fits this bench without --second-batch-limit.",
    ],
  )
}

const close_request = Request { ..usual_request, poor: 85, buyer_risk: 5, tray: 50 }

test "--percent makes no difference when nothing fits" with scenarios {
  with_tool(() => {
    run = run_request(Request { ..close_request, percent: true })
    expect run.exit_code == 1 and run.stdout == "" and run.stderr.contains("500 seeds")
    expect run == run_request(close_request)
  })
}

// Expects nothing to fit, and returns the lines that follow the one that says so.
fn ways_forward_for(request: Request) -> List<Text> {
  run = run_request(request)
  expect run.exit_code == 1 and run.stdout == ""
  run.stderr.lines()[1..].map(line => "{line}")
}

test "the ways forward come in order" with scenarios {
  with_tool(() => {
    expect ways_forward_for(close_request) == [
      "The smallest bench that would do is 500 seeds (10 trays).",
      "A test fits this bench with --clear-bench.",
    ]
    limited = Request { ..usual_request, tray: 20, bench: 6, second_batch_limit: 5 }
    expect ways_forward_for(limited) == [
      "The smallest bench that would do is 140 seeds (7 trays).",
      "A test fits this bench with --clear-bench.",
      "A test fits this bench without --second-batch-limit.",
    ]
  })
}

const no_bench = "No bench of up to 2,000 seeds would do."
const not_tried = "Your bench holds more than 2,000 seeds, so no way forward was tried."

test "there may be no way forward" with scenarios {
  with_tool(() => {
    expect ways_forward_for(Request { ..close_request, poor: 89, tray: 100, bench: 4 })
      == [no_bench]
  })
}

test "on a large bench, the analyst is told that no way forward was tried" with scenarios {
  with_tool(() => {
    closer = Request { ..close_request, poor: 88, tray: 100 }
    expect ways_forward_for(Request { ..closer, bench: 20 })
      == [no_bench, "A test fits this bench with --clear-bench."]
    expect ways_forward_for(Request { ..closer, bench: 26 })
      == [not_tried, "You could try a larger bench, or adding --clear-bench."]
    limited = Request { ..closer, poor: 89, bench: 21, clear_bench: true, second_batch_limit: 20 }
    expect ways_forward_for(limited)
      == [not_tried, "You could try a larger bench, or dropping --second-batch-limit."]
  })
}

test "from 2,001 seeds no way is tried, and each change that's open is named" with scenarios {
  (tray, bench) = each((1, 2_000), (2_000, 1), (1, 2_001), (2_001, 1), (25, 80), (25, 4_000))
  hopeless = Request { ..close_request, poor: 89.9, tray, bench }
  (request, changes) = each(
    (hopeless, ", or adding --clear-bench"),
    (Request { ..hopeless, clear_bench: true }, ""),
    (
      Request { ..hopeless, second_batch_limit: 100 },
      ", or adding --clear-bench, or dropping --second-batch-limit",
    ),
    (
      Request { ..hopeless, clear_bench: true, second_batch_limit: 0 },
      ", or dropping --second-batch-limit",
    ),
  )
  with_tool(() => {
    if tray * bench > 2_000 {
      expect ways_forward_for(request) == [not_tried, "You could try a larger bench{changes}."]
    } else {
      expect ways_forward_for(request) == [no_bench]
    }
  })
}
