// These tests run the real main on a simulated machine.
import server/scenarios { CommandResult, run_command }

fn with_tool(scene: fn()) { scenarios.run(main, autostart: false, scene) }

const usual = "--good 90 --poor 80 --grower-risk 5 --buyer-risk 10 --tray 25 --bench 8"

test "the usual request is read" with scenarios {
  with_tool(() => {
    expect run_command(usual) == CommandResult { stdout: "The bench holds 200 seeds.\n" }
  })
}

// Runs the usual request with one part of it replaced, and expects it to be refused.
fn expect_refusal(part: Str, replacement: Str, message: Str) {
  expect run_command(usual.replace(part, replacement))
    == CommandResult { exit_code: 2, stderr: "seedplan: {message} (see --help)\n" }
}

test "a request that makes no sense is refused" with scenarios {
  with_tool(() => {
    expect_refusal("good 90", "good 100.1", "--good: has to be a percentage from 0 to 100")
    expect_refusal("poor 80", "poor -1", "--poor: has to be a percentage from 0 to 100")
    expect_refusal("good 90", "good nan", "--good has to be a number with at most 4 decimal places")
    expect_refusal("poor 80", "poor 90", "--poor has to be below --good")
    between = "has to be a percentage above 0 and below 100"
    expect_refusal("risk 5", "risk 0", "--grower-risk: {between}")
    expect_refusal("risk 10", "risk 100", "--buyer-risk: {between}")
    expect_refusal("tray 25", "tray 0", "--tray: has to be at least 1")
    expect_refusal("bench 8", "bench 0", "--bench: has to be at least 1")
    expect_refusal(" --bench 8", "", "--bench is needed")
    expect_refusal(
      "bench 8",
      "bench {Int.max_value()}",
      "--tray times --bench is too many seeds to count",
    )
  })
}
