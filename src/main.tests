// These tests run the real main on a simulated machine.
import server/scenarios { CommandResult, run_command }
import ./helpers { usual_request }
import ./log_factorials { LogFactorials }

fn with_tool(scene: fn()) { scenarios.run(main, autostart: false, scene) }

const usual = "--good 90 --poor 80 --grower-risk 5 --buyer-risk 10 --tray 25 --bench 8"

const usual_card = """
  GERMINATION TEST: good lot 90%, poor lot 80%

  1. Sow 50 seeds (2 trays). Count the seeds that germinate.
        0 to 39  FAIL the lot
       40 to 44  SOW a second batch (step 2)
       45 to 50  PASS the lot

  2. Sow another 75 seeds (3 trays). Add its count to the first.
         0 to 106  FAIL the lot
       107 to 125  PASS the lot

  Grower's risk (a good lot fails)  4.2349%  limit 5%
  Buyer's risk (a poor lot passes)  9.5929%  limit 10%

  On average  Seeds  Trays   Second batch
  Good lot     78.1   3.12  37.5% of lots
  Poor lot     90.2   3.61  53.6% of lots

  A single-stage test takes 125 seeds (5 trays), and passes at 107 or more.
  For a good lot, this plan saves 46.9 seeds on average (37.5%).

  """

test "the usual request gets a two-stage card" with scenarios {
  with_tool(() => {
    expect run_command(usual) == CommandResult { stdout: usual_card }
  })
}

const one_tray_card = """
  GERMINATION TEST: good lot 90%, poor lot 50%

  1. Sow 25 seeds (1 tray). Count the seeds that germinate.
        0 to 18  FAIL the lot
       19 to 25  PASS the lot

  Grower's risk (a good lot fails)  0.9477%  limit 5%
  Buyer's risk (a poor lot passes)  0.7317%  limit 10%

  This is a single-stage test.
  No two-stage test with one final pass mark fits and uses fewer seeds.

  """

test "when one tray is enough, the card has one step" with scenarios {
  with_tool(() => {
    expect run_command(usual.replace("poor 80", "poor 50"))
      == CommandResult { stdout: one_tray_card }
  })
}

const balanced_card = """
  GERMINATION TEST: good lot 90%, poor lot 80%

  1. Sow 400 seeds (1 tray). Count the seeds that germinate.
         0 to 341  FAIL the lot
       342 to 400  PASS the lot

  Grower's risk (a good lot fails)  0.1715%  limit 5%
  Buyer's risk (a poor lot passes)  0.2737%  limit 10%

  This is a single-stage test.
  No two-stage test with one final pass mark fits and uses fewer seeds.

  """

test "the pass mark shares out the room that a large tray leaves" with scenarios {
  with_tool(() => {
    expect run_command("--good 90 --poor 80 --grower-risk 5 --buyer-risk 10 --tray 400 --bench 1")
      == CommandResult { stdout: balanced_card }
  })
}

const roomy_card = """
  GERMINATION TEST: good lot 90%, poor lot 70%

  1. Sow 100 seeds (1 tray). Count the seeds that germinate.
         0 to 80  FAIL the lot
       81 to 100  PASS the lot

  Grower's risk (a good lot fails)  0.1979%  limit 5%
  Buyer's risk (a poor lot passes)  0.8888%  limit 10%

  This is a single-stage test.
  No two-stage test with one final pass mark fits and uses fewer seeds.

  """

test "so it does with trays to spare" with scenarios {
  with_tool(() => {
    expect run_command("--good 90 --poor 70 --grower-risk 5 --buyer-risk 10 --tray 100 --bench 4")
      == CommandResult { stdout: roomy_card }
  })
}

const balanced_steps_card = """
  GERMINATION TEST: good lot 95%, poor lot 85%

  1. Sow 100 seeds (1 tray). Count the seeds that germinate.
         0 to 90  FAIL the lot
              91  SOW a second batch (step 2)
       92 to 100  PASS the lot

  2. Sow another 100 seeds (1 tray). Add its count to the first.
         0 to 181  FAIL the lot
       182 to 200  PASS the lot

  Grower's risk (a good lot fails)  2.9173%  limit 5%
  Buyer's risk (a poor lot passes)  2.8998%  limit 5%

  On average  Seeds  Trays  Second batch
  Good lot    103.5   1.03  3.5% of lots
  Poor lot    102.8   1.03  2.8% of lots

  A single-stage test takes 200 seeds (2 trays), and passes at 182 or more.
  For a good lot, this plan saves 96.5 seeds on average (48.3%).

  """

test "so it does at step 2, and in the comparison" with scenarios {
  with_tool(() => {
    expect run_command("--good 95 --poor 85 --grower-risk 5 --buyer-risk 5 --tray 100 --bench 4")
      == CommandResult { stdout: balanced_steps_card }
  })
}

const tied_card = """
  GERMINATION TEST: good lot 75%, poor lot 25%

  1. Sow 4 seeds (1 tray). Count the seeds that germinate.
       0 to 2  FAIL the lot
       3 to 4  PASS the lot

  Grower's risk (a good lot fails)  26.1719%  limit 50%
  Buyer's risk (a poor lot passes)   5.0782%  limit 50%

  This is a single-stage test.
  No two-stage test with one final pass mark fits and uses fewer seeds.

  """

test "of two pass marks that tie, the higher wins" with scenarios {
  with_tool(() => {
    expect run_command("--good 75 --poor 25 --grower-risk 50 --buyer-risk 50 --tray 4 --bench 1")
      == CommandResult { stdout: tied_card }
  })
}

const cleared_card = """
  GERMINATION TEST: good lot 90%, poor lot 80%

  1. Sow 50 seeds (2 trays). Count the seeds that germinate.
        0 to 39  FAIL the lot
       40 to 44  SOW a second batch (step 2)
       45 to 50  PASS the lot

  2. Clear the bench. Sow another 75 seeds (3 trays). Add its count to the first.
         0 to 106  FAIL the lot
       107 to 125  PASS the lot

  Grower's risk (a good lot fails)  4.2349%  limit 5%
  Buyer's risk (a poor lot passes)  9.5929%  limit 10%

  On average  Seeds  Trays   Second batch
  Good lot     78.1   3.12  37.5% of lots
  Poor lot     90.2   3.61  53.6% of lots

  No single-stage test fits on this bench.

  """

test "a bench that's cleared only has to hold one batch at a time" with scenarios {
  with_tool(() => {
    expect run_command(usual.replace("bench 8", "bench 3 --clear-bench"))
      == CommandResult { stdout: cleared_card }
  })
}

const perfect = "--good 100 --poor 90 --grower-risk 5 --buyer-risk 1 --tray 25 --bench 1"

const perfect_card = """
  GERMINATION TEST: good lot 100%, poor lot 90%

  1. Sow 25 seeds (1 tray). Count the seeds that germinate.
       0 to 24  FAIL the lot
            25  SOW a second batch (step 2)

  2. Clear the bench. Sow another 25 seeds (1 tray). Add its count to the first.
       0 to 49  FAIL the lot
            50  PASS the lot

  Grower's risk (a good lot fails)  0.0000%  limit 5%
  Buyer's risk (a poor lot passes)  0.5154%  limit 1%

  On average  Seeds  Trays    Second batch
  Good lot     50.0   2.00  100.0% of lots
  Poor lot     26.8   1.07    7.2% of lots

  No single-stage test fits on this bench.

  """

test "so even a perfect lot may need two batches" with scenarios {
  with_tool(() => {
    expect run_command("{perfect} --clear-bench") == CommandResult { stdout: perfect_card }
  })
}

const limited_card = """
  GERMINATION TEST: good lot 90%, poor lot 80%

  1. Sow 75 seeds (3 trays). Count the seeds that germinate.
        0 to 62  FAIL the lot
       63 to 64  SOW a second batch (step 2)
       65 to 75  PASS the lot

  2. Sow another 100 seeds (4 trays). Add its count to the first.
         0 to 150  FAIL the lot
       151 to 175  PASS the lot

  Grower's risk (a good lot fails)  4.8243%  limit 5%
  Buyer's risk (a poor lot passes)  9.7836%  limit 10%
  Second-batch limit: 20% of good lots, and of poor lots.

  On average  Seeds  Trays   Second batch
  Good lot     84.2   3.37   9.2% of lots
  Poor lot     89.7   3.59  14.7% of lots

  A single-stage test takes 125 seeds (5 trays), and passes at 107 or more.
  For a good lot, this plan saves 40.8 seeds on average (32.6%).

  """

test "a second-batch limit trades a few seeds for less waiting" with scenarios {
  with_tool(() => {
    expect run_command("{usual} --second-batch-limit 20") == CommandResult { stdout: limited_card }
  })
}

const finely_limited_card = """
  GERMINATION TEST: good lot 90%, poor lot 80%

  1. Sow 50 seeds (2 trays). Count the seeds that germinate.
        0 to 39  FAIL the lot
       40 to 44  SOW a second batch (step 2)
       45 to 50  PASS the lot

  2. Sow another 75 seeds (3 trays). Add its count to the first.
         0 to 106  FAIL the lot
       107 to 125  PASS the lot

  Grower's risk (a good lot fails)  4.2349%  limit 5%
  Buyer's risk (a poor lot passes)  9.5929%  limit 10%
  Second-batch limit: 53.58% of good lots, and of poor lots.

  On average  Seeds  Trays    Second batch
  Good lot     78.1   3.12  37.45% of lots
  Poor lot     90.2   3.61  53.55% of lots

  A single-stage test takes 125 seeds (5 trays), and passes at 107 or more.
  For a good lot, this plan saves 46.9 seeds on average (37.5%).

  """

test "the shares have as many decimal places as their limit" with scenarios {
  with_tool(() => {
    expect run_command("{usual} --second-batch-limit 53.58")
      == CommandResult { stdout: finely_limited_card }
  })
}

const cleared_and_limited_card = """
  GERMINATION TEST: good lot 90%, poor lot 80%

  1. Sow 75 seeds (3 trays). Count the seeds that germinate.
        0 to 62  FAIL the lot
       63 to 65  SOW a second batch (step 2)
       66 to 75  PASS the lot

  2. Clear the bench. Sow another 75 seeds (3 trays). Add its count to the first.
         0 to 127  FAIL the lot
       128 to 150  PASS the lot

  Grower's risk (a good lot fails)  4.5604%  limit 5%
  Buyer's risk (a poor lot passes)  7.7940%  limit 10%
  Second-batch limit: 20% of good lots, and of poor lots.

  On average  Seeds  Trays   Second batch
  Good lot     88.5   3.54  18.0% of lots
  Poor lot     89.2   3.57  19.0% of lots

  No single-stage test fits on this bench.

  """

test "the two options work together" with scenarios {
  with_tool(() => {
    expect run_command(usual.replace("bench 8", "bench 3 --clear-bench --second-batch-limit 20"))
      == CommandResult { stdout: cleared_and_limited_card }
  })
}

const no_waiting_card = """
  GERMINATION TEST: good lot 90%, poor lot 80%

  1. Sow 125 seeds (5 trays). Count the seeds that germinate.
         0 to 106  FAIL the lot
       107 to 125  PASS the lot

  Grower's risk (a good lot fails)  4.2782%  limit 5%
  Buyer's risk (a poor lot passes)  6.9022%  limit 10%
  Second-batch limit: 0% of good lots, and of poor lots.

  This is a single-stage test.
  No two-stage test with one final pass mark fits, keeps the second-batch limit and uses fewer seeds.

  """

test "a second-batch limit of 0 leaves only single-stage tests" with scenarios {
  with_tool(() => {
    expect run_command("{usual} --second-batch-limit 0")
      == CommandResult { stdout: no_waiting_card }
  })
}

const percent_card = """
  GERMINATION TEST: good lot 90%, poor lot 80%

  1. Sow 50 seeds (2 trays). Count the seeds that germinate.
     Take it as a percentage of 50 seeds, to the nearest whole number (halves go up).
         0% to 78%  FAIL the lot
        80% to 88%  SOW a second batch (step 2)
       90% to 100%  PASS the lot

  2. Sow another 75 seeds (3 trays). Add its count to the first.
     Take it as a percentage of 125 seeds, to the nearest whole number (halves go up).
         0% to 85%  FAIL the lot
       86% to 100%  PASS the lot

  Grower's risk (a good lot fails)  4.2349%  limit 5%
  Buyer's risk (a poor lot passes)  9.5929%  limit 10%

  On average  Seeds  Trays   Second batch
  Good lot     78.1   3.12  37.5% of lots
  Poor lot     90.2   3.61  53.6% of lots

  A single-stage test takes 125 seeds (5 trays), and passes at 107 or more.
  For a good lot, this plan saves 46.9 seeds on average (37.5%).

  """

test "--percent shows the rows in whole percent" with scenarios {
  with_tool(() => {
    expect run_command("{usual} --percent") == CommandResult { stdout: percent_card }
  })
}

const single_stage_percent_card = """
  GERMINATION TEST: good lot 90%, poor lot 80%

  1. Sow 125 seeds (5 trays). Count the seeds that germinate.
     Take it as a percentage of 125 seeds, to the nearest whole number (halves go up).
         0% to 85%  FAIL the lot
       86% to 100%  PASS the lot

  Grower's risk (a good lot fails)  4.2782%  limit 5%
  Buyer's risk (a poor lot passes)  6.9022%  limit 10%
  Second-batch limit: 0% of good lots, and of poor lots.

  This is a single-stage test.
  No two-stage test with one final pass mark fits, keeps the second-batch limit and uses fewer seeds.

  """

test "so it does on a single-stage card" with scenarios {
  with_tool(() => {
    expect run_command("{usual} --second-batch-limit 0 --percent")
      == CommandResult { stdout: single_stage_percent_card }
  })
}

const perfect_percent_card = """
  GERMINATION TEST: good lot 100%, poor lot 90%

  1. Sow 25 seeds (1 tray). Count the seeds that germinate.
     Take it as a percentage of 25 seeds, to the nearest whole number (halves go up).
       0% to 96%  FAIL the lot
            100%  SOW a second batch (step 2)

  2. Clear the bench. Sow another 25 seeds (1 tray). Add its count to the first.
     Take it as a percentage of 50 seeds, to the nearest whole number (halves go up).
       0% to 98%  FAIL the lot
            100%  PASS the lot

  Grower's risk (a good lot fails)  0.0000%  limit 5%
  Buyer's risk (a poor lot passes)  0.5154%  limit 1%

  On average  Seeds  Trays    Second batch
  Good lot     50.0   2.00  100.0% of lots
  Poor lot     26.8   1.07    7.2% of lots

  No single-stage test fits on this bench.

  """

test "a row whose ends are the same shows its percentage once" with scenarios {
  with_tool(() => {
    expect run_command("{perfect} --clear-bench --percent")
      == CommandResult { stdout: perfect_percent_card }
  })
}

const eighths = "--good 90 --poor 50 --grower-risk 5 --buyer-risk 10 --tray 8 --bench 4"

const eighths_card = """
  GERMINATION TEST: good lot 90%, poor lot 50%

  1. Sow 8 seeds (1 tray). Count the seeds that germinate.
     Take it as a percentage of 8 seeds, to the nearest whole number (halves go up).
         0% to 63%  FAIL the lot
               75%  SOW a second batch (step 2)
       88% to 100%  PASS the lot

  2. Sow another 8 seeds (1 tray). Add its count to the first.
     Take it as a percentage of 16 seeds, to the nearest whole number (halves go up).
         0% to 63%  FAIL the lot
       69% to 100%  PASS the lot

  Grower's risk (a good lot fails)  3.8840%  limit 5%
  Buyer's risk (a poor lot passes)  7.4891%  limit 10%

  On average  Seeds  Trays   Second batch
  Good lot      9.2   1.15  14.9% of lots
  Poor lot      8.9   1.11  10.9% of lots

  A single-stage test takes 16 seeds (2 trays), and passes at 12 or more.
  For a good lot, this plan saves 6.8 seeds on average (42.6%).

  """

test "half a percent goes up" with scenarios {
  with_tool(() => {
    expect run_command("{eighths} --percent") == CommandResult { stdout: eighths_card }
  })
}

const high_rates = "--good 95 --poor 85 --grower-risk 5 --buyer-risk 10 --tray 25 --bench 4"

const limited_percent_card = """
  GERMINATION TEST: good lot 95%, poor lot 85%

  1. Sow 50 seeds (2 trays). Count the seeds that germinate.
     Take it as a percentage of 50 seeds, to the nearest whole number (halves go up).
         0% to 88%  FAIL the lot
        90% to 92%  SOW a second batch (step 2)
       94% to 100%  PASS the lot

  2. Sow another 50 seeds (2 trays). Add its count to the first.
     Take it as a percentage of 100 seeds, to the nearest whole number (halves go up).
         0% to 89%  FAIL the lot
       90% to 100%  PASS the lot

  Grower's risk (a good lot fails)  4.1867%  limit 5%
  Buyer's risk (a poor lot passes)  9.3439%  limit 10%
  Second-batch limit: 40% of good lots, and of poor lots.

  On average  Seeds  Trays   Second batch
  Good lot     60.1   2.40  20.2% of lots
  Poor lot     58.7   2.35  17.3% of lots

  A single-stage test takes 100 seeds (4 trays), and passes at 91 or more.
  For a good lot, this plan saves 39.9 seeds on average (39.9%).

  """

test "--percent works with a second-batch limit" with scenarios {
  with_tool(() => {
    expect run_command("{high_rates} --second-batch-limit 40 --percent")
      == CommandResult { stdout: limited_percent_card }
  })
}

const large_tray_card = """
  GERMINATION TEST: good lot 90%, poor lot 80%

  1. Sow 400 seeds (1 tray). Count the seeds that germinate.
     Take it as a percentage of 400 seeds, to the nearest whole number (halves go up).
         0% to 85%  FAIL the lot
       86% to 100%  PASS the lot

  Grower's risk (a good lot fails)  0.1715%  limit 5%
  Buyer's risk (a poor lot passes)  0.2737%  limit 10%

  This is a single-stage test.
  No two-stage test with one final pass mark fits and uses fewer seeds.

  """

test "more than 100 seeds are in percent too, if the rows stay apart" with scenarios {
  with_tool(() => {
    expect run_command(usual.replace("25 --bench 8", "400 --bench 1 --percent"))
      == CommandResult { stdout: large_tray_card }
  })
}

const steps_with_shared_percentage = """
  1. Sow 50 seeds (2 trays). Count the seeds that germinate.
     Take it as a percentage of 50 seeds, to the nearest whole number (halves go up).
        0% to 94%  FAIL the lot
       96% to 98%  SOW a second batch (step 2)
             100%  PASS the lot

  2. Sow another 150 seeds (6 trays). Add its count to the first.
     Use the count itself here: a whole percentage of 200 seeds could fall in two rows.
         0 to 195  FAIL the lot
       196 to 200  PASS the lot
  """

test "a step keeps its counts if 98% would both fail and pass" with scenarios {
  with_tool(() => {
    run = run_command(
      "--good 99 --poor 94 --grower-risk 5 --buyer-risk 5 --tray 25 --bench 8 --percent"
    )
    expect run.exit_code == 0 and run.stderr == ""
    expect run.stdout.contains("\n\n{steps_with_shared_percentage}\n\n")
  })
}

test "--percent makes no difference when nothing fits" with scenarios {
  with_tool(() => {
    close = "--good 90 --poor 85 --grower-risk 5 --buyer-risk 5 --tray 50 --bench 8"
    run = run_command("{close} --percent")
    expect run.exit_code == 1 and run.stdout == "" and run.stderr.contains("500 seeds")
    expect run == run_command(close)
  })
}

test "when nothing fits on the bench, the program says so" with scenarios {
  message = "nothing fits on the bench: no test of up to 100 seeds (4 trays)"
    + " with one final pass mark meets both risk limits\n"
    + "The smallest bench that would do is 125 seeds (5 trays).\n"
    + "A test fits this bench with --clear-bench."
  with_tool(() => {
    expect run_command(usual.replace("bench 8", "bench 4"))
      == CommandResult { exit_code: 1, stderr: "seedplan: {message}\n" }
  })
}

test "so it does for a bench that's cleared" with scenarios {
  message = "nothing fits on the bench: no test of up to 50 seeds (2 trays) a batch"
    + " with one final pass mark meets both risk limits\n"
    + "The smallest bench that would do is 75 seeds (3 trays)."
  with_tool(() => {
    expect run_command(usual.replace("bench 8", "bench 2 --clear-bench"))
      == CommandResult { exit_code: 1, stderr: "seedplan: {message}\n" }
  })
}

test "so it does with a second-batch limit" with scenarios {
  message = "nothing fits on the bench: no test of up to 25 seeds (1 tray) a batch"
    + " with one final pass mark meets both risk limits and the second-batch limit\n"
    + "The smallest bench that would do is 50 seeds (2 trays).\n"
    + "A test fits this bench without --second-batch-limit."
  with_tool(() => {
    expect run_command("{perfect} --clear-bench --second-batch-limit 99")
      == CommandResult { exit_code: 1, stderr: "seedplan: {message}\n" }
  })
}

// Expects nothing to fit, and returns the lines that follow the one that says so.
fn ways_forward_for(command: Str) -> List<Text> {
  run = run_command(command)
  expect run.exit_code == 1 and run.stdout == ""
  run.stderr.lines()[1..].map(line => "{line}")
}

test "the ways forward come in order" with scenarios {
  with_tool(() => {
    close = "--good 90 --poor 85 --grower-risk 5 --buyer-risk 5 --tray 50 --bench 8"
    expect ways_forward_for(close) == [
      "The smallest bench that would do is 500 seeds (10 trays).",
      "A test fits this bench with --clear-bench.",
    ]
    limited = usual.replace("25 --bench 8", "20 --bench 6 --second-batch-limit 5")
    expect ways_forward_for(limited) == [
      "The smallest bench that would do is 140 seeds (7 trays).",
      "A test fits this bench with --clear-bench.",
      "A test fits this bench without --second-batch-limit.",
    ]
  })
}

test "there may be no way forward" with scenarios {
  with_tool(() => {
    too_close = "--good 90 --poor 89 --grower-risk 5 --buyer-risk 5 --tray 100 --bench 4"
    expect ways_forward_for(too_close) == ["No bench of up to 2,000 seeds would do."]
  })
}

const not_tried = "Your bench holds more than 2,000 seeds, so no way forward was tried."

test "on a large bench, she's told that no way forward was tried" with scenarios {
  with_tool(() => {
    close = "--good 90 --poor 88 --grower-risk 5 --buyer-risk 5 --tray 100"
    expect ways_forward_for("{close} --bench 26")
      == [not_tried, "You could try a larger bench, or adding --clear-bench."]
    closer = close.replace("poor 88", "poor 89")
    expect ways_forward_for("{closer} --bench 21 --clear-bench --second-batch-limit 20")
      == [not_tried, "You could try a larger bench, or dropping --second-batch-limit."]
    expect ways_forward_for("{close} --bench 20")
      == ["No bench of up to 2,000 seeds would do.", "A test fits this bench with --clear-bench."]
  })
}

test "that's so just above 2,000 seeds, and each change that's open to her is named"
    with scenarios {
  (tray, bench) = each((1, 2_000), (2_000, 1), (1, 2_001), (2_001, 1), (25, 80), (25, 4_000))
  (options, changes) = each(
    ("", ", or adding --clear-bench"),
    (" --clear-bench", ""),
    (" --second-batch-limit 100", ", or adding --clear-bench, or dropping --second-batch-limit"),
    (" --clear-bench --second-batch-limit 0", ", or dropping --second-batch-limit"),
  )
  with_tool(() => {
    hopeless = "--good 90 --poor 89.9 --grower-risk 5 --buyer-risk 5"
    lines = ways_forward_for("{hopeless} --tray {tray} --bench {bench}{options}")
    if tray * bench > 2_000 {
      expect lines == [not_tried, "You could try a larger bench{changes}."]
    } else {
      expect lines == ["No bench of up to 2,000 seeds would do."]
    }
  })
}

test "nothing fits even if the search for a way forward fails" {
  LogFactorials.through.answer_next([0.0])
  expect report_nothing_fits(Request { ..usual_request, bench: 4 }) == 1
  expect Log.line.calls.size == 2
}

test "probabilities that can't be trusted give no card" with scenarios {
  message = "rounding would swamp the probabilities for 1000000000000 seeds"
  with_tool(() => {
    expect run_command(usual.replace("tray 25", "tray 1000000000000"))
      == CommandResult { exit_code: 3, stderr: "seedplan: {message}\n" }
  })
}

// Runs the usual request with one part of it replaced, and expects it to be refused.
fn expect_refusal(part: Str, replacement: Str, message: Str) {
  expect run_command(usual.replace(part, replacement))
    == CommandResult { exit_code: 2, stderr: "seedplan: {message} (see --help)\n" }
}

test "a request that makes no sense is refused" with scenarios {
  with_tool(() => {
    expect_refusal("good 90", "good 100.1", "--good: has to be a percentage from 0 to 100")
    expect_refusal("poor 80", "poor -1", "--poor: has to be a percentage from 0 to 100")
    expect_refusal("good 90", "good nan", "--good has to be a number with at most 4 decimal places")
    expect_refusal("poor 80", "poor 90", "--poor has to be below --good")
    between = "has to be a percentage above 0 and below 100"
    expect_refusal("risk 5", "risk 0", "--grower-risk: {between}")
    expect_refusal("risk 10", "risk 100", "--buyer-risk: {between}")
    expect_refusal("tray 25", "tray 0", "--tray: has to be at least 1")
    expect_refusal("bench 8", "bench 0", "--bench: has to be at least 1")
    expect_refusal(" --bench 8", "", "--bench is needed")
    expect_refusal("bench 8", "bench 8 --percent=5", "--percent doesn't take a value")
    expect_refusal(
      "bench 8",
      "bench {Int.max_value()}",
      "--tray times --bench is too many seeds to count",
    )
  })
}

test "so is a second-batch limit that isn't a percentage" with scenarios {
  with_tool(() => {
    option = "--second-batch-limit"
    for limit in ["-0.0001", "100.0001"] {
      message = "{option}: has to be a percentage from 0 to 100"
      expect_refusal("bench 8", "bench 8 {option} {limit}", message)
    }

    for limit in ["20.00001", "20%", "nan", ""] {
      message = "{option} has to be a number with at most 4 decimal places"
      expect_refusal("bench 8", "bench 8 {option}={limit}", message)
    }
  })
}
