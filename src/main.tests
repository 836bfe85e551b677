// Runs the real main on a simulated machine. The requests that it refuses are tested here, and its
// answers in whole_cards.tests, card_options.tests and nothing_fits.tests.
import server/scenarios { CommandResult, run_command }
import ./helpers { usual_request }
import ./log_factorials { LogFactorials }
import ./request { Percent }

pub fn with_tool(scene: fn()) { scenarios.run(main, autostart: false, scene) }

// Returns the options that take a value, as the analyst would type them for this request.
fn typed_values(request: Request) -> Map<Text, Text> {
  var values = Map<Text, Text>()
  values["--good"] = typed(request.good)
  values["--poor"] = typed(request.poor)
  values["--grower-risk"] = typed(request.grower_risk)
  values["--buyer-risk"] = typed(request.buyer_risk)
  values["--tray"] = "{request.tray}"
  values["--bench"] = "{request.bench}"
  if request.second_batch_limit is some(limit) { values["--second-batch-limit"] = typed(limit) }
  values
}

fn typed(percent: Percent) -> Text { percent.text().without_trailing_zeros() }

fn command_line(values: Map<Text, Text>) -> Text {
  values.map((option, value) => "{option} {value}").join(" ")
}

pub fn run_request(request: Request) -> CommandResult {
  var command = command_line(typed_values(request))
  if request.clear_bench { command += " --clear-bench" }
  if request.percent { command += " --percent" }
  run_command(command)
}

test "nothing fits even if the search for a way forward fails" {
  LogFactorials.through.answer_next([0.0])
  expect report_nothing_fits(Request { ..usual_request, bench: 4 }) == 1
  expect Log.line.calls.size == 2
}

test "probabilities that can't be trusted give no card" with scenarios {
  message = "rounding would swamp the probabilities for 1000000000000 seeds"
  with_tool(() => {
    expect run_request(Request { ..usual_request, tray: 1_000_000_000_000 })
      == CommandResult { exit_code: 3, stderr: "seedplan: {message}\n" }
  })
}

// Returns the usual command line, with this value for one option.
fn usual_with(option: Str, value: Str) -> Text {
  var values = typed_values(usual_request)
  values[option] = value
  command_line(values)
}

// Returns the usual command line, and then one more argument.
fn usual_and(argument: Str) -> Text { "{command_line(typed_values(usual_request))} {argument}" }

fn expect_refusal(command: Str, message: Str) {
  expect run_command(command)
    == CommandResult { exit_code: 2, stderr: "seedplan: {message} (see --help)\n" }
}

const not_a_number = "has to be a number with at most 4 decimal places"
const not_a_rate = "has to be a percentage from 0 to 100"
const not_a_risk = "has to be a percentage above 0 and below 100"

test "a request that makes no sense is refused" with scenarios {
  with_tool(() => {
    expect_refusal(usual_with("--good", "100.1"), "--good: {not_a_rate}")
    expect_refusal(usual_with("--poor", "-1"), "--poor: {not_a_rate}")
    expect_refusal(usual_with("--good", "nan"), "--good {not_a_number}")
    expect_refusal(usual_with("--poor", "90"), "--poor has to be below --good")
    expect_refusal(usual_with("--good", "80"), "--poor has to be below --good")
    expect_refusal(usual_with("--grower-risk", "0"), "--grower-risk: {not_a_risk}")
    expect_refusal(usual_with("--buyer-risk", "100"), "--buyer-risk: {not_a_risk}")
    expect_refusal(usual_with("--tray", "0"), "--tray: has to be at least 1")
    expect_refusal(usual_with("--bench", "0"), "--bench: has to be at least 1")
    expect_refusal(
      usual_with("--bench", "{Int.max_value()}"),
      "--tray times --bench is too many seeds to count",
    )
    expect_refusal(usual_and("--percent=5"), "--percent doesn't take a value")
    expect_refusal(
      "--good 90 --poor 80 --grower-risk 5 --buyer-risk 10 --tray 25",
      "--bench is needed",
    )
  })
}

test "a second-batch limit that isn't a percentage is refused" with scenarios {
  with_tool(() => {
    option = "--second-batch-limit"
    for limit in ["-0.0001", "100.0001"] {
      expect_refusal(usual_with(option, limit), "{option}: {not_a_rate}")
    }

    for limit in ["20.00001", "20%", "nan", ""] {
      expect_refusal(usual_and("{option}={limit}"), "{option} {not_a_number}")
    }
  })
}
