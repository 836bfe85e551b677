import ./advice { advise }
import ./helpers { Draw, usual_request }

// Reads a number as it's printed, with a comma before each three digits.
fn read_number(printed: Str) -> Int {
  groups = printed.split(',').list()
  expect 1 <= groups[0].size <= 3 and groups[1..].all(group => group.size == 3)
  printed.replace(",", "").to_int() else panic("a number")
}

data PrintedRow { lowest: Int, highest: Int, verb: Text }
data PrintedStep { seeds: Int, rows: List<PrintedRow> }

// Reads a step as the analyst would.
fn read_step(step: Str) -> PrintedStep {
  lines = step.lines()
  words = lines[0].words().list()
  unit = words.find_where(word => word.starts_with("seed")) else panic("a step has seeds to sow")
  PrintedStep { seeds: read_number(words[unit - 1]), rows: lines[1..].map(read_row) }
}

fn read_row(line: Str) -> PrintedRow {
  (low, high, verb) = match line.words().list() {
    [from, "to", to, word, ..] => (from, to, word)
    [only, word, ..] => (only, only, word)
    else => panic("a row has counts and an instruction")
  }

  PrintedRow { lowest: read_number(low), highest: read_number(high), verb }
}

// Returns the first word of each row that covers the count.
fn PrintedStep.look_up(self, count: Int) -> List<Text> {
  @rows.filter(row => row.lowest <= count <= row.highest).map(row => row.verb)
}

// The counts that can't happen have no instruction.
fn expect_plans_instructions(plan: Plan, counts: [Int]) {
  first = read_step(first_step(plan, usual_request))
  second = read_step(second_step(plan, usual_request))
  expect first.seeds == plan.first and second.seeds == plan.second
  for count in counts {
    if count < 0 or count > plan.first {
      expect first.look_up(count).is_empty()
    } else if count >= plan.pass_from {
      expect first.look_up(count) == ["PASS"]
    } else {
      expect first.look_up(count) == [if count >= plan.fail_below { "SOW" } else { "FAIL" }]
    }

    if count < 0 or count > plan.first + plan.second {
      expect second.look_up(count).is_empty()
    } else {
      expect second.look_up(count) == [if count >= plan.total_to_pass { "PASS" } else { "FAIL" }]
    }
  }
}

fn every_count(plan: Plan) -> List<Int> { List.filled_by(plan.most_seeds() + 3, at => at - 1) }

test "the printed steps give each count exactly one instruction" (draw: Draw) {
  plan = draw.plan(30)
  expect_plans_instructions(plan, every_count(plan))
}

test "so they do where counts gain a comma" {
  (fail_below, pass_from) = each((999, 1_000), (1_000, 1_001), (1_001, 1_100), (980, 1_101))
  total_to_pass = each(1_000, 1_001, 2_005, 2_300)
  plan = Plan { first: 1_100, second: 1_200, fail_below, pass_from, total_to_pass }
  expect_plans_instructions(plan, every_count(plan))
}

// An instruction can only change at a number that's in the plan or on the card.
test "so they do around every edge, with thousands or millions of seeds" (draw: Draw) {
  drawn = draw.plan(60_000)
  for scale in [1, 1_000, 1_001] {
    plan = Plan {
      first: drawn.first * scale,
      second: drawn.second * scale,
      fail_below: min(drawn.fail_below * scale, drawn.first * scale + 1),
      pass_from: min(drawn.pass_from * scale, drawn.first * scale + 1),
      total_to_pass: min(drawn.total_to_pass * scale, drawn.most_seeds() * scale + 1),
    }

    var edges: List<Int> = [0, plan.fail_below, plan.pass_from, plan.first]
    edges += [plan.total_to_pass, plan.most_seeds()]
    for step in [first_step(plan, usual_request), second_step(plan, usual_request)] {
      for row in read_step(step).rows { edges += [row.lowest, row.highest] }
    }

    expect_plans_instructions(plan, edges.flat_map(edge => [edge - 1, edge, edge + 1]))
  }
}

test "two stages may fit where one doesn't" {
  request = Request { ..usual_request, tray: 1, bench: 107 }
  advice = advise(request) else panic("a plan fits")
  expect card(advice).ends_with("\nNo single-stage test fits on this bench.\n")
}
