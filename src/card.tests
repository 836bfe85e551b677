import ./advice { advise }
import ./helpers { Draw, Rates, usual_request }

// Reads a number as it's printed, with a comma before each three digits.
fn read_number(printed: Str) -> Int {
  groups = printed.split(',').list()
  expect 1 <= groups[0].size <= 3 and groups[1..].all(group => group.size == 3)
  printed.replace(",", "").to_int() else panic("a number")
}

data PrintedRow { lowest: Int, highest: Int, verb: Text }
data PrintedStep { seeds: Int, rows: List<PrintedRow> }

// Reads a step as the analyst would.
fn read_step(step: Str) -> PrintedStep {
  lines = step.lines()
  words = lines[0].words().list()
  unit = words.find_where(word => word.starts_with("seed")) else panic("a step has seeds to sow")
  PrintedStep { seeds: read_number(words[unit - 1]), rows: lines[1..].map(read_row) }
}

fn read_row(line: Str) -> PrintedRow {
  (low, high, verb) = match line.words().list() {
    [from, "to", to, word, ..] => (from, to, word)
    [only, word, ..] => (only, only, word)
    else => panic("a row has counts and an instruction")
  }

  PrintedRow { lowest: read_number(low), highest: read_number(high), verb }
}

// Returns the first word of each row that covers the count.
fn PrintedStep.look_up(self, count: Int) -> List<Text> {
  @rows.filter(row => row.lowest <= count <= row.highest).map(row => row.verb)
}

// The counts that can't happen have no instruction.
fn expect_plans_instructions(plan: Plan, counts: [Int]) {
  first = read_step(first_step(plan, usual_request))
  second = read_step(second_step(plan, usual_request))
  expect first.seeds == plan.first and second.seeds == plan.second
  for count in counts {
    if count < 0 or count > plan.first {
      expect first.look_up(count).is_empty()
    } else if count >= plan.pass_from {
      expect first.look_up(count) == ["PASS"]
    } else {
      expect first.look_up(count) == [if count >= plan.fail_below { "SOW" } else { "FAIL" }]
    }

    if count < 0 or count > plan.first + plan.second {
      expect second.look_up(count).is_empty()
    } else {
      expect second.look_up(count) == [if count >= plan.total_to_pass { "PASS" } else { "FAIL" }]
    }
  }
}

fn every_count(plan: Plan) -> List<Int> { List.filled_by(plan.most_seeds() + 3, at => at - 1) }

test "the printed steps give each count exactly one instruction" (draw: Draw) {
  plan = draw.plan(30)
  expect_plans_instructions(plan, every_count(plan))
}

test "each count has exactly one printed instruction where counts gain a comma" {
  (fail_below, pass_from) = each((999, 1_000), (1_000, 1_001), (1_001, 1_100), (980, 1_101))
  total_to_pass = each(1_000, 1_001, 2_005, 2_300)
  plan = Plan { first: 1_100, second: 1_200, fail_below, pass_from, total_to_pass }
  expect_plans_instructions(plan, every_count(plan))
}

// An instruction can only change at a number that's in the plan or on the card.
test "each count near an edge has exactly one printed instruction, up to millions of seeds" (
  draw: Draw,
) {
  drawn = draw.plan(60_000)
  for scale in [1, 1_000, 1_001] {
    plan = Plan {
      first: drawn.first * scale,
      second: drawn.second * scale,
      fail_below: min(drawn.fail_below * scale, drawn.first * scale + 1),
      pass_from: min(drawn.pass_from * scale, drawn.first * scale + 1),
      total_to_pass: min(drawn.total_to_pass * scale, drawn.most_seeds() * scale + 1),
    }

    var edges: List<Int> = [0, plan.fail_below, plan.pass_from, plan.first]
    edges += [plan.total_to_pass, plan.most_seeds()]
    for step in [first_step(plan, usual_request), second_step(plan, usual_request)] {
      for row in read_step(step).rows { edges += [row.lowest, row.highest] }
    }

    expect_plans_instructions(plan, edges.flat_map(edge => [edge - 1, edge, edge + 1]))
  }
}

const percent_request = Request { ..usual_request, percent: true }

// Expects a step that's printed with --percent to give each count the instruction that it has
// without, and to keep its counts only if one percentage would need two instructions.
fn expect_same_instructions(plain: Str, shown: Str, seeds: Int) {
  by_count = read_step(plain)
  verbs = List.filled_by(seeds + 1, count => by_count.look_up(count))
  percents = List.filled_by(seeds + 1, count => worksheet_percent(count, seeds))
  var is_shared = false
  for count in 1..=seeds {
    if percents[count - 1] == percents[count] and verbs[count - 1] != verbs[count] {
      is_shared = true
    }
  }

  (note, sown) = (shown.lines()[1], seeds.with_noun("seed", "seeds"))
  without_note = shown.replace("{note}\n", "")
  if is_shared {
    expect note.starts_with("   Use the count itself here") and without_note == plain
    return
  }

  expect note.starts_with("   Take it as a percentage of {sown}, ")
  by_percent = read_step(without_note.replace("%", ""))
  for count in 0..=seeds { expect by_percent.look_up(percents[count]) == verbs[count] }
}

fn worksheet_percent(count: Int, seeds: Int) -> Int {
  (F64(100 * count) / F64(seeds)).round().to_int() else panic("a percentage")
}

fn expect_same_steps(plan: Plan) {
  expect_same_instructions(
    first_step(plan, usual_request),
    first_step(plan, percent_request),
    plan.first,
  )
  expect_same_instructions(
    second_step(plan, usual_request),
    second_step(plan, percent_request),
    plan.first + plan.second,
  )
}

test "--percent changes no count's instruction" (draw: Draw) { expect_same_steps(draw.plan(250)) }

test "--percent changes no instruction wherever a narrow row lies, on either side of 100 seeds" {
  (first, width) = (each(1, 8, 100, 101, 200), each(1, 2))
  for cut in 0..=first + 1 - width {
    expect_same_steps(Plan {
      first,
      second: 1,
      fail_below: cut,
      pass_from: cut + width,
      total_to_pass: cut,
    })
  }
}

test "the seeds that a percentage is of are written as elsewhere" {
  expect first_step(Plan.single_stage(1, 1), percent_request).contains(" of 1 seed, ")
  expect first_step(Plan.single_stage(1_600, 1_400), percent_request).contains(" of 1,600 seeds, ")
}

test "two stages may fit where one doesn't" {
  request = Request { ..usual_request, tray: 1, bench: 107 }
  advice = advise(request) else panic("a plan fits")
  expect card(advice).ends_with("\nNo single-stage test fits on this bench.\n")
}

type Places = Int where 0 <= it <= 4

fn decimals(figure: Str) -> Int { (figure.cut('.').1 else "").size }

test "a share is the nearest at its limit's places, and never looks larger than the limit" (
  draw: Draw,
  rates: Rates,
  places: Places,
) {
  Rates { good, poor } = rates
  plan = draw.plan(12)
  shares = [good, poor].map(rate => exact.second_batch_chance(plan, rate))

  // This is the tightest limit with so many places that the plan keeps.
  larger = max(shares[0].percent_rounded_up(), shares[1].percent_rounded_up())
  limit = larger.round(places, :up) else panic("a share is at most 100%")
  request = Request { ..usual_request, good, poor, second_batch_limit: limit }
  shown_limit = read_percentage(second_batch_limit(request))
  for at, line in usage(plan, request).lines()[1..] {
    shown = read_percentage(line)
    value = Percent.read(shown) else panic("a share is a number")
    expect value <= limit
    expect decimals(shown) == max(decimals(shown_limit), 1)
    error = (F64(value) - 100.0 * shares[at].to_float()).abs()
    expect error <= 0.5 / 10.0.powi(decimals(shown)) + 1e-12
  }
}

fn read_percentage(line: Str) -> Text {
  word = line.words().first_where(word => word.ends_with("%")) else panic("a percentage")
  word.trim_suffix("%")
}
