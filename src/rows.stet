// The rows of a card's tables, each of which gives the instruction for a run of counts, or of
// whole percentages.
import ./plan { Instruction, Plan }

pub data Row { lowest: Int, highest: Int, instruction: Instruction } where lowest <= highest

// Each count from 0 through `seeds` is in exactly one row, and the rows have no other counts.
spec fn covers_once(rows: [Row], seeds: Int) -> Bool {
  every count: Int {
    rows.count(row => row.lowest <= count <= row.highest) == if 0 <= count <= seeds { 1 } else { 0 }
  }
}

pub fn first_rows(plan: Plan) -> List<Row> {
  claim covers_once(result, plan.first)
  claim every row in result {
    every count in row.lowest..=row.highest { plan.after_first(count) == row.instruction }
  }

  run(0, plan.fail_below, :fail_lot)
    + run(plan.fail_below, plan.pass_from, :sow_again)
    + run(plan.pass_from, plan.first + 1, :pass_lot)
}

// These rows are for the total of both batches.
pub fn second_rows(plan: Plan) -> List<Row> {
  claim covers_once(result, plan.first + plan.second)
  claim every row in result {
    every total in row.lowest..=row.highest { plan.after_second(total) == row.instruction }
  }

  claim every row in result { row.instruction != :sow_again }

  run(0, plan.total_to_pass, :fail_lot) + run(plan.total_to_pass, plan.most_seeds() + 1, :pass_lot)
}

// Returns a row for the counts in `from..to`, or no row if there are none.
fn run(from: Int, to: Int, instruction: Instruction) -> List<Row> {
  if from < to { [Row { lowest: from, highest: to - 1, instruction }] } else { [] }
}

// Turns rising rows of counts out of `seeds` into rows of whole percentages. Returns none if two of
// them would share a percentage, as they can above 100 seeds: 195 and 196 of 200 are both 98%.
pub fn in_percent(rows: [Row], seeds: Int) -> List<Row>? {
  require seeds >= 1
  claim if result is some(shown) {
    every row in rows {
      every count in row.lowest..=row.highest {
        leads_only_to(shown, nearest_percent(count, seeds), row.instruction)
      }
    }
  }

  rounded: List<Row> = rows.map(row => Row {
    ..row,
    lowest: whole_percent(row.lowest, seeds),
    highest: whole_percent(row.highest, seeds),
  })

  for at in 1..rounded.size {
    invariant are_apart(rounded.first_items(at))

    if rounded[at - 1].highest >= rounded[at].lowest { return none }
  }

  prove every at, row in rows {
    every count in row.lowest..=row.highest {
      leads_only_to(rounded, nearest_percent(count, seeds), row.instruction)
    }
  } by {
    rounding_keeps_order(row.lowest, count, seeds)
    rounding_keeps_order(count, row.highest, seeds)
    is_in_no_other_row(rounded, at, nearest_percent(count, seeds))
  }

  rounded
}

// Rounds to the nearest whole number, and halves go up.
fn whole_percent(count: Int, seeds: Int) -> Int {
  require seeds >= 1
  claim result == nearest_percent(count, seeds)

  (200 * count + seeds) / (2 * seeds)
}

expect whole_percent(5, 8) == 63
expect whole_percent(1, 3) == 33 and whole_percent(2, 3) == 67
expect whole_percent(1, 200) == 1 and whole_percent(1, 201) == 0
expect whole_percent(2 * Size.max_items(), 2 * Size.max_items()) == 100

spec fn nearest_percent(count: Int, seeds: Int) -> Int {
  require seeds >= 1

  // The exact percentage is at most a half below this, and less than a half above it.
  claim if count >= 0 {
    (2 * result - 1) * seeds <= 200 * count < (2 * result + 1) * seeds
  }

  (200 * count + seeds) / (2 * seeds)
}

proof fn rounding_keeps_order(low: Int, high: Int, seeds: Int) {
  require low <= high, seeds >= 1
  claim nearest_percent(low, seeds) <= nearest_percent(high, seeds)
}

spec fn are_apart(rows: [Row]) -> Bool {
  every later in 0..rows.size {
    every earlier in 0..later { rows[earlier].highest < rows[later].lowest }
  }
}

proof fn is_in_no_other_row(rows: [Row], at: Int, figure: Int) {
  require are_apart(rows), 0 <= at < rows.size, rows[at].lowest <= figure <= rows[at].highest
  claim leads_only_to(rows, figure, rows[at].instruction)
}

// The figure is in exactly one row, and that row has this instruction.
spec fn leads_only_to(rows: [Row], figure: Int, instruction: Instruction) -> Bool {
  rows.count(row => row.lowest <= figure <= row.highest) == 1 and every row in rows {
    if row.lowest <= figure <= row.highest { row.instruction == instruction }
  }
}

// Looking a count up by its percentage gives the plan's instruction, and no other.
pub proof fn first_percentages_follow_plan(plan: Plan, count: Int) {
  require 0 <= count <= plan.first
  claim if in_percent(first_rows(plan), plan.first) is some(rows) {
    leads_only_to(rows, nearest_percent(count, plan.first), plan.after_first(count))
  }
}

pub proof fn second_percentages_follow_plan(plan: Plan, total: Int) {
  require 0 <= total <= plan.first + plan.second
  claim if in_percent(second_rows(plan), plan.most_seeds()) is some(rows) {
    leads_only_to(rows, nearest_percent(total, plan.first + plan.second), plan.after_second(total))
  }
}

test "rows have percentages unless two would share one" {
  expect in_percent(first_rows(Plan.single_stage(200, 195)), 200) == [
    Row { lowest: 0, highest: 97, instruction: :fail_lot },
    Row { lowest: 98, highest: 100, instruction: :pass_lot },
  ]
  expect in_percent(first_rows(Plan.single_stage(200, 196)), 200) is none
}

test "an instruction that no count leads to has no row" {
  plan = Plan { first: 4, second: 2, fail_below: 0, pass_from: 4, total_to_pass: 5 }
  expect first_rows(plan) == [
    Row { lowest: 0, highest: 3, instruction: :sow_again },
    Row { lowest: 4, highest: 4, instruction: :pass_lot },
  ]
  expect second_rows(plan) == [
    Row { lowest: 0, highest: 4, instruction: :fail_lot },
    Row { lowest: 5, highest: 6, instruction: :pass_lot },
  ]
}
