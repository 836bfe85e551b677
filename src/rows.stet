// The rows of a card's tables, each of which gives the instruction for a run of counts, or of
// whole percentages.
import ./plan { Instruction, Plan }

pub data Row { lowest: Int, highest: Int, instruction: Instruction } where lowest <= highest

// Each count from 0 through `seeds` is in exactly one row, and the rows have no other counts.
spec fn covers_once(rows: [Row], seeds: Int) -> Bool {
  every count: Int {
    rows.count(row => row.lowest <= count <= row.highest) == if 0 <= count <= seeds { 1 } else { 0 }
  }
}

pub fn first_rows(plan: Plan) -> List<Row> {
  claim covers_once(result, plan.first)
  claim every row in result {
    every count in row.lowest..=row.highest { plan.after_first(count) == row.instruction }
  }

  run(0, plan.fail_below, :fail_lot)
    + run(plan.fail_below, plan.pass_from, :sow_again)
    + run(plan.pass_from, plan.first + 1, :pass_lot)
}

// These rows are for the total of both batches.
pub fn second_rows(plan: Plan) -> List<Row> {
  claim covers_once(result, plan.first + plan.second)
  claim every row in result {
    every total in row.lowest..=row.highest { plan.after_second(total) == row.instruction }
  }

  claim every row in result { row.instruction != :sow_again }

  run(0, plan.total_to_pass, :fail_lot) + run(plan.total_to_pass, plan.most_seeds() + 1, :pass_lot)
}

// Returns a row for the counts in `from..to`, or no row if there are none.
fn run(from: Int, to: Int, instruction: Instruction) -> List<Row> {
  if from < to { [Row { lowest: from, highest: to - 1, instruction }] } else { [] }
}

// Turns the rows for counts out of `seeds` into rows for whole percentages. Returns none if two of
// them would share a percentage, as they can above 100 seeds: 195 and 196 of 200 are both 98%.
pub fn in_percent(rows: [Row], seeds: Int) -> List<Row>? {
  require seeds >= 1

  rounded: List<Row> = rows.map(row => Row {
    ..row,
    lowest: whole_percent(row.lowest, seeds),
    highest: whole_percent(row.highest, seeds),
  })

  for at in 1..rounded.size {
    if rounded[at - 1].highest == rounded[at].lowest { return none }
  }

  rounded
}

// Rounds to the nearest whole number, and halves go up.
fn whole_percent(count: Int, seeds: Int) -> Int {
  require seeds >= 1

  (200 * count + seeds) / (2 * seeds)
}

expect whole_percent(5, 8) == 63
expect whole_percent(1, 3) == 33 and whole_percent(2, 3) == 67
expect whole_percent(1, 200) == 1 and whole_percent(1, 201) == 0
expect whole_percent(2 * Size.max_items(), 2 * Size.max_items()) == 100

test "rows have percentages unless two would share one" {
  expect in_percent(first_rows(Plan.single_stage(200, 195)), 200) == [
    Row { lowest: 0, highest: 97, instruction: :fail_lot },
    Row { lowest: 98, highest: 100, instruction: :pass_lot },
  ]
  expect in_percent(first_rows(Plan.single_stage(200, 196)), 200) is none
}

test "an instruction that no count leads to has no row" {
  plan = Plan { first: 4, second: 2, fail_below: 0, pass_from: 4, total_to_pass: 5 }
  expect first_rows(plan) == [
    Row { lowest: 0, highest: 3, instruction: :sow_again },
    Row { lowest: 4, highest: 4, instruction: :pass_lot },
  ]
  expect second_rows(plan) == [
    Row { lowest: 0, highest: 4, instruction: :fail_lot },
    Row { lowest: 5, highest: 6, instruction: :pass_lot },
  ]
}
