// The rows of a card's tables, each of which gives the instruction for a run of counts.
import ./plan { Instruction, Plan }

pub data Row { lowest: Int, highest: Int, instruction: Instruction } where lowest <= highest

// Each count from 0 through `seeds` is in exactly one row, and the rows have no other counts.
spec fn covers_once(rows: [Row], seeds: Int) -> Bool {
  every count: Int {
    rows.count(row => row.lowest <= count <= row.highest) == if 0 <= count <= seeds { 1 } else { 0 }
  }
}

pub fn first_rows(plan: Plan) -> List<Row> {
  claim covers_once(result, plan.first)
  claim every row in result {
    every count in row.lowest..=row.highest { plan.after_first(count) == row.instruction }
  }

  run(0, plan.fail_below, :fail_lot)
    + run(plan.fail_below, plan.pass_from, :sow_again)
    + run(plan.pass_from, plan.first + 1, :pass_lot)
}

// These rows are for the total of both batches.
pub fn second_rows(plan: Plan) -> List<Row> {
  claim covers_once(result, plan.first + plan.second)
  claim every row in result {
    every total in row.lowest..=row.highest { plan.after_second(total) == row.instruction }
  }

  claim every row in result { row.instruction != :sow_again }

  run(0, plan.total_to_pass, :fail_lot) + run(plan.total_to_pass, plan.most_seeds() + 1, :pass_lot)
}

// Returns a row for the counts in `from..to`, or no row if there are none.
fn run(from: Int, to: Int, instruction: Instruction) -> List<Row> {
  if from < to { [Row { lowest: from, highest: to - 1, instruction }] } else { [] }
}

test "an instruction that no count leads to has no row" {
  plan = Plan { first: 4, second: 2, fail_below: 0, pass_from: 4, total_to_pass: 5 }
  expect first_rows(plan) == [
    Row { lowest: 0, highest: 3, instruction: :sow_again },
    Row { lowest: 4, highest: 4, instruction: :pass_lot },
  ]
  expect second_rows(plan) == [
    Row { lowest: 0, highest: 4, instruction: :fail_lot },
    Row { lowest: 5, highest: 6, instruction: :pass_lot },
  ]
}
