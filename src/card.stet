// The bench card: what to sow, what each count means, and what the plan risks and saves.
import unicode
import ./advice { Advice }
import ./exact
import ./plan { Instruction, Plan }
import ./request { Party, Percent, Request }
import ./rows { Row, first_rows, in_percent, second_rows }

pub fn card(advice: Advice) -> Text {
  (plan, request) = (advice.plan, advice.request)
  var sections: List<Text> = [heading(request), first_step(plan, request)]
  if plan.second > 0 { sections.push(second_step(plan, request)) }
  sections.push(risks(plan, request) + second_batch_limit(request))
  sections.push(if plan.second > 0 { savings(advice) } else { no_savings(request) })
  sections.join("\n")
}

fn heading(request: Request) -> Text {
  "GERMINATION TEST: good lot {percent(request.good)}, poor lot {percent(request.poor)}\n"
}

fn first_step(plan: Plan, request: Request) -> Text {
  "1. Sow {batch(plan.first, request)}. Count the seeds that germinate.\n"
    + instructions(first_rows(plan), plan.first, request)
}

fn second_step(plan: Plan, request: Request) -> Text {
  clear = if request.clear_bench { "Clear the bench. " } else { "" }
  "2. {clear}Sow another {batch(plan.second, request)}. Add its count to the first.\n"
    + instructions(second_rows(plan), plan.most_seeds(), request)
}

table wording(instruction: Instruction) -> Str {
  :fail_lot  => "FAIL the lot"
  :sow_again => "SOW a second batch (step 2)"
  :pass_lot  => "PASS the lot"
}

fn instructions(rows: [Row], seeds_so_far: Int, request: Request) -> Text {
  if not request.percent { return line_up(rows, unit: "") }

  seeds = seeds_so_far.with_noun("seed", "seeds")
  if in_percent(rows, seeds_so_far) is some(rounded) {
    "   Take it as a percentage of {seeds}, to the nearest whole number (halves go up).\n"
      + line_up(rounded, unit: "%")
  } else {
    "   Use the count itself here: a whole percentage of {seeds} could fall in two rows.\n"
      + line_up(rows, unit: "")
  }
}

fn line_up(rows: [Row], unit: Str) -> Text {
  lines: List<List<Text>> = rows.map(row => ["   ", ends(row, unit), wording(row.instruction)])
  unicode.format_table(lines, [:left, :right])
}

fn ends(row: Row, unit: Str) -> Text {
  if row.lowest == row.highest { return "{row.lowest.with_commas()}{unit}" }
  "{row.lowest.with_commas()}{unit} to {row.highest.with_commas()}{unit}"
}

table mistake(party: Party) -> Str {
  :grower => "Grower's risk (a good lot fails)"
  :buyer  => "Buyer's risk (a poor lot passes)"
}

fn risks(plan: Plan, request: Request) -> Text {
  var lines = List<List<Text>>()
  for party in Party.all {
    risk = exact.risk(plan, request, party).percent_rounded_up()
    lines.push([mistake(party), "{risk}%", "limit {percent(request.limit(party))}"])
  }

  unicode.format_table(lines, [:left, :right])
}

fn second_batch_limit(request: Request) -> Text {
  limit = request.second_batch_limit else return ""
  "Second-batch limit: {percent(limit)} of good lots, and of poor lots.\n"
}

fn no_savings(request: Request) -> Text {
  keeps = if request.second_batch_limit is none { "" } else { ", keeps the second-batch limit" }
  "This is a single-stage test.\n"
    + "No two-stage test with one final pass mark fits{keeps} and uses fewer seeds.\n"
}

fn savings(advice: Advice) -> Text {
  usage(advice.plan, advice.request) + "\n" + comparison(advice)
}

// A poor lot is shown too, since a plan that's best for good lots can cost more for poor ones.
fn usage(plan: Plan, request: Request) -> Text {
  var lines: List<List<Text>> = [["On average", "Seeds", "Trays", "Second batch"]]
  for (lot, rate) in [("Good lot", request.good), ("Poor lot", request.poor)] {
    seeds = exact.average_seeds(plan, rate).to_float()
    trays = seeds / F64(request.tray)
    sown_again = 100.0 * exact.second_batch_chance(plan, rate).to_float()
    share = sown_again.to_fixed(share_places(request))
    lines.push([lot, seeds.to_fixed(1), trays.to_fixed(2), "{share}% of lots"])
  }

  unicode.format_table(lines, [:left, :right, :right, :right])
}

// The share of lots that sow again has as many places as its limit, so it can't round to above it.
fn share_places(request: Request) -> Int {
  limit = request.second_batch_limit else return 1
  (_, some(decimals)) = limit.text().without_trailing_zeros().cut('.') else return 1
  decimals.size
}

fn comparison(advice: Advice) -> Text {
  single = advice.single_stage else return "No single-stage test fits on this bench.\n"
  (size, mark) = (batch(single.first, advice.request), single.pass_from.with_commas())
  saved = F64(single.first) - exact.average_seeds(advice.plan, advice.request.good).to_float()
  percent_saved = (100.0 * saved / F64(single.first)).to_fixed(1)
  "A single-stage test takes {size}, and passes at {mark} or more.\n"
    + "For a good lot, this plan saves {saved.to_fixed(1)} seeds on average ({percent_saved}%).\n"
}

// Describes a number of seeds, as in "50 seeds (2 trays)".
pub fn batch(seeds: Int, request: Request) -> Text {
  trays = seeds / request.tray
  "{seeds.with_noun("seed", "seeds")} ({trays.with_noun("tray", "trays")})"
}

fn percent(value: Percent) -> Text { "{value.text().without_trailing_zeros()}%" }
