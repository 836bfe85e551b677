import big { Integer }
import ./fraction { Fraction }
import ./helpers { Draw, Rates, usual_request }
import ./lower_bounds

fn fixed_point(bound: i128) -> Fraction {
  Fraction { numerator: Integer.from_i128(bound), denominator: Integer.from_int(lower_bounds.one) }
}

// The margin is four times the rounding that's expected here.
fn expect_close_to_exact(plan: Plan, request: Request) {
  var batches = BatchCache.new(request)
  sowing = Sowing.new(edit batches, plan.first, plan.second)
  cuts = Cuts.of(plan)
  for party in Party.all {
    truth = exact.risk(plan, request, party).to_float()
    error = (sowing.risk(party, cuts, plan.total_to_pass) - truth).abs()
    expect error <= truth * sowing.margin / 4.0 + 1e-25
  }

  average = exact.average_seeds(plan, request.good)
  expect fixed_point(batches.least_average(plan)).compare(average) <= 0
  expect fixed_point(batches.most_average(plan)).compare(average) >= 0
}

test "an estimate is within its rounding of the exact risk" (draw: Draw, rates: Rates) {
  request = Request { ..usual_request, good: rates.good, poor: rates.poor }
  expect_close_to_exact(draw.plan(80), request)
}

test "an estimate is within its rounding for thousands of seeds" {
  plan = Plan { first: 3000, second: 4000, fail_below: 2670, pass_from: 2700, total_to_pass: 6260 }
  expect_close_to_exact(plan, Request { ..usual_request, poor: 89 })
}

test "an estimate is within its rounding for cuts on each side of the counts that are left out" {
  request = Request { ..usual_request, good: 70, poor: 65 }
  var batches = BatchCache.new(request)
  kept = batches.get(500).good
  (lowest, end) = (kept.lowest, kept.lowest + kept.chances.size)
  expect lowest > 100 and end < 490

  fail_below = each(0, lowest - 1, lowest, lowest + 1, 330)
  pass_from = each(345, end - 1, end, end + 1, 501)
  total_to_pass = each(300, 540, 780)
  plan = Plan { first: 500, second: 300, fail_below, pass_from, total_to_pass }
  expect_close_to_exact(plan, request)
}

test "a whole span of second batches is ruled out, if only a coin would save them" {
  // A poor lot is too often perfect until there are 2,302 seeds.
  var high = BatchCache.new(Request { ..usual_request, good: 99.99, poor: 99.9, grower_risk: 75 })
  perfect = Cuts { fail_below: 1000, pass_from: 1001 }
  smallest = Sowing.new(edit high, 1000, 700)
  expect not Sowing.new(edit high, 1000, 1301).is_hopeless_with_coin(perfect)
  expect smallest.is_hopeless_without_coin(Sowing.new(edit high, 1000, 1301), perfect, perfect)
  expect not smallest.is_hopeless_without_coin(Sowing.new(edit high, 1000, 1302), perfect, perfect)

  // A good lot too often has no seed come up until there are 2,995.
  var low = BatchCache.new(Request { ..usual_request, good: 0.1, poor: 0, buyer_risk: 75 })
  barren = Cuts { fail_below: 0, pass_from: 1 }
  other_end = Sowing.new(edit low, 1000, 1000)
  expect not Sowing.new(edit low, 1000, 1994).is_hopeless_with_coin(barren)
  expect Sowing.new(edit low, 1000, 1994).is_hopeless_without_coin(other_end, barren, barren)
  expect not Sowing.new(edit low, 1000, 1995).is_hopeless_without_coin(other_end, barren, barren)
}

test "a risk that's over its limit by less than rounding can show is refused" {
  // Failing when the one first seed doesn't come up takes all of the grower's 10%. Failing when no
  // more come up adds 9e-31.
  var batches = BatchCache.new(Request { ..usual_request, grower_risk: 10 })
  sowing = Sowing.new(edit batches, 1, 30)
  plan = Plan { first: 1, second: 30, fail_below: 1, pass_from: 2, total_to_pass: 1 }
  expect sowing.meets_limit(plan, :grower)
  expect not sowing.meets_limit(Plan { ..plan, total_to_pass: 2 }, :grower)
}
