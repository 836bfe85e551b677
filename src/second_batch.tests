import ./helpers { Draw, Rates, usual_request }

fn meets(plan: Plan, request: Request, limit: Rate) -> Bool {
  limited = Request { ..request, second_batch_limit: limit }
  meets_limit(plan, limited, BatchBounds.new(limited, plan.first))
}

test "a share that's exactly at the limit meets it, for either kind of lot" {
  // Just one of two seeds comes up for 18% of lots at a rate of 90% or 10%, and 32% at 80% or 20%.
  plan = Plan { first: 2, second: 1, fail_below: 1, pass_from: 2, total_to_pass: 2 }
  request = each(usual_request, Request { ..usual_request, good: 20, poor: 10 })
  expect meets(plan, request, 32)
  expect not meets(plan, request, 31.9999)
}

test "a share that's over the limit by less than rounding can show is refused" {
  // No seed of forty comes up for one poor lot in 10^28.
  plan = Plan { first: 40, second: 1, fail_below: 0, pass_from: 1, total_to_pass: 1 }
  expect not meets(plan, usual_request, 0)
  expect meets(plan, usual_request, 0.0001)
}

test "the limit that's just enough is the larger share, rounded up" (draw: Draw, rates: Rates) {
  Rates { good, poor } = rates
  (plan, request) = (draw.plan(80), Request { ..usual_request, good, poor })
  enough = max(
    exact.second_batch_chance(plan, good).percent_rounded_up(),
    exact.second_batch_chance(plan, poor).percent_rounded_up(),
  )
  expect meets(plan, request, enough)
  if enough > 0 {
    expect not meets(plan, request, Rate.units(enough.units - 1))
  }
}
