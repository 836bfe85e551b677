// Never answering "true" would meet the claims, so these tests see that the bounds do tell.
import ./exact
import ./helpers { Draw, Rates, usual_request }

fn bounds_for(plan: Plan, request: Request) -> RiskBounds {
  first = Frozen.of(BatchBounds.new(request, plan.first))
  RiskBounds.new(request, first, Frozen.of(BatchBounds.new(request, plan.second)))
}

fn expect_tight(plan: Plan, request: Request) {
  bounds = bounds_for(plan, request)
  for party in Party.all {
    least = F64(bounds.least_risk(plan, party)) / F64(one)
    expect (exact.risk(plan, request, party).to_float() - least).abs() <= 1e-13
  }
}

test "a bound is close to the exact risk" (draw: Draw, rates: Rates) {
  request = Request { ..usual_request, good: rates.good, poor: rates.poor }
  expect_tight(draw.plan(80), request)
}

test "a bound is close to the exact risk where unlikely counts are left out on both sides" {
  (fail_below, pass_from) = each((0, 501), (330, 345), (100, 200), (480, 490))
  plan = Plan { first: 500, second: 300, fail_below, pass_from, total_to_pass: 540 }
  expect_tight(plan, Request { ..usual_request, good: 70, poor: 65 })
}

test "a risk that's exactly at its limit doesn't break it" {
  plan = Plan.single_stage(2, 2)
  at_limits = bounds_for(plan, Request { ..usual_request, grower_risk: 19, buyer_risk: 64 })
  over = bounds_for(plan, Request { ..usual_request, grower_risk: 18.9999, buyer_risk: 63.9999 })
  party = each(Party.all)
  expect not at_limits.breaks_limit(plan, party) and over.breaks_limit(plan, party)
}

test "a coin that just meets both limits rules nothing out" {
  // Passing every lot, or else just those whose one seed comes up, by a fair coin.
  (lenient, strict) = (Plan.single_stage(1, 0), Plan.single_stage(1, 1))
  fair = Request { ..usual_request, grower_risk: 5, buyer_risk: 90 }
  expect not bounds_for(lenient, fair).mix_breaks_limits(lenient, strict)

  tighter = each(Request { ..fair, grower_risk: 4.9999 }, Request { ..fair, buyer_risk: 89.9999 })
  expect bounds_for(lenient, tighter).mix_breaks_limits(lenient, strict)
}
