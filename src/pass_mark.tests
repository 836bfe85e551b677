import ./helpers { Draw, usual_request }
import ./model { Hundredths, SmallRates, SmallRequest }
import ./request { Rate, Risk }

test "any plan gets the model's mark, from any guess" (
  draw: Draw,
  rates: SmallRates,
  grower_risk: Hundredths,
  buyer_risk: Hundredths,
) {
  SmallRates { good, poor } = rates
  small = SmallRequest { good, poor, grower_risk, buyer_risk, tray: 1, bench: 16 }
  plan = draw.plan(8)
  fairest = small.with_fairest_mark(plan)
  for guess in 0..=plan.most_seeds() + 1 {
    expect settle_mark(plan, small.request(), guess) == fairest
  }
}

test "the guess is close to the fairest mark, however small the risks are" {
  rates: (Rate, Rate) = each((90, 80), (99.9, 50), (10, 0.1), (100, 90), (10, 0), (100, 0))
  risks: (Risk, Risk) = each((5, 10), (0.0001, 90), (90, 0.0001))
  ((good, poor), (grower_risk, buyer_risk)) = (rates, risks)
  request = Request { ..usual_request, good, poor, grower_risk, buyer_risk }
  var batches = BatchCache.new(request)
  for seeds in [1_000, 3_000, 4_000, 6_000] {
    plan = Plan.single_stage(seeds, 0)
    guess = guess_mark(edit batches, plan)
    expect (settle_mark(plan, request, guess).final_mark() - guess).abs() <= 2
  }
}
