import ./helpers { usual_request }
import ./model { SmallRequest }
import ./request { Request }

fn single_stage_for(request: Request) -> Plan? {
  var estimator = Estimator.new(request)
  best_single_stage(edit estimator)
}

// Limits of 1%, 10%, 19% and 50% are exactly the risks of some small plans.
fn for_small_requests(tray: Int, bench: Int, check: fn(SmallRequest)) {
  for good in 1..=10 {
    for poor in 0..good {
      for (grower_risk, buyer_risk) in [(1, 10), (5, 5), (10, 1), (10, 10), (19, 25), (50, 50)] {
        check(SmallRequest { good, poor, grower_risk, buyer_risk, tray, bench })
      }
    }
  }
}

test "the single-stage test is the model's" {
  tray = each(1, 2, 3, 5)
  for_small_requests(tray, 16 / tray, small => {
    expect single_stage_for(small.request()) == small.best_single_stage()
  })
}

test "the bench has to hold the single-stage test, and may be as large as it likes" {
  expect single_stage_for(Request { ..usual_request, bench: 4 }) is none
  expect single_stage_for(Request { ..usual_request, bench: each(5, 1 << 40) })
    == Plan.single_stage(125, 107)
}
