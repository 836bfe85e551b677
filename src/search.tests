import ./helpers { usual_request }
import ./model { Hundredths, SmallRates, SmallRequest, for_small_requests }
import ./plan { Cuts }
import ./single_stage { best_single_stage }

fn best_for(request: Request) -> Plan? {
  var batches = BatchCache.new(request)
  single_stage = best_single_stage(edit batches)
  best_plan(edit batches, single_stage)
}

test "the best plan is the model's" {
  set_time_limit(120s)
  (tray, bench) = each((1, 1), (1, 2), (1, 4), (1, 6), (1, 8), (2, 5), (3, 4), (5, 3))
  for_small_requests(tray, bench, small => {
    expect best_for(small.request()) == small.best_plan()
  })
}

test "the best plan is the model's on a bench that's cleared" {
  set_time_limit(120s)
  (tray, bench) = each((1, 1), (1, 2), (1, 4), (2, 3), (3, 2), (8, 1))
  for_small_requests(tray, bench, uncleared => {
    small = SmallRequest { ..uncleared, clear_bench: true }
    expect best_for(small.request()) == small.best_plan()
  })
}

// Limits of 10%, 18% and 50% are exactly the shares of some small plans.
test "the best plan is the model's with a second-batch limit" {
  set_time_limit(120s)
  (tray, bench, clear_bench) = each((1, 6, false), (2, 4, false), (1, 3, true), (2, 2, true))
  second_batch_limit = each(0, 10, 18, 50, 100)
  for_small_requests(tray, bench, unlimited => {
    small = SmallRequest { ..unlimited, clear_bench, second_batch_limit }
    expect best_for(small.request()) == small.best_plan()
  })
}

type SmallTray = Int where 1 <= it <= 4

test "the best plan is the model's for any limits" (
  rates: SmallRates,
  grower_risk: Hundredths,
  buyer_risk: Hundredths,
  tray: SmallTray,
  second_batch_limit: Hundredths,
) {
  set_time_limit(120s)
  SmallRates { good, poor } = rates
  small = SmallRequest { good, poor, grower_risk, buyer_risk, tray, bench: 12 / tray }
  cleared = SmallRequest { ..small, bench: 6 / tray, clear_bench: true }
  for unlimited in [small, cleared] {
    limited = SmallRequest { ..unlimited, second_batch_limit }
    expect best_for(unlimited.request()) == unlimited.best_plan()
    expect best_for(limited.request()) == limited.best_plan()
  }
}

// Simon (1989) lists 0/9, 2/17 as the two-stage trial that uses the fewest patients, 12.0 on
// average, to tell 5% from 25% with risks of 5% and 20%. Here a response is a seed that fails, and
// a plan may also fail a lot early, which his can't.
test "a published plan is matched or beaten" {
  request = Request { good: 95, poor: 75, grower_risk: 5, buyer_risk: 20, tray: 1, bench: 17 }
  simon = Plan { first: 9, second: 8, fail_below: 0, pass_from: 9, total_to_pass: 15 }
  expect best_for(request) == Plan { ..simon, fail_below: 7 }
}

test "a family is trimmed to the cuts that could still match the best plan" {
  var batches = BatchCache.new(usual_request)
  var search = Search { request: usual_request, is_cramped: false }
  family = Family {
    first: 50,
    second_trays: Span { low: 3, high: 6 },
    fail_below: Span { low: 0, high: 41 },
    pass_from: Span { low: 45, high: 51 },
  }

  expect search.trim(edit batches, family) == family

  // A good lot needs a second batch 37.5% of the time with these cuts, and 35.9% with the
  // narrowest. Failing below 39 makes it 38.1%, and passing from 46 makes it 54.4% or more.
  best = Plan { first: 50, second: 75, fail_below: 40, pass_from: 45, total_to_pass: 107 }
  search.offer(edit batches, best)
  trimmed = search.trim(edit batches, family)
  expect trimmed.widest_cuts() == Cuts.of(best)
  expect trimmed.narrowest_cuts() == family.narrowest_cuts()
}
