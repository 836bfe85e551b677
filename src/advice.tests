import ./helpers { Rates, usual_request }
import ./log_factorials { LogFactorials }
import ./model { SmallRequest }
import ./request { Rate, Risk }

test "the check refuses a plan that breaks any one condition" {
  expect qualifies(Plan.single_stage(125, 107), usual_request)
  expect not qualifies(Plan.single_stage(125, 108), usual_request)
  expect not qualifies(Plan.single_stage(125, 106), usual_request)
  expect not qualifies(Plan.single_stage(125, 107), Request { ..usual_request, bench: 4 })
  expect not qualifies(Plan.single_stage(125, 107), Request { ..usual_request, tray: 24 })
}

test "on a bench that's cleared, the check needs each batch to fit" {
  cleared = Request { ..usual_request, bench: 3, clear_bench: true }
  plan = Plan { first: 50, second: 75, fail_below: 40, pass_from: 45, total_to_pass: 107 }
  expect qualifies(plan, cleared)
  expect not qualifies(plan, Request { ..cleared, clear_bench: false })
  expect not qualifies(plan, Request { ..cleared, bench: 2 })
  expect not qualifies(Plan.single_stage(125, 107), cleared)
}

test "the check holds poor lots to the second-batch limit, as well as good ones" {
  // 37.5% of good lots need a second batch, and 53.6% of poor lots.
  plan = Plan { first: 50, second: 75, fail_below: 40, pass_from: 45, total_to_pass: 107 }
  expect qualifies(plan, Request { ..usual_request, second_batch_limit: 53.6 })
  expect not qualifies(plan, Request { ..usual_request, second_batch_limit: 53.5 })
}

test "there's no advice from probabilities that don't sum to one" {
  LogFactorials.through.answer_next([0.0])
  expect advise(usual_request) fails :wrong_sum(25, _)
}

test "the final pass marks are the model's" {
  (tray, bench) = each((1, 6), (3, 3), (4, 1), (5, 2), (16, 1))
  (grower_risk, buyer_risk) = each((1, 40), (10, 10), (30, 5), (50, 50), (99, 80))
  for good in 1..=10 {
    for poor in 0..good {
      small = SmallRequest { good, poor, grower_risk, buyer_risk, tray, bench }
      advice = advise(small.request())
      expect advice?.plan == small.best_plan().map(plan => small.with_fairest_mark(plan))
      expect advice?.single_stage
        == small.best_single_stage().map(plan => small.with_fairest_mark(plan))
    }
  }
}

type UpToThirty = Int where 1 <= it <= 30

test "no advice wastes seeds, and more room never makes it worse" (
  rates: Rates,
  grower_risk: Risk,
  buyer_risk: Risk,
  tray: UpToThirty,
  bench: UpToThirty,
  clear_bench: Bool,
  second_batch_limit: Rate?,
) {
  Rates { good, poor } = rates
  request = Request {
    good,
    poor,
    grower_risk,
    buyer_risk,
    tray,
    bench,
    clear_bench,
    second_batch_limit,
  }

  advice = advise(request) else return
  plan = advice.plan

  // Whenever a second batch is sown, it could still go either way.
  for count in plan.fail_below..plan.pass_from {
    expect plan.after_second(count) != plan.after_second(count + plan.second)
  }

  average = exact.average_seeds(plan, good)
  if advice.single_stage is some(single) {
    expect average.compare(exact.average_seeds(single, good)) <= 0
  }

  roomier = advise(Request { ..request, bench: bench + 3 }) else panic("the same plan still fits")
  expect exact.average_seeds(roomier.plan, good).compare(average) <= 0
}
