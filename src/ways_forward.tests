import ./helpers { usual_request }
import ./log_factorials { LogFactorials }
import ./model { Hundredths, SmallRates, SmallRequest }

fn SmallRequest.has_plan(self) -> Bool { @best_plan() is not none }

fn findings(request: Request) -> Findings {
  :tried(found) = ways_forward(request) else panic("this bench is small enough to try")
  found
}

// The model has to search the bench, and twice as many seeds if that's cleared.
type OneOrTwo = Int where 1 <= it <= 2

test "the ways forward are the model's, as far as it reaches" (
  rates: SmallRates,
  risks: (Hundredths, Hundredths),
  tray: OneOrTwo,
  bench: OneOrTwo,
  clear_bench: Bool,
  second_batch_limit: Hundredths?,
) {
  set_time_limit(120s)
  SmallRates { good, poor } = rates
  (grower_risk, buyer_risk) = risks
  small = SmallRequest {
    good,
    poor,
    grower_risk,
    buyer_risk,
    tray,
    bench,
    clear_bench,
    second_batch_limit,
  }

  if small.has_plan() { return }

  found = findings(small.request())
  expect found.helpful.has(:clear_bench) == SmallRequest { ..small, clear_bench: true }.has_plan()
  expect found.helpful.has(:drop_limit)
    == SmallRequest { ..small, second_batch_limit: none }.has_plan()
  for trays in 1..=6 / tray {
    will_do = found.smallest_bench is some(smallest) and smallest <= trays
    expect will_do == SmallRequest { ..small, bench: trays }.has_plan()
  }
}

// A poor lot is perfect too often until there are 2,000 seeds, or with the lower limit 2,001.
const perfect = Request { ..usual_request, good: 100, poor: 99.9, buyer_risk: 13.52, tray: 1 }
const just_too_strict = Request { ..perfect, buyer_risk: 13.51 }

test "the smallest bench may hold 2,000 seeds, and no more" {
  expect findings(perfect).smallest_bench == 2_000
  expect findings(Request { ..perfect, tray: 1_000, bench: 1 }).smallest_bench == 2
  expect findings(Request { ..perfect, tray: each(3, 1_999), bench: 1 }).smallest_bench is none
  expect findings(Request { ..just_too_strict, bench: each(8, 2_000) }).smallest_bench is none
}

test "the changes of option are tried on a bench of 2,000 seeds" {
  request = Request { ..perfect, buyer_risk: 5, tray: 2_000, bench: 1 }
  expect findings(request) == Findings { smallest_bench: none, helpful: [:clear_bench] }
  expect findings(Request { ..request, clear_bench: true, second_batch_limit: 99 })
    == Findings { smallest_bench: none, helpful: [:drop_limit] }
}

test "no way is offered from probabilities that don't sum to one" {
  LogFactorials.through.answer_next([0.0])
  expect ways_forward(Request { ..usual_request, bench: 4 }) fails :wrong_sum(_, _)
}
