// What the analyst can change when nothing fits. Each way changes one option, and is tried before
// it's offered.
import ./advice { advise }
import ./bisect { last_where }
import ./promise { can_be_met, keeps_promise }
import ./request { Positive, Request }

// No bench that holds more is tried, since the search could keep her waiting.
pub const most_bench_seeds = 2_000

pub data WaysForward {
  smallest_bench: Positive?,  // in trays, or none if it would hold too many seeds
  clearing_helps: Bool,
  dropping_limit_helps: Bool,
}

pub fn ways_forward(request: Request) -> WaysForward {
  proved require not can_be_met(request)
  proved require request.tray * request.bench <= 2_000
  claim if succeeds { is_smallest_bench(result.smallest_bench, request) }
  claim if succeeds {
    result.clearing_helps == can_be_met(Request { ..request, clear_bench: true })
  }

  claim if succeeds {
    result.dropping_limit_helps == can_be_met(Request { ..request, second_batch_limit: none })
  }

  WaysForward {
    smallest_bench: smallest_bench(request),
    clearing_helps: not request.clear_bench
      and gives_card(Request { ..request, clear_bench: true }),
    dropping_limit_helps: request.second_batch_limit is not none
      and gives_card(Request { ..request, second_batch_limit: none }),
  }
}

// Of the benches of up to 2,000 seeds, this one and the larger ones will do, and no others.
spec fn is_smallest_bench(found: Positive?, request: Request) -> Bool {
  (if found is some(smallest) { smallest * request.tray <= 2_000 } else { true })
    and every bench in 1..=2_000 / request.tray {
      can_be_met(Request { ..request, bench }) == (found is some(smallest) and smallest <= bench)
    }
}

// A plan that fits a bench fits any larger one, so bisection finds the edge.
fn smallest_bench(request: Request) -> Positive? {
  proved require not can_be_met(request)
  claim if succeeds { is_smallest_bench(result, request) }

  most = most_bench_seeds / request.tray
  if request.bench >= most or not gives_card(Request { ..request, bench: most }) { return none }

  too_small =
    last_where(request.bench, most - 1, bench => not gives_card(Request { ..request, bench }))
  proof smaller_benches_fail_too(request, too_small)
  proof larger_benches_do_too(request, too_small + 1)
  too_small + 1
}

proof fn smaller_benches_fail_too(request: Request, too_small: Positive) {
  require too_small <= Size.max_items() / request.tray
  require not can_be_met(Request { ..request, bench: too_small })
  claim every bench in 1..=too_small { not can_be_met(Request { ..request, bench }) }
}

proof fn larger_benches_do_too(request: Request, enough: Positive) {
  require enough <= 2_000 / request.tray, can_be_met(Request { ..request, bench: enough })
  claim every bench in enough..=2_000 / request.tray { can_be_met(Request { ..request, bench }) }
}

fn gives_card(request: Request) -> Bool {
  claim if succeeds { result == can_be_met(request) }

  advise(request) is not none
}
