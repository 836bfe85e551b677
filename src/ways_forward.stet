// What the analyst is told when nothing fits: why not, and what she can change. Each way forward
// changes one option, and is tried before it's offered.
import ./advice { advise }
import ./bisect { last_where }
import ./card { batch }
import ./promise { can_be_met }
import ./request { Positive, Request }

// No bench that holds more is tried, since the search could keep her waiting.
const most_bench_seeds = 2_000

// The same number, as README.md promises it. The claims use this one and the code uses the other,
// so that a slip in the code's limit breaks the proof, and doesn't quietly change what's proved.
spec fn promised_seeds() -> Int { 2_000 }

// What she can change besides the bench, in the order that she's told.
pub table Change | if_it_helps: Str               | if_untried: Str {
  clear_bench    | "with --clear-bench"           | "adding --clear-bench"
  drop_limit     | "without --second-batch-limit" | "dropping --second-batch-limit"
}

fn Change.applied_to(self, request: Request) -> Request {
  match self {
    :clear_bench => Request { ..request, clear_bench: true }
    :drop_limit => Request { ..request, second_batch_limit: none }
  }
}

// Returns the changes that her options leave open.
fn open_changes(request: Request) -> List<Change> {
  Change.all.filter(change => change.applied_to(request) != request)
}

pub type WaysForward =
  | tried(Findings)
  | untried(open: List<Change>)  // her bench is too large

pub data Findings {
  smallest_bench: Positive?,  // in trays, or none if it would hold too many seeds
  helpful: List<Change>,      // each of these gives a card on her own bench
}

pub fn ways_forward(request: Request) -> WaysForward {
  proved require not can_be_met(request)
  claim if succeeds { result.are_true_of(request) }

  open = open_changes(request)
  if request.bench_seeds() > most_bench_seeds { return :untried(open) }

  :tried(Findings {
    smallest_bench: smallest_bench(request),
    helpful: open.filter(change => gives_card(change.applied_to(request))),
  })
}

spec fn WaysForward.are_true_of(self, request: Request) -> Bool {
  :tried(found) = self else return request.tray * request.bench > promised_seeds()
  request.tray * request.bench <= promised_seeds()
    and is_smallest_bench(found.smallest_bench, request)
    and found.helpful.has(:clear_bench) == can_be_met(Request { ..request, clear_bench: true })
    and found.helpful.has(:drop_limit)
      == can_be_met(Request { ..request, second_batch_limit: none })
}

// Of the benches of up to 2,000 seeds, this one and the larger ones will do, and no others.
spec fn is_smallest_bench(found: Positive?, request: Request) -> Bool {
  (if found is some(smallest) { smallest * request.tray <= promised_seeds() } else { true })
    and every bench in 1..=promised_seeds() / request.tray {
      can_be_met(Request { ..request, bench }) == (found is some(smallest) and smallest <= bench)
    }
}

// A plan that fits a bench fits any larger one, so bisection finds the edge.
fn smallest_bench(request: Request) -> Positive? {
  proved require not can_be_met(request)
  claim if succeeds { is_smallest_bench(result, request) }

  most = most_bench_seeds / request.tray
  if request.bench >= most or not gives_card(Request { ..request, bench: most }) { return none }

  too_small =
    last_where(request.bench, most - 1, bench => not gives_card(Request { ..request, bench }))
  proof smaller_benches_fail_too(request, too_small)
  proof larger_benches_do_too(request, too_small + 1)
  too_small + 1
}

proof fn smaller_benches_fail_too(request: Request, too_small: Positive) {
  require too_small <= Size.max_items() / request.tray
  require not can_be_met(Request { ..request, bench: too_small })
  claim every bench in 1..=too_small { not can_be_met(Request { ..request, bench }) }
}

proof fn larger_benches_do_too(request: Request, enough: Positive) {
  require enough <= promised_seeds() / request.tray,
    can_be_met(Request { ..request, bench: enough })
  claim every bench in enough..=promised_seeds() / request.tray {
    can_be_met(Request { ..request, bench })
  }
}

fn gives_card(request: Request) -> Bool {
  claim if succeeds { result == can_be_met(request) }

  advise(request) is not none
}

pub fn why_nothing_fits(request: Request) -> Text {
  bench = batch(request.bench_seeds(), request)
  size = if request.clear_bench { "{bench} a batch" } else { bench }
  also = if request.second_batch_limit is none { "" } else { " and the second-batch limit" }
  "no test of up to {size} with one final pass mark meets both risk limits{also}"
}

pub fn WaysForward.lines(self, request: Request) -> List<Text> {
  // She'll take it that a change which isn't offered wouldn't help, so that has to be true.
  proved require @are_true_of(request)

  most = most_bench_seeds.with_commas()
  match self {
    :tried(found) => {
      bench = if found.smallest_bench is some(trays) {
        "The smallest bench that would do is {batch(trays * request.tray, request)}."
      } else {
        "No bench of up to {most} seeds would do."
      }

      [bench] + found.helpful.map(change => "A test fits this bench {change.if_it_helps}.")
    }
    :untried(open) => {
      others = open.map(change => ", or {change.if_untried}").join("")
      [
        "Your bench holds more than {most} seeds, so no way forward was tried.",
        "You could try a larger bench{others}.",
      ]
    }
  }
}
