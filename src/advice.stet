// The answer to a request: the search's plan, once it has its final pass mark and has been checked.
import ./batch_cache { BatchCache }
import ./exact
import ./odds { Odds }
import ./pass_mark { with_fairest_mark }
import ./plan { Plan }
import ./promise { differs_only_in_mark }
import ./promise { has_fairest_mark, is_cheapest, is_smallest_single_stage, keeps_promise }
import ./request { Request }
import ./search { best_plan }
import ./single_stage { best_single_stage }

pub type Advice {
  pub readonly request: Request,
  pub readonly plan: Plan,
  pub readonly single_stage: Plan?,  // the smallest single-stage test, if one fits the bench
}
  // However the search changes, nothing reaches a card unless it passes the exact check.
  claim keeps_promise(@plan, @request)
  claim if @single_stage is some(single) { keeps_promise(single, @request) }
  claim is_cheapest(@plan, @request)
  claim is_smallest_single_stage(@single_stage, @request)
  claim has_fairest_mark(@plan, @request)
  claim if @single_stage is some(single) { has_fairest_mark(single, @request) }

// Returns none if no plan that fits the bench meets all of the limits.
pub fn advise(request: Request) -> Advice? {
  claim if succeeds and result is some(advice) { advice.request == request }
  claim if succeeds and result is none {
    every plan: Plan { not keeps_promise(plan, request) }
  }

  var batches = BatchCache.new(request)
  smallest = best_single_stage(edit batches)
  cheapest = try best_plan(edit batches, smallest)
  plan = finish(edit batches, cheapest)
  var single_stage: Plan? = none
  if smallest is some(single) {
    single_stage = if single == cheapest { plan } else { finish(edit batches, single) }
  }

  proof mark_costs_no_seeds(cheapest, plan, request)
  Advice { request, plan, single_stage }
}

// Gives one of the search's plans its final pass mark, and checks it.
fn finish(edit batches: BatchCache, found: Plan) -> Plan {
  spec request = old batches.request
  claim batches.request == request
  claim if succeeds { differs_only_in_mark(found, result) }
  claim if succeeds {
    keeps_promise(result, request) and has_fairest_mark(result, request)
  }

  plan = with_fairest_mark(edit batches, found)
  if not qualifies(plan, batches.request) { panic("the search's plan fails the exact check") }
  plan
}

proof fn mark_costs_no_seeds(cheapest: Plan, plan: Plan, request: Request) {
  require is_cheapest(cheapest, request), differs_only_in_mark(cheapest, plan)
  claim is_cheapest(plan, request)
}

fn qualifies(plan: Plan, request: Request) -> Bool {
  claim result == keeps_promise(plan, request)

  plan.fits_bench(request)
    and exact.meets_limit(plan, request, :grower)
    and exact.meets_limit(plan, request, :buyer)
    and exact.meets_second_batch_limit(plan, request)
}
