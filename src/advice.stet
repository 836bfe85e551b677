// The answer to a request: the search's plan, once it has been checked.
import ./estimates { Estimator }
import ./exact
import ./plan { Plan }
import ./promise { has_fairest_mark, is_cheapest, is_smallest_single_stage, keeps_promise }
import ./request { Request }
import ./search

pub type Advice {
  pub readonly request: Request,
  pub readonly plan: Plan,
  pub readonly single_stage: Plan?,  // the smallest single-stage test, if one fits the bench
}
  // However the search changes, nothing reaches a card unless it passes the exact check.
  claim keeps_promise(@plan, @request)
  claim if @single_stage is some(single) { keeps_promise(single, @request) }
  claim is_cheapest(@plan, @request)
  claim is_smallest_single_stage(@single_stage, @request)
  claim has_fairest_mark(@plan, @request)
  claim if @single_stage is some(single) { has_fairest_mark(single, @request) }

// Returns none if no plan that fits the bench meets all of the limits.
pub fn advise(request: Request) -> Advice? {
  claim if succeeds and result is some(advice) { advice.request == request }
  claim if succeeds and result is none {
    every plan: Plan { not keeps_promise(plan, request) }
  }

  var estimator = Estimator.new(request)
  single_stage = search.best_single_stage(edit estimator)
  plan = try search.best_plan(edit estimator, single_stage)
  if not qualifies(plan, request) { panic("the search's plan fails the exact check") }
  if single_stage is some(single) and not qualifies(single, request) {
    panic("the search's single-stage test fails the exact check")
  }

  Advice { request, plan, single_stage }
}

fn qualifies(plan: Plan, request: Request) -> Bool {
  claim result == keeps_promise(plan, request)

  plan.fits_bench(request)
    and exact.meets_limit(plan, request, :grower)
    and exact.meets_limit(plan, request, :buyer)
    and exact.meets_second_batch_limit(plan, request)
}
