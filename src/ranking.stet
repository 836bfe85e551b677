// Which of two plans is the better, once both are known to qualify.
import ./average_bounds { bounds_put_in_order }
import ./batch_cache { BatchCache }
import ./exact
import ./plan { Plan }
import ./promise { is_no_dearer }

// The bounds settle it if the plan is plainly cheaper, and otherwise the exact averages do.
pub fn is_better(edit batches: BatchCache, plan: Plan, other: Plan) -> Bool {
  spec asked = old batches.request
  claim batches.request == asked
  claim if succeeds {
    if result { is_no_dearer(plan, other, asked) } else { is_no_dearer(other, plan, asked) }
  }

  request = batches.request
  (most, others_least) = (batches.most_average(plan), batches.least_average(other))
  if most < others_least {
    proof bounds_put_in_order(plan, other, request, most, others_least)
    return true
  }

  order = exact.average_seeds(plan, request.good).compare(exact.average_seeds(other, request.good))
  order < 0 or (order == 0 and tie_rank(plan) < tie_rank(other))
}

// Between equal averages, the winner takes less of the bench, or else sows more at first. A
// family's cheapest member has to rank first in it, so the narrower cuts come next.
fn tie_rank(plan: Plan) -> (Int, Int, Int, Int) {
  (plan.most_seeds(), plan.second, -plan.fail_below, plan.pass_from)
}
