// Finds the smallest single-stage test. The card compares its plan with that test, and the search
// for a better plan starts from it.
import ./batch_cache { BatchCache }
import ./fewest_trays { fewest_conceivable_trays }
import ./first_batch { FirstBatch }
import ./plan { Plan }
import ./promise { is_smallest_single_stage, keeps_promise }

// Returns the smallest single-stage test that meets both limits and fits the bench. Its pass mark
// is the highest that will do, and pass_mark.stet replaces it with the fairest.
pub fn best_single_stage(edit batches: BatchCache) -> Plan? {
  claim batches.request == old batches.request
  claim if succeeds { is_smallest_single_stage(result, batches.request) }

  request = batches.request

  // One more tray can spoil a test, since counts are whole numbers. So each size has to be tried.
  for trays in (try fewest_conceivable_trays(edit batches))..request.bench + 1 {
    invariant every other: Plan {
      if other.second == 0 and keeps_promise(other, request) { other.first / request.tray >= trays }
    }

    seeds = trays * request.tray
    cuts = FirstBatch.new(edit batches, seeds).boldest_cuts()
    if cuts.pass_from <= cuts.fail_below { return Plan.single_stage(seeds, cuts.fail_below) }
  }

  none
}
