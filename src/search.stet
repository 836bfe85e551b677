// Finds the plan that uses the fewest seeds.
import ./bisect { last_where }
import ./estimates { Cuts, Estimator }
import ./plan { Plan }

// Returns the smallest single-stage test that meets both limits and fits the bench.
pub fn best_single_stage(edit estimator: Estimator) -> Plan? {
  request = estimator.request

  // One more tray can spoil a test, since counts are whole numbers. So each size has to be tried.
  for trays in (try fewest_conceivable_trays(edit estimator))..=request.bench {
    seeds = trays * request.tray
    cuts = estimator.sowing(seeds, 0).boldest_cuts()
    if cuts.pass_from <= cuts.fail_below { return Plan.single_stage(seeds, cuts.fail_below) }
  }

  none
}

// No test of any kind meets both limits with fewer trays than this in all. Returns none if the
// whole bench is too few. It doubles its way up, so that a huge bench costs nothing.
fn fewest_conceivable_trays(edit estimator: Estimator) -> Size? {
  bench = estimator.request.bench
  var too_few = 0, trays = 1
  while not may_suffice(edit estimator, trays) {
    if trays == bench { return none }
    (too_few, trays) = (trays, min(2 * trays, bench))
  }

  last_where(too_few, trays - 1, fewer => not may_suffice(edit estimator, fewer)) + 1
}

fn may_suffice(edit estimator: Estimator, trays: Size) -> Bool {
  seeds = trays * estimator.request.tray
  estimator.sowing(seeds, 0).may_suffice(Cuts { fail_below: 0, pass_from: seeds + 1 })
}
