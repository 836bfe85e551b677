// How many trays a test needs at the least, whether it has one stage or two.
import ./batch_cache { BatchCache }
import ./bisect { last_where }
import ./first_batch { FirstBatch }
import ./plan { Plan }
import ./promise { keeps_promise }
import ./request { Request }

// No test of any kind meets both limits with fewer trays than this in all. Returns none if the
// whole bench is too few. It doubles its way up, so that a huge bench costs nothing.
pub fn fewest_conceivable_trays(edit batches: BatchCache) -> Size? {
  claim batches.request == old batches.request
  claim if succeeds {
    if result is some(trays) {
      trays <= batches.request.bench and needs_more_than(trays - 1, batches.request)
    } else {
      needs_more_than(batches.request.bench, batches.request)
    }
  }

  request = batches.request
  bench = request.bench
  var too_few = 0, trays = 1
  while are_too_few(edit batches, trays) {
    invariant batches.request == request and trays <= bench and needs_more_than(too_few, request)

    if trays == bench { return none }
    (too_few, trays) = (trays, min(2 * trays, bench))
  }

  last_where(too_few, trays - 1, fewer => are_too_few(edit batches, fewer)) + 1
}

// Every qualifying plan takes more trays than this, with both batches together.
pub spec fn needs_more_than(trays: Int, request: Request) -> Bool {
  every other: Plan {
    if keeps_promise(other, request) { other.first + other.second > trays * request.tray }
  }
}

// Returns true only if no plan qualifies with this many trays in all.
pub fn are_too_few(edit batches: BatchCache, trays: Size) -> Bool {
  claim batches.request == old batches.request
  claim if succeeds and result { needs_more_than(trays, batches.request) }

  seeds = trays * batches.request.tray
  FirstBatch.new(edit batches, seeds).is_too_small()
}
