// The chances of each count from a batch of seeds, worked out once for each size of batch.
import ./average_bounds { averages_at_least, averages_at_most }
import ./binomial { Distribution }
import ./odds { Odds }
import ./plan { Plan }
import ./promise { keeps_second_batch_limit }
import ./request { Request }
import ./risk_bounds { BatchBounds }
import ./second_batch

// What a batch of some size gives, from each kind of lot: in floating point, and as proved bounds.
pub type Batch {
  pub readonly seeds: Size,
  pub readonly good: Frozen<Distribution>,
  pub readonly poor: Frozen<Distribution>,
  pub readonly bounds: Frozen<BatchBounds>,
}

fn Batch.new(request: Request, seeds: Size) -> Batch {
  claim if succeeds { result.is_of(request, seeds) }

  good = Frozen.of(Distribution.new(seeds, request.good))
  poor = Frozen.of(Distribution.new(seeds, request.poor))
  Batch { seeds, good, poor, bounds: Frozen.of(BatchBounds.new(request, seeds)) }
}

pub spec fn Batch.is_of(self, request: Request, seeds: Int) -> Bool {
  @seeds == seeds and @bounds.are_for(request, seeds)
}

// A search may come to any number of batch sizes, and at ten thousand seeds each takes 80 KB.
const most_kept_batches = 2_048

// Keeps the distributions of the latest batch sizes, since a search asks for the same ones many
// times. Once `recent` is full it becomes `older`, and what isn't asked for again is then dropped.
pub type BatchCache {
  pub readonly request: Request,
  recent: Map<Size, Batch>,
  older: Map<Size, Batch>,
}
  claim @recent.size <= most_kept_batches / 2 and @older.size <= most_kept_batches / 2
  claim every seeds, batch in @recent { batch.is_of(@request, seeds) }
  claim every seeds, batch in @older { batch.is_of(@request, seeds) }

pub fn BatchCache.new(request: Request) -> BatchCache {
  BatchCache { request, recent: Map(), older: Map() }
}

pub fn BatchCache.get(edit self, seeds: Size) -> Batch {
  claim @request == old @request
  claim if succeeds { result.is_of(@request, seeds) }

  if @recent.get(seeds) is some(known) { return known }

  batch = @older.get(seeds) else Batch.new(@request, seeds)
  if @recent.size == most_kept_batches / 2 { @older = replace(edit @recent, Map()) }
  @recent[seeds] = batch
  batch
}

// These two bound the seeds that a good lot takes on average, in fixed point.
pub fn BatchCache.least_average(edit self, plan: Plan) -> i128 {
  claim @request == old @request
  claim if succeeds { averages_at_least(plan, Odds.of(@request.good), result) }

  average_bounds.least_average(plan, @get(plan.first).bounds.good)
}

pub fn BatchCache.most_average(edit self, plan: Plan) -> i128 {
  claim @request == old @request
  claim if succeeds { averages_at_most(plan, Odds.of(@request.good), result) }

  average_bounds.most_average(plan, @get(plan.first).bounds.good)
}

pub fn BatchCache.meets_second_batch_limit(edit self, plan: Plan) -> Bool {
  claim @request == old @request
  claim if succeeds { result == keeps_second_batch_limit(plan, @request) }

  bounds = @get(plan.first).bounds
  second_batch.meets_limit(plan, @request, bounds)
}
