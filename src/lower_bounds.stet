// Lower bounds on a batch's chances, in fixed point. They're nearly as tight as floats and as
// quick, but every step rounds down, so they're proved never to be too high. They owe nothing to
// lgamma.
import big { power }
import ./odds { Odds, neighbors_ratio, reversing_mirrors, tail_is_a_chance, tails_shrink }
import ./odds { weights_are_not_negative }

// The bound that stands for a chance of 1.
pub const one = 1 << 62

// Whether `bound` out of `one` is at most `weight` out of `all`.
pub spec fn is_under(bound: Int, weight: Int, all: Int) -> Bool {
  0 <= bound and bound * all <= one * weight
}

// Only the likely counts are kept, and the others have a bound of 0.
pub type LowerBounds {
  pub readonly odds: Odds,
  pub readonly seeds: Size,
  pub readonly lowest: Int,
  sums: List<Int>,  // of the bounds for no counts, for `lowest`, for that and the next, and so on
}
  claim @sums.size > 0 and @sums[0] == 0 and are_sums_of_bounds(@sums, @odds, @seeds, @lowest)

spec fn are_sums_of_bounds(sums: [Int], odds: Odds, seeds: Int, lowest: Int) -> Bool {
  every at in 1..sums.size {
    is_under(
      sums[at] - sums[at - 1],
      odds.exactly(seeds, lowest + at - 1),
      power(odds.whole(), seeds),
    )
  }
}

// Works out each count's chance relative to the likeliest one's, and then scales them all by a
// number that's at least their true sum.
pub fn LowerBounds.new(odds: Odds, seeds: Size) -> LowerBounds {
  claim result.odds == odds and result.seeds == seeds

  peak = min((seeds + 1) * odds.germinated / odds.whole(), seeds)

  // The peak's chance is above 1 / (2 sqrt(seeds) + 2), so the heights' sum fits an Int.
  top = one / 2 / (seeds.isqrt() + 1)
  above = descend(odds, seeds, peak, top)
  below = descend(odds.reversed(), seeds, seeds - peak, top)
  total = below.most_total + top + above.most_total
  heights = below.heights.reversed() + [top] + above.heights
  lowest = peak - below.heights.size

  spec at_peak = odds.exactly(seeds, peak)
  spec all = power(odds.whole(), seeds)
  proof reversing_mirrors(odds, seeds, peak)

  // The chances sum to one, so the peak's is at least `top` out of `total`.
  prove top * all <= total * at_peak
  prove every at in 0..heights.size {
    0 <= heights[at] and heights[at] * at_peak <= top * odds.exactly(seeds, lowest + at)
  } by {
    reversing_mirrors(odds, seeds, lowest + at)
  }

  var sums: List<Int> = [0]
  sums.reserve(heights.size)
  for at, height in heights {
    bound = Int(i128(height) * one / total)
    proof weights_are_not_negative(odds, seeds, lowest + at)
    proof scaled_height_is_under(
      bound,
      height,
      odds.exactly(seeds, lowest + at),
      top,
      at_peak,
      total,
      all,
    )
    sums.push(sums[at] + bound)
  }

  LowerBounds { odds, seeds, lowest, sums }
}

// Returns the count just past the last that's kept.
pub fn LowerBounds.end(self) -> Int { @lowest + @sums.size - 1 }

// Bounds the chance of a count that's kept.
pub fn LowerBounds.exactly(self, count: Int) -> Int {
  require @lowest <= count < @end()
  claim is_under(result, @odds.exactly(@seeds, count), power(@odds.whole(), @seeds))

  at = count - @lowest
  @sums[at + 1] - @sums[at]
}

// Bounds the chance that fewer than `count` seeds germinate.
pub fn LowerBounds.below(self, count: Int) -> Int {
  spec all = power(@odds.whole(), @seeds)
  claim is_under(result, all - @odds.at_least(@seeds, count), all)

  proof tail_is_a_chance(@odds, @seeds, @lowest)
  proof run_is_under(self, min(@lowest, count), count)
  @sums[@kept_below(count)]
}

// Bounds the chance that `count` seeds or more germinate.
pub fn LowerBounds.at_least(self, count: Int) -> Int {
  claim is_under(result, @odds.at_least(@seeds, count), power(@odds.whole(), @seeds))

  proof tail_is_a_chance(@odds, @seeds, max(@end(), count))
  proof run_is_under(self, count, max(@end(), count))
  @sums[@sums.size - 1] - @sums[@kept_below(count)]
}

// Bounds the chance that the count is in `from..to`.
pub fn LowerBounds.between(self, from: Int, to: Int) -> Int {
  require from <= to
  spec weight = @odds.at_least(@seeds, from) - @odds.at_least(@seeds, to)
  claim is_under(result, weight, power(@odds.whole(), @seeds))

  proof run_is_under(self, from, to)
  @sums[@kept_below(to)] - @sums[@kept_below(from)]
}

fn LowerBounds.kept_below(self, count: Int) -> Int { (count - @lowest).clamp(0, @sums.size - 1) }

// One side of a distribution, on a scale that gives its peak some height.
data Slope {
  heights: List<Int>,  // of the counts after the peak, rounded down, until they reach 0
  most_total: Int,     // at least the true sum of the heights of all counts after the peak
}

// No count after the peak is likelier than the one before it.
spec fn is_past_peak(odds: Odds, seeds: Int, count: Int) -> Bool {
  (seeds - count) * odds.germinated <= (count + 1) * odds.dormant
}

fn descend(odds: Odds, seeds: Size, peak: Size, top: Int) -> Slope {
  proved require peak <= seeds and top > 0 and is_past_peak(odds, seeds, peak)
  spec at_peak = odds.exactly(seeds, peak)
  claim every at, height in result.heights {
    0 <= height and height * at_peak <= top * odds.exactly(seeds, peak + 1 + at)
  }

  claim result.most_total >= 0
  claim top * odds.at_least(seeds, peak + 1) <= result.most_total * at_peak

  var heights = List<Int>(), count = peak, height = top, total = 0
  proof weights_are_not_negative(odds, seeds, peak)
  while height > 0 and count < seeds {
    // There's one height for each step that has been taken from the peak.
    invariant peak <= count <= seeds and heights.size == count - peak

    // Each step rounds down by less than 1, and shrinks what the earlier steps lost. So a height is
    // never too high, and is too low by at most the number of steps.
    invariant height * at_peak
      <= top * odds.exactly(seeds, count)
      <= (height + heights.size) * at_peak
    invariant top * (odds.at_least(seeds, peak + 1) - odds.at_least(seeds, count + 1))
      <= total * at_peak

    (rise, fall) = ((seeds - count) * odds.germinated, (count + 1) * odds.dormant)
    next = Int(i128(height) * rise / fall)
    proof neighbors_ratio(odds, seeds, count)
    proof step_keeps_bounds(
      height,
      next,
      heights.size,
      rise,
      fall,
      top * odds.exactly(seeds, count),
      top * odds.exactly(seeds, count + 1),
      at_peak,
    )
    heights.push(next)
    (count, height, total) = (count + 1, next, total + next + heights.size)
  }

  proof far_tail_is_small(odds, seeds, count)
  proof mul_monotonic(
    top * odds.exactly(seeds, count),
    (height + heights.size) * at_peak,
    seeds - count,
  )
  Slope { most_total: total + (seeds - count) * heights.size, heights }
}

// `truth` and `next_truth` are the true heights, times `scale`.
proof fn step_keeps_bounds(
  height: Int,
  next: Int,
  lost: Int,
  rise: Int,
  fall: Int,
  truth: Int,
  next_truth: Int,
  scale: Int,
) {
  require 0 <= rise <= fall, fall > 0, scale >= 0, lost >= 0, height >= 0
  require next == height * rise / fall, truth * rise == next_truth * fall
  require height * scale <= truth <= (height + lost) * scale
  claim next >= 0 and next * scale <= next_truth <= (next + lost + 1) * scale

  mul_monotonic(next * fall, height * rise, scale)
  mul_monotonic(truth, (height + lost) * scale, rise)
}

proof fn far_tail_is_small(odds: Odds, seeds: Int, count: Int) {
  require 0 <= count <= seeds, is_past_peak(odds, seeds, count)
  decreases seeds - count
  claim odds.at_least(seeds, count + 1) <= (seeds - count) * odds.exactly(seeds, count)

  if count < seeds {
    far_tail_is_small(odds, seeds, count + 1)
    neighbors_ratio(odds, seeds, count)
    weights_are_not_negative(odds, seeds, count)
  }
}

proof fn scaled_height_is_under(
  bound: Int,
  height: Int,
  weight: Int,
  top: Int,
  at_peak: Int,
  total: Int,
  all: Int,
) {
  require top > 0, total > 0, all > 0, height >= 0, weight >= 0, bound == height * one / total
  require height * at_peak <= top * weight, top * all <= total * at_peak
  claim is_under(bound, weight, all)

  mul_monotonic(bound * total, height * one, at_peak)
}

proof fn run_is_under(bounds: LowerBounds, from: Int, to: Int) {
  require from <= to
  decreases to - from

  spec last = bounds.sums.size - 1
  claim is_under(
    bounds.sums[min(max(to - bounds.lowest, 0), last)]
      - bounds.sums[min(max(from - bounds.lowest, 0), last)],
    bounds.odds.at_least(bounds.seeds, from) - bounds.odds.at_least(bounds.seeds, to),
    power(bounds.odds.whole(), bounds.seeds),
  )

  if from < to {
    weights_are_not_negative(bounds.odds, bounds.seeds, from)
    run_is_under(bounds, from + 1, to)
  }
}
