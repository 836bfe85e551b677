// How many of a batch's seeds germinate, in floating point.
import math
import ./log_factorials { LogFactorials }
import ./request { Rate, certain }

// The reasons that a batch's probabilities can't be trusted.
pub type Unreliable = too_many_seeds(Int) | wrong_sum(seeds: Int, sum: F64)

pub Unreliable is Shown {
  fn text(self) -> LogLine {
    match self {
      :too_many_seeds(seeds) => "rounding would swamp the probabilities for {seeds} seeds"
      :wrong_sum(seeds, sum) => "the probabilities for {seeds} seeds sum to {sum}, not to 1"
    }
  }
}

// Bounds the relative error of a probability, or a sum of them, for this many seeds. A probability
// is the exp of five terms that nearly cancel. None is above n ln(n) or 14 n, as no rate is nearer
// than a millionth to 0 or 1 without being it, and each is good to a few units in its last place.
pub fn rounding(seeds: Int) -> F64 {
  n = F64(seeds) + 1.0
  16.0 * F64.epsilon() * n * (n.ln() + 16.0)
}

// With more rounding than this, which takes billions of seeds, checking the sum would mean little.
const max_rounding = 0.001

pub fn sums_to_one(chances: [F64], seeds: Int) -> Bool {
  (chances.sum() - 1.0).abs() <= rounding(seeds)
}

// Only the likely counts are kept, and the others are taken to have no chance.
pub type Distribution {
  pub readonly lowest: Int,
  pub readonly chances: List<F64>,  // of exactly `lowest`, `lowest` + 1 and so on
  // Each tail is added up from its own end, so that a small one stays accurate. Both lists run from
  // `end()` down to `lowest`, as a second batch needs fewer seeds the more that the first gave.
  lower_tails: List<F64>,
  upper_tails: List<F64>,
}

pub fn Distribution.new(seeds: Int, rate: Rate) -> Distribution {
  require seeds >= 0
  claim if succeeds { sums_to_one(result.chances, seeds) }

  if rounding(seeds) > max_rounding { fail Unreliable.too_many_seeds(seeds) }
  (lowest, chances) = likely_chances(seeds, rate)
  if not sums_to_one(chances, seeds) { fail Unreliable.wrong_sum(seeds, chances.sum()) }

  lower_tails = running_sums(chances).reversed()
  upper_tails = running_sums(chances.reversed())
  Distribution { lowest, chances, lower_tails, upper_tails }
}

// Returns the count just past the last that's kept.
pub fn Distribution.end(self) -> Int { @lowest + @chances.size }

// Returns the chance that fewer than `count` seeds germinate.
pub fn Distribution.below(self, count: Int) -> F64 { @lower_tails[@kept_from(count)] }

// Returns the chance that `count` seeds or more germinate.
pub fn Distribution.at_least(self, count: Int) -> F64 { @upper_tails[@kept_from(count)] }

// Returns the chance that the count is in `from..to`, and a second batch leaves it below `total`.
pub fn Distribution.then_below(self, from: Int, to: Int, second: Distribution, total: Int) -> F64 {
  @weigh(from, to, second.lower_tails, total - second.end())
}

// Returns the chance that the count is in `from..to`, and a second batch brings it to `total`.
pub fn Distribution.then_at_least(
  self,
  from: Int,
  to: Int,
  second: Distribution,
  total: Int,
) -> F64 {
  @weigh(from, to, second.upper_tails, total - second.end())
}

// Adds up a value for each count in `from..to`, weighted by its chance. `values[0]` is for the
// count `origin`, and a count that's off either end of the list has the value at that end.
fn Distribution.weigh(self, from: Int, to: Int, values: [F64], origin: Int) -> F64 {
  (lowest, chances) = @between(from, to)
  start = (origin - lowest).clamp(0, chances.size)
  end = (origin + values.size - lowest).clamp(0, chances.size)
  skipped = (lowest - origin).clamp(0, values.size)

  var sum = math.dot(chances[start..end], values[skipped..skipped + end - start])
  if start > 0 { sum += math.sum(chances[..start]) * values[0] }
  if end < chances.size { sum += math.sum(chances[end..]) * values[values.size - 1] }
  sum
}

// Returns the chances of the counts in `from..to` that are kept, and the first of those counts.
fn Distribution.between(self, from: Int, to: Int) -> (Int, [F64]) {
  require from <= to

  start = @kept_below(from)
  (@lowest + start, @chances[start..@kept_below(to)])
}

fn Distribution.kept_from(self, count: Int) -> Int { @chances.size - @kept_below(count) }

fn Distribution.kept_below(self, count: Int) -> Int { (count - @lowest).clamp(0, @chances.size) }

// Returns the lowest likely count, and the chance of each likely count from there up.
fn likely_chances(seeds: Int, rate: Rate) -> (Int, List<F64>) {
  if rate == 0 { return (0, [1.0]) }
  if rate == 100 { return (seeds, [1.0]) }

  germinates = F64(rate.units) / F64(certain)
  stays_dormant = F64(certain - rate.units) / F64(certain)
  mean = F64(seeds) * germinates
  reach = likely_reach(mean * stays_dormant)
  lowest = (mean - reach).floor().to_int_clamped(0, seeds)
  highest = (mean + reach).ceil().to_int_clamped(0, seeds)

  of_all = LogFactorials.through(seeds, seeds)[0]
  of_germinated = LogFactorials.through(lowest, highest)
  of_dormant = LogFactorials.through(seeds - highest, seeds - lowest)
  (log_germinates, log_dormant) = (germinates.ln(), stays_dormant.ln())
  chances = List.filled_by(of_germinated.size, at => {
    count = lowest + at
    log_ways = of_all - of_germinated[at] - of_dormant[highest - count]
    (log_ways + F64(count) * log_germinates + F64(seeds - count) * log_dormant).exp()
  })

  (lowest, chances)
}

// By Bernstein's inequality, the counts further than this from the mean have a chance below e^-60
// on each side. That's far less than the rounding in the smallest risk that can be asked for.
fn likely_reach(variance: F64) -> F64 { 20.0 + (400.0 + 120.0 * variance).sqrt() }

// Returns the sum of each prefix, from the empty one to the whole.
fn running_sums(chances: [F64]) -> List<F64> {
  var sums: List<F64> = [0.0], sum = 0.0
  sums.reserve(chances.size)
  for chance in chances {
    sum += chance
    sums.push(sum)
  }

  sums
}
