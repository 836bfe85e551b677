import ./exact
import ./helpers { Draw }
import ./request { Rate }

// Loose bounds would meet the claims, and leave the search with nothing to prune.
test "both bounds are close to the exact average" (draw: Draw, rate: Rate) {
  plan = draw.plan(400)
  first = LowerBounds.new(Odds.of(rate), plan.first)
  truth = exact.average_seeds(plan, rate).to_float()
  for bound in [least_average(plan, first), most_average(plan, first)] {
    expect (F64(bound) / F64(one) - truth).abs() <= 1e-10
  }
}
