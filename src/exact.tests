import ./helpers { Draw, usual_request }
import ./model { Tenths }
import ./request { certain }

test "a small plan's risks and average are those worked by hand" {
  // Two seeds are sown. If just one comes up, a third decides.
  plan = Plan { first: 2, second: 1, fail_below: 1, pass_from: 2, total_to_pass: 2 }
  expect risk(plan, usual_request, :grower).to_float() == 0.028  // 0.01 + 0.18 * 0.1
  expect risk(plan, usual_request, :buyer).to_float() == 0.896   // 0.64 + 0.32 * 0.8
  expect second_batch_chance(plan, 90).to_float() == 0.18
  expect average_seeds(plan, 90).to_float() == 2.18
}

test "a risk that's exactly at its limit meets it" {
  plan = Plan.single_stage(2, 2)
  expect meets_limit(plan, Request { ..usual_request, grower_risk: 19 }, :grower)
  expect not meets_limit(plan, Request { ..usual_request, grower_risk: 18.9999 }, :grower)
  expect meets_limit(plan, Request { ..usual_request, buyer_risk: 64 }, :buyer)
  expect not meets_limit(plan, Request { ..usual_request, buyer_risk: 63.9999 }, :buyer)
}

test "the figures match following the plan for every fate of every seed" (
  draw: Draw,
  tenths: Tenths,
) {
  plan = draw.plan(5)
  seeds = plan.most_seeds()
  var passing = 0, sown = 0
  for fates in u64(0)..u64(1) << seeds {
    total = Int(fates.count_ones())
    weight = tenths.pow(total) * (10 - tenths).pow(seeds - total)
    var instruction = plan.after_first(Int((fates >> plan.second).count_ones()))
    sown += weight * plan.first
    if instruction == :sow_again {
      sown += weight * plan.second
      instruction = plan.after_second(total)
    }

    if instruction == :pass_lot { passing += weight }
  }

  rate = Rate.units(tenths * certain / 10)
  expect pass_chance(plan, Odds.of(rate)).compare(Fraction.of(passing, 10.pow(seeds))) == 0
  expect average_seeds(plan, rate).compare(Fraction.of(sown, 10.pow(seeds))) == 0
}

test "at 50%, a pass mark near the middle gives what its tail adds up to" {
  (odds, seeds) = (Odds.of(50), each(1, 2, 3, 200, 201))
  mark = seeds / 2 + each(0, 1, 2)
  tail = upper_tails(odds, seeds, mark, mark)[0]
  chance = Fraction { numerator: tail, denominator: total_weight(odds, seeds) }
  expect pass_chance(Plan.single_stage(seeds, mark), odds).compare(chance) == 0
}

test "a tail is the same after leaps as it is a count at a time" {
  (odds, seeds) = (Odds.of(each(0, 0.0001, 50, 66.6667, 100)), 3 * leap_counts)
  count = each(-1, 0, 1, leap_counts - 1, leap_counts, 2 * leap_counts - 1, 2 * leap_counts)
  by_steps = upper_tails(odds, seeds, count, seeds)[0]
  expect upper_tails(odds, seeds, count, count)[0].compare(by_steps) == 0
}
