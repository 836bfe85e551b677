// A slow and obvious search, written from the spec. It tries every plan in whole numbers, and calls
// none of the program's arithmetic.
import ./plan { Plan }
import ./request { Percent, Request }

pub type Tenths = Int where 0 <= it <= 10
pub type Hundredths = Int where 1 <= it <= 99

// Any two rates that a SmallRequest allows.
pub data SmallRates { good: Tenths, poor: Tenths } where poor < good

// A request with its rates in tenths and its limits in hundredths. A plan may have at most 16
// seeds, so that chances fit an Int.
pub data SmallRequest {
  good: Int,
  poor: Int,
  grower_risk: Int,
  buyer_risk: Int,
  tray: Int,
  bench: Int,
  clear_bench: Bool = false,
  second_batch_limit: Int? = none,
}

pub fn SmallRequest.request(self) -> Request {
  Request {
    good: Percent(10 * @good),
    poor: Percent(10 * @poor),
    grower_risk: Percent(@grower_risk),
    buyer_risk: Percent(@buyer_risk),
    tray: @tray,
    bench: @bench,
    clear_bench: @clear_bench,
    second_batch_limit: if @second_batch_limit is some(limit) { Percent(limit) } else { none },
  }
}

// Limits of 1%, 10%, 19% and 50% are exactly the risks of some small plans.
pub fn for_small_requests(tray: Int, bench: Int, check: fn(SmallRequest)) {
  for good in 1..=10 {
    for poor in 0..good {
      for (grower_risk, buyer_risk) in [(1, 10), (5, 5), (10, 1), (10, 10), (19, 25), (50, 50)] {
        check(SmallRequest { good, poor, grower_risk, buyer_risk, tray, bench })
      }
    }
  }
}

// Returns the smallest single-stage test, with the highest pass mark that will do.
pub fn SmallRequest.best_single_stage(self) -> Plan? {
  for trays in 1..=@bench {
    first = trays * @tray
    for mark in reverse 0..first + 2 {
      plan = Plan { first, second: 0, fail_below: mark, pass_from: mark, total_to_pass: mark }
      if @qualifies(plan) { return plan }
    }
  }

  none
}

// Returns the plan of one stage or two with the lowest average, breaking ties as README.md says.
pub fn SmallRequest.best_plan(self) -> Plan? {
  var best = @best_single_stage()
  for first_trays in 1..=@bench {
    for second_trays in 1..=@bench {
      if not @clear_bench and first_trays + second_trays > @bench { break }
      (first, second) = (first_trays * @tray, second_trays * @tray)
      for fail_below in 0..=first {
        for pass_from in fail_below + 1..=first + 1 {
          for total_to_pass in reverse 0..first + second + 2 {
            plan = Plan { first, second, fail_below, pass_from, total_to_pass }
            if best is some(held) and @rank(held) <= @rank(plan) { break }
            if @qualifies(plan) { best = plan }
          }
        }
      }
    }
  }

  best
}

// Tries every final pass mark, and takes the highest of those whose larger ratio is least.
pub fn SmallRequest.with_fairest_mark(self, plan: Plan) -> Plan {
  plans = List.filled_by(plan.first + plan.second + 2, mark => if plan.second == 0 {
    Plan { ..plan, fail_below: mark, pass_from: mark, total_to_pass: mark }
  } else {
    Plan { ..plan, total_to_pass: mark }
  })

  plans.reversed().min_by(other => @larger_ratio(other)) else panic("there's a mark")
}

// Divides each risk by its limit, and returns the larger, times both limits and 10 for each seed.
fn SmallRequest.larger_ratio(self, plan: Plan) -> Int {
  failing = 10.pow(plan.first + plan.second) - passing(plan, @good)
  max(failing * @buyer_risk, passing(plan, @poor) * @grower_risk)
}

fn SmallRequest.rank(self, plan: Plan) -> (Int, Int, Int, Int, Int) {
  var average = 0
  for count, chance in chances(plan.first, @good) {
    sows_again = plan.fail_below <= count < plan.pass_from
    seeds = if sows_again { plan.first + plan.second } else { plan.first }
    average += seeds * chance * 10.pow(16 - plan.first)
  }

  (average, plan.first + plan.second, -plan.first, -plan.fail_below, plan.pass_from)
}

fn SmallRequest.qualifies(self, plan: Plan) -> Bool {
  all = 10.pow(plan.first + plan.second)
  100 * (all - passing(plan, @good)) <= @grower_risk * all
    and 100 * passing(plan, @poor) <= @buyer_risk * all
    and @seldom_sows_again(plan, @good)
    and @seldom_sows_again(plan, @poor)
}

fn SmallRequest.seldom_sows_again(self, plan: Plan, tenths: Int) -> Bool {
  limit = @second_batch_limit else return true
  sowing_again = chances(plan.first, tenths)[plan.fail_below..plan.pass_from].sum()
  100 * sowing_again <= limit * 10.pow(plan.first)
}

// Returns the chance that a lot passes, times 10 for each seed.
fn passing(plan: Plan, tenths: Int) -> Int {
  second_chances = chances(plan.second, tenths)
  var sum = 0
  for first, first_chance in chances(plan.first, tenths) {
    for second, second_chance in second_chances {
      passes = first >= plan.pass_from
        or (first >= plan.fail_below and first + second >= plan.total_to_pass)
      if passes { sum += first_chance * second_chance }
    }
  }

  sum
}

// Returns the chance of each count, times 10 for each seed, by adding one seed at a time.
fn chances(seeds: Int, tenths: Int) -> [Int] { all_chances[tenths][seeds] }

const all_chances: List<List<List<Int>>> = List.filled_by(11, tenths => triangle(tenths))

fn triangle(tenths: Int) -> List<List<Int>> {
  var rows: List<List<Int>> = [[1]]
  for seeds in 0..16 {
    var row = List.filled(seeds + 2, 0)
    for count, chance in rows[seeds] {
      row[count] += chance * (10 - tenths)
      row[count + 1] += chance * tenths
    }

    rows.push(row)
  }

  rows
}
