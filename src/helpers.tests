// What several modules' tests share.
import ./plan { Plan }
import ./request { Rate, Request }

pub const usual_request = Request {
  good: 90,
  poor: 80,
  grower_risk: 5,
  buyer_risk: 10,
  tray: 25,
  bench: 8,
}

// Any two rates that a request allows.
pub data Rates { good: Rate, poor: Rate } where poor < good

// Any five numbers, from which `plan` makes a valid plan.
pub data Draw { first: u16, second: u16, low: u16, high: u16, total: u16 }

pub fn Draw.plan(self, largest_batch: Int) -> Plan {
  first = 1 + Int(@first) % largest_batch
  (one, other) = (Int(@low) % (first + 2), Int(@high) % (first + 2))
  if one == other { return Plan.single_stage(first, one) }

  second = 1 + Int(@second) % largest_batch
  total_to_pass = Int(@total) % (first + second + 2)
  Plan { first, second, fail_below: min(one, other), pass_from: max(one, other), total_to_pass }
}
