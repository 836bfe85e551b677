// Which plans of a family can meet the limits. Nothing here depends on the best plan so far.
import ./batch_cache { BatchCache }
import ./family { Family, Span, is_cheapest_in }
import ./first_batch { FirstBatch }
import ./plan { Plan }
import ./promise { keeps_promise, keeps_second_batch_limit }
import ./request { Request }
import ./second_batch { sowing_less_keeps_the_limit }
import ./sowing { Sowing }

// Returns all the two-stage plans worth trying with this first batch, which mustn't be a test by
// itself.
pub fn starting_with(edit batches: BatchCache, trays: Size) -> Family {
  spec request = old batches.request
  claim batches.request == request
  claim if succeeds {
    every other: Plan {
      if qualifies_after(trays, other, request) { result.has_plan(other, request.tray) }
    }
  }

  first = trays * batches.request.tray
  boldest = FirstBatch.new(edit batches, first).boldest_cuts_with_room()
  Family {
    first,
    second_trays: Span { low: 1, high: batches.request.room_after(trays) },
    fail_below: Span { low: 0, high: boldest.fail_below },
    pass_from: Span { low: boldest.pass_from, high: first + 1 },
  }
}

// Whether the plan qualifies, and has a second batch after a first of this many trays.
pub spec fn qualifies_after(trays: Int, plan: Plan, request: Request) -> Bool {
  keeps_promise(plan, request) and plan.second > 0 and plan.first / request.tray == trays
}

// A family's cheapest plan also needs a second batch least often. So if that plan breaks the
// second-batch limit, they all do.
pub fn sows_again_too_often(edit batches: BatchCache, family: Family) -> Bool {
  spec request = old batches.request
  claim batches.request == request
  claim if succeeds and result { family.has_no_qualifying_plan(request) }

  cheapest = family.cheapest_plan(batches.request.tray)
  if batches.meets_second_batch_limit(cheapest) { return false }

  prove every other: Plan {
    if family.has_plan(other, request.tray) and keeps_promise(other, request) {
      keeps_second_batch_limit(cheapest, request)
    }
  } by {
    sowing_less_keeps_the_limit(cheapest, other, request)
  }

  true
}

// Returns true only if none of the family's plans meets both limits.
pub fn is_hopeless(edit batches: BatchCache, family: Family) -> Bool {
  spec request = old batches.request
  claim batches.request == request
  claim if succeeds and result { family.has_no_qualifying_plan(request) }

  // The room that's left differs for each first batch, but a round size is likely to be known.
  most_trays = family.second_trays.round_ceiling()
  largest = Sowing.new(edit batches, family.first, most_trays * batches.request.tray)
  if largest.is_hopeless_with_coin(family.widest_cuts()) { return true }

  // A coin (see sowing.stet) makes that bound loose at rates near 0% or 100%, where one count is
  // very likely. But near 100% a larger second batch seldom has more dormant seeds, and near 0% it
  // seldom has more that germinate, so one mark on those can speak for the whole span.
  smallest = Sowing.new(edit batches, family.first, family.second_trays.low * batches.request.tray)
  (lenient, strict) = (family.most_lenient_cuts(), family.strictest_cuts())
  if batches.request.good > 50 {
    smallest.is_hopeless_without_coin(largest, lenient, strict)
  } else {
    largest.is_hopeless_without_coin(smallest, lenient, strict)
  }
}

// Returns the family's cheapest plan, if that meets both limits.
pub fn cheapest_member(edit batches: BatchCache, family: Family) -> Plan? {
  spec request = old batches.request
  claim batches.request == request
  claim if succeeds and result is some(plan) { is_cheapest_in(plan, family, request.tray) }
  claim if succeeds and result is none {
    every other: Plan {
      if is_cheapest_in(other, family, request.tray) { not keeps_promise(other, request) }
    }
  }

  smallest = Sowing.new(edit batches, family.first, family.second_trays.low * batches.request.tray)
  smallest.qualifying_plan(family.narrowest_cuts())
}
