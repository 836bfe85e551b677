import ./helpers { usual_request }

test "a cut that's exactly at a limit is allowed" {
  // Of two seeds, a good lot loses at least one 19% of the time, and a poor lot none 64%.
  var at_limits = BatchCache.new(Request { ..usual_request, grower_risk: 19, buyer_risk: 64 })
  expect FirstBatch.new(edit at_limits, 2).boldest_cuts() == Cuts { fail_below: 2, pass_from: 2 }

  var under = BatchCache.new(Request { ..usual_request, grower_risk: 18.9999, buyer_risk: 63.9999 })
  expect FirstBatch.new(edit under, 2).boldest_cuts() == Cuts { fail_below: 1, pass_from: 3 }
}

test "a cut that's exactly at a limit leaves no room for a second batch" {
  // Of three seeds, a good lot loses at least two 2.8% of the time, and a poor lot none 51.2%.
  var at_limits = BatchCache.new(Request { ..usual_request, grower_risk: 2.8, buyer_risk: 51.2 })
  expect FirstBatch.new(edit at_limits, 3).boldest_cuts() == Cuts { fail_below: 2, pass_from: 3 }
  expect FirstBatch.new(edit at_limits, 3).boldest_cuts_with_room()
    == Cuts { fail_below: 1, pass_from: 4 }

  var over = BatchCache.new(Request { ..usual_request, grower_risk: 2.8001, buyer_risk: 51.2001 })
  expect FirstBatch.new(edit over, 3).boldest_cuts_with_room()
    == Cuts { fail_below: 2, pass_from: 3 }
}
