import ./helpers { usual_request }
import ./model { for_small_requests }
import ./request { Request }

fn single_stage_for(request: Request) -> Plan? {
  var batches = BatchCache.new(request)
  best_single_stage(edit batches)
}

test "the single-stage test is the model's" {
  tray = each(1, 2, 3, 5)
  for_small_requests(tray, 16 / tray, small => {
    expect single_stage_for(small.request()) == small.best_single_stage()
  })
}

test "the bench has to hold the single-stage test, and may be as large as it likes" {
  expect single_stage_for(Request { ..usual_request, bench: 4 }) is none
  expect single_stage_for(Request { ..usual_request, bench: each(5, 1 << 40) })
    == Plan.single_stage(125, 107)
}
