import ./advice { advise }
import ./helpers { Draw, usual_request }

// Reads a step as the analyst would, and returns the first word of each line that covers the count.
fn look_up(step: Str, count: Int) -> List<Text> {
  var found = List<Text>()
  for line in step.lines()[1..] {
    (low, high, word) = match line.words().list() {
      [from, "to", to, verb, ..] => (from, to, verb)
      [only, verb, ..] => (only, only, verb)
      else => panic("a row has counts and an instruction")
    }

    if (low.to_int() else panic("a count")) <= count <= (high.to_int() else panic("a count")) {
      found.push(word)
    }
  }

  found
}

test "the printed steps give each count exactly one instruction" (draw: Draw) {
  plan = draw.plan(30)
  for count in 0..=plan.first {
    wanted = if count >= plan.pass_from {
      "PASS"
    } else if count >= plan.fail_below {
      "SOW"
    } else {
      "FAIL"
    }

    expect look_up(first_step(plan, usual_request), count) == [wanted]
  }

  for total in 0..=plan.first + plan.second {
    wanted = if total >= plan.total_to_pass { "PASS" } else { "FAIL" }
    expect look_up(second_step(plan, usual_request), total) == [wanted]
  }
}

test "two stages may fit where one doesn't" {
  request = Request { ..usual_request, tray: 1, bench: 107 }
  advice = advise(request) else panic("a plan fits")
  expect card(advice).ends_with("\nNo single-stage test fits on this bench.\n")
}
