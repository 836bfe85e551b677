// The command: reads a request from the options, and prints its bench card.
import cli
import io
import system
import ./advice { advise }
import ./card { batch, card }
import ./plan { Plan }
import ./promise { can_be_met, keeps_promise }
import ./request { Request }
import ./ways_forward { WaysForward, most_bench_seeds, ways_forward }

const exit_nothing_fits = 1
const exit_unreliable = 3

fn main() -> u8 {
  request = cli.read<Request>("seedplan") catch e { return cli.report(e) }
  found = advise(request) catch e { return io.report(exit_unreliable, "seedplan: {e}") }
  advice = found else return report_nothing_fits(request)
  for line in card(advice).lines() { Console.print(line) }
  0
}

fn report_nothing_fits(request: Request) -> u8 {
  proved require every plan: Plan { not keeps_promise(plan, request) }

  bench = batch(request.bench_seeds(), request)
  size = if request.clear_bench { "{bench} a batch" } else { bench }
  also = if request.second_batch_limit is none { "" } else { " and the second-batch limit" }
  reason = system.unquoted_line(
    "no test of up to {size} with one final pass mark meets both risk limits{also}"
  )
  Log.line("seedplan: nothing fits on the bench: {reason}")
  if request.bench_seeds() > most_bench_seeds {
    report_untried_ways(request)
    return exit_nothing_fits
  }

  // That much is settled, so she's told it first, and it stands even if this search fails.
  ways = ways_forward(request) catch e {
    return io.report(exit_nothing_fits, "seedplan: can't look for a way forward: {e}")
  }

  report_ways_forward(ways, request)
  exit_nothing_fits
}

fn report_ways_forward(ways: WaysForward, request: Request) {
  // She'll take it that a change which isn't offered wouldn't help, so that has to be true.
  proved require ways.clearing_helps == can_be_met(Request { ..request, clear_bench: true })
  proved require ways.dropping_limit_helps
    == can_be_met(Request { ..request, second_batch_limit: none })

  bench = if ways.smallest_bench is some(trays) {
    "The smallest bench that would do is {batch(trays * request.tray, request)}."
  } else {
    "No bench of up to {most_bench_seeds.with_commas()} seeds would do."
  }

  Log.line(system.unquoted_line(bench))
  if ways.clearing_helps { Log.line("A test fits this bench with --clear-bench.") }
  if ways.dropping_limit_helps {
    Log.line("A test fits this bench without --second-batch-limit.")
  }
}

fn report_untried_ways(request: Request) {
  most = system.unquoted_line(most_bench_seeds.with_commas())
  Log.line("Your bench holds more than {most} seeds, so no way forward was tried.")

  var ways: List<Text> = ["a larger bench"]
  if not request.clear_bench { ways.push("adding --clear-bench") }
  if request.second_batch_limit is not none { ways.push("dropping --second-batch-limit") }
  Log.line(system.unquoted_line("You could try {ways.join(", or ")}."))
}
