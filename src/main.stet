// The command: reads a request from the options, and prints its bench card.
import cli
import io
import system
import ./advice { advise }
import ./card { card }
import ./plan { Plan }
import ./promise { keeps_promise }
import ./request { Request }
import ./ways_forward { ways_forward, why_nothing_fits }

const exit_nothing_fits = 1
const exit_unreliable = 3

fn main() -> u8 {
  request = cli.read<Request>("seedplan") catch e { return cli.report(e) }
  found = advise(request) catch e { return io.report(exit_unreliable, "seedplan: {e}") }
  advice = found else return report_nothing_fits(request)
  for line in card(advice).lines() { Console.print(line) }
  0
}

fn report_nothing_fits(request: Request) -> u8 {
  proved require every plan: Plan { not keeps_promise(plan, request) }

  Log.line("seedplan: nothing fits on the bench: {system.unquoted_line(why_nothing_fits(request))}")

  // That much is settled, so she's told it first, and it stands even if this search fails.
  ways = ways_forward(request) catch e {
    return io.report(exit_nothing_fits, "seedplan: can't look for a way forward: {e}")
  }

  for line in ways.lines(request) { Log.line(system.unquoted_line(line)) }
  exit_nothing_fits
}
