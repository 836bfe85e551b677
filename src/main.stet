// The command: reads a request from the options, and prints its bench card.
import cli
import io
import system
import ./advice { advise }
import ./card { batch, card }
import ./plan { Plan }
import ./promise { keeps_promise }
import ./request { Request }

const exit_nothing_fits = 1
const exit_unreliable = 3

fn main() -> u8 {
  request = cli.read<Request>("seedplan") catch e { return cli.report(e) }
  found = advise(request) catch e { return io.report(exit_unreliable, "seedplan: {e}") }
  advice = found else return report_nothing_fits(request)
  for line in card(advice).lines() { Console.print(line) }
  0
}

fn report_nothing_fits(request: Request) -> u8 {
  proved require every plan: Plan { not keeps_promise(plan, request) }

  bench = batch(request.bench_seeds(), request)
  size = if request.clear_bench { "{bench} a batch" } else { bench }
  also = if request.second_batch_limit is none { "" } else { " and the second-batch limit" }
  reason = system.unquoted_line(
    "no test of up to {size} with one final pass mark meets both risk limits{also}"
  )
  io.report(exit_nothing_fits, "seedplan: nothing fits on the bench: {reason}")
}
