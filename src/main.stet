// The command: reads a request from the options, and prints what it was asked.
import cli
import ./request { Request }

fn main() -> u8 {
  request = cli.read<Request>("seedplan") catch e { return cli.report(e) }
  Console.print("The bench holds {request.bench_seeds()} seeds.")
  0
}
