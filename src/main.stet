// The console of the next heating step advisor.
import cli
import ./lab { Lab }

fn main() -> u8 {
  lab = cli.read<Lab>("advisor") catch e { return cli.report(e) }
  Console.print("Steps of {lab.min_step} to {lab.max_step} °C, up to {lab.oven_max} °C.")
  0
}
