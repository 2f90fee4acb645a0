import cli
import ./clock
import ./day { Day }
import ./minutes

// Three goats in a raincoat apply for a mortgage. Prints the minutes of their day.
data Options {
  seed: u64 = 3,  // which day to play
}

Options is cli.Cli

fn main() -> u8 {
  options = cli.read<Options>("borrowers") catch e { return cli.report(e) }
  Console.print(minutes.report(Day.until(options.seed, clock.last)).trim_end())
  0
}
