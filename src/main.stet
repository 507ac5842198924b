// paper-bridge [--seed N]
import cli
import random
import ./bridge

// Coins on a Paper Bridge: trade with three rivals on when a pleated bridge will collapse.
data Options {
  seed: Int?,  // play the bridge with this number, instead of a new one
}

Options is cli.Cli { seed as "--seed N" }

fn main() -> u8 {
  options = cli.read<Options>("paper-bridge") catch e { return cli.report(e) }
  var rng = random.new(options.seed else Random.below(1_000_000_000))
  folded = bridge.fold(edit rng)
  Console.print("The pleats {folded.pleats} hold {folded.breaking_load()} coins.")
  0
}
