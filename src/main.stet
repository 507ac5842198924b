// paper-bridge [--seed N]
//
// Plays one bridge, reading the player's moves from standard input.
import cli
import io
import ./game { Game }
import ./player
import ./screen

// Coins on a Paper Bridge: trade with three rivals on when a pleated bridge will collapse.
data Options {
  seed: Int?,  // play the bridge with this number, instead of a new one
}

Options is cli.Cli { seed as "--seed N" }

// There's only one game, so its bridge can't be swapped for another.
claim before Game.new(_, _, _, _) { not Game.new called }

// Your quote or your answer is the one that was last read from you.
claim before Game.quote(_, price) { last player.ask_price returned some(said) and said == price }

claim before Game.answer(_, answer) {
  last player.ask_answer returned some(said) and said == answer
}

// No reply is used twice.
claim before Game.quote(_, _) {
  after Game.quote returned _ { player.ask_price called }
}

claim before Game.answer(_, _) {
  after Game.answer returned _ { player.ask_answer called }
}

fn print_lines(lines: [Text]) {
  for line in lines { Console.print(line) }
}

// Returns false if the player left before the end of the round.
fn play_round(edit game: Game, edit input: io.Reader) -> Bool {
  print_lines(screen.round(game))
  loop {
    turn = match game.stage {
      :your_quote => {
        price = player.ask_price(edit input, screen.ask_for_quote()) else return false
        game.quote(price)
      }
      :your_answer(quote) => {
        question = screen.ask_for_answer(game, quote)
        answer = player.ask_answer(edit input, question, game.limit) else return false
        game.answer(answer)
      }
      :round_over => return true
    }

    print_lines([screen.answers(game, turn), ""])
  }
}

// Leaving doesn't undo any trades, so the coins go on until the tickets can be paid.
fn play(edit game: Game) {
  var input = io.stdin(), is_trading = true
  Console.print(screen.rules)
  loop {
    if is_trading and not play_round(edit game, edit input) {
      is_trading = false
      print_lines(["  Trading is closed. The trades so far still stand.", ""])
    }

    if game.add_coin() is some(collapse) {
      print_lines(screen.collapse(game, collapse))
      return
    }

    Console.print(screen.coin_held(game))
  }
}

fn main() -> u8 {
  options = cli.read<Options>("paper-bridge") catch e { return cli.report(e) }
  seed = options.seed else Random.below(1_000_000_000)
  var dealt = game.deal(seed)
  play(edit dealt) catch e { return io.report(2, "paper-bridge: {e}") }
  Console.print("To play this bridge again, add --seed {seed}")
  0
}
