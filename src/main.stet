// paper-bridge [--bridges N] [--ante N] [--seed N]
//
// Plays one bridge or a match of several, reading the player's moves from standard input.
import cli
import io
import ./collapse { Collapse }
import ./dealer { BridgeCount }
import ./game { Game }
import ./player { Player }
import ./pot { Ante }
import ./score { Score }
import ./screen

// Coins on a Paper Bridge: trade with three rivals on when a pleated bridge will collapse.
data Options {
  bridges: BridgeCount = 1,  // play a match, for rising stakes
  ante: Ante?,               // put N points each in a pot for the best opening quote
  seed: Int?,                // play the bridge with this number, instead of a new one
} where (seed else 0) <= dealer.max_seed(bridges), "--seed is too high for that many bridges"

Options is cli.Cli {
  bridges as "--bridges N", ante as "--ante N", seed as "--seed N"
}

// Every bridge is dealt before play starts, so none can be swapped for a new one.
claim before dealer.deal_match(_, _, _) { not dealer.deal_match called and not play_round called }
claim never uses Game.new except [dealer.deal_match]

// Your quote or your answer is the one that was last read from you.
claim before Game.quote(_, price) { last Player.ask_price returned some(said) and said == price }

claim before Game.answer(_, answer) {
  last Player.ask_answer returned some(said) and said == answer
}

// No reply is used twice.
claim before Game.quote(_, _) {
  after Game.quote returned _ { Player.ask_price called }
}

claim before Game.answer(_, _) {
  after Game.answer returned _ { Player.ask_answer called }
}

// Each collapse goes into the one score exactly once, before the standings are shown.
claim before Score.new(_) { not Score.new called }
claim before Score.add(_, fall) { last Game.add_coin returned some(latest) and latest == fall }

claim before Score.add(_, _) {
  after Score.add returned _ { play_bridge called }
}

claim before screen.standings(_) {
  after play_bridge returned _ { Score.add called }
}

// Nobody wins a match that you left.
claim before screen.match_over(score) {
  score.played == score.bridges and not has_quit_trading() and not Player.ask_to_go_on returned none
}

spec fn has_quit_trading() -> Bool {
  Player.ask_price returned none or Player.ask_answer returned none
}

fn print_lines(lines: [Text]) {
  for line in lines { Console.print(line) }
}

// Returns false if the player left before the end of the round.
fn play_round(edit game: Game, score: Score, edit player: Player) -> Bool {
  print_lines(screen.round(game, score))
  loop {
    turn = match game.stage {
      :your_quote => {
        price = player.ask_price(screen.ask_for_quote()) else return false
        game.quote(price)
      }
      :your_answer(quote) => {
        question = screen.ask_for_answer(game, quote)
        answer = player.ask_answer(question, game.limit) else return false
        game.answer(answer)
      }
      :round_over => return true
    }

    print_lines([screen.answers(game, turn), ""])
  }
}

data Ending { collapse: Collapse, has_left: Bool }

// Leaving doesn't undo any trades, so the coins go on until the tickets can be paid.
fn play_bridge(edit game: Game, score: Score, edit player: Player) -> Ending {
  claim if succeeds and not result.has_left { not has_quit_trading() }
  claim if succeeds {
    result.collapse.profits.size == 4 and result.collapse.profits.sum(profit => profit.units) == 0
  }

  var is_trading = true
  loop {
    invariant if is_trading { not has_quit_trading() }

    if is_trading and not play_round(edit game, score, edit player) {
      is_trading = false
      print_lines([screen.trading_closed, ""])
    }

    if game.add_coin() is some(collapse) {
      print_lines(screen.collapse(game, collapse))
      return Ending { collapse, has_left: not is_trading }
    }

    Console.print(screen.coin_held(game))
  }
}

fn play_match(edit games: [Game], edit score: Score, edit player: Player) {
  proved require score.played == 0, score.bridges == games.size

  for at, edit game in games {
    invariant score.played == at and score.bridges == games.size

    if at > 0 and player.ask_to_go_on(screen.ask_to_go_on(score)) is none {
      print_lines(["", screen.match_left])
      return
    }

    print_lines(["", screen.heading(game, score)])
    ending = play_bridge(edit game, score, edit player)
    score.add(ending.collapse)
    print_lines(screen.standings(score))
    if ending.has_left {
      Console.print(screen.match_left)
      return
    }
  }

  Console.print(screen.match_over(score))
}

fn play(edit games: [Game], edit score: Score, edit player: Player) {
  proved require score.played == 0, score.bridges == games.size

  // The bridges are played in order, each just as it was dealt.
  claim before play_bridge(game, so_far, _) {
    so_far.played < (old games).size and identical(game, (old games)[so_far.played])
  }

  if score.is_match() {
    play_match(edit games, edit score, edit player)
  } else {
    _ = play_bridge(edit games[0], score, edit player)
  }
}

// A collapse shows enough to tell the match's seed from the rest, so there must be too many to try.
const new_seed_count = 1_000_000_000_000_000_000

fn main() -> u8 {
  // The deal is from the seed that you gave, or else from a fair draw of up to 18 digits.
  claim before dealer.deal_match(dealt_from, _, _) {
    last cli.read<Options> returned given
      and if given.seed is some(yours) {
        dealt_from == yours
      } else {
        last Random.below(count) returned drawn
          and dealt_from == drawn
          and count == 1_000_000_000_000_000_000
      }
  }

  options = cli.read<Options>("paper-bridge") catch e { return cli.report(e) }
  seed = options.seed else Random.below(new_seed_count)
  var dealt = dealer.deal_match(seed, options.bridges, options.ante)
  var score = Score(options.bridges)
  rules = screen.rules(score, options.ante)
  Console.print(rules)
  var player = Player(io.stdin(), rules)
  play(edit dealt, edit score, edit player) catch e { return io.report(2, "paper-bridge: {e}") }
  Console.print(screen.how_to_replay(score, options.ante, seed))
  0
}
