// Deals a game, or all the games of a match, from a seed.
import random
import ./bridge { min_load }
import ./game { Game }
import ./market { Ledger, Stake, max_stake }
import ./pot { Ante }
import ./rival { Bettor, Persona }

pub type BridgeCount = Int where 1 <= it <= 12

// Folds a bridge and seats the bettors. The same seed always deals the same game.
pub fn deal(seed: Int, limit: Stake = 1, ante: Ante? = none) -> Game {
  claim result.news == [] and result.coins == min_load and result.ledger == Ledger.new()
  claim result.limit == limit and result.ante == ante

  // There are four bettors and four seats, so each has just one.
  claim every bettor: Bettor {
    any seat in 0..4 { result.persona_at(seat) == bettor }
  }

  var rng = random.new(seed)
  folded = bridge.fold(edit rng)
  var personas: [Persona; 3] = [:ada, :bram, :cleo]
  rng.shuffle(edit personas)
  Game(
    folded,
    your_seat: rng.below(4),
    personas: personas,
    bluff_seed: rng.next(),
    limit: limit,
    ante: ante,
  )
}

const seed_step = 1_000_000_000

// Returns the highest seed that leaves one for each later bridge.
pub fn max_seed(bridges: BridgeCount) -> Int { Int.max_value() - seed_step * (bridges - 1) }

// Deals all of a match's bridges at once, in the order of play.
pub fn deal_match(seed: Int, bridges: BridgeCount, ante: Ante? = none) -> List<Game> {
  require seed <= max_seed(bridges)
  claim result.size == bridges

  // The stakes rise, and rivals and accounts start afresh.
  claim every at, game in result {
    game.limit == min(at + 1, 3) and game.news == [] and game.ledger == Ledger.new()
  }

  claim every game in result { game.ante == ante }

  List.filled_by(
    bridges,
    at => deal(seed + seed_step * at, limit: min(at + 1, max_stake), ante: ante),
  )
}
