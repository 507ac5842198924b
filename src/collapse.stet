// The end of a bridge: what's revealed, and what everyone made or lost.
import ./bridge { Bridge, Load, min_load }
import ./market { Ledger, Points, Price, Quote, max_turns }
import ./pot { Ante, Pot, is_paid }
import ./rival { Bettor }

// A quote that was answered, as a game's diary keeps it.
pub data Entry {
  coins: Load,  // on the bridge at the time
  quote: Quote,
  estimate: Price?,  // what the quoter really thought, if it was a rival
}

// Returns the prices of round 1. Those needn't be the first four, since a round can be cut short.
pub fn openings(diary: [Entry]) -> List<Price> {
  diary.filter(entry => entry.coins == min_load).map(entry => entry.quote.price)
}

// All that's revealed when the bridge falls.
pub data Collapse {
  bridge: Bridge,
  held: Load,
  seating: [Bettor; 4],
  pot: Pot? = none,
  profits: List<Points>,  // from the tickets and the pot
  diary: List<Entry>,
}

// Pays the tickets and any pot, for a bridge that has held all the coins that it can.
pub fn settle(
  fallen: Bridge,
  seating: [Bettor; 4],
  ledger: Ledger,
  ante: Ante?,
  diary: [Entry],
) -> Collapse {
  proved require ledger.is_within(max_turns), openings(diary).size <= 4
  claim never panics
  claim terminates
  claim result.bridge == fallen
    and result.held == fallen.breaking_load()
    and result.seating == seating
  claim is_settled(result, ledger, ante, openings(diary))

  held = fallen.breaking_load()
  settled = ante.map(amount => pot.settle(amount, openings(diary), held))
  var profits = ledger.profits(held)
  if settled is some(paid) {
    for seat, gain in paid.gains { profits[seat] += gain }
  }

  Collapse { bridge: fallen, held, seating, pot: settled, profits, diary: copy diary }
}

// Says that there's a pot just when there's an ante, paid on these opening prices and the
// coins that were held. Each profit is the bettor's cash, a point a coin for each ticket and their
// gain from the pot, and the profits add up to zero.
pub spec fn is_settled(fall: Collapse, ledger: Ledger, ante: Ante?, prices: [Price]) -> Bool {
  is_pot_right = if ante is some(amount) {
    fall.pot is some(paid) and is_paid(paid, amount, prices, fall.held)
  } else {
    fall.pot is none
  }

  is_pot_right
    and fall.profits.size == 4
    and (every seat, account in ledger.accounts {
      traded = account.cash.units + 10 * fall.held * account.tickets
      fall.profits[seat].units == traded + (fall.pot?.gains[seat].units else 0)
    })
    and fall.profits.sum(profit => profit.units) == 0
}
