// The score of a match. It only learns of a bridge at its collapse, so it holds no secrets.
import ./collapse { Collapse }
import ./dealer { BridgeCount }
import ./market { Points }
import ./rival { Bettor }

// Equal totals are listed in this order.
const bettors: [Bettor; 4] = [none, :ada, :bram, :cleo]

pub type Score {
  pub readonly bridges: BridgeCount,
  pub readonly played: Int,
  totals: [Points; 4],  // in the order of `bettors`
}
  claim 0 <= @played <= @bridges

  // The four totals add up to exactly zero.
  claim @totals.sum(total => total.units) == 0

pub fn Score.new(bridges: BridgeCount) -> Score {
  claim result.bridges == bridges and result.played == 0
  claim every bettor: Bettor { result.total(bettor) == 0 }

  Score { bridges, played: 0, totals: [0; 4] }
}

// A lone bridge isn't a match, and shows no score.
pub fn Score.is_match(self) -> Bool { @bridges > 1 }

pub fn Score.total(self, bettor: Bettor) -> Points { @totals[position(bettor)] }

fn position(bettor: Bettor) -> Int {
  if bettor is some(persona) { 1 + Int(persona) } else { 0 }
}

pub fn Score.add(edit self, fall: Collapse) {
  proved require @played < @bridges
  proved require fall.profits.size == 4, fall.profits.sum(profit => profit.units) == 0
  claim @played == old @played + 1 and @bridges == old @bridges

  // A profit follows its bettor, wherever they sat.
  claim every bettor: Bettor {
    @total(bettor).units == (old self).total(bettor).units + tenths_won(fall, bettor)
  }

  for seat, bettor in fall.seating { @totals[position(bettor)] += fall.profits[seat] }
  @played += 1
}

spec fn tenths_won(fall: Collapse, bettor: Bettor) -> Int {
  require fall.profits.size == 4

  [0, 1, 2, 3].sum(seat => if fall.seating[seat] == bettor { fall.profits[seat].units } else { 0 })
}

pub data Standing { place: Int, bettor: Bettor, total: Points }

// Lists the best first. Equal totals share a place.
pub fn Score.standings(self) -> List<Standing> {
  claim result.size == 4
  claim every standing in result { standing.total == @total(standing.bettor) }

  standings = bettors.map(bettor => {
    total = @total(bettor)
    Standing { place: 1 + @totals.count(other => other > total), bettor, total }
  })

  standings.sorted_by(standing => standing.place)
}
