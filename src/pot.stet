// The side pot, which goes to the opening quote that came nearest.
import ./bridge { Load }
import ./market { Points, Price, points }

// The points that each bettor puts in.
pub type Ante = Int where 1 <= it <= 9

// A pot that has been paid out. Its lists are by seat.
pub data Pot {
  size: Points,
  is_taker: [Bool; 4],  // all false if the antes went back
  gains: [Points; 4],   // each share, less the ante
}

// Returns true if some takers got a tenth more than others.
pub fn Pot.has_odd_tenths(self) -> Bool {
  shares = [0, 1, 2, 3].filter(seat => @is_taker[seat]).map(seat => @gains[seat])
  shares.min() != shares.max()
}

spec fn tenths_off(price: Price, held: Load) -> Int { (price.units - 10 * held).abs() }

// Says that the pot went to just the nearest quotes, in shares that are equal to within a tenth.
pub spec fn is_paid(pot: Pot, ante: Ante, openings: [Price], held: Load) -> Bool {
  if openings.size < 4 {
    return every seat in 0..4 { not pot.is_taker[seat] and pot.gains[seat] == 0 }
  }

  takers = pot.is_taker.count(takes => takes)
  every seat in 0..4 {
    share = pot.gains[seat].units + 10 * ante
    is_nearest = every other in 0..4 {
      tenths_off(openings[seat], held) <= tenths_off(openings[other], held)
    }

    pot.is_taker[seat] == is_nearest
      and if is_nearest { (share * takers - 40 * ante).abs() < takers } else { share == 0 }
  }
}

// `openings` has the prices of round 1 that were answered, from left to right.
pub fn settle(ante: Ante, openings: [Price], held: Load) -> Pot {
  proved require openings.size <= 4
  claim never panics
  claim terminates
  claim result.size.units == 40 * ante and is_paid(result, ante, openings, held)

  // The pot neither makes points nor loses them, and costs nobody more than their ante.
  claim result.gains.sum(gain => gain.units) == 0
  claim every gain in result.gains { -10 * ante <= gain.units <= 30 * ante }

  // Nobody gains from it if another bettor's opening quote was nearer.
  claim every seat, price in openings {
    if result.gains[seat] > 0 {
      every other in openings { (price - points(held)).abs() <= (other - points(held)).abs() }
    }
  }

  var pot = Pot { size: points(4 * ante), is_taker: [false; 4], gains: [0; 4] }
  if openings.size < 4 { return pot }

  misses = openings.map(price => (price - points(held)).abs())
  least = misses.min() else panic("there are four quotes")
  for seat in 0..4 { pot.is_taker[seat] = misses[seat] == least }

  // Rounding each of three shares would make or lose a tenth, and profits have to add up to zero.
  // This gives the odd tenths to the leftmost takers instead.
  shares = pot.size.split_by_weights(pot.is_taker.map(takes => if takes { 1 } else { 0 }))
    else panic("some quote is nearest")
  prove shares[0].units + shares[1].units + shares[2].units + shares[3].units == 40 * ante
  for seat in 0..4 { pot.gains[seat] = shares[seat] - points(ante) }
  pot
}
