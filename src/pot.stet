// The side pot, which goes to the opening quote that came nearest.
import arrays
import ./bridge { Load }
import ./market { Points, Price, points }

// The points that each bettor puts in.
pub type Ante = Int where 1 <= it <= 9

// A pot that has been paid out. Its lists are by seat.
pub data Pot {
  size: Points,
  is_taker: [Bool; 4],  // all false if the antes went back
  gains: [Points; 4],   // each share, less the ante
}

// `openings` has the prices of round 1 that were answered, from left to right.
pub fn settle(ante: Ante, openings: [Price], held: Load) -> Pot {
  size = points(4 * ante)
  if openings.size < 4 { return Pot { size, is_taker: [false; 4], gains: [0; 4] } }

  misses = openings.map(price => (price - points(held)).abs())
  is_taker = arrays.map([0, 1, 2, 3], seat => misses.all(miss => misses[seat] <= miss))

  // Rounding each of three shares would make or lose a tenth, and profits have to add up to zero.
  // This gives the odd tenths to the leftmost takers instead.
  shares = size.split_by_weights(is_taker.map(takes => if takes { 1 } else { 0 }))
    else panic("some quote is nearest")
  Pot { size, is_taker, gains: arrays.map([0, 1, 2, 3], seat => shares[seat] - points(ante)) }
}
