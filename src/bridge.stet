// The paper bridge: its pleats, and how many coins they hold.
import random

pub const pleat_count = 12
pub const min_strength = 1
pub const max_strength = 9
pub const min_load = 3 * min_strength
pub const max_load = 3 * max_strength

pub type Strength = Int where min_strength <= it <= max_strength
pub type Load = Int where min_load <= it <= max_load

// A stretch is any three pleats in a row, and is named by the position of its first.
pub type Stretch = Int where 0 <= it <= pleat_count - 3

// The bridge is divided into four spans of three pleats. Each bettor sits at one, and inspects it.
pub type Seat = Int where 0 <= it < 4
pub type Span = [Strength; 3]

pub data Bridge { pleats: [Strength; pleat_count] }

// Makes a bridge whose pleats are each equally likely to have any strength.
pub fn fold(edit rng: random.Rng) -> Bridge {
  var pleats: [Strength; pleat_count] = [min_strength; pleat_count]
  for edit pleat in pleats { pleat = rng.between(min_strength, max_strength) }
  Bridge { pleats }
}

pub fn Bridge.span(self, seat: Seat) -> Span {
  claim every i in 0..3 { result[i] == @pleats[3 * seat + i] }

  [@pleats[3 * seat], @pleats[3 * seat + 1], @pleats[3 * seat + 2]]
}

fn Bridge.strength_of(self, stretch: Stretch) -> Load {
  @pleats[stretch] + @pleats[stretch + 1] + @pleats[stretch + 2]
}

// Returns the stretch that gives way. Of several equally weak ones, that's the leftmost.
pub fn Bridge.weakest_stretch(self) -> Stretch {
  claim every other in 0..=pleat_count - 3 { @strength_of(result) <= @strength_of(other) }

  var weakest: Stretch = 0
  for stretch in 1..=pleat_count - 3 {
    if @strength_of(stretch) < @strength_of(weakest) { weakest = stretch }
  }

  weakest
}

// Returns the most coins that the bridge can hold.
pub fn Bridge.breaking_load(self) -> Load {
  // No three pleats in a row are weaker than the load, and some three are exactly that strong.
  claim every i in 2..pleat_count { result <= @pleats[i - 2] + @pleats[i - 1] + @pleats[i] }
  claim any i in 2..pleat_count { result == @pleats[i - 2] + @pleats[i - 1] + @pleats[i] }

  @strength_of(@weakest_stretch())
}
