import ./game { Move, bridge_of, play, rivals_of, with_limit }

test "each bridge of a match is dealt from a seed 1,000,000,000 higher, for rising stakes" {
  seed = each(7, -3_000_000_001, Int.min_value(), 9_223_372_025_854_775_807)
  games = deal_match(seed, 12)
  moves = [Move { price: 8, answer: :pass }; 5]
  expect games.map(game => game.limit) == [1, 2, 3, 3, 3, 3, 3, 3, 3, 3, 3, 3]
  for at, game in games {
    // The collapse has the pleats, the seats and the bluffs.
    (_, in_match) = play(with_limit(game, 1), moves)
    (_, alone) = play(deal(seed + at * 1_000_000_000), moves)
    expect in_match == alone
  }
}

type NewSeed = Int where 0 <= it <= 999_999_999_999_999_999

// If a deal ignored part of its seed, there would be fewer seeds to try.
test "each bit of a seed makes a difference to every bridge of a match" (seed: NewSeed) {
  games = deal_match(seed, 3)
  for bit in 0..60 {
    for at, other in deal_match(seed ^ (1 << bit), 3) {
      expect bridge_of(other) != bridge_of(games[at])
    }
  }
}

test max_seed {
  1  => 9_223_372_036_854_775_807
  2  => 9_223_372_035_854_775_807
  12 => 9_223_372_025_854_775_807
}

test "every seating gets dealt" {
  var seatings = Set<List<Persona?>>()
  for seed in 0..300 {
    game = deal(seed)
    seatings.add([0, 1, 2, 3].map(seat => game.persona_at(seat)))
  }

  expect seatings.size == 24
}

// The other tests make their own games, so only this one would notice if `deal` let a secret slip.
test "the seating and Bram's bluff say nothing about any pleat, or about the breaking load" {
  set_time_limit(120s)

  // By what's seen, which secret it's compared with and that secret's value.
  var tosses = Map<(Text, Int, Int), List<Bool>>()
  for seed in 0..4000 {
    game = deal(seed)
    bram =
      rivals_of(game).first_where(rival => rival.persona == :bram) else panic("Bram has a seat")
    var seen: List<(Text, Bool)> = [("you", game.your_seat < 2), ("Bram", bram.listener.seat < 2)]

    // With weaker pleats, he has no room to bluff both ways.
    if bram.listener.span.sum() >= 12 { seen.push(("bluff", bram.quote().price > bram.estimate())) }
    secrets = bridge_of(game).pleats.map(pleat => Int(pleat)) + [bridge_of(game).breaking_load()]
    for (what, is_heads) in seen {
      for which, value in secrets {
        tosses.get_or_insert((what, which, value), []).push(is_heads)
      }
    }
  }

  expect tosses.count((_, results) => results.size >= 200) > 3 * 12 * 9
  for _, results in tosses {
    heads = results.count(is_heads => is_heads)
    if results.size >= 200 { expect 35 * results.size < 100 * heads < 65 * results.size }
  }
}
