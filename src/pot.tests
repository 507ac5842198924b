test "the nearest quote takes the pot, from above or below" {
  expect settle(1, [9.9, 5.9, 6.1, 7.2], 4)
    == Pot { size: 4, is_taker: [false, true, false, false], gains: [-1, 3, -1, -1] }
  expect settle(9, [8.2, 3, 27, 7.9], 8).gains == [-9, -9, -9, 27]
  expect settle(9, [8.1, 3, 27, 7.8], 8).gains == [27, -9, -9, -9]
  expect settle(2, [27, 27, 26.9, 27], 3).gains == [-2, -2, 6, -2]
}

test "those who are equally near share it" {
  expect settle(2, [10, 8.5, 5.8, 4.2], 5).gains == [-2, -2, 2, 2]
  expect settle(3, [7, 9, 5, 7], 6).gains == [1, -3, 1, 1]
  expect settle(9, [6.7, 6.7, 7.3, 6.7], 7) == Pot { size: 36, is_taker: [true; 4], gains: [0; 4] }
}

test "when three can't share it equally, the odd tenths go to the leftmost" {
  expect settle(1, [9, 7, 5, 7], 6).gains == [-1, 0.4, 0.3, 0.3]
  expect settle(2, [7, 5, 9, 7], 6).gains == [0.7, 0.7, -2, 0.6]
}

test "the antes go back unless all four quotes were answered" {
  openings: List<Price> = [4, 4.9, 8.2]
  expect settle(3, openings[..each(0..4)], 4)
    == Pot { size: 12, is_taker: [false; 4], gains: [0; 4] }
}

test "every kind of tie, at every ante, pays out just the pot, in rounded shares but for one" {
  for ante in 1..=9 {
    for near in 1..16 {
      is_near = [1, 2, 4, 8].map(bit => (near & bit) != 0)
      openings: List<Price> = is_near.map(is_close => if is_close { 5.5 } else { 6.6 })
      pot = settle(ante, openings, 6)
      expect pot.is_taker[..] == is_near and pot.gains.sum() == 0

      takers = is_near.count(is_close => is_close)
      rounded = points(4 * ante).div(takers, :half_up)
      var odd_shares = 0
      for seat, gain in pot.gains {
        share = gain + points(ante)
        expect if is_near[seat] { (share - rounded).abs() <= 0.1 } else { share == 0 }
        if is_near[seat] and share != rounded { odd_shares += 1 }
      }

      expect odd_shares == if rounded * takers == pot.size { 0 } else { 1 }
    }
  }
}
