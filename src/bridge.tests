test "the weakest stretch may cross from one span into the next" {
  bridge = Bridge { pleats: [9, 9, 1, 2, 1, 9, 4, 4, 4, 9, 9, 9] }
  expect bridge.weakest_stretch() == 2
  expect bridge.breaking_load() == 4
}

test "either end of the bridge can give way" {
  expect Bridge { pleats: [1, 2, 3, 9, 9, 9, 9, 9, 9, 9, 9, 9] }.breaking_load() == 6
  expect Bridge { pleats: [9, 9, 9, 9, 9, 9, 9, 9, 9, 3, 2, 2] }.breaking_load() == 7
}

test "of equally weak stretches, the leftmost gives way" {
  bridge = Bridge { pleats: [9; 12] }
  expect bridge.weakest_stretch() == 0
  expect bridge.breaking_load() == 27
}

test "every pleat gets every strength about equally often" {
  var rng = random.new(1), counts = Map<(Int, Int), Int>()
  for _ in 0..9000 {
    for at, strength in fold(edit rng).pleats { counts.increment((at, strength)) }
  }

  expect counts.size == 12 * 9
  expect counts.all((_, count) => 880 < count < 1120)
}
