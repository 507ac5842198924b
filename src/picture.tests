import ./bridge { Load }

test "a standing bridge shows your pleats, and hides the rest" {
  expect standing(11, 1, [4, 7, 2]) == [
    `                                 O O`,
    `                          O O O O O O O O O`,
    `            /\  /\  /\  /\  /\  /\  /\  /\  /\  /\  /\  /\`,
    `###########/  \/  \/  \/  \/  \/  \/  \/  \/  \/  \/  \/  \###########`,
    `########### ?   ?   ?   4   7   2   ?   ?   ?   ?   ?   ?  ###########`,
  ]
}

test "a fallen bridge shows every pleat, and marks the stretch that gave way" {
  expect fallen(Bridge { pleats: [9, 8, 1, 2, 3, 9, 4, 4, 4, 5, 6, 7] }) == [
    `            /\  /\              /\  /\  /\  /\  /\  /\  /\`,
    `###########/  \/  \            /  \/  \/  \/  \/  \/  \/  \###########`,
    `                       O O`,
    `                    O O O O O`,
    `                    /\  /\  /\`,
    `                   /  \/  \/  \`,
    `            9   8  [1] [2] [3]  9   4   4   4   5   6   7`,
  ]
}

test "a row has a cell under each span" {
  expect seat_row("seat", seat => "{seat}")
    == "seat      |     0     |     1     |     2     |     3     |"
}

test "every coin is drawn" (coins: Load, seat: Seat, folded: Bridge) {
  expect standing(coins, seat, folded.span(seat)).join("").count("O") == coins
  expect fallen(folded).join("").count("O") == folded.breaking_load() + 1
}
