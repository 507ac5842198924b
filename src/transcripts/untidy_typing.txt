COINS ON A PAPER BRIDGE

The bridge has 12 pleats, each with a hidden strength from 1 to 9. Any three
pleats in a row can carry as many coins as their strengths add up to, and the
weakest three decide when it falls. You've inspected three pleats, and so has
each rival. It starts with 3 coins, and another goes on after each round.

A ticket pays one point for each coin that the bridge finally holds. In each
round, everyone quotes a price. Each of the others may then buy a ticket from
them for 0.5 more, or sell them one for 0.5 less. You can sell tickets that
you don't have, and then you owe what they pay. The biggest profit wins.

A low quote hints at weak pleats, and your rivals read your quotes too.
  Ada quotes what she thinks, and believes what she hears.
  Bram bluffs.
  Cleo is honest, but slow to believe anyone, and only trades for a clear gain.

Type help to see this again, or quit to stop trading and watch it fall.

=== Round 1: 3 coins ===

                                O O O
            /\  /\  /\  /\  /\  /\  /\  /\  /\  /\  /\  /\
###########/  \/  \/  \/  \/  \/  \/  \/  \/  \/  \/  \/  \###########
########### 8   1   6   ?   ?   ?   ?   ?   ?   ?   ?   ?  ###########
          |    You    |   Bram    |    Ada    |   Cleo    |

Going by your pleats and the coins alone, a ticket is worth about 9.3.

Your quote. At what price will you trade?
  Type a price from 3 to 27, with at most one decimal, such as 7.5.
Your quote. At what price will you trade?
  Type a price from 3 to 27, with at most one decimal, such as 7.5.
Your quote. At what price will you trade?
  Type a price from 3 to 27, with at most one decimal, such as 7.5.
Your quote. At what price will you trade?
  Type a price from 3 to 27, with at most one decimal, such as 7.5.
Your quote. At what price will you trade?
  Type a price from 3 to 27, with at most one decimal, such as 7.5.
Your quote. At what price will you trade?

COINS ON A PAPER BRIDGE

The bridge has 12 pleats, each with a hidden strength from 1 to 9. Any three
pleats in a row can carry as many coins as their strengths add up to, and the
weakest three decide when it falls. You've inspected three pleats, and so has
each rival. It starts with 3 coins, and another goes on after each round.

A ticket pays one point for each coin that the bridge finally holds. In each
round, everyone quotes a price. Each of the others may then buy a ticket from
them for 0.5 more, or sell them one for 0.5 less. You can sell tickets that
you don't have, and then you owe what they pay. The biggest profit wins.

A low quote hints at weak pleats, and your rivals read your quotes too.
  Ada quotes what she thinks, and believes what she hears.
  Bram bluffs.
  Cleo is honest, but slow to believe anyone, and only trades for a clear gain.

Type help to see this again, or quit to stop trading and watch it fall.

Your quote. At what price will you trade?
  Bram sells at 26.5. Ada sells at 26.5. Cleo sells at 26.5.

Bram quotes 8.1. (b)uy at 8.6, (s)ell at 7.6 or (p)ass?
  You buy at 8.6. Ada sells at 7.6. Cleo buys at 8.6.

Ada quotes 6.4. (b)uy at 6.9, (s)ell at 5.9 or (p)ass?
  You pass. Bram buys at 6.9. Cleo buys at 6.9.

Cleo quotes 8.5. (b)uy at 9.0, (s)ell at 8.0 or (p)ass?
  You sell at 8.0. Bram sells at 8.0. Ada sells at 8.0.

Coin 4 goes on... and the bridge holds.

=== Round 2: 4 coins ===

                               O O O O
            /\  /\  /\  /\  /\  /\  /\  /\  /\  /\  /\  /\
###########/  \/  \/  \/  \/  \/  \/  \/  \/  \/  \/  \/  \###########
########### 8   1   6   ?   ?   ?   ?   ?   ?   ?   ?   ?  ###########
          |    You    |   Bram    |    Ada    |   Cleo    |
quoted    |   27.0    |    8.1    |    6.4    |    8.5    |
tickets   |    +3     |    -2     |    -5     |    +4     |

Going by your pleats and the coins alone, a ticket is worth about 9.4.
If the next coin breaks it, you end on -68.1. Each it holds gains you 3.

Your quote. At what price will you trade?
  Bram buys at 3.5. Ada buys at 3.5. Cleo buys at 3.5.

Bram quotes 7.7. (b)uy at 8.2, (s)ell at 7.2 or (p)ass?
  You pass. Ada passes. Cleo passes.

Ada quotes 7.4. (b)uy at 7.9, (s)ell at 6.9 or (p)ass?
  You pass. Bram sells at 6.9. Cleo passes.

Cleo quotes 7.4. (b)uy at 7.9, (s)ell at 6.9 or (p)ass?
  You buy at 7.9. Bram sells at 6.9. Ada sells at 6.9.

Coin 5 goes on... and the bridge COLLAPSES!

            /\  /\  /\  /\  /\              /\  /\  /\  /\
###########/  \/  \/  \/  \/  \            /  \/  \/  \/  \###########
                                O O O O O
                                /\  /\  /\
                               /  \/  \/  \
            8   1   6   5   9  [1] [1] [2]  5   2   6   6
          |    You    |   Bram    |    Ada    |   Cleo    |
round 1   |   27.0    | 8.1 (9.2) |    6.4    |    8.5    |
round 2   |    3.0    | 7.7 (6.5) |    7.4    |    7.4    |
          |-----------|-----------|-----------|-----------|
tickets   |    +1     |    -3     |    -4     |    +6     |
cash      |   -77.5   |   +47.5   |   +52.4   |   -22.4   |
profit    |   -73.5   |   +35.5   |   +36.4   |   +1.6    |

After each bluff, in brackets, is what the rival really thought.
It held 4 coins, so each ticket pays 4 points.
Ada wins with +36.4. You end on -73.5.
To play this bridge again, add --seed -69
