COINS ON A PAPER BRIDGE

The bridge has 12 pleats, each with a hidden strength from 1 to 9. Any three
pleats in a row can carry as many coins as their strengths add up to, and the
weakest three decide when it falls. You've inspected three pleats, and so has
each rival. It starts with 3 coins, and another goes on after each round.

A ticket pays one point for each coin that the bridge finally holds. In each
round, everyone quotes a price. Each of the others may then buy a ticket from
them for 0.5 more, or sell them one for 0.5 less. You can sell tickets that
you don't have, and then you owe what they pay. The biggest profit wins.

A low quote hints at weak pleats, and your rivals read your quotes too.
  Ada quotes what she thinks, and believes what she hears.
  Bram bluffs.
  Cleo is honest, but slow to believe anyone, and only trades for a clear gain.

Type help to see this again, or quit to stop trading and watch it fall.

This is a match of 2 bridges, and the biggest total wins. An answer may be for
up to 2 tickets on the second bridge, and up to 3 after that: type b 2 or s 3.
If you quit, the match ends there, and nobody wins it.

*** Bridge 1 of 2: 1 ticket an answer ***

=== Round 1: 3 coins ===

                                O O O
            /\  /\  /\  /\  /\  /\  /\  /\  /\  /\  /\  /\
###########/  \/  \/  \/  \/  \/  \/  \/  \/  \/  \/  \/  \###########
########### ?   ?   ?   ?   ?   ?   ?   ?   ?   1   6   7  ###########
          |   Bram    |    Ada    |   Cleo    |    You    |

Going by your pleats and the coins alone, a ticket is worth about 8.6.

Bram quotes 8.0. (b)uy at 8.5, (s)ell at 7.5 or (p)ass?
  Ada buys at 8.5. Cleo sells at 7.5. You buy at 8.5.

Ada quotes 7.8. (b)uy at 8.3, (s)ell at 7.3 or (p)ass?
  Bram buys at 8.3. Cleo sells at 7.3. You buy at 8.3.

Cleo quotes 3.9. (b)uy at 4.4, (s)ell at 3.4 or (p)ass?
  Bram buys at 4.4. Ada buys at 4.4. You buy at 4.4.

Your quote. At what price will you trade?
  Bram buys at 4.4. Ada buys at 4.4. Cleo passes.

Coin 4 goes on... and the bridge COLLAPSES!

            /\  /\  /\  /\  /\  /\  /\              /\  /\
###########/  \/  \/  \/  \/  \/  \/  \            /  \/  \###########
                                         O O O O
                                        /\  /\  /\
                                       /  \/  \/  \
            6   3   4   8   2   4   2  [1] [1] [1]  6   7
          |   Bram    |    Ada    |   Cleo    |    You    |
round 1   | 8.0 (9.1) |    7.8    |    3.9    |    3.9    |
          |-----------|-----------|-----------|-----------|
tickets   |    +2     |    +2     |    -5     |    +1     |
cash      |   -7.6    |   -8.0    |   +28.0   |   -12.4   |
profit    |   -1.6    |   -2.0    |   +13.0   |   -9.4    |

After each bluff, in brackets, is what the rival really thought.
It held 3 coins, so each ticket pays 3 points.
Cleo wins with +13.0. You end on -9.4.

Standings after 1 of 2 bridges:
  1. Cleo     +13.0
  2. Bram      -1.6
  3. Ada       -2.0
  4. You       -9.4

Press Enter for bridge 2, or type quit.

*** Bridge 2 of 2: up to 2 tickets an answer ***

=== Round 1: 3 coins ===

                                O O O
            /\  /\  /\  /\  /\  /\  /\  /\  /\  /\  /\  /\
###########/  \/  \/  \/  \/  \/  \/  \/  \/  \/  \/  \/  \###########
########### ?   ?   ?   ?   ?   ?   ?   ?   ?   1   1   7  ###########
          |   Cleo    |   Bram    |    Ada    |    You    |
match     |   +13.0   |   -1.6    |   -2.0    |   -9.4    |

Going by your pleats and the coins alone, a ticket is worth about 6.3.

Cleo quotes 7.4. (b)uy at 7.9, (s)ell at 6.9 or (p)ass?
  Bram passes. Ada passes. You pass.

Bram quotes 6.8. (b)uy at 7.3, (s)ell at 6.3 or (p)ass?
  Cleo passes. Ada passes. You sell at 6.3.

Ada quotes 6.2. (b)uy at 6.7, (s)ell at 5.7 or (p)ass?
  Cleo buys at 6.7. Bram buys at 6.7. You pass.

Your quote. At what price will you trade?
  Cleo buys 2 at 5.7. Bram buys at 5.7. Ada passes.

Coin 4 goes on... and the bridge COLLAPSES!

            /\  /\  /\  /\  /\  /\  /\  /\              /\
###########/  \/  \/  \/  \/  \/  \/  \/  \            /  \###########
                                             O O O O
                                            /\  /\  /\
                                           /  \/  \/  \
            1   5   2   2   2   9   3   6  [1] [1] [1]  7
          |   Cleo    |   Bram    |    Ada    |    You    |
round 1   |    7.4    | 6.8 (7.5) |    6.2    |    5.2    |
          |-----------|-----------|-----------|-----------|
tickets   |    +3     |    +3     |    -2     |    -4     |
cash      |   -18.1   |   -18.7   |   +13.4   |   +23.4   |
profit    |   -9.1    |   -9.7    |   +7.4    |   +11.4   |

After each bluff, in brackets, is what the rival really thought.
It held 3 coins, so each ticket pays 3 points.
You win with +11.4!

Standings after 2 of 2 bridges:
  1. Ada       +5.4
  2. Cleo      +3.9
  3. You       +2.0
  4. Bram     -11.3

Match over. Ada wins with +5.4. You end on +2.0.
To play this match again, add --bridges 2 --seed 260410
