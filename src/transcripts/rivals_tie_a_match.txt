COINS ON A PAPER BRIDGE

The bridge has 12 pleats, each with a hidden strength from 1 to 9. Any three
pleats in a row can carry as many coins as their strengths add up to, and the
weakest three decide when it falls. You've inspected three pleats, and so has
each rival. It starts with 3 coins, and another goes on after each round.

A ticket pays one point for each coin that the bridge finally holds. In each
round, everyone quotes a price. Each of the others may then buy a ticket from
them for 0.5 more, or sell them one for 0.5 less. You can sell tickets that
you don't have, and then you owe what they pay. The biggest profit wins.

A low quote hints at weak pleats, and your rivals read your quotes too.
  Ada quotes what she thinks, and believes what she hears.
  Bram bluffs.
  Cleo is honest, but slow to believe anyone, and only trades for a clear gain.

Type help to see this again, or quit to stop trading and watch it fall.

This is a match of 2 bridges, and the biggest total wins. An answer may be for
up to 2 tickets on the second bridge, and up to 3 after that: type b 2 or s 3.
If you quit, the match ends there, and nobody wins it.

*** Bridge 1 of 2: 1 ticket an answer ***

=== Round 1: 3 coins ===

                                O O O
            /\  /\  /\  /\  /\  /\  /\  /\  /\  /\  /\  /\
###########/  \/  \/  \/  \/  \/  \/  \/  \/  \/  \/  \/  \###########
########### 8   1   1   ?   ?   ?   ?   ?   ?   ?   ?   ?  ###########
          |    You    |   Bram    |   Cleo    |    Ada    |

Going by your pleats and the coins alone, a ticket is worth about 6.5.

Your quote. At what price will you trade?
  Bram buys at 4.5. Cleo buys at 4.5. Ada buys at 4.5.

Bram quotes 7.4. (b)uy at 7.9, (s)ell at 6.9 or (p)ass?
  You sell at 6.9. Cleo buys at 7.9. Ada buys at 7.9.

Cleo quotes 9.2. (b)uy at 9.7, (s)ell at 8.7 or (p)ass?
  You sell at 8.7. Bram sells at 8.7. Ada sells at 8.7.

Ada quotes 5.3. (b)uy at 5.8, (s)ell at 4.8 or (p)ass?
  You pass. Bram passes. Cleo buys at 5.8.

Coin 4 goes on... and the bridge COLLAPSES!

            /\              /\  /\  /\  /\  /\  /\  /\  /\
###########/  \            /  \/  \/  \/  \/  \/  \/  \/  \###########
                 O O O O
                /\  /\  /\
               /  \/  \/  \
            8  [1] [1] [1]  9   1   6   7   3   9   2   9
          |    You    |   Bram    |   Cleo    |    Ada    |
round 1   |    4.0    | 7.4 (7.5) |    9.2    |    5.3    |
          |-----------|-----------|-----------|-----------|
tickets   |    -5     |    -1     |    +6     |     0     |
cash      |   +29.1   |   +13.1   |   -44.3   |   +2.1    |
profit    |   +14.1   |   +10.1   |   -26.3   |   +2.1    |

After each bluff, in brackets, is what the rival really thought.
It held 3 coins, so each ticket pays 3 points.
You win with +14.1!

Standings after 1 of 2 bridges:
  1. You      +14.1
  2. Bram     +10.1
  3. Ada       +2.1
  4. Cleo     -26.3

Press Enter for bridge 2, or type quit.

*** Bridge 2 of 2: up to 2 tickets an answer ***

=== Round 1: 3 coins ===

                                O O O
            /\  /\  /\  /\  /\  /\  /\  /\  /\  /\  /\  /\
###########/  \/  \/  \/  \/  \/  \/  \/  \/  \/  \/  \/  \###########
########### ?   ?   ?   ?   ?   ?   ?   ?   ?   6   9   2  ###########
          |   Bram    |   Cleo    |    Ada    |    You    |
match     |   +10.1   |   -26.3   |   +2.1    |   +14.1   |

Going by your pleats and the coins alone, a ticket is worth about 10.0.

Bram quotes 9.6. (b)uy at 10.1, (s)ell at 9.1 or (p)ass?
  Cleo sells 2 at 9.1. Ada buys at 10.1. You sell at 9.1.

Cleo quotes 3.9. (b)uy at 4.4, (s)ell at 3.4 or (p)ass?
  Bram buys 2 at 4.4. Ada buys 2 at 4.4. You pass.

Ada quotes 5.8. (b)uy at 6.3, (s)ell at 5.3 or (p)ass?
  Bram passes. Cleo sells 2 at 5.3. You buy at 6.3.

Your quote. At what price will you trade?
  Bram sells 2 at 10.1. Cleo sells 2 at 10.1. Ada sells 2 at 10.1.

Coin 4 goes on... and the bridge COLLAPSES!

            /\  /\              /\  /\  /\  /\  /\  /\  /\
###########/  \/  \            /  \/  \/  \/  \/  \/  \/  \###########
                     O O O O
                    /\  /\  /\
                   /  \/  \/  \
            3   9  [1] [1] [1]  2   9   3   7   6   9   2
          |   Bram    |   Cleo    |    Ada    |    You    |
round 1   | 9.6 (8.7) |    3.9    |    5.8    |   10.6    |
          |-----------|-----------|-----------|-----------|
tickets   |    +2     |    -10    |    +2     |    +6     |
cash      |   -5.8    |   +66.6   |   -3.0    |   -57.8   |
profit    |   +0.2    |   +36.6   |   +3.0    |   -39.8   |

After each bluff, in brackets, is what the rival really thought.
It held 3 coins, so each ticket pays 3 points.
Cleo wins with +36.6. You end on -39.8.

Standings after 2 of 2 bridges:
  1. Bram     +10.3
  1. Cleo     +10.3
  3. Ada       +5.1
  4. You      -25.7

Match over. Bram and Cleo tie with +10.3. You end on -25.7.
To play this match again, add --bridges 2 --seed -1291
