COINS ON A PAPER BRIDGE

The bridge has 12 pleats, each with a hidden strength from 1 to 9. Any three
pleats in a row can carry as many coins as their strengths add up to, and the
weakest three decide when it falls. You've inspected three pleats, and so has
each rival. It starts with 3 coins, and another goes on after each round.

A ticket pays one point for each coin that the bridge finally holds. In each
round, everyone quotes a price. Each of the others may then buy a ticket from
them for 0.5 more, or sell them one for 0.5 less. You can sell tickets that
you don't have, and then you owe what they pay. The biggest profit wins.

A low quote hints at weak pleats, and your rivals read your quotes too.
  Ada quotes what she thinks, and believes what she hears.
  Bram bluffs.
  Cleo is honest, but slow to believe anyone, and only trades for a clear gain.

Type help to see this again, or quit to stop trading and watch it fall.

This is a match of 2 bridges, and the biggest total wins. An answer may be for
up to 2 tickets on the second bridge, and up to 3 after that: type b 2 or s 3.
If you quit, the match ends there, and nobody wins it.

On each bridge, everyone puts 4.0 into a pot. It goes to the round 1 quote
that's nearest to the coins finally held, and isn't counted until the collapse.

*** Bridge 1 of 2: 1 ticket an answer ***

=== Round 1: 3 coins ===

                                O O O
            /\  /\  /\  /\  /\  /\  /\  /\  /\  /\  /\  /\
###########/  \/  \/  \/  \/  \/  \/  \/  \/  \/  \/  \/  \###########
########### ?   ?   ?   ?   ?   ?   ?   ?   ?   1   5   6  ###########
          |    Ada    |   Bram    |   Cleo    |    You    |

Going by your pleats and the coins alone, a ticket is worth about 8.3.

Ada quotes 6.6. (b)uy at 7.1, (s)ell at 6.1 or (p)ass?
  Bram buys at 7.1. Cleo sells at 6.1. You pass.

Bram quotes 8.0. (b)uy at 8.5, (s)ell at 7.5 or (p)ass?
  Ada sells at 7.5. Cleo sells at 7.5. You sell at 7.5.

Cleo quotes 3.8. (b)uy at 4.3, (s)ell at 3.3 or (p)ass?
  Ada buys at 4.3. Bram buys at 4.3. You buy at 4.3.

Your quote. At what price will you trade?
  Ada sells at 5.3. Bram passes. Cleo sells at 5.3.

Coin 4 goes on... and the bridge COLLAPSES!

            /\  /\  /\  /\  /\  /\  /\              /\  /\
###########/  \/  \/  \/  \/  \/  \/  \            /  \/  \###########
                                         O O O O
                                        /\  /\  /\
                                       /  \/  \/  \
            5   1   2   1   6   2   2  [1] [1] [1]  5   6
          |    Ada    |   Bram    |   Cleo    |    You    |
round 1   |    6.6    | 8.0 (6.6) |    3.8    |    5.8    |
          |-----------|-----------|-----------|-----------|
tickets   |    -1     |    +5     |    -6     |    +2     |
cash      |   +9.5    |   -33.9   |   +31.8   |   -7.4    |
pot       |   -4.0    |   -4.0    |   +12.0   |   -4.0    |
profit    |   +2.5    |   -22.9   |   +25.8   |   -5.4    |

After each bluff, in brackets, is what the rival really thought.
It held 3 coins, so each ticket pays 3 points.
Cleo takes the pot of 16.0.
Cleo wins with +25.8. You end on -5.4.

Standings after 1 of 2 bridges:
  1. Cleo     +25.8
  2. Ada       +2.5
  3. You       -5.4
  4. Bram     -22.9

Press Enter for bridge 2, or type quit.

*** Bridge 2 of 2: up to 2 tickets an answer ***

=== Round 1: 3 coins ===

                                O O O
            /\  /\  /\  /\  /\  /\  /\  /\  /\  /\  /\  /\
###########/  \/  \/  \/  \/  \/  \/  \/  \/  \/  \/  \/  \###########
########### 5   6   4   ?   ?   ?   ?   ?   ?   ?   ?   ?  ###########
          |    You    |    Ada    |   Cleo    |   Bram    |
match     |   -5.4    |   +2.5    |   +25.8   |   -22.9   |

Going by your pleats and the coins alone, a ticket is worth about 9.6.

Your quote. At what price will you trade?
  Ada buys at 10.1. Cleo passes. Bram sells 2 at 9.1.

Ada quotes 8.4. (b)uy at 8.9, (s)ell at 7.9 or (p)ass?
  You pass. Cleo buys at 8.9. Bram sells 2 at 7.9.

Cleo quotes 8.4. (b)uy at 8.9, (s)ell at 7.9 or (p)ass?
  You pass. Ada sells 2 at 7.9. Bram sells 2 at 7.9.

Bram quotes 3.2. (b)uy at 3.7, (s)ell at 2.7 or (p)ass?
  You buy 2 at 3.7. Ada buys at 3.7. Cleo buys 2 at 3.7.

Coin 4 goes on... and the bridge holds.

=== Round 2: 4 coins ===

                               O O O O
            /\  /\  /\  /\  /\  /\  /\  /\  /\  /\  /\  /\
###########/  \/  \/  \/  \/  \/  \/  \/  \/  \/  \/  \/  \###########
########### 5   6   4   ?   ?   ?   ?   ?   ?   ?   ?   ?  ###########
          |    You    |    Ada    |   Cleo    |   Bram    |
match     |   -5.4    |   +2.5    |   +25.8   |   -22.9   |
quoted    |    9.6    |    8.4    |    8.4    |    3.2    |
tickets   |    +3     |    +1     |    +7     |    -11    |

Going by your pleats and the coins alone, a ticket is worth about 9.7.
If the next coin breaks it, you end on -3.5. Each it holds gains you 3.

Your quote. At what price will you trade?
  Ada sells at 5.7. Cleo passes. Bram sells 2 at 5.7.

Ada quotes 4.4. (b)uy at 4.9, (s)ell at 3.9 or (p)ass?
  You buy at 4.9. Cleo buys at 4.9. Bram passes.

Cleo quotes 5.2. (b)uy at 5.7, (s)ell at 4.7 or (p)ass?
  You sell at 4.7. Ada sells at 4.7. Bram sells at 4.7.

Bram quotes 4.0. (b)uy at 4.5, (s)ell at 3.5 or (p)ass?
  You buy at 4.5. Ada passes. Cleo buys at 4.5.

Coin 5 goes on... and the bridge COLLAPSES!

            /\  /\  /\  /\  /\  /\  /\  /\  /\
###########/  \/  \/  \/  \/  \/  \/  \/  \/  \            ###########
                                                O O O O O
                                                /\  /\  /\
                                               /  \/  \/  \
            5   6   4   6   7   9   7   1   9  [1] [2] [1]
          |    You    |    Ada    |   Cleo    |   Bram    |
round 1   |    9.6    |    8.4    |    8.4    | 3.2 (4.0) |
round 2   |    6.2    |    4.4    |    5.2    |    4.0    |
          |-----------|-----------|-----------|-----------|
tickets   |    +7     |    -3     |    +12    |    -16    |
cash      |   -37.3   |   +15.3   |   -71.4   |   +93.4   |
pot       |   -4.0    |   -4.0    |   -4.0    |   +12.0   |
profit    |   -13.3   |   -0.7    |   -27.4   |   +41.4   |

After each bluff, in brackets, is what the rival really thought.
It held 4 coins, so each ticket pays 4 points.
Bram takes the pot of 16.0.
Bram wins with +41.4. You end on -13.3.

Standings after 2 of 2 bridges:
  1. Bram     +18.5
  2. Ada       +1.8
  3. Cleo      -1.6
  4. You      -18.7

Match over. Bram wins with +18.5. You end on -18.7.
To play this match again, add --bridges 2 --ante 4 --seed 1132
