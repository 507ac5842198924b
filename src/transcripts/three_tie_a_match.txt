COINS ON A PAPER BRIDGE

The bridge has 12 pleats, each with a hidden strength from 1 to 9. Any three
pleats in a row can carry as many coins as their strengths add up to, and the
weakest three decide when it falls. You've inspected three pleats, and so has
each rival. It starts with 3 coins, and another goes on after each round.

A ticket pays one point for each coin that the bridge finally holds. In each
round, everyone quotes a price. Each of the others may then buy a ticket from
them for 0.5 more, or sell them one for 0.5 less. You can sell tickets that
you don't have, and then you owe what they pay. The biggest profit wins.

A low quote hints at weak pleats, and your rivals read your quotes too.
  Ada quotes what she thinks, and believes what she hears.
  Bram bluffs.
  Cleo is honest, but slow to believe anyone, and only trades for a clear gain.

Type help to see this again, or quit to stop trading and watch it fall.

This is a match of 2 bridges, and the biggest total wins. An answer may be for
up to 2 tickets on the second bridge, and up to 3 after that: type b 2 or s 3.
If you quit, the match ends there, and nobody wins it.

*** Bridge 1 of 2: 1 ticket an answer ***

=== Round 1: 3 coins ===

                                O O O
            /\  /\  /\  /\  /\  /\  /\  /\  /\  /\  /\  /\
###########/  \/  \/  \/  \/  \/  \/  \/  \/  \/  \/  \/  \###########
########### 8   1   1   ?   ?   ?   ?   ?   ?   ?   ?   ?  ###########
          |    You    |   Bram    |   Cleo    |    Ada    |

Going by your pleats and the coins alone, a ticket is worth about 6.5.

Your quote. At what price will you trade?
  Bram sells at 9.5. Cleo passes. Ada buys at 10.5.

Bram quotes 8.9. (b)uy at 9.4, (s)ell at 8.4 or (p)ass?
  You pass. Cleo buys at 9.4. Ada passes.

Cleo quotes 10.1. (b)uy at 10.6, (s)ell at 9.6 or (p)ass?
  You pass. Bram sells at 9.6. Ada passes.

Ada quotes 9.1. (b)uy at 9.6, (s)ell at 8.6 or (p)ass?
  You pass. Bram buys at 9.6. Cleo buys at 9.6.

Coin 4 goes on... and the bridge COLLAPSES!

            /\              /\  /\  /\  /\  /\  /\  /\  /\
###########/  \            /  \/  \/  \/  \/  \/  \/  \/  \###########
                 O O O O
                /\  /\  /\
               /  \/  \/  \
            8  [1] [1] [1]  9   1   6   7   3   9   2   9
          |    You    |   Bram    |   Cleo    |    Ada    |
round 1   |   10.0    | 8.9 (9.0) |   10.1    |    9.1    |
          |-----------|-----------|-----------|-----------|
tickets   |     0     |    -2     |    +3     |    -1     |
cash      |   +1.0    |   +18.9   |   -28.6   |   +8.7    |
profit    |   +1.0    |   +12.9   |   -19.6   |   +5.7    |

After each bluff, in brackets, is what the rival really thought.
It held 3 coins, so each ticket pays 3 points.
Bram wins with +12.9. You end on +1.0.

Standings after 1 of 2 bridges:
  1. Bram     +12.9
  2. Ada       +5.7
  3. You       +1.0
  4. Cleo     -19.6

Press Enter for bridge 2, or type quit.

*** Bridge 2 of 2: up to 2 tickets an answer ***

=== Round 1: 3 coins ===

                                O O O
            /\  /\  /\  /\  /\  /\  /\  /\  /\  /\  /\  /\
###########/  \/  \/  \/  \/  \/  \/  \/  \/  \/  \/  \/  \###########
########### ?   ?   ?   ?   ?   ?   ?   ?   ?   6   9   2  ###########
          |   Bram    |   Cleo    |    Ada    |    You    |
match     |   +12.9   |   -19.6   |   +5.7    |   +1.0    |

Going by your pleats and the coins alone, a ticket is worth about 10.0.

Bram quotes 9.6. (b)uy at 10.1, (s)ell at 9.1 or (p)ass?
  Cleo sells 2 at 9.1. Ada buys at 10.1. You pass.

Cleo quotes 3.9. (b)uy at 4.4, (s)ell at 3.4 or (p)ass?
  Bram buys 2 at 4.4. Ada buys 2 at 4.4. You sell at 3.4.

Ada quotes 6.5. (b)uy at 7.0, (s)ell at 6.0 or (p)ass?
  Bram passes. Cleo sells 2 at 6.0. You pass.

Your quote. At what price will you trade?
  Bram buys at 4.2. Cleo passes. Ada buys at 4.2.

Coin 4 goes on... and the bridge COLLAPSES!

            /\  /\              /\  /\  /\  /\  /\  /\  /\
###########/  \/  \            /  \/  \/  \/  \/  \/  \/  \###########
                     O O O O
                    /\  /\  /\
                   /  \/  \/  \
            3   9  [1] [1] [1]  2   9   3   7   6   9   2
          |   Bram    |   Cleo    |    Ada    |    You    |
round 1   | 9.6 (8.7) |    3.9    |    6.5    |    3.7    |
          |-----------|-----------|-----------|-----------|
tickets   |    +4     |    -7     |    +6     |    -3     |
cash      |   -21.1   |   +44.4   |   -35.1   |   +11.8   |
profit    |   -9.1    |   +23.4   |   -17.1   |   +2.8    |

After each bluff, in brackets, is what the rival really thought.
It held 3 coins, so each ticket pays 3 points.
Cleo wins with +23.4. You end on +2.8.

Standings after 2 of 2 bridges:
  1. You       +3.8
  1. Bram      +3.8
  1. Cleo      +3.8
  4. Ada      -11.4

Match over. You and Bram and Cleo tie with +3.8!
To play this match again, add --bridges 2 --seed -1291
