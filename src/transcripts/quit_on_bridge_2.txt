COINS ON A PAPER BRIDGE

The bridge has 12 pleats, each with a hidden strength from 1 to 9. Any three
pleats in a row can carry as many coins as their strengths add up to, and the
weakest three decide when it falls. You've inspected three pleats, and so has
each rival. It starts with 3 coins, and another goes on after each round.

A ticket pays one point for each coin that the bridge finally holds. In each
round, everyone quotes a price. Each of the others may then buy a ticket from
them for 0.5 more, or sell them one for 0.5 less. You can sell tickets that
you don't have, and then you owe what they pay. The biggest profit wins.

A low quote hints at weak pleats, and your rivals read your quotes too.
  Ada quotes what she thinks, and believes what she hears.
  Bram bluffs.
  Cleo is honest, but slow to believe anyone, and only trades for a clear gain.

Type help to see this again, or quit to stop trading and watch it fall.

This is a match of 3 bridges, and the biggest total wins. An answer may be for
up to 2 tickets on the second bridge, and up to 3 after that: type b 2 or s 3.
If you quit, the match ends there, and nobody wins it.

On each bridge, everyone puts 2.0 into a pot. It goes to the round 1 quote
that's nearest to the coins finally held, and isn't counted until the collapse.

*** Bridge 1 of 3: 1 ticket an answer ***

=== Round 1: 3 coins ===

                                O O O
            /\  /\  /\  /\  /\  /\  /\  /\  /\  /\  /\  /\
###########/  \/  \/  \/  \/  \/  \/  \/  \/  \/  \/  \/  \###########
########### 8   1   1   ?   ?   ?   ?   ?   ?   ?   ?   ?  ###########
          |    You    |   Bram    |   Cleo    |    Ada    |

Going by your pleats and the coins alone, a ticket is worth about 6.5.

Your quote. At what price will you trade?
  Bram buys at 4.4. Cleo buys at 4.4. Ada buys at 4.4.

Bram quotes 7.4. (b)uy at 7.9, (s)ell at 6.9 or (p)ass?
  You sell at 6.9. Cleo buys at 7.9. Ada buys at 7.9.

Cleo quotes 9.1. (b)uy at 9.6, (s)ell at 8.6 or (p)ass?
  You buy at 9.6. Bram sells at 8.6. Ada sells at 8.6.

Ada quotes 9.5. (b)uy at 10.0, (s)ell at 9.0 or (p)ass?
  You sell at 9.0. Bram sells at 9.0. Cleo passes.

Coin 4 goes on... and the bridge COLLAPSES!

            /\              /\  /\  /\  /\  /\  /\  /\  /\
###########/  \            /  \/  \/  \/  \/  \/  \/  \/  \###########
                 O O O O
                /\  /\  /\
               /  \/  \/  \
            8  [1] [1] [1]  9   1   6   7   3   9   2   9
          |    You    |   Bram    |   Cleo    |    Ada    |
round 1   |    3.9    | 7.4 (7.5) |    9.1    |    9.5    |
          |-----------|-----------|-----------|-----------|
tickets   |    -4     |    -2     |    +3     |    +3     |
cash      |   +19.5   |   +22.1   |   -19.9   |   -21.7   |
pot       |   +6.0    |   -2.0    |   -2.0    |   -2.0    |
profit    |   +13.5   |   +14.1   |   -12.9   |   -14.7   |

After each bluff, in brackets, is what the rival really thought.
It held 3 coins, so each ticket pays 3 points.
You take the pot of 8.0.
Bram wins with +14.1. You end on +13.5.

Standings after 1 of 3 bridges:
  1. Bram     +14.1
  2. You      +13.5
  3. Cleo     -12.9
  4. Ada      -14.7

Press Enter for bridge 2, or type quit.

COINS ON A PAPER BRIDGE

The bridge has 12 pleats, each with a hidden strength from 1 to 9. Any three
pleats in a row can carry as many coins as their strengths add up to, and the
weakest three decide when it falls. You've inspected three pleats, and so has
each rival. It starts with 3 coins, and another goes on after each round.

A ticket pays one point for each coin that the bridge finally holds. In each
round, everyone quotes a price. Each of the others may then buy a ticket from
them for 0.5 more, or sell them one for 0.5 less. You can sell tickets that
you don't have, and then you owe what they pay. The biggest profit wins.

A low quote hints at weak pleats, and your rivals read your quotes too.
  Ada quotes what she thinks, and believes what she hears.
  Bram bluffs.
  Cleo is honest, but slow to believe anyone, and only trades for a clear gain.

Type help to see this again, or quit to stop trading and watch it fall.

This is a match of 3 bridges, and the biggest total wins. An answer may be for
up to 2 tickets on the second bridge, and up to 3 after that: type b 2 or s 3.
If you quit, the match ends there, and nobody wins it.

On each bridge, everyone puts 2.0 into a pot. It goes to the round 1 quote
that's nearest to the coins finally held, and isn't counted until the collapse.

Press Enter for bridge 2, or type quit.

*** Bridge 2 of 3: up to 2 tickets an answer ***

=== Round 1: 3 coins ===

                                O O O
            /\  /\  /\  /\  /\  /\  /\  /\  /\  /\  /\  /\
###########/  \/  \/  \/  \/  \/  \/  \/  \/  \/  \/  \/  \###########
########### ?   ?   ?   ?   ?   ?   ?   ?   ?   6   9   2  ###########
          |   Bram    |   Cleo    |    Ada    |    You    |
match     |   +14.1   |   -12.9   |   -14.7   |   +13.5   |

Going by your pleats and the coins alone, a ticket is worth about 10.0.

Bram quotes 9.6. (b)uy at 10.1, (s)ell at 9.1 or (p)ass?
  Cleo sells 2 at 9.1. Ada buys at 10.1. You sell 2 at 9.1.

Cleo quotes 3.9. (b)uy at 4.4, (s)ell at 3.4 or (p)ass?
  Trading is closed. The trades so far still stand.

Coin 4 goes on... and the bridge COLLAPSES!

            /\  /\              /\  /\  /\  /\  /\  /\  /\
###########/  \/  \            /  \/  \/  \/  \/  \/  \/  \###########
                     O O O O
                    /\  /\  /\
                   /  \/  \/  \
            3   9  [1] [1] [1]  2   9   3   7   6   9   2
          |   Bram    |   Cleo    |    Ada    |    You    |
round 1   | 9.6 (8.7) |           |           |           |
          |-----------|-----------|-----------|-----------|
tickets   |    +3     |    -2     |    +1     |    -2     |
cash      |   -26.3   |   +18.2   |   -10.1   |   +18.2   |
pot       |    0.0    |    0.0    |    0.0    |    0.0    |
profit    |   -17.3   |   +12.2   |   -7.1    |   +12.2   |

After each bluff, in brackets, is what the rival really thought.
It held 3 coins, so each ticket pays 3 points.
Round 1 wasn't finished, so the antes go back.
Cleo and You tie with +12.2!

Standings after 2 of 3 bridges:
  1. You      +25.7
  2. Cleo      -0.7
  3. Bram      -3.2
  4. Ada      -21.8

You left the match, so nobody wins it.
To play this match again, add --bridges 3 --ante 2 --seed -1291
