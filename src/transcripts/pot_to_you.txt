COINS ON A PAPER BRIDGE

The bridge has 12 pleats, each with a hidden strength from 1 to 9. Any three
pleats in a row can carry as many coins as their strengths add up to, and the
weakest three decide when it falls. You've inspected three pleats, and so has
each rival. It starts with 3 coins, and another goes on after each round.

A ticket pays one point for each coin that the bridge finally holds. In each
round, everyone quotes a price. Each of the others may then buy a ticket from
them for 0.5 more, or sell them one for 0.5 less. You can sell tickets that
you don't have, and then you owe what they pay. The biggest profit wins.

A low quote hints at weak pleats, and your rivals read your quotes too.
  Ada quotes what she thinks, and believes what she hears.
  Bram bluffs.
  Cleo is honest, but slow to believe anyone, and only trades for a clear gain.

Type help to see this again, or quit to stop trading and watch it fall.

On each bridge, everyone puts 5.0 into a pot. It goes to the round 1 quote
that's nearest to the coins finally held, and isn't counted until the collapse.

=== Round 1: 3 coins ===

                                O O O
            /\  /\  /\  /\  /\  /\  /\  /\  /\  /\  /\  /\
###########/  \/  \/  \/  \/  \/  \/  \/  \/  \/  \/  \/  \###########
########### 1   1   2   ?   ?   ?   ?   ?   ?   ?   ?   ?  ###########
          |    You    |    Ada    |   Cleo    |   Bram    |

Going by your pleats and the coins alone, a ticket is worth about 4.0.

Your quote. At what price will you trade?
  Ada buys at 4.5. Cleo buys at 4.5. Bram buys at 4.5.

Ada quotes 6.1. (b)uy at 6.6, (s)ell at 5.6 or (p)ass?
  You sell at 5.6. Cleo buys at 6.6. Bram buys at 6.6.

Cleo quotes 8.5. (b)uy at 9.0, (s)ell at 8.0 or (p)ass?
  You sell at 8.0. Ada sells at 8.0. Bram sells at 8.0.

Bram quotes 5.7. (b)uy at 6.2, (s)ell at 5.2 or (p)ass?
  You sell at 5.2. Ada sells at 5.2. Cleo buys at 6.2.

Coin 4 goes on... and the bridge holds.

=== Round 2: 4 coins ===

                               O O O O
            /\  /\  /\  /\  /\  /\  /\  /\  /\  /\  /\  /\
###########/  \/  \/  \/  \/  \/  \/  \/  \/  \/  \/  \/  \###########
########### 1   1   2   ?   ?   ?   ?   ?   ?   ?   ?   ?  ###########
          |    You    |    Ada    |   Cleo    |   Bram    |
quoted    |    4.0    |    6.1    |    8.5    |    5.7    |
tickets   |    -6     |    -2     |    +6     |    +2     |

Going by your pleats and the coins alone, a ticket is worth about 4.0.
If the next coin breaks it, you end on +8.3. Each it holds costs you 6.

Your quote. At what price will you trade?
  Ada passes. Cleo buys at 4.5. Bram buys at 4.5.

Ada quotes 4.2. (b)uy at 4.7, (s)ell at 3.7 or (p)ass?
  You pass. Cleo buys at 4.7. Bram buys at 4.7.

Cleo quotes 5.8. (b)uy at 6.3, (s)ell at 5.3 or (p)ass?
  You sell at 5.3. Ada sells at 5.3. Bram sells at 5.3.

Bram quotes 5.7. (b)uy at 6.2, (s)ell at 5.2 or (p)ass?
  You sell at 5.2. Ada sells at 5.2. Cleo passes.

Coin 5 goes on... and the bridge COLLAPSES!

                        /\  /\  /\  /\  /\  /\  /\  /\  /\
###########            /  \/  \/  \/  \/  \/  \/  \/  \/  \###########
            O O O O O
            /\  /\  /\
           /  \/  \/  \
           [1] [1] [2]  1   6   1   4   3   6   1   9   6
          |    You    |    Ada    |   Cleo    |   Bram    |
round 1   |    4.0    |    6.1    |    8.5    | 5.7 (5.9) |
round 2   |    4.0    |    4.2    |    5.8    | 5.7 (4.6) |
          |-----------|-----------|-----------|-----------|
tickets   |    -10    |    -6     |    +11    |    +5     |
cash      |   +51.8   |   +36.2   |   -66.4   |   -21.6   |
pot       |   +15.0   |   -5.0    |   -5.0    |   -5.0    |
profit    |   +26.8   |   +7.2    |   -27.4   |   -6.6    |

After each bluff, in brackets, is what the rival really thought.
It held 4 coins, so each ticket pays 4 points.
You take the pot of 20.0.
You win with +26.8!
To play this bridge again, add --ante 5 --seed 172
