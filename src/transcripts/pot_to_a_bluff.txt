COINS ON A PAPER BRIDGE

The bridge has 12 pleats, each with a hidden strength from 1 to 9. Any three
pleats in a row can carry as many coins as their strengths add up to, and the
weakest three decide when it falls. You've inspected three pleats, and so has
each rival. It starts with 3 coins, and another goes on after each round.

A ticket pays one point for each coin that the bridge finally holds. In each
round, everyone quotes a price. Each of the others may then buy a ticket from
them for 0.5 more, or sell them one for 0.5 less. You can sell tickets that
you don't have, and then you owe what they pay. The biggest profit wins.

A low quote hints at weak pleats, and your rivals read your quotes too.
  Ada quotes what she thinks, and believes what she hears.
  Bram bluffs.
  Cleo is honest, but slow to believe anyone, and only trades for a clear gain.

Type help to see this again, or quit to stop trading and watch it fall.

On each bridge, everyone puts 1.0 into a pot. It goes to the round 1 quote
that's nearest to the coins finally held, and isn't counted until the collapse.

=== Round 1: 3 coins ===

                                O O O
            /\  /\  /\  /\  /\  /\  /\  /\  /\  /\  /\  /\
###########/  \/  \/  \/  \/  \/  \/  \/  \/  \/  \/  \/  \###########
########### ?   ?   ?   ?   ?   ?   ?   ?   ?   3   8   2  ###########
          |   Cleo    |   Bram    |    Ada    |    You    |

Going by your pleats and the coins alone, a ticket is worth about 9.3.

Cleo quotes 9.9. (b)uy at 10.4, (s)ell at 9.4 or (p)ass?
  Bram sells at 9.4. Ada passes. You pass.

Bram quotes 5.9. (b)uy at 6.4, (s)ell at 5.4 or (p)ass?
  Cleo buys at 6.4. Ada passes. You buy at 6.4.

Ada quotes 6.1. (b)uy at 6.6, (s)ell at 5.6 or (p)ass?
  Cleo buys at 6.6. Bram passes. You buy at 6.6.

Your quote. At what price will you trade?
  Cleo buys at 7.7. Bram sells at 6.7. Ada sells at 6.7.

Coin 4 goes on... and the bridge holds.

=== Round 2: 4 coins ===

                               O O O O
            /\  /\  /\  /\  /\  /\  /\  /\  /\  /\  /\  /\
###########/  \/  \/  \/  \/  \/  \/  \/  \/  \/  \/  \/  \###########
########### ?   ?   ?   ?   ?   ?   ?   ?   ?   3   8   2  ###########
          |   Cleo    |   Bram    |    Ada    |    You    |
quoted    |    9.9    |    5.9    |    6.1    |    7.2    |
tickets   |    +4     |    -4     |    -3     |    +3     |

Going by your pleats and the coins alone, a ticket is worth about 9.4.
If the next coin breaks it, you end on -6.7. Each it holds gains you 3.

Cleo quotes 7.9. (b)uy at 8.4, (s)ell at 7.4 or (p)ass?
  Bram sells at 7.4. Ada sells at 7.4. You sell at 7.4.

Bram quotes 4.6. (b)uy at 5.1, (s)ell at 4.1 or (p)ass?
  Cleo buys at 5.1. Ada passes. You buy at 5.1.

Ada quotes 4.8. (b)uy at 5.3, (s)ell at 4.3 or (p)ass?
  Cleo buys at 5.3. Bram passes. You buy at 5.3.

Your quote. At what price will you trade?
  Cleo passes. Bram sells at 5.4. Ada sells at 5.4.

Coin 5 goes on... and the bridge COLLAPSES!

            /\  /\  /\  /\              /\  /\  /\  /\  /\
###########/  \/  \/  \/  \            /  \/  \/  \/  \/  \###########
                            O O O O O
                            /\  /\  /\
                           /  \/  \/  \
            4   4   7   5  [1] [2] [1]  9   7   3   8   2
          |   Cleo    |   Bram    |    Ada    |    You    |
round 1   |    9.9    | 5.9 (7.0) |    6.1    |    7.2    |
round 2   |    7.9    | 4.6 (5.4) |    4.8    |    5.9    |
          |-----------|-----------|-----------|-----------|
tickets   |    +9     |    -8     |    -7     |    +6     |
cash      |   -62.7   |   +51.9   |   +43.3   |   -32.5   |
pot       |   -1.0    |   +3.0    |   -1.0    |   -1.0    |
profit    |   -27.7   |   +22.9   |   +14.3   |   -9.5    |

After each bluff, in brackets, is what the rival really thought.
It held 4 coins, so each ticket pays 4 points.
Bram takes the pot of 4.0.
Bram wins with +22.9. You end on -9.5.
To play this bridge again, add --ante 1 --seed 134
