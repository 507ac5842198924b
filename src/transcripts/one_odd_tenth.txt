COINS ON A PAPER BRIDGE

The bridge has 12 pleats, each with a hidden strength from 1 to 9. Any three
pleats in a row can carry as many coins as their strengths add up to, and the
weakest three decide when it falls. You've inspected three pleats, and so has
each rival. It starts with 3 coins, and another goes on after each round.

A ticket pays one point for each coin that the bridge finally holds. In each
round, everyone quotes a price. Each of the others may then buy a ticket from
them for 0.5 more, or sell them one for 0.5 less. You can sell tickets that
you don't have, and then you owe what they pay. The biggest profit wins.

A low quote hints at weak pleats, and your rivals read your quotes too.
  Ada quotes what she thinks, and believes what she hears.
  Bram bluffs.
  Cleo is honest, but slow to believe anyone, and only trades for a clear gain.

Type help to see this again, or quit to stop trading and watch it fall.

On each bridge, everyone puts 1.0 into a pot. It goes to the round 1 quote
that's nearest to the coins finally held, and isn't counted until the collapse.

=== Round 1: 3 coins ===

                                O O O
            /\  /\  /\  /\  /\  /\  /\  /\  /\  /\  /\  /\
###########/  \/  \/  \/  \/  \/  \/  \/  \/  \/  \/  \/  \###########
########### ?   ?   ?   ?   ?   ?   ?   ?   ?   7   1   8  ###########
          |    Ada    |   Cleo    |   Bram    |    You    |

Going by your pleats and the coins alone, a ticket is worth about 9.6.

Ada quotes 9.5. (b)uy at 10.0, (s)ell at 9.0 or (p)ass?
  Cleo sells at 9.0. Bram passes. You pass.

Cleo quotes 8.3. (b)uy at 8.8, (s)ell at 7.8 or (p)ass?
  Ada passes. Bram passes. You pass.

Bram quotes 9.5. (b)uy at 10.0, (s)ell at 9.0 or (p)ass?
  Ada sells at 9.0. Cleo sells at 9.0. You pass.

Your quote. At what price will you trade?
  Ada sells at 9.0. Cleo sells at 9.0. Bram sells at 9.0.

Coin 4 goes on... and the bridge holds.

=== Round 2: 4 coins ===

                               O O O O
            /\  /\  /\  /\  /\  /\  /\  /\  /\  /\  /\  /\
###########/  \/  \/  \/  \/  \/  \/  \/  \/  \/  \/  \/  \###########
########### ?   ?   ?   ?   ?   ?   ?   ?   ?   7   1   8  ###########
          |    Ada    |   Cleo    |   Bram    |    You    |
quoted    |    9.5    |    8.3    |    9.5    |    9.5    |
tickets   |    -1     |    -3     |    +1     |    +3     |

Going by your pleats and the coins alone, a ticket is worth about 9.6.
If the next coin breaks it, you end on -15.0. Each it holds gains you 3.

Ada quotes 8.1. (b)uy at 8.6, (s)ell at 7.6 or (p)ass?
  Trading is closed. The trades so far still stand.

Coin 5 goes on... and the bridge holds.
Coin 6 goes on... and the bridge holds.
Coin 7 goes on... and the bridge holds.
Coin 8 goes on... and the bridge holds.
Coin 9 goes on... and the bridge holds.
Coin 10 goes on... and the bridge COLLAPSES!

            /\  /\  /\  /\              /\  /\  /\  /\  /\
###########/  \/  \/  \/  \            /  \/  \/  \/  \/  \###########
                            O O O O O
                            O O O O O
                            /\  /\  /\
                           /  \/  \/  \
            7   3   5   2  [3] [5] [1]  9   5   7   1   8
          |    Ada    |   Cleo    |   Bram    |    You    |
round 1   |    9.5    |    8.3    | 9.5 (8.2) |    9.5    |
          |-----------|-----------|-----------|-----------|
tickets   |    -1     |    -3     |    +1     |    +3     |
cash      |   +9.0    |   +27.0   |   -9.0    |   -27.0   |
pot       |   +0.4    |   -1.0    |   +0.3    |   +0.3    |
profit    |   +0.4    |   -1.0    |   +0.3    |   +0.3    |

After each bluff, in brackets, is what the rival really thought.
It held 9 coins, so each ticket pays 9 points.
Ada and Bram and You share the pot of 4.0.
It doesn't split evenly, so the odd tenths go to the leftmost of them.
Ada wins with +0.4. You end on +0.3.
To play this bridge again, add --ante 1 --seed 2194
