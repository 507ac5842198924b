COINS ON A PAPER BRIDGE

The bridge has 12 pleats, each with a hidden strength from 1 to 9. Any three
pleats in a row can carry as many coins as their strengths add up to, and the
weakest three decide when it falls. You've inspected three pleats, and so has
each rival. It starts with 3 coins, and another goes on after each round.

A ticket pays one point for each coin that the bridge finally holds. In each
round, everyone quotes a price. Each of the others may then buy a ticket from
them for 0.5 more, or sell them one for 0.5 less. You can sell tickets that
you don't have, and then you owe what they pay. The biggest profit wins.

A low quote hints at weak pleats, and your rivals read your quotes too.
  Ada quotes what she thinks, and believes what she hears.
  Bram bluffs.
  Cleo is honest, but slow to believe anyone, and only trades for a clear gain.

Type help to see this again, or quit to stop trading and watch it fall.

On each bridge, everyone puts 9.0 into a pot. It goes to the round 1 quote
that's nearest to the coins finally held, and isn't counted until the collapse.

=== Round 1: 3 coins ===

                                O O O
            /\  /\  /\  /\  /\  /\  /\  /\  /\  /\  /\  /\
###########/  \/  \/  \/  \/  \/  \/  \/  \/  \/  \/  \/  \###########
########### ?   ?   ?   2   1   4   ?   ?   ?   ?   ?   ?  ###########
          |   Cleo    |    You    |   Bram    |    Ada    |

Going by your pleats and the coins alone, a ticket is worth about 6.2.

Cleo quotes 6.7. (b)uy at 7.2, (s)ell at 6.2 or (p)ass?

COINS ON A PAPER BRIDGE

The bridge has 12 pleats, each with a hidden strength from 1 to 9. Any three
pleats in a row can carry as many coins as their strengths add up to, and the
weakest three decide when it falls. You've inspected three pleats, and so has
each rival. It starts with 3 coins, and another goes on after each round.

A ticket pays one point for each coin that the bridge finally holds. In each
round, everyone quotes a price. Each of the others may then buy a ticket from
them for 0.5 more, or sell them one for 0.5 less. You can sell tickets that
you don't have, and then you owe what they pay. The biggest profit wins.

A low quote hints at weak pleats, and your rivals read your quotes too.
  Ada quotes what she thinks, and believes what she hears.
  Bram bluffs.
  Cleo is honest, but slow to believe anyone, and only trades for a clear gain.

Type help to see this again, or quit to stop trading and watch it fall.

On each bridge, everyone puts 9.0 into a pot. It goes to the round 1 quote
that's nearest to the coins finally held, and isn't counted until the collapse.

Cleo quotes 6.7. (b)uy at 7.2, (s)ell at 6.2 or (p)ass?
  You pass. Bram buys at 7.2. Ada buys at 7.2.

Your quote. At what price will you trade?
  Cleo passes. Bram buys at 7.2. Ada buys at 7.2.

Bram quotes 6.7. (b)uy at 7.2, (s)ell at 6.2 or (p)ass?
  Cleo passes. You pass. Ada passes.

Ada quotes 6.7. (b)uy at 7.2, (s)ell at 6.2 or (p)ass?
  Cleo passes. You pass. Bram buys at 7.2.

Coin 4 goes on... and the bridge holds.

=== Round 2: 4 coins ===

                               O O O O
            /\  /\  /\  /\  /\  /\  /\  /\  /\  /\  /\  /\
###########/  \/  \/  \/  \/  \/  \/  \/  \/  \/  \/  \/  \###########
########### ?   ?   ?   2   1   4   ?   ?   ?   ?   ?   ?  ###########
          |   Cleo    |    You    |   Bram    |    Ada    |
quoted    |    6.7    |    6.7    |    6.7    |    6.7    |
tickets   |    -2     |    -2     |    +3     |    +1     |

Going by your pleats and the coins alone, a ticket is worth about 6.2.
If the next coin breaks it, you end on +6.4. Each it holds costs you 2.

Cleo quotes 6.6. (b)uy at 7.1, (s)ell at 6.1 or (p)ass?
  Trading is closed. The trades so far still stand.

Coin 5 goes on... and the bridge holds.
Coin 6 goes on... and the bridge holds.
Coin 7 goes on... and the bridge holds.
Coin 8 goes on... and the bridge COLLAPSES!

                        /\  /\  /\  /\  /\  /\  /\  /\  /\
###########            /  \/  \/  \/  \/  \/  \/  \/  \/  \###########
              O O O
            O O O O O
            /\  /\  /\
           /  \/  \/  \
           [2] [1] [4]  2   1   4   8   4   3   7   8   4
          |   Cleo    |    You    |   Bram    |    Ada    |
round 1   |    6.7    |    6.7    | 6.7 (8.1) |    6.7    |
          |-----------|-----------|-----------|-----------|
tickets   |    -2     |    -2     |    +3     |    +1     |
cash      |   +14.4   |   +14.4   |   -21.6   |   -7.2    |
pot       |    0.0    |    0.0    |    0.0    |    0.0    |
profit    |   +0.4    |   +0.4    |   -0.6    |   -0.2    |

After each bluff, in brackets, is what the rival really thought.
It held 7 coins, so each ticket pays 7 points.
Cleo and You and Bram and Ada share the pot of 36.0.
Cleo and You tie with +0.4!
To play this bridge again, add --ante 9 --seed 159
