COINS ON A PAPER BRIDGE

The bridge has 12 pleats, each with a hidden strength from 1 to 9. Any three
pleats in a row can carry as many coins as their strengths add up to, and the
weakest three decide when it falls. You've inspected three pleats, and so has
each rival. It starts with 3 coins, and another goes on after each round.

A ticket pays one point for each coin that the bridge finally holds. In each
round, everyone quotes a price. Each of the others may then buy a ticket from
them for 0.5 more, or sell them one for 0.5 less. You can sell tickets that
you don't have, and then you owe what they pay. The biggest profit wins.

A low quote hints at weak pleats, and your rivals read your quotes too.
  Ada quotes what she thinks, and believes what she hears.
  Bram bluffs.
  Cleo is honest, but slow to believe anyone, and only trades for a clear gain.

Type help to see this again, or quit to stop trading and watch it fall.

=== Round 1: 3 coins ===

                                O O O
            /\  /\  /\  /\  /\  /\  /\  /\  /\  /\  /\  /\
###########/  \/  \/  \/  \/  \/  \/  \/  \/  \/  \/  \/  \###########
########### ?   ?   ?   9   9   8   ?   ?   ?   ?   ?   ?  ###########
          |    Ada    |    You    |   Bram    |   Cleo    |

Going by your pleats and the coins alone, a ticket is worth about 10.6.

Ada quotes 10.0. (b)uy at 10.5, (s)ell at 9.5 or (p)ass?
  Type b to buy, s to sell, or p or an empty line to pass.
Ada quotes 10.0. (b)uy at 10.5, (s)ell at 9.5 or (p)ass?
  You pass. Bram sells at 9.5. Cleo sells at 9.5.

Your quote. At what price will you trade?
  Ada sells at 8.5. Bram sells at 8.5. Cleo passes.

Bram quotes 6.0. (b)uy at 6.5, (s)ell at 5.5 or (p)ass?
  Ada buys at 6.5. You pass. Cleo buys at 6.5.

Cleo quotes 7.9. (b)uy at 8.4, (s)ell at 7.4 or (p)ass?
  Ada passes. You sell at 7.4. Bram sells at 7.4.

Coin 4 goes on... and the bridge holds.

=== Round 2: 4 coins ===

                               O O O O
            /\  /\  /\  /\  /\  /\  /\  /\  /\  /\  /\  /\
###########/  \/  \/  \/  \/  \/  \/  \/  \/  \/  \/  \/  \###########
########### ?   ?   ?   9   9   8   ?   ?   ?   ?   ?   ?  ###########
          |    Ada    |    You    |   Bram    |   Cleo    |
quoted    |   10.0    |    9.0    |    6.0    |    7.9    |
tickets   |    +2     |    +1     |    -5     |    +2     |

Going by your pleats and the coins alone, a ticket is worth about 10.6.
If the next coin breaks it, you end on -5.6. Each it holds gains you 1.

Ada quotes 6.5. (b)uy at 7.0, (s)ell at 6.0 or (p)ass?
  Trading is closed. The trades so far still stand.

Coin 5 goes on... and the bridge holds.
Coin 6 goes on... and the bridge holds.
Coin 7 goes on... and the bridge COLLAPSES!

            /\  /\  /\  /\  /\  /\              /\  /\  /\
###########/  \/  \/  \/  \/  \/  \            /  \/  \/  \###########
                                       O O
                                    O O O O O
                                    /\  /\  /\
                                   /  \/  \/  \
            7   3   8   9   9   8  [1] [1] [4]  2   5   7
          |    Ada    |    You    |   Bram    |   Cleo    |
round 1   |   10.0    |    9.0    | 6.0 (5.5) |    7.9    |
          |-----------|-----------|-----------|-----------|
tickets   |    +2     |    +1     |    -5     |    +2     |
cash      |   -17.0   |   -9.6    |   +38.4   |   -11.8   |
profit    |   -5.0    |   -3.6    |   +8.4    |   +0.2    |

After each bluff, in brackets, is what the rival really thought.
It held 6 coins, so each ticket pays 6 points.
Bram wins with +8.4. You end on -3.6.
To play this bridge again, add --seed 7
