COINS ON A PAPER BRIDGE

The bridge has 12 pleats, each with a hidden strength from 1 to 9. Any three
pleats in a row can carry as many coins as their strengths add up to, and the
weakest three decide when it falls. You've inspected three pleats, and so has
each rival. It starts with 3 coins, and another goes on after each round.

A ticket pays one point for each coin that the bridge finally holds. In each
round, everyone quotes a price. Each of the others may then buy a ticket from
them for 0.5 more, or sell them one for 0.5 less. You can sell tickets that
you don't have, and then you owe what they pay. The biggest profit wins.

A low quote hints at weak pleats, and your rivals read your quotes too.
  Ada quotes what she thinks, and believes what she hears.
  Bram bluffs.
  Cleo is honest, but slow to believe anyone, and only trades for a clear gain.

Type help to see this again, or quit to stop trading and watch it fall.

On each bridge, everyone puts 2.0 into a pot. It goes to the round 1 quote
that's nearest to the coins finally held, and isn't counted until the collapse.

=== Round 1: 3 coins ===

                                O O O
            /\  /\  /\  /\  /\  /\  /\  /\  /\  /\  /\  /\
###########/  \/  \/  \/  \/  \/  \/  \/  \/  \/  \/  \/  \###########
########### ?   ?   ?   ?   ?   ?   ?   ?   ?   6   7   4  ###########
          |   Cleo    |   Bram    |    Ada    |    You    |

Going by your pleats and the coins alone, a ticket is worth about 10.0.

Cleo quotes 10.0. (b)uy at 10.5, (s)ell at 9.5 or (p)ass?
  Bram sells at 9.5. Ada sells at 9.5. You pass.

Bram quotes 8.5. (b)uy at 9.0, (s)ell at 8.0 or (p)ass?
  Cleo buys at 9.0. Ada sells at 8.0. You pass.

Ada quotes 5.8. (b)uy at 6.3, (s)ell at 5.3 or (p)ass?
  Cleo buys at 6.3. Bram buys at 6.3. You pass.

Your quote. At what price will you trade?
  Cleo buys at 4.7. Bram buys at 4.7. Ada buys at 4.7.

Coin 4 goes on... and the bridge holds.

=== Round 2: 4 coins ===

                               O O O O
            /\  /\  /\  /\  /\  /\  /\  /\  /\  /\  /\  /\
###########/  \/  \/  \/  \/  \/  \/  \/  \/  \/  \/  \/  \###########
########### ?   ?   ?   ?   ?   ?   ?   ?   ?   6   7   4  ###########
          |   Cleo    |   Bram    |    Ada    |    You    |
quoted    |   10.0    |    8.5    |    5.8    |    4.2    |
tickets   |    +5     |    +1     |    -3     |    -3     |

Going by your pleats and the coins alone, a ticket is worth about 10.0.
If the next coin breaks it, you end on +2.1. Each it holds costs you 3.

Cleo quotes 9.0. (b)uy at 9.5, (s)ell at 8.5 or (p)ass?
  Trading is closed. The trades so far still stand.

Coin 5 goes on... and the bridge holds.
Coin 6 goes on... and the bridge COLLAPSES!

            /\  /\  /\  /\  /\              /\  /\  /\  /\
###########/  \/  \/  \/  \/  \            /  \/  \/  \/  \###########
                                    O
                                O O O O O
                                /\  /\  /\
                               /  \/  \/  \
            2   9   7   7   8  [1] [3] [1]  2   6   7   4
          |   Cleo    |   Bram    |    Ada    |    You    |
round 1   |   10.0    | 8.5 (8.8) |    5.8    |    4.2    |
          |-----------|-----------|-----------|-----------|
tickets   |    +5     |    +1     |    -3     |    -3     |
cash      |   -39.0   |   -0.5    |   +25.4   |   +14.1   |
pot       |   -2.0    |   -2.0    |   +2.0    |   +2.0    |
profit    |   -16.0   |   +2.5    |   +12.4   |   +1.1    |

After each bluff, in brackets, is what the rival really thought.
It held 5 coins, so each ticket pays 5 points.
Ada and You share the pot of 8.0.
Ada wins with +12.4. You end on +1.1.
To play this bridge again, add --ante 2 --seed 191
