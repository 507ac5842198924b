COINS ON A PAPER BRIDGE

The bridge has 12 pleats, each with a hidden strength from 1 to 9. Any three
pleats in a row can carry as many coins as their strengths add up to, and the
weakest three decide when it falls. You've inspected three pleats, and so has
each rival. It starts with 3 coins, and another goes on after each round.

A ticket pays one point for each coin that the bridge finally holds. In each
round, everyone quotes a price. Each of the others may then buy a ticket from
them for 0.5 more, or sell them one for 0.5 less. You can sell tickets that
you don't have, and then you owe what they pay. The biggest profit wins.

A low quote hints at weak pleats, and your rivals read your quotes too.
  Ada quotes what she thinks, and believes what she hears.
  Bram bluffs.
  Cleo is honest, but slow to believe anyone, and only trades for a clear gain.

Type help to see this again, or quit to stop trading and watch it fall.

=== Round 1: 3 coins ===

                                O O O
            /\  /\  /\  /\  /\  /\  /\  /\  /\  /\  /\  /\
###########/  \/  \/  \/  \/  \/  \/  \/  \/  \/  \/  \/  \###########
########### ?   ?   ?   9   9   8   ?   ?   ?   ?   ?   ?  ###########
          |    Ada    |    You    |   Bram    |   Cleo    |

Going by your pleats and the coins alone, a ticket is worth about 10.6.

Ada quotes 10.0. (b)uy at 10.5, (s)ell at 9.5 or (p)ass?
  Trading is closed. The trades so far still stand.

Coin 4 goes on... and the bridge holds.
Coin 5 goes on... and the bridge holds.
Coin 6 goes on... and the bridge holds.
Coin 7 goes on... and the bridge COLLAPSES!

            /\  /\  /\  /\  /\  /\              /\  /\  /\
###########/  \/  \/  \/  \/  \/  \            /  \/  \/  \###########
                                       O O
                                    O O O O O
                                    /\  /\  /\
                                   /  \/  \/  \
            7   3   8   9   9   8  [1] [1] [4]  2   5   7
          |    Ada    |    You    |   Bram    |   Cleo    |
          |-----------|-----------|-----------|-----------|
tickets   |     0     |     0     |     0     |     0     |
cash      |    0.0    |    0.0    |    0.0    |    0.0    |
profit    |    0.0    |    0.0    |    0.0    |    0.0    |

It held 6 coins, so each ticket pays 6 points.
Everyone breaks even.
To play this bridge again, add --seed 7
