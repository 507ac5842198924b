COINS ON A PAPER BRIDGE

The bridge has 12 pleats, each with a hidden strength from 1 to 9. Any three
pleats in a row can carry as many coins as their strengths add up to, and the
weakest three decide when it falls. You've inspected three pleats, and so has
each rival. It starts with 3 coins, and another goes on after each round.

A ticket pays one point for each coin that the bridge finally holds. In each
round, everyone quotes a price. Each of the others may then buy a ticket from
them for 0.5 more, or sell them one for 0.5 less. You can sell tickets that
you don't have, and then you owe what they pay. The biggest profit wins.

A low quote hints at weak pleats, and your rivals read your quotes too.
  Ada quotes what she thinks, and believes what she hears.
  Bram bluffs.
  Cleo is honest, but slow to believe anyone, and only trades for a clear gain.

Type help to see this again, or quit to stop trading and watch it fall.

On each bridge, everyone puts 3.0 into a pot. It goes to the round 1 quote
that's nearest to the coins finally held, and isn't counted until the collapse.

=== Round 1: 3 coins ===

                                O O O
            /\  /\  /\  /\  /\  /\  /\  /\  /\  /\  /\  /\
###########/  \/  \/  \/  \/  \/  \/  \/  \/  \/  \/  \/  \###########
########### 9   2   1   ?   ?   ?   ?   ?   ?   ?   ?   ?  ###########
          |    You    |   Bram    |   Cleo    |    Ada    |

Going by your pleats and the coins alone, a ticket is worth about 7.2.

Your quote. At what price will you trade?
  Bram buys at 4.5. Cleo buys at 4.5. Ada buys at 4.5.

Bram quotes 4.9. (b)uy at 5.4, (s)ell at 4.4 or (p)ass?
  You sell at 4.4. Cleo buys at 5.4. Ada buys at 5.4.

Cleo quotes 8.2. (b)uy at 8.7, (s)ell at 7.7 or (p)ass?
  You pass. Bram sells at 7.7. Ada sells at 7.7.

Ada quotes 7.3. (b)uy at 7.8, (s)ell at 6.8 or (p)ass?
  Trading is closed. The trades so far still stand.

Coin 4 goes on... and the bridge holds.
Coin 5 goes on... and the bridge COLLAPSES!

            /\  /\              /\  /\  /\  /\  /\  /\  /\
###########/  \/  \            /  \/  \/  \/  \/  \/  \/  \###########
                    O O O O O
                    /\  /\  /\
                   /  \/  \/  \
            9   2  [1] [2] [1]  3   2   5   6   4   9   6
          |    You    |   Bram    |   Cleo    |    Ada    |
round 1   |    4.0    | 4.9 (5.3) |    8.2    |           |
          |-----------|-----------|-----------|-----------|
tickets   |    -4     |    -1     |    +4     |    +1     |
cash      |   +17.9   |   +9.6    |   -25.3   |   -2.2    |
pot       |    0.0    |    0.0    |    0.0    |    0.0    |
profit    |   +1.9    |   +5.6    |   -9.3    |   +1.8    |

After each bluff, in brackets, is what the rival really thought.
It held 4 coins, so each ticket pays 4 points.
Round 1 wasn't finished, so the antes go back.
Bram wins with +5.6. You end on +1.9.
To play this bridge again, add --ante 3 --seed 22
