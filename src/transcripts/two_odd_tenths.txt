COINS ON A PAPER BRIDGE

The bridge has 12 pleats, each with a hidden strength from 1 to 9. Any three
pleats in a row can carry as many coins as their strengths add up to, and the
weakest three decide when it falls. You've inspected three pleats, and so has
each rival. It starts with 3 coins, and another goes on after each round.

A ticket pays one point for each coin that the bridge finally holds. In each
round, everyone quotes a price. Each of the others may then buy a ticket from
them for 0.5 more, or sell them one for 0.5 less. You can sell tickets that
you don't have, and then you owe what they pay. The biggest profit wins.

A low quote hints at weak pleats, and your rivals read your quotes too.
  Ada quotes what she thinks, and believes what she hears.
  Bram bluffs.
  Cleo is honest, but slow to believe anyone, and only trades for a clear gain.

Type help to see this again, or quit to stop trading and watch it fall.

On each bridge, everyone puts 2.0 into a pot. It goes to the round 1 quote
that's nearest to the coins finally held, and isn't counted until the collapse.

=== Round 1: 3 coins ===

                                O O O
            /\  /\  /\  /\  /\  /\  /\  /\  /\  /\  /\  /\
###########/  \/  \/  \/  \/  \/  \/  \/  \/  \/  \/  \/  \###########
########### 9   2   4   ?   ?   ?   ?   ?   ?   ?   ?   ?  ###########
          |    You    |   Cleo    |    Ada    |   Bram    |

Going by your pleats and the coins alone, a ticket is worth about 8.9.

Your quote. At what price will you trade?
  Cleo passes. Ada passes. Bram passes.

Cleo quotes 9.3. (b)uy at 9.8, (s)ell at 8.8 or (p)ass?
  You pass. Ada passes. Bram passes.

Ada quotes 9.1. (b)uy at 9.6, (s)ell at 8.6 or (p)ass?
  You pass. Cleo passes. Bram passes.

Bram quotes 8.9. (b)uy at 9.4, (s)ell at 8.4 or (p)ass?
  You pass. Cleo passes. Ada passes.

Coin 4 goes on... and the bridge holds.

=== Round 2: 4 coins ===

                               O O O O
            /\  /\  /\  /\  /\  /\  /\  /\  /\  /\  /\  /\
###########/  \/  \/  \/  \/  \/  \/  \/  \/  \/  \/  \/  \###########
########### 9   2   4   ?   ?   ?   ?   ?   ?   ?   ?   ?  ###########
          |    You    |   Cleo    |    Ada    |   Bram    |
quoted    |    8.9    |    9.3    |    9.1    |    8.9    |
tickets   |     0     |     0     |     0     |     0     |

Going by your pleats and the coins alone, a ticket is worth about 9.0.

Your quote. At what price will you trade?
  Trading is closed. The trades so far still stand.

Coin 5 goes on... and the bridge holds.
Coin 6 goes on... and the bridge holds.
Coin 7 goes on... and the bridge holds.
Coin 8 goes on... and the bridge holds.
Coin 9 goes on... and the bridge holds.
Coin 10 goes on... and the bridge COLLAPSES!

            /\  /\  /\  /\  /\  /\  /\  /\              /\
###########/  \/  \/  \/  \/  \/  \/  \/  \            /  \###########
                                            O O O O O
                                            O O O O O
                                            /\  /\  /\
                                           /  \/  \/  \
            9   2   4   5   4   3   5   3  [3] [4] [2]  6
          |    You    |   Cleo    |    Ada    |   Bram    |
round 1   |    8.9    |    9.3    |    9.1    | 8.9 (9.0) |
          |-----------|-----------|-----------|-----------|
tickets   |     0     |     0     |     0     |     0     |
cash      |    0.0    |    0.0    |    0.0    |    0.0    |
pot       |   +0.7    |   -2.0    |   +0.7    |   +0.6    |
profit    |   +0.7    |   -2.0    |   +0.7    |   +0.6    |

After each bluff, in brackets, is what the rival really thought.
It held 9 coins, so each ticket pays 9 points.
You and Ada and Bram share the pot of 8.0.
It doesn't split evenly, so the odd tenths go to the leftmost of them.
You and Ada tie with +0.7!
To play this bridge again, add --ante 2 --seed 267
