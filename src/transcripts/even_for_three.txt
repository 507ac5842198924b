COINS ON A PAPER BRIDGE

The bridge has 12 pleats, each with a hidden strength from 1 to 9. Any three
pleats in a row can carry as many coins as their strengths add up to, and the
weakest three decide when it falls. You've inspected three pleats, and so has
each rival. It starts with 3 coins, and another goes on after each round.

A ticket pays one point for each coin that the bridge finally holds. In each
round, everyone quotes a price. Each of the others may then buy a ticket from
them for 0.5 more, or sell them one for 0.5 less. You can sell tickets that
you don't have, and then you owe what they pay. The biggest profit wins.

A low quote hints at weak pleats, and your rivals read your quotes too.
  Ada quotes what she thinks, and believes what she hears.
  Bram bluffs.
  Cleo is honest, but slow to believe anyone, and only trades for a clear gain.

Type help to see this again, or quit to stop trading and watch it fall.

On each bridge, everyone puts 3.0 into a pot. It goes to the round 1 quote
that's nearest to the coins finally held, and isn't counted until the collapse.

=== Round 1: 3 coins ===

                                O O O
            /\  /\  /\  /\  /\  /\  /\  /\  /\  /\  /\  /\
###########/  \/  \/  \/  \/  \/  \/  \/  \/  \/  \/  \/  \###########
########### ?   ?   ?   9   1   5   ?   ?   ?   ?   ?   ?  ###########
          |   Bram    |    You    |    Ada    |   Cleo    |

Going by your pleats and the coins alone, a ticket is worth about 9.2.

Bram quotes 9.9. (b)uy at 10.4, (s)ell at 9.4 or (p)ass?
  You pass. Ada passes. Cleo passes.

Your quote. At what price will you trade?
  Bram passes. Ada passes. Cleo passes.

Ada quotes 9.9. (b)uy at 10.4, (s)ell at 9.4 or (p)ass?
  Bram passes. You pass. Cleo passes.

Cleo quotes 9.9. (b)uy at 10.4, (s)ell at 9.4 or (p)ass?
  Bram passes. You pass. Ada passes.

Coin 4 goes on... and the bridge holds.

=== Round 2: 4 coins ===

                               O O O O
            /\  /\  /\  /\  /\  /\  /\  /\  /\  /\  /\  /\
###########/  \/  \/  \/  \/  \/  \/  \/  \/  \/  \/  \/  \###########
########### ?   ?   ?   9   1   5   ?   ?   ?   ?   ?   ?  ###########
          |   Bram    |    You    |    Ada    |   Cleo    |
quoted    |    9.9    |    9.7    |    9.9    |    9.9    |
tickets   |     0     |     0     |     0     |     0     |

Going by your pleats and the coins alone, a ticket is worth about 9.3.

Bram quotes 8.6. (b)uy at 9.1, (s)ell at 8.1 or (p)ass?
  Trading is closed. The trades so far still stand.

Coin 5 goes on... and the bridge holds.
Coin 6 goes on... and the bridge holds.
Coin 7 goes on... and the bridge holds.
Coin 8 goes on... and the bridge holds.
Coin 9 goes on... and the bridge holds.
Coin 10 goes on... and the bridge holds.
Coin 11 goes on... and the bridge COLLAPSES!

            /\  /\  /\  /\              /\  /\  /\  /\  /\
###########/  \/  \/  \/  \            /  \/  \/  \/  \/  \###########
                                O
                            O O O O O
                            O O O O O
                            /\  /\  /\
                           /  \/  \/  \
            1   1   9   9  [1] [5] [4]  3   6   7   2   2
          |   Bram    |    You    |    Ada    |   Cleo    |
round 1   | 9.9 (9.2) |    9.7    |    9.9    |    9.9    |
          |-----------|-----------|-----------|-----------|
tickets   |     0     |     0     |     0     |     0     |
cash      |    0.0    |    0.0    |    0.0    |    0.0    |
pot       |   +1.0    |   -3.0    |   +1.0    |   +1.0    |
profit    |   +1.0    |   -3.0    |   +1.0    |   +1.0    |

After each bluff, in brackets, is what the rival really thought.
It held 10 coins, so each ticket pays 10 points.
Bram and Ada and Cleo share the pot of 12.0.
Bram and Ada and Cleo tie with +1.0. You end on -3.0.
To play this bridge again, add --ante 3 --seed 394
