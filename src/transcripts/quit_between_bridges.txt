COINS ON A PAPER BRIDGE

The bridge has 12 pleats, each with a hidden strength from 1 to 9. Any three
pleats in a row can carry as many coins as their strengths add up to, and the
weakest three decide when it falls. You've inspected three pleats, and so has
each rival. It starts with 3 coins, and another goes on after each round.

A ticket pays one point for each coin that the bridge finally holds. In each
round, everyone quotes a price. Each of the others may then buy a ticket from
them for 0.5 more, or sell them one for 0.5 less. You can sell tickets that
you don't have, and then you owe what they pay. The biggest profit wins.

A low quote hints at weak pleats, and your rivals read your quotes too.
  Ada quotes what she thinks, and believes what she hears.
  Bram bluffs.
  Cleo is honest, but slow to believe anyone, and only trades for a clear gain.

Type help to see this again, or quit to stop trading and watch it fall.

This is a match of 3 bridges, and the biggest total wins. An answer may be for
up to 2 tickets on the second bridge, and up to 3 after that: type b 2 or s 3.
If you quit, the match ends there, and nobody wins it.

*** Bridge 1 of 3: 1 ticket an answer ***

=== Round 1: 3 coins ===

                                O O O
            /\  /\  /\  /\  /\  /\  /\  /\  /\  /\  /\  /\
###########/  \/  \/  \/  \/  \/  \/  \/  \/  \/  \/  \/  \###########
########### ?   ?   ?   ?   ?   ?   ?   ?   ?   7   1   8  ###########
          |   Bram    |   Cleo    |    Ada    |    You    |

Going by your pleats and the coins alone, a ticket is worth about 9.6.

Bram quotes 3.0. (b)uy at 3.5, (s)ell at 2.5 or (p)ass?
  Cleo buys at 3.5. Ada buys at 3.5. You sell at 2.5.

Cleo quotes 7.3. (b)uy at 7.8, (s)ell at 6.8 or (p)ass?
  Bram sells at 6.8. Ada sells at 6.8. You sell at 6.8.

Ada quotes 4.7. (b)uy at 5.2, (s)ell at 4.2 or (p)ass?
  Bram sells at 4.2. Cleo buys at 5.2. You sell at 4.2.

Your quote. At what price will you trade?
  Bram sells at 4.2. Cleo buys at 5.2. Ada sells at 4.2.

Coin 4 goes on... and the bridge COLLAPSES!

                        /\  /\  /\  /\  /\  /\  /\  /\  /\
###########            /  \/  \/  \/  \/  \/  \/  \/  \/  \###########
             O O O O
            /\  /\  /\
           /  \/  \/  \
           [1] [1] [1]  3   1   6   2   1   9   7   1   8
          |   Bram    |   Cleo    |    Ada    |    You    |
round 1   |    3.0    |    7.3    |    4.7    |    4.7    |
          |-----------|-----------|-----------|-----------|
tickets   |    -4     |    +6     |     0     |    -2     |
cash      |   +19.7   |   -34.3   |   +4.3    |   +10.3   |
profit    |   +7.7    |   -16.3   |   +4.3    |   +4.3    |

It held 3 coins, so each ticket pays 3 points.
Bram wins with +7.7. You end on +4.3.

Standings after 1 of 3 bridges:
  1. Bram      +7.7
  2. You       +4.3
  2. Ada       +4.3
  4. Cleo     -16.3

Press Enter for bridge 2, or type quit.
  Type an empty line to go on, or quit.
Press Enter for bridge 2, or type quit.

You left the match, so nobody wins it.
To play this match again, add --bridges 3 --seed 227900
