COINS ON A PAPER BRIDGE

The bridge has 12 pleats, each with a hidden strength from 1 to 9. Any three
pleats in a row can carry as many coins as their strengths add up to, and the
weakest three decide when it falls. You've inspected three pleats, and so has
each rival. It starts with 3 coins, and another goes on after each round.

A ticket pays one point for each coin that the bridge finally holds. In each
round, everyone quotes a price. Each of the others may then buy a ticket from
them for 0.5 more, or sell them one for 0.5 less. You can sell tickets that
you don't have, and then you owe what they pay. The biggest profit wins.

A low quote hints at weak pleats, and your rivals read your quotes too.
  Ada quotes what she thinks, and believes what she hears.
  Bram bluffs.
  Cleo is honest, but slow to believe anyone, and only trades for a clear gain.

Type help to see this again, or quit to stop trading and watch it fall.

This is a match of 2 bridges, and the biggest total wins. An answer may be for
up to 2 tickets on the second bridge, and up to 3 after that: type b 2 or s 3.
If you quit, the match ends there, and nobody wins it.

*** Bridge 1 of 2: 1 ticket an answer ***

=== Round 1: 3 coins ===

                                O O O
            /\  /\  /\  /\  /\  /\  /\  /\  /\  /\  /\  /\
###########/  \/  \/  \/  \/  \/  \/  \/  \/  \/  \/  \/  \###########
########### ?   ?   ?   ?   ?   ?   ?   ?   ?   9   8   7  ###########
          |   Cleo    |    Ada    |   Bram    |    You    |

Going by your pleats and the coins alone, a ticket is worth about 10.1.

Cleo quotes 7.9. (b)uy at 8.4, (s)ell at 7.4 or (p)ass?
  Ada sells at 7.4. Bram buys at 8.4. You pass.

Ada quotes 7.1. (b)uy at 7.6, (s)ell at 6.6 or (p)ass?
  Cleo passes. Bram passes. You pass.

Bram quotes 6.2. (b)uy at 6.7, (s)ell at 5.7 or (p)ass?
  Cleo buys at 6.7. Ada passes. You pass.

Your quote. At what price will you trade?
  Cleo buys at 6.7. Ada passes. Bram passes.

Coin 4 goes on... and the bridge COLLAPSES!

            /\  /\  /\  /\              /\  /\  /\  /\  /\
###########/  \/  \/  \/  \            /  \/  \/  \/  \/  \###########
                             O O O O
                            /\  /\  /\
                           /  \/  \/  \
            8   1   3   8  [1] [1] [1]  5   8   9   8   7
          |   Cleo    |    Ada    |   Bram    |    You    |
round 1   |    7.9    |    7.1    | 6.2 (7.0) |    6.2    |
          |-----------|-----------|-----------|-----------|
tickets   |    +2     |    -1     |     0     |    -1     |
cash      |   -12.4   |   +7.4    |   -1.7    |   +6.7    |
profit    |   -6.4    |   +4.4    |   -1.7    |   +3.7    |

After each bluff, in brackets, is what the rival really thought.
It held 3 coins, so each ticket pays 3 points.
Ada wins with +4.4. You end on +3.7.

Standings after 1 of 2 bridges:
  1. Ada       +4.4
  2. You       +3.7
  3. Bram      -1.7
  4. Cleo      -6.4

Press Enter for bridge 2, or type quit.

*** Bridge 2 of 2: up to 2 tickets an answer ***

=== Round 1: 3 coins ===

                                O O O
            /\  /\  /\  /\  /\  /\  /\  /\  /\  /\  /\  /\
###########/  \/  \/  \/  \/  \/  \/  \/  \/  \/  \/  \/  \###########
########### ?   ?   ?   1   1   1   ?   ?   ?   ?   ?   ?  ###########
          |   Cleo    |    You    |    Ada    |   Bram    |
match     |   -6.4    |   +3.7    |   +4.4    |   -1.7    |

Going by your pleats and the coins alone, a ticket is worth about 3.0.

Cleo quotes 9.6. (b)uy at 10.1, (s)ell at 9.1 or (p)ass?
  You pass. Ada passes. Bram passes.

Your quote. At what price will you trade?
  Cleo passes. Ada buys at 10.1. Bram buys at 10.1.

Ada quotes 11.0. (b)uy at 11.5, (s)ell at 10.5 or (p)ass?
  Cleo passes. You pass. Bram passes.

Bram quotes 12.7. (b)uy at 13.2, (s)ell at 12.2 or (p)ass?
  Type b to buy, s to sell, or p or an empty line to pass.
  For more tickets, add a number up to 2, such as b 2.
Bram quotes 12.7. (b)uy at 13.2, (s)ell at 12.2 or (p)ass?
  Type b to buy, s to sell, or p or an empty line to pass.
  For more tickets, add a number up to 2, such as b 2.
Bram quotes 12.7. (b)uy at 13.2, (s)ell at 12.2 or (p)ass?
  Type b to buy, s to sell, or p or an empty line to pass.
  For more tickets, add a number up to 2, such as b 2.
Bram quotes 12.7. (b)uy at 13.2, (s)ell at 12.2 or (p)ass?
  Cleo sells 2 at 12.2. You sell 2 at 12.2. Ada sells at 12.2.

Coin 4 goes on... and the bridge COLLAPSES!

            /\  /\  /\              /\  /\  /\  /\  /\  /\
###########/  \/  \/  \            /  \/  \/  \/  \/  \/  \###########
                         O O O O
                        /\  /\  /\
                       /  \/  \/  \
            4   6   4  [1] [1] [1]  6   8   2   3   7   9
          |   Cleo    |    You    |    Ada    |   Bram    |
round 1   |    9.6    |    9.6    |   11.0    |12.7 (11.2)|
          |-----------|-----------|-----------|-----------|
tickets   |    -2     |    -4     |     0     |    +6     |
cash      |   +24.4   |   +44.6   |   +2.1    |   -71.1   |
profit    |   +18.4   |   +32.6   |   +2.1    |   -53.1   |

After each bluff, in brackets, is what the rival really thought.
It held 3 coins, so each ticket pays 3 points.
You win with +32.6!

Standings after 2 of 2 bridges:
  1. You      +36.3
  2. Cleo     +12.0
  3. Ada       +6.5
  4. Bram     -54.8

Match over. You win with +36.3!
To play this match again, add --bridges 2 --seed 227011
