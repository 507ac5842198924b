COINS ON A PAPER BRIDGE

The bridge has 12 pleats, each with a hidden strength from 1 to 9. Any three
pleats in a row can carry as many coins as their strengths add up to, and the
weakest three decide when it falls. You've inspected three pleats, and so has
each rival. It starts with 3 coins, and another goes on after each round.

A ticket pays one point for each coin that the bridge finally holds. In each
round, everyone quotes a price. Each of the others may then buy a ticket from
them for 0.5 more, or sell them one for 0.5 less. You can sell tickets that
you don't have, and then you owe what they pay. The biggest profit wins.

A low quote hints at weak pleats, and your rivals read your quotes too.
  Ada quotes what she thinks, and believes what she hears.
  Bram bluffs.
  Cleo is honest, but slow to believe anyone, and only trades for a clear gain.

Type help to see this again, or quit to stop trading and watch it fall.

This is a match of 4 bridges, and the biggest total wins. An answer may be for
up to 2 tickets on the second bridge, and up to 3 after that: type b 2 or s 3.
If you quit, the match ends there, and nobody wins it.

*** Bridge 1 of 4: 1 ticket an answer ***

=== Round 1: 3 coins ===

                                O O O
            /\  /\  /\  /\  /\  /\  /\  /\  /\  /\  /\  /\
###########/  \/  \/  \/  \/  \/  \/  \/  \/  \/  \/  \/  \###########
########### 9   2   4   ?   ?   ?   ?   ?   ?   ?   ?   ?  ###########
          |    You    |   Bram    |   Cleo    |    Ada    |

Going by your pleats and the coins alone, a ticket is worth about 8.9.

Your quote. At what price will you trade?
  Bram sells at 8.4. Cleo passes. Ada buys at 9.4.

Bram quotes 3.0. (b)uy at 3.5, (s)ell at 2.5 or (p)ass?
  You pass. Cleo buys at 3.5. Ada buys at 3.5.

Cleo quotes 7.7. (b)uy at 8.2, (s)ell at 7.2 or (p)ass?
  You pass. Bram sells at 7.2. Ada sells at 7.2.

Ada quotes 5.5. (b)uy at 6.0, (s)ell at 5.0 or (p)ass?
  You pass. Bram sells at 5.0. Cleo buys at 6.0.

Coin 4 goes on... and the bridge holds.

=== Round 2: 4 coins ===

                               O O O O
            /\  /\  /\  /\  /\  /\  /\  /\  /\  /\  /\  /\
###########/  \/  \/  \/  \/  \/  \/  \/  \/  \/  \/  \/  \###########
########### 9   2   4   ?   ?   ?   ?   ?   ?   ?   ?   ?  ###########
          |    You    |   Bram    |   Cleo    |    Ada    |
quoted    |    8.9    |    3.0    |    7.7    |    5.5    |
tickets   |     0     |    -5     |    +4     |    +1     |

Going by your pleats and the coins alone, a ticket is worth about 9.0.

Your quote. At what price will you trade?
  Bram sells at 5.0. Cleo buys at 6.0. Ada sells at 5.0.

Bram quotes 4.0. (b)uy at 4.5, (s)ell at 3.5 or (p)ass?
  You pass. Cleo buys at 4.5. Ada passes.

Cleo quotes 5.8. (b)uy at 6.3, (s)ell at 5.3 or (p)ass?
  You pass. Bram sells at 5.3. Ada sells at 5.3.

Ada quotes 4.1. (b)uy at 4.6, (s)ell at 3.6 or (p)ass?
  You pass. Bram passes. Cleo buys at 4.6.

Coin 5 goes on... and the bridge COLLAPSES!

            /\  /\  /\              /\  /\  /\  /\  /\  /\
###########/  \/  \/  \            /  \/  \/  \/  \/  \/  \###########
                        O O O O O
                        /\  /\  /\
                       /  \/  \/  \
            9   2   4  [2] [1] [1]  9   2   2   5   5   9
          |    You    |   Bram    |   Cleo    |    Ada    |
round 1   |    8.9    | 3.0 (3.9) |    7.7    |    5.5    |
round 2   |    5.5    |    4.0    |    5.8    |    4.1    |
          |-----------|-----------|-----------|-----------|
tickets   |    +1     |    -8     |    +9     |    -2     |
cash      |   -3.0    |   +42.4   |   -49.6   |   +10.2   |
profit    |   +1.0    |   +10.4   |   -13.6   |   +2.2    |

After each bluff, in brackets, is what the rival really thought.
It held 4 coins, so each ticket pays 4 points.
Bram wins with +10.4. You end on +1.0.

Standings after 1 of 4 bridges:
  1. Bram     +10.4
  2. Ada       +2.2
  3. You       +1.0
  4. Cleo     -13.6

Press Enter for bridge 2, or type quit.

*** Bridge 2 of 4: up to 2 tickets an answer ***

=== Round 1: 3 coins ===

                                O O O
            /\  /\  /\  /\  /\  /\  /\  /\  /\  /\  /\  /\
###########/  \/  \/  \/  \/  \/  \/  \/  \/  \/  \/  \/  \###########
########### ?   ?   ?   ?   ?   ?   5   1   1   ?   ?   ?  ###########
          |    Ada    |   Bram    |    You    |   Cleo    |
match     |   +2.2    |   +10.4   |   +1.0    |   -13.6   |

Going by your pleats and the coins alone, a ticket is worth about 5.8.

Ada quotes 8.9. (b)uy at 9.4, (s)ell at 8.4 or (p)ass?
  Bram passes. You pass. Cleo passes.

Bram quotes 8.4. (b)uy at 8.9, (s)ell at 7.9 or (p)ass?
  Ada passes. You pass. Cleo passes.

Your quote. At what price will you trade?
  Ada passes. Bram buys at 8.9. Cleo passes.

Cleo quotes 8.3. (b)uy at 8.8, (s)ell at 7.8 or (p)ass?
  Ada passes. Bram buys at 8.8. You sell 2 at 7.8.

Coin 4 goes on... and the bridge COLLAPSES!

            /\  /\  /\  /\  /\  /\  /\              /\  /\
###########/  \/  \/  \/  \/  \/  \/  \            /  \/  \###########
                                         O O O O
                                        /\  /\  /\
                                       /  \/  \/  \
            3   7   2   5   1   9   5  [1] [1] [1]  4   9
          |    Ada    |   Bram    |    You    |   Cleo    |
round 1   |    8.9    | 8.4 (9.6) |    8.4    |    8.3    |
          |-----------|-----------|-----------|-----------|
tickets   |     0     |    +2     |    -3     |    +1     |
cash      |    0.0    |   -17.7   |   +24.5   |   -6.8    |
profit    |    0.0    |   -11.7   |   +15.5   |   -3.8    |

After each bluff, in brackets, is what the rival really thought.
It held 3 coins, so each ticket pays 3 points.
You win with +15.5!

Standings after 2 of 4 bridges:
  1. You      +16.5
  2. Ada       +2.2
  3. Bram      -1.3
  4. Cleo     -17.4

Press Enter for bridge 3, or type quit.

*** Bridge 3 of 4: up to 3 tickets an answer ***

=== Round 1: 3 coins ===

                                O O O
            /\  /\  /\  /\  /\  /\  /\  /\  /\  /\  /\  /\
###########/  \/  \/  \/  \/  \/  \/  \/  \/  \/  \/  \/  \###########
########### ?   ?   ?   5   7   4   ?   ?   ?   ?   ?   ?  ###########
          |   Cleo    |    You    |    Ada    |   Bram    |
match     |   -17.4   |   +16.5   |   +2.2    |   -1.3    |

Going by your pleats and the coins alone, a ticket is worth about 10.0.

Cleo quotes 5.8. (b)uy at 6.3, (s)ell at 5.3 or (p)ass?
  You buy 3 at 6.3. Ada buys 2 at 6.3. Bram buys 3 at 6.3.

Your quote. At what price will you trade?
  Trading is closed. The trades so far still stand.

Coin 4 goes on... and the bridge holds.
Coin 5 goes on... and the bridge holds.
Coin 6 goes on... and the bridge holds.
Coin 7 goes on... and the bridge COLLAPSES!

                        /\  /\  /\  /\  /\  /\  /\  /\  /\
###########            /  \/  \/  \/  \/  \/  \/  \/  \/  \###########
               O O
            O O O O O
            /\  /\  /\
           /  \/  \/  \
           [2] [1] [3]  5   7   4   4   3   7   2   9   6
          |   Cleo    |    You    |    Ada    |   Bram    |
round 1   |    5.8    |           |           |           |
          |-----------|-----------|-----------|-----------|
tickets   |    -8     |    +3     |    +2     |    +3     |
cash      |   +50.4   |   -18.9   |   -12.6   |   -18.9   |
profit    |   +2.4    |   -0.9    |   -0.6    |   -0.9    |

It held 6 coins, so each ticket pays 6 points.
Cleo wins with +2.4. You end on -0.9.

Standings after 3 of 4 bridges:
  1. You      +15.6
  2. Ada       +1.6
  3. Bram      -2.2
  4. Cleo     -15.0

You left the match, so nobody wins it.
To play this match again, add --bridges 4 --seed 225150
