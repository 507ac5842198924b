COINS ON A PAPER BRIDGE

The bridge has 12 pleats, each with a hidden strength from 1 to 9. Any three
pleats in a row can carry as many coins as their strengths add up to, and the
weakest three decide when it falls. You've inspected three pleats, and so has
each rival. It starts with 3 coins, and another goes on after each round.

A ticket pays one point for each coin that the bridge finally holds. In each
round, everyone quotes a price. Each of the others may then buy a ticket from
them for 0.5 more, or sell them one for 0.5 less. You can sell tickets that
you don't have, and then you owe what they pay. The biggest profit wins.

A low quote hints at weak pleats, and your rivals read your quotes too.
  Ada quotes what she thinks, and believes what she hears.
  Bram bluffs.
  Cleo is honest, but slow to believe anyone, and only trades for a clear gain.

Type help to see this again, or quit to stop trading and watch it fall.

This is a match of 2 bridges, and the biggest total wins. An answer may be for
up to 2 tickets on the second bridge, and up to 3 after that: type b 2 or s 3.
If you quit, the match ends there, and nobody wins it.

*** Bridge 1 of 2: 1 ticket an answer ***

=== Round 1: 3 coins ===

                                O O O
            /\  /\  /\  /\  /\  /\  /\  /\  /\  /\  /\  /\
###########/  \/  \/  \/  \/  \/  \/  \/  \/  \/  \/  \/  \###########
########### ?   ?   ?   1   5   4   ?   ?   ?   ?   ?   ?  ###########
          |    Ada    |    You    |   Bram    |   Cleo    |

Going by your pleats and the coins alone, a ticket is worth about 8.1.

Ada quotes 10.0. (b)uy at 10.5, (s)ell at 9.5 or (p)ass?
  You pass. Bram sells at 9.5. Cleo sells at 9.5.

Your quote. At what price will you trade?
  Ada sells at 8.5. Bram passes. Cleo sells at 8.5.

Bram quotes 7.8. (b)uy at 8.3, (s)ell at 7.3 or (p)ass?
  Ada passes. You pass. Cleo sells at 7.3.

Cleo quotes 3.0. (b)uy at 3.5, (s)ell at 2.5 or (p)ass?
  Ada buys at 3.5. You pass. Bram buys at 3.5.

Coin 4 goes on... and the bridge COLLAPSES!

            /\  /\  /\  /\  /\  /\  /\  /\              /\
###########/  \/  \/  \/  \/  \/  \/  \/  \            /  \###########
                                             O O O O
                                            /\  /\  /\
                                           /  \/  \/  \
            7   3   9   1   5   4   9   6  [1] [1] [1]  1
          |    Ada    |    You    |   Bram    |   Cleo    |
round 1   |   10.0    |    9.0    | 7.8 (7.5) |    3.0    |
          |-----------|-----------|-----------|-----------|
tickets   |    +2     |    +2     |    +1     |    -5     |
cash      |   -14.0   |   -17.0   |   -1.3    |   +32.3   |
profit    |   -8.0    |   -11.0   |   +1.7    |   +17.3   |

After each bluff, in brackets, is what the rival really thought.
It held 3 coins, so each ticket pays 3 points.
Cleo wins with +17.3. You end on -11.0.

Standings after 1 of 2 bridges:
  1. Cleo     +17.3
  2. Bram      +1.7
  3. Ada       -8.0
  4. You      -11.0

Press Enter for bridge 2, or type quit.

*** Bridge 2 of 2: up to 2 tickets an answer ***

=== Round 1: 3 coins ===

                                O O O
            /\  /\  /\  /\  /\  /\  /\  /\  /\  /\  /\  /\
###########/  \/  \/  \/  \/  \/  \/  \/  \/  \/  \/  \/  \###########
########### ?   ?   ?   ?   ?   ?   ?   ?   ?   7   9   5  ###########
          |   Bram    |   Cleo    |    Ada    |    You    |
match     |   +1.7    |   +17.3   |   -8.0    |   -11.0   |

Going by your pleats and the coins alone, a ticket is worth about 10.0.

Bram quotes 9.1. (b)uy at 9.6, (s)ell at 8.6 or (p)ass?
  Cleo buys at 9.6. Ada buys at 9.6. You pass.

Cleo quotes 10.3. (b)uy at 10.8, (s)ell at 9.8 or (p)ass?
  Bram buys at 10.8. Ada passes. You pass.

Ada quotes 10.7. (b)uy at 11.2, (s)ell at 10.2 or (p)ass?
  Bram buys at 11.2. Cleo passes. You pass.

Your quote. At what price will you trade?
  Bram buys 2 at 9.5. Cleo buys 2 at 9.5. Ada buys at 9.5.

Coin 4 goes on... and the bridge holds.

=== Round 2: 4 coins ===

                               O O O O
            /\  /\  /\  /\  /\  /\  /\  /\  /\  /\  /\  /\
###########/  \/  \/  \/  \/  \/  \/  \/  \/  \/  \/  \/  \###########
########### ?   ?   ?   ?   ?   ?   ?   ?   ?   7   9   5  ###########
          |   Bram    |   Cleo    |    Ada    |    You    |
match     |   +1.7    |   +17.3   |   -8.0    |   -11.0   |
quoted    |    9.1    |   10.3    |   10.7    |    9.0    |
tickets   |    +2     |    +2     |    +1     |    -5     |

Going by your pleats and the coins alone, a ticket is worth about 10.1.
If the next coin breaks it, you end on +27.5. Each it holds costs you 5.

Bram quotes 10.7. (b)uy at 11.2, (s)ell at 10.2 or (p)ass?
  Cleo buys at 11.2. Ada passes. You pass.

Cleo quotes 11.5. (b)uy at 12.0, (s)ell at 11.0 or (p)ass?
  Bram passes. Ada sells at 11.0. You pass.

Ada quotes 10.3. (b)uy at 10.8, (s)ell at 9.8 or (p)ass?
  Bram buys at 10.8. Cleo buys at 10.8. You pass.

Your quote. At what price will you trade?
  Bram buys 2 at 9.5. Cleo buys 2 at 9.5. Ada buys at 9.5.

Coin 5 goes on... and the bridge holds.

=== Round 3: 5 coins ===

                              O O O O O
            /\  /\  /\  /\  /\  /\  /\  /\  /\  /\  /\  /\
###########/  \/  \/  \/  \/  \/  \/  \/  \/  \/  \/  \/  \###########
########### ?   ?   ?   ?   ?   ?   ?   ?   ?   7   9   5  ###########
          |   Bram    |   Cleo    |    Ada    |    You    |
match     |   +1.7    |   +17.3   |   -8.0    |   -11.0   |
quoted    |   10.7    |   11.5    |   10.3    |    9.0    |
tickets   |    +4     |    +7     |    -1     |    -10    |

Going by your pleats and the coins alone, a ticket is worth about 10.2.
If the next coin breaks it, you end on +45.0. Each it holds costs you 10.

Bram quotes 9.8. (b)uy at 10.3, (s)ell at 9.3 or (p)ass?
  Cleo buys at 10.3. Ada passes. You pass.

Cleo quotes 11.0. (b)uy at 11.5, (s)ell at 10.5 or (p)ass?
  Bram passes. Ada sells at 10.5. You pass.

Ada quotes 10.1. (b)uy at 10.6, (s)ell at 9.6 or (p)ass?
  Bram passes. Cleo passes. You pass.

Your quote. At what price will you trade?
  Bram buys at 9.5. Cleo buys at 9.5. Ada buys at 9.5.

Coin 6 goes on... and the bridge holds.

=== Round 4: 6 coins ===

                             O O O O O O
            /\  /\  /\  /\  /\  /\  /\  /\  /\  /\  /\  /\
###########/  \/  \/  \/  \/  \/  \/  \/  \/  \/  \/  \/  \###########
########### ?   ?   ?   ?   ?   ?   ?   ?   ?   7   9   5  ###########
          |   Bram    |   Cleo    |    Ada    |    You    |
match     |   +1.7    |   +17.3   |   -8.0    |   -11.0   |
quoted    |    9.8    |   11.0    |   10.1    |    9.0    |
tickets   |    +4     |    +10    |    -1     |    -13    |

Going by your pleats and the coins alone, a ticket is worth about 10.5.
If the next coin breaks it, you end on +45.5. Each it holds costs you 13.

Bram quotes 11.6. (b)uy at 12.1, (s)ell at 11.1 or (p)ass?
  Cleo sells at 11.1. Ada sells 2 at 11.1. You pass.

Cleo quotes 10.4. (b)uy at 10.9, (s)ell at 9.9 or (p)ass?
  Bram passes. Ada passes. You pass.

Ada quotes 10.1. (b)uy at 10.6, (s)ell at 9.6 or (p)ass?
  Bram passes. Cleo passes. You pass.

Your quote. At what price will you trade?
  Bram buys at 9.5. Cleo buys at 9.5. Ada buys at 9.5.

Coin 7 goes on... and the bridge holds.

=== Round 5: 7 coins ===

                            O O O O O O O
            /\  /\  /\  /\  /\  /\  /\  /\  /\  /\  /\  /\
###########/  \/  \/  \/  \/  \/  \/  \/  \/  \/  \/  \/  \###########
########### ?   ?   ?   ?   ?   ?   ?   ?   ?   7   9   5  ###########
          |   Bram    |   Cleo    |    Ada    |    You    |
match     |   +1.7    |   +17.3   |   -8.0    |   -11.0   |
quoted    |   11.6    |   10.4    |   10.1    |    9.0    |
tickets   |    +8     |    +10    |    -2     |    -16    |

Going by your pleats and the coins alone, a ticket is worth about 10.8.
If the next coin breaks it, you end on +40.0. Each it holds costs you 16.

Bram quotes 9.4. (b)uy at 9.9, (s)ell at 8.9 or (p)ass?
  Cleo buys at 9.9. Ada buys at 9.9. You pass.

Cleo quotes 10.6. (b)uy at 11.1, (s)ell at 10.1 or (p)ass?
  Bram passes. Ada sells at 10.1. You buy 2 at 11.1.

Ada quotes 10.0. (b)uy at 10.5, (s)ell at 9.5 or (p)ass?
  Bram passes. Cleo passes. You pass.

Your quote. At what price will you trade?
  Bram buys at 9.5. Cleo buys at 9.5. Ada buys at 9.5.

Coin 8 goes on... and the bridge holds.

=== Round 6: 8 coins ===

                           O O O O O O O O
            /\  /\  /\  /\  /\  /\  /\  /\  /\  /\  /\  /\
###########/  \/  \/  \/  \/  \/  \/  \/  \/  \/  \/  \/  \###########
########### ?   ?   ?   ?   ?   ?   ?   ?   ?   7   9   5  ###########
          |   Bram    |   Cleo    |    Ada    |    You    |
match     |   +1.7    |   +17.3   |   -8.0    |   -11.0   |
quoted    |    9.4    |   10.6    |   10.0    |    9.0    |
tickets   |    +7     |    +11    |    -1     |    -17    |

Going by your pleats and the coins alone, a ticket is worth about 11.3.
If the next coin breaks it, you end on +22.3. Each it holds costs you 17.

Bram quotes 9.5. (b)uy at 10.0, (s)ell at 9.0 or (p)ass?
  Cleo buys at 10.0. Ada passes. You pass.

Cleo quotes 10.5. (b)uy at 11.0, (s)ell at 10.0 or (p)ass?
  Bram passes. Ada passes. You pass.

Ada quotes 10.0. (b)uy at 10.5, (s)ell at 9.5 or (p)ass?
  Bram passes. Cleo passes. You pass.

Your quote. At what price will you trade?
  Bram buys at 9.5. Cleo buys at 9.5. Ada buys at 9.5.

Coin 9 goes on... and the bridge holds.

=== Round 7: 9 coins ===

                          O O O O O O O O O
            /\  /\  /\  /\  /\  /\  /\  /\  /\  /\  /\  /\
###########/  \/  \/  \/  \/  \/  \/  \/  \/  \/  \/  \/  \###########
########### ?   ?   ?   ?   ?   ?   ?   ?   ?   7   9   5  ###########
          |   Bram    |   Cleo    |    Ada    |    You    |
match     |   +1.7    |   +17.3   |   -8.0    |   -11.0   |
quoted    |    9.5    |   10.5    |   10.0    |    9.0    |
tickets   |    +7     |    +13    |     0     |    -20    |

Going by your pleats and the coins alone, a ticket is worth about 11.8.
If the next coin breaks it, you end on +6.8. Each it holds costs you 20.

Bram quotes 10.6. (b)uy at 11.1, (s)ell at 10.1 or (p)ass?
  Cleo passes. Ada sells at 10.1. You pass.

Cleo quotes 10.6. (b)uy at 11.1, (s)ell at 10.1 or (p)ass?
  Bram passes. Ada passes. You pass.

Ada quotes 10.0. (b)uy at 10.5, (s)ell at 9.5 or (p)ass?
  Trading is closed. The trades so far still stand.

Coin 10 goes on... and the bridge holds.
Coin 11 goes on... and the bridge holds.
Coin 12 goes on... and the bridge holds.
Coin 13 goes on... and the bridge holds.
Coin 14 goes on... and the bridge holds.
Coin 15 goes on... and the bridge holds.
Coin 16 goes on... and the bridge COLLAPSES!

            /\  /\  /\              /\  /\  /\  /\  /\  /\
###########/  \/  \/  \            /  \/  \/  \/  \/  \/  \###########
                            O
                        O O O O O
                        O O O O O
                        O O O O O
                        /\  /\  /\
                       /  \/  \/  \
            1   6   9  [5] [3] [7]  7   3   5   7   9   5
          |   Bram    |   Cleo    |    Ada    |    You    |
round 1   |9.1 (10.0) |   10.3    |   10.7    |    9.0    |
round 2   |10.7 (11.6)|   11.5    |   10.3    |    9.0    |
round 3   |9.8 (10.9) |   11.0    |   10.1    |    9.0    |
round 4   |11.6 (10.3)|   10.4    |   10.1    |    9.0    |
round 5   |9.4 (10.2) |   10.6    |   10.0    |    9.0    |
round 6   |9.5 (10.3) |   10.5    |   10.0    |    9.0    |
round 7   |10.6 (10.3)|   10.6    |           |           |
          |-----------|-----------|-----------|-----------|
tickets   |    +8     |    +13    |    -1     |    -20    |
cash      |   -81.7   |  -125.3   |   +20.2   |  +186.8   |
profit    |   +38.3   |   +69.7   |   +5.2    |  -113.2   |

After each bluff, in brackets, is what the rival really thought.
It held 15 coins, so each ticket pays 15 points.
Cleo wins with +69.7. You end on -113.2.

Standings after 2 of 2 bridges:
  1. Cleo     +87.0
  2. Bram     +40.0
  3. Ada       -2.8
  4. You     -124.2

You left the match, so nobody wins it.
To play this match again, add --bridges 2 --seed 546
