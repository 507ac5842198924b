COINS ON A PAPER BRIDGE

The bridge has 12 pleats, each with a hidden strength from 1 to 9. Any three
pleats in a row can carry as many coins as their strengths add up to, and the
weakest three decide when it falls. You've inspected three pleats, and so has
each rival. It starts with 3 coins, and another goes on after each round.

A ticket pays one point for each coin that the bridge finally holds. In each
round, everyone quotes a price. Each of the others may then buy a ticket from
them for 0.5 more, or sell them one for 0.5 less. You can sell tickets that
you don't have, and then you owe what they pay. The biggest profit wins.

A low quote hints at weak pleats, and your rivals read your quotes too.
  Ada quotes what she thinks, and believes what she hears.
  Bram bluffs.
  Cleo is honest, but slow to believe anyone, and only trades for a clear gain.

Type help to see this again, or quit to stop trading and watch it fall.

This is a match of 3 bridges, and the biggest total wins. An answer may be for
up to 2 tickets on the second bridge, and up to 3 after that: type b 2 or s 3.
If you quit, the match ends there, and nobody wins it.

*** Bridge 1 of 3: 1 ticket an answer ***

=== Round 1: 3 coins ===

                                O O O
            /\  /\  /\  /\  /\  /\  /\  /\  /\  /\  /\  /\
###########/  \/  \/  \/  \/  \/  \/  \/  \/  \/  \/  \/  \###########
########### ?   ?   ?   ?   ?   ?   6   6   6   ?   ?   ?  ###########
          |   Bram    |    Ada    |    You    |   Cleo    |

Going by your pleats and the coins alone, a ticket is worth about 10.3.

Bram quotes 10.3. (b)uy at 10.8, (s)ell at 9.8 or (p)ass?
  Ada buys at 10.8. You pass. Cleo sells at 9.8.

Ada quotes 10.4. (b)uy at 10.9, (s)ell at 9.9 or (p)ass?
  Bram passes. You pass. Cleo sells at 9.9.

Your quote. At what price will you trade?
  Bram buys at 9.5. Ada passes. Cleo sells at 8.5.

Cleo quotes 5.9. (b)uy at 6.4, (s)ell at 5.4 or (p)ass?
  Bram buys at 6.4. Ada passes. You pass.

Coin 4 goes on... and the bridge holds.

=== Round 2: 4 coins ===

                               O O O O
            /\  /\  /\  /\  /\  /\  /\  /\  /\  /\  /\  /\
###########/  \/  \/  \/  \/  \/  \/  \/  \/  \/  \/  \/  \###########
########### ?   ?   ?   ?   ?   ?   6   6   6   ?   ?   ?  ###########
          |   Bram    |    Ada    |    You    |   Cleo    |
quoted    |   10.3    |   10.4    |    9.0    |    5.9    |
tickets   |    +2     |    +2     |     0     |    -4     |

Going by your pleats and the coins alone, a ticket is worth about 10.4.

Bram quotes 6.0. (b)uy at 6.5, (s)ell at 5.5 or (p)ass?
  Ada passes. You pass. Cleo passes.

Ada quotes 6.1. (b)uy at 6.6, (s)ell at 5.6 or (p)ass?
  Bram passes. You pass. Cleo passes.

Your quote. At what price will you trade?
  Bram sells at 8.5. Ada sells at 8.5. Cleo sells at 8.5.

Cleo quotes 5.8. (b)uy at 6.3, (s)ell at 5.3 or (p)ass?
  Bram passes. Ada passes. You pass.

Coin 5 goes on... and the bridge holds.

=== Round 3: 5 coins ===

                              O O O O O
            /\  /\  /\  /\  /\  /\  /\  /\  /\  /\  /\  /\
###########/  \/  \/  \/  \/  \/  \/  \/  \/  \/  \/  \/  \###########
########### ?   ?   ?   ?   ?   ?   6   6   6   ?   ?   ?  ###########
          |   Bram    |    Ada    |    You    |   Cleo    |
quoted    |    6.0    |    6.1    |    9.0    |    5.8    |
tickets   |    +1     |    +1     |    +3     |    -5     |

Going by your pleats and the coins alone, a ticket is worth about 10.5.
If the next coin breaks it, you end on -9.5. Each it holds gains you 3.

Bram quotes 6.9. (b)uy at 7.4, (s)ell at 6.4 or (p)ass?
  Ada sells at 6.4. You pass. Cleo sells at 6.4.

Ada quotes 6.0. (b)uy at 6.5, (s)ell at 5.5 or (p)ass?
  Bram passes. You pass. Cleo passes.

Your quote. At what price will you trade?
  Bram sells at 8.5. Ada sells at 8.5. Cleo sells at 8.5.

Cleo quotes 5.9. (b)uy at 6.4, (s)ell at 5.4 or (p)ass?
  Bram passes. Ada passes. You pass.

Coin 6 goes on... and the bridge holds.

=== Round 4: 6 coins ===

                             O O O O O O
            /\  /\  /\  /\  /\  /\  /\  /\  /\  /\  /\  /\
###########/  \/  \/  \/  \/  \/  \/  \/  \/  \/  \/  \/  \###########
########### ?   ?   ?   ?   ?   ?   6   6   6   ?   ?   ?  ###########
          |   Bram    |    Ada    |    You    |   Cleo    |
quoted    |    6.9    |    6.0    |    9.0    |    5.9    |
tickets   |    +2     |    -1     |    +6     |    -7     |

Going by your pleats and the coins alone, a ticket is worth about 10.7.
If the next coin breaks it, you end on -14.0. Each it holds gains you 6.

Bram quotes 7.5. (b)uy at 8.0, (s)ell at 7.0 or (p)ass?
  Ada sells at 7.0. You pass. Cleo sells at 7.0.

Ada quotes 6.0. (b)uy at 6.5, (s)ell at 5.5 or (p)ass?
  Bram passes. You pass. Cleo passes.

Your quote. At what price will you trade?
  Bram sells at 8.5. Ada sells at 8.5. Cleo sells at 8.5.

Cleo quotes 6.0. (b)uy at 6.5, (s)ell at 5.5 or (p)ass?
  Bram passes. Ada passes. You pass.

Coin 7 goes on... and the bridge COLLAPSES!

            /\  /\  /\  /\  /\  /\  /\  /\  /\
###########/  \/  \/  \/  \/  \/  \/  \/  \/  \            ###########
                                                   O O
                                                O O O O O
                                                /\  /\  /\
                                               /  \/  \/  \
            9   5   6   9   2   9   6   6   6  [1] [3] [2]
          |   Bram    |    Ada    |    You    |   Cleo    |
round 1   |10.3 (9.9) |   10.4    |    9.0    |    5.9    |
round 2   | 6.0 (7.1) |    6.1    |    9.0    |    5.8    |
round 3   | 6.9 (6.3) |    6.0    |    9.0    |    5.9    |
round 4   | 7.5 (6.3) |    6.0    |    9.0    |    6.0    |
          |-----------|-----------|-----------|-----------|
tickets   |    +3     |    -3     |    +9     |    -9     |
cash      |   -16.2   |   +18.2   |   -75.5   |   +73.5   |
profit    |   +1.8    |   +0.2    |   -21.5   |   +19.5   |

After each bluff, in brackets, is what the rival really thought.
It held 6 coins, so each ticket pays 6 points.
Cleo wins with +19.5. You end on -21.5.

Standings after 1 of 3 bridges:
  1. Cleo     +19.5
  2. Bram      +1.8
  3. Ada       +0.2
  4. You      -21.5

Press Enter for bridge 2, or type quit.

*** Bridge 2 of 3: up to 2 tickets an answer ***

=== Round 1: 3 coins ===

                                O O O
            /\  /\  /\  /\  /\  /\  /\  /\  /\  /\  /\  /\
###########/  \/  \/  \/  \/  \/  \/  \/  \/  \/  \/  \/  \###########
########### 2   4   1   ?   ?   ?   ?   ?   ?   ?   ?   ?  ###########
          |    You    |    Ada    |   Bram    |   Cleo    |
match     |   -21.5   |   +0.2    |   +1.8    |   +19.5   |

Going by your pleats and the coins alone, a ticket is worth about 6.5.

Your quote. At what price will you trade?
  Ada passes. Bram passes. Cleo buys at 9.5.

Ada quotes 10.1. (b)uy at 10.6, (s)ell at 9.6 or (p)ass?
  You pass. Bram sells at 9.6. Cleo passes.

Bram quotes 10.7. (b)uy at 11.2, (s)ell at 10.2 or (p)ass?
  You pass. Ada passes. Cleo passes.

Cleo quotes 10.4. (b)uy at 10.9, (s)ell at 9.9 or (p)ass?
  You pass. Ada buys at 10.9. Bram passes.

Coin 4 goes on... and the bridge holds.

=== Round 2: 4 coins ===

                               O O O O
            /\  /\  /\  /\  /\  /\  /\  /\  /\  /\  /\  /\
###########/  \/  \/  \/  \/  \/  \/  \/  \/  \/  \/  \/  \###########
########### 2   4   1   ?   ?   ?   ?   ?   ?   ?   ?   ?  ###########
          |    You    |    Ada    |   Bram    |   Cleo    |
match     |   -21.5   |   +0.2    |   +1.8    |   +19.5   |
quoted    |    9.0    |   10.1    |   10.7    |   10.4    |
tickets   |    -1     |    +2     |    -1     |     0     |

Going by your pleats and the coins alone, a ticket is worth about 6.6.
If the next coin breaks it, you end on +5.5. Each it holds costs you 1.

Your quote. At what price will you trade?
  Ada buys 2 at 9.5. Bram buys at 9.5. Cleo buys 2 at 9.5.

Ada quotes 10.6. (b)uy at 11.1, (s)ell at 10.1 or (p)ass?
  You pass. Bram passes. Cleo buys at 11.1.

Bram quotes 9.7. (b)uy at 10.2, (s)ell at 9.2 or (p)ass?
  You pass. Ada buys at 10.2. Cleo buys 2 at 10.2.

Cleo quotes 11.3. (b)uy at 11.8, (s)ell at 10.8 or (p)ass?
  You pass. Ada sells at 10.8. Bram sells at 10.8.

Coin 5 goes on... and the bridge holds.

=== Round 3: 5 coins ===

                              O O O O O
            /\  /\  /\  /\  /\  /\  /\  /\  /\  /\  /\  /\
###########/  \/  \/  \/  \/  \/  \/  \/  \/  \/  \/  \/  \###########
########### 2   4   1   ?   ?   ?   ?   ?   ?   ?   ?   ?  ###########
          |    You    |    Ada    |   Bram    |   Cleo    |
match     |   -21.5   |   +0.2    |   +1.8    |   +19.5   |
quoted    |    9.0    |   10.6    |    9.7    |   11.3    |
tickets   |    -6     |    +3     |    -4     |    +7     |

Going by your pleats and the coins alone, a ticket is worth about 6.7.
If the next coin breaks it, you end on +27.0. Each it holds costs you 6.

Your quote. At what price will you trade?
  Ada buys at 9.5. Bram buys at 9.5. Cleo buys 2 at 9.5.

Ada quotes 10.3. (b)uy at 10.8, (s)ell at 9.8 or (p)ass?
  You pass. Bram passes. Cleo buys at 10.8.

Bram quotes 11.0. (b)uy at 11.5, (s)ell at 10.5 or (p)ass?
  You pass. Ada sells at 10.5. Cleo passes.

Cleo quotes 10.8. (b)uy at 11.3, (s)ell at 10.3 or (p)ass?
  You pass. Ada passes. Bram passes.

Coin 6 goes on... and the bridge holds.

=== Round 4: 6 coins ===

                             O O O O O O
            /\  /\  /\  /\  /\  /\  /\  /\  /\  /\  /\  /\
###########/  \/  \/  \/  \/  \/  \/  \/  \/  \/  \/  \/  \###########
########### 2   4   1   ?   ?   ?   ?   ?   ?   ?   ?   ?  ###########
          |    You    |    Ada    |   Bram    |   Cleo    |
match     |   -21.5   |   +0.2    |   +1.8    |   +19.5   |
quoted    |    9.0    |   10.3    |   11.0    |   10.8    |
tickets   |    -10    |    +2     |    -2     |    +10    |

Going by your pleats and the coins alone, a ticket is worth about 6.8.
If the next coin breaks it, you end on +35.0. Each it holds costs you 10.

Your quote. At what price will you trade?
  Ada buys at 9.5. Bram buys at 9.5. Cleo buys 2 at 9.5.

Ada quotes 10.4. (b)uy at 10.9, (s)ell at 9.9 or (p)ass?
  You pass. Bram passes. Cleo passes.

Bram quotes 9.1. (b)uy at 9.6, (s)ell at 8.6 or (p)ass?
  You pass. Ada buys at 9.6. Cleo buys 2 at 9.6.

Cleo quotes 10.8. (b)uy at 11.3, (s)ell at 10.3 or (p)ass?
  You pass. Ada sells at 10.3. Bram passes.

Coin 7 goes on... and the bridge holds.

=== Round 5: 7 coins ===

                            O O O O O O O
            /\  /\  /\  /\  /\  /\  /\  /\  /\  /\  /\  /\
###########/  \/  \/  \/  \/  \/  \/  \/  \/  \/  \/  \/  \###########
########### 2   4   1   ?   ?   ?   ?   ?   ?   ?   ?   ?  ###########
          |    You    |    Ada    |   Bram    |   Cleo    |
match     |   -21.5   |   +0.2    |   +1.8    |   +19.5   |
quoted    |    9.0    |   10.4    |    9.1    |   10.8    |
tickets   |    -14    |    +3     |    -4     |    +15    |

Going by your pleats and the coins alone, a ticket is worth about 7.0.
If the next coin breaks it, you end on +35.0. Each it holds costs you 14.

Your quote. At what price will you trade?
  Ada buys at 9.5. Bram buys at 9.5. Cleo buys 2 at 9.5.

Ada quotes 10.2. (b)uy at 10.7, (s)ell at 9.7 or (p)ass?
  You pass. Bram passes. Cleo passes.

Bram quotes 11.0. (b)uy at 11.5, (s)ell at 10.5 or (p)ass?
  You pass. Ada sells at 10.5. Cleo passes.

Cleo quotes 10.5. (b)uy at 11.0, (s)ell at 10.0 or (p)ass?
  You pass. Ada passes. Bram passes.

Coin 8 goes on... and the bridge COLLAPSES!

                        /\  /\  /\  /\  /\  /\  /\  /\  /\
###########            /  \/  \/  \/  \/  \/  \/  \/  \/  \###########
              O O O
            O O O O O
            /\  /\  /\
           /  \/  \/  \
           [2] [4] [1]  3   4   6   3   5   3   4   9   7
          |    You    |    Ada    |   Bram    |   Cleo    |
round 1   |    9.0    |   10.1    |10.7 (9.8) |   10.4    |
round 2   |    9.0    |   10.6    |9.7 (10.6) |   11.3    |
round 3   |    9.0    |   10.3    |11.0 (10.5)|   10.8    |
round 4   |    9.0    |   10.4    |9.1 (10.5) |   10.8    |
round 5   |    9.0    |   10.2    |11.0 (10.4)|   10.5    |
          |-----------|-----------|-----------|-----------|
tickets   |    -18    |    +3     |    -2     |    +17    |
cash      |  +171.0   |   -23.8   |   +20.8   |  -168.0   |
profit    |   +45.0   |   -2.8    |   +6.8    |   -49.0   |

After each bluff, in brackets, is what the rival really thought.
It held 7 coins, so each ticket pays 7 points.
You win with +45.0!

Standings after 2 of 3 bridges:
  1. You      +23.5
  2. Bram      +8.6
  3. Ada       -2.6
  4. Cleo     -29.5

Press Enter for bridge 3, or type quit.

*** Bridge 3 of 3: up to 3 tickets an answer ***

=== Round 1: 3 coins ===

                                O O O
            /\  /\  /\  /\  /\  /\  /\  /\  /\  /\  /\  /\
###########/  \/  \/  \/  \/  \/  \/  \/  \/  \/  \/  \/  \###########
########### 7   7   1   ?   ?   ?   ?   ?   ?   ?   ?   ?  ###########
          |    You    |    Ada    |   Bram    |   Cleo    |
match     |   +23.5   |   -2.6    |   +8.6    |   -29.5   |

Going by your pleats and the coins alone, a ticket is worth about 8.7.

Your quote. At what price will you trade?
  Ada buys at 9.5. Bram buys at 9.5. Cleo buys at 9.5.

Ada quotes 12.0. (b)uy at 12.5, (s)ell at 11.5 or (p)ass?
  You pass. Bram passes. Cleo sells at 11.5.

Bram quotes 11.9. (b)uy at 12.4, (s)ell at 11.4 or (p)ass?
  You pass. Ada passes. Cleo passes.

Cleo quotes 12.2. (b)uy at 12.7, (s)ell at 11.7 or (p)ass?
  You pass. Ada passes. Bram buys at 12.7.

Coin 4 goes on... and the bridge holds.

=== Round 2: 4 coins ===

                               O O O O
            /\  /\  /\  /\  /\  /\  /\  /\  /\  /\  /\  /\
###########/  \/  \/  \/  \/  \/  \/  \/  \/  \/  \/  \/  \###########
########### 7   7   1   ?   ?   ?   ?   ?   ?   ?   ?   ?  ###########
          |    You    |    Ada    |   Bram    |   Cleo    |
match     |   +23.5   |   -2.6    |   +8.6    |   -29.5   |
quoted    |    9.0    |   12.0    |   11.9    |   12.2    |
tickets   |    -3     |    +2     |    +2     |    -1     |

Going by your pleats and the coins alone, a ticket is worth about 8.9.
If the next coin breaks it, you end on +16.5. Each it holds costs you 3.

Your quote. At what price will you trade?
  Ada buys 3 at 9.5. Bram buys 3 at 9.5. Cleo buys 3 at 9.5.

Ada quotes 12.3. (b)uy at 12.8, (s)ell at 11.8 or (p)ass?
  You pass. Bram buys at 12.8. Cleo buys at 12.8.

Bram quotes 13.0. (b)uy at 13.5, (s)ell at 12.5 or (p)ass?
  You pass. Ada passes. Cleo passes.

Cleo quotes 13.5. (b)uy at 14.0, (s)ell at 13.0 or (p)ass?
  You pass. Ada sells at 13.0. Bram passes.

Coin 5 goes on... and the bridge holds.

=== Round 3: 5 coins ===

                              O O O O O
            /\  /\  /\  /\  /\  /\  /\  /\  /\  /\  /\  /\
###########/  \/  \/  \/  \/  \/  \/  \/  \/  \/  \/  \/  \###########
########### 7   7   1   ?   ?   ?   ?   ?   ?   ?   ?   ?  ###########
          |    You    |    Ada    |   Bram    |   Cleo    |
match     |   +23.5   |   -2.6    |   +8.6    |   -29.5   |
quoted    |    9.0    |   12.3    |   13.0    |   13.5    |
tickets   |    -12    |    +2     |    +6     |    +4     |

Going by your pleats and the coins alone, a ticket is worth about 9.1.
If the next coin breaks it, you end on +54.0. Each it holds costs you 12.

Your quote. At what price will you trade?
  Ada buys 3 at 9.5. Bram buys 3 at 9.5. Cleo buys 3 at 9.5.

Ada quotes 12.7. (b)uy at 13.2, (s)ell at 12.2 or (p)ass?
  You pass. Bram passes. Cleo buys at 13.2.

Bram quotes 11.6. (b)uy at 12.1, (s)ell at 11.1 or (p)ass?
  You pass. Ada buys at 12.1. Cleo buys 2 at 12.1.

Cleo quotes 13.4. (b)uy at 13.9, (s)ell at 12.9 or (p)ass?
  You pass. Ada sells at 12.9. Bram passes.

Coin 6 goes on... and the bridge holds.

=== Round 4: 6 coins ===

                             O O O O O O
            /\  /\  /\  /\  /\  /\  /\  /\  /\  /\  /\  /\
###########/  \/  \/  \/  \/  \/  \/  \/  \/  \/  \/  \/  \###########
########### 7   7   1   ?   ?   ?   ?   ?   ?   ?   ?   ?  ###########
          |    You    |    Ada    |   Bram    |   Cleo    |
match     |   +23.5   |   -2.6    |   +8.6    |   -29.5   |
quoted    |    9.0    |   12.7    |   11.6    |   13.4    |
tickets   |    -21    |    +4     |    +6     |    +11    |

Going by your pleats and the coins alone, a ticket is worth about 9.4.
If the next coin breaks it, you end on +73.5. Each it holds costs you 21.

Your quote. At what price will you trade?
  Ada buys 3 at 9.5. Bram buys 3 at 9.5. Cleo buys 3 at 9.5.

Ada quotes 12.5. (b)uy at 13.0, (s)ell at 12.0 or (p)ass?
  You pass. Bram passes. Cleo passes.

Bram quotes 11.7. (b)uy at 12.2, (s)ell at 11.2 or (p)ass?
  You pass. Ada buys at 12.2. Cleo buys at 12.2.

Cleo quotes 13.0. (b)uy at 13.5, (s)ell at 12.5 or (p)ass?
  You pass. Ada sells at 12.5. Bram passes.

Coin 7 goes on... and the bridge holds.

=== Round 5: 7 coins ===

                            O O O O O O O
            /\  /\  /\  /\  /\  /\  /\  /\  /\  /\  /\  /\
###########/  \/  \/  \/  \/  \/  \/  \/  \/  \/  \/  \/  \###########
########### 7   7   1   ?   ?   ?   ?   ?   ?   ?   ?   ?  ###########
          |    You    |    Ada    |   Bram    |   Cleo    |
match     |   +23.5   |   -2.6    |   +8.6    |   -29.5   |
quoted    |    9.0    |   12.5    |   11.7    |   13.0    |
tickets   |    -30    |    +7     |    +7     |    +16    |

Going by your pleats and the coins alone, a ticket is worth about 9.8.
If the next coin breaks it, you end on +75.0. Each it holds costs you 30.

Your quote. At what price will you trade?
  Ada buys 3 at 9.5. Bram buys 3 at 9.5. Cleo buys 3 at 9.5.

Ada quotes 12.3. (b)uy at 12.8, (s)ell at 11.8 or (p)ass?
  You pass. Bram passes. Cleo passes.

Bram quotes 13.6. (b)uy at 14.1, (s)ell at 13.1 or (p)ass?
  You pass. Ada sells at 13.1. Cleo sells at 13.1.

Cleo quotes 12.8. (b)uy at 13.3, (s)ell at 12.3 or (p)ass?
  You pass. Ada passes. Bram passes.

Coin 8 goes on... and the bridge holds.

=== Round 6: 8 coins ===

                           O O O O O O O O
            /\  /\  /\  /\  /\  /\  /\  /\  /\  /\  /\  /\
###########/  \/  \/  \/  \/  \/  \/  \/  \/  \/  \/  \/  \###########
########### 7   7   1   ?   ?   ?   ?   ?   ?   ?   ?   ?  ###########
          |    You    |    Ada    |   Bram    |   Cleo    |
match     |   +23.5   |   -2.6    |   +8.6    |   -29.5   |
quoted    |    9.0    |   12.3    |   13.6    |   12.8    |
tickets   |    -39    |    +9     |    +12    |    +18    |

Going by your pleats and the coins alone, a ticket is worth about 10.3.
If the next coin breaks it, you end on +58.5. Each it holds costs you 39.

Your quote. At what price will you trade?
  Ada buys 3 at 9.5. Bram buys 3 at 9.5. Cleo buys 3 at 9.5.

Ada quotes 12.3. (b)uy at 12.8, (s)ell at 11.8 or (p)ass?
  You pass. Bram passes. Cleo passes.

Bram quotes 11.9. (b)uy at 12.4, (s)ell at 11.4 or (p)ass?
  You pass. Ada passes. Cleo buys at 12.4.

Cleo quotes 12.7. (b)uy at 13.2, (s)ell at 12.2 or (p)ass?
  You pass. Ada passes. Bram passes.

Coin 9 goes on... and the bridge holds.

=== Round 7: 9 coins ===

                          O O O O O O O O O
            /\  /\  /\  /\  /\  /\  /\  /\  /\  /\  /\  /\
###########/  \/  \/  \/  \/  \/  \/  \/  \/  \/  \/  \/  \###########
########### 7   7   1   ?   ?   ?   ?   ?   ?   ?   ?   ?  ###########
          |    You    |    Ada    |   Bram    |   Cleo    |
match     |   +23.5   |   -2.6    |   +8.6    |   -29.5   |
quoted    |    9.0    |   12.3    |   11.9    |   12.7    |
tickets   |    -48    |    +12    |    +14    |    +22    |

Going by your pleats and the coins alone, a ticket is worth about 10.9.
If the next coin breaks it, you end on +24.0. Each it holds costs you 48.

Your quote. At what price will you trade?
  Ada buys 3 at 9.5. Bram buys 3 at 9.5. Cleo buys 3 at 9.5.

Ada quotes 12.2. (b)uy at 12.7, (s)ell at 11.7 or (p)ass?
  You pass. Bram passes. Cleo passes.

Bram quotes 12.1. (b)uy at 12.6, (s)ell at 11.6 or (p)ass?
  You pass. Ada passes. Cleo passes.

Cleo quotes 12.6. (b)uy at 13.1, (s)ell at 12.1 or (p)ass?
  You pass. Ada passes. Bram passes.

Coin 10 goes on... and the bridge holds.

=== Round 8: 10 coins ===

                                  O
                          O O O O O O O O O
            /\  /\  /\  /\  /\  /\  /\  /\  /\  /\  /\  /\
###########/  \/  \/  \/  \/  \/  \/  \/  \/  \/  \/  \/  \###########
########### 7   7   1   ?   ?   ?   ?   ?   ?   ?   ?   ?  ###########
          |    You    |    Ada    |   Bram    |   Cleo    |
match     |   +23.5   |   -2.6    |   +8.6    |   -29.5   |
quoted    |    9.0    |   12.2    |   12.1    |   12.6    |
tickets   |    -57    |    +15    |    +17    |    +25    |

Going by your pleats and the coins alone, a ticket is worth about 11.5.
If the next coin breaks it, you end on -28.5. Each it holds costs you 57.

Your quote. At what price will you trade?
  Ada buys 3 at 9.5. Bram buys 3 at 9.5. Cleo buys 3 at 9.5.

Ada quotes 12.2. (b)uy at 12.7, (s)ell at 11.7 or (p)ass?
  You pass. Bram passes. Cleo passes.

Bram quotes 12.2. (b)uy at 12.7, (s)ell at 11.7 or (p)ass?
  You sell 3 at 11.7. Ada passes. Cleo passes.

Cleo quotes 12.2. (b)uy at 12.7, (s)ell at 11.7 or (p)ass?
  You pass. Ada passes. Bram passes.

Coin 11 goes on... and the bridge holds.

=== Round 9: 11 coins ===

                                 O O
                          O O O O O O O O O
            /\  /\  /\  /\  /\  /\  /\  /\  /\  /\  /\  /\
###########/  \/  \/  \/  \/  \/  \/  \/  \/  \/  \/  \/  \###########
########### 7   7   1   ?   ?   ?   ?   ?   ?   ?   ?   ?  ###########
          |    You    |    Ada    |   Bram    |   Cleo    |
match     |   +23.5   |   -2.6    |   +8.6    |   -29.5   |
quoted    |    9.0    |   12.2    |   12.2    |   12.2    |
tickets   |    -69    |    +18    |    +23    |    +28    |

Going by your pleats and the coins alone, a ticket is worth about 12.3.
If the next coin breaks it, you end on -96.9. Each it holds costs you 69.

Your quote. At what price will you trade?
  Ada buys 3 at 9.5. Bram buys 3 at 9.5. Cleo buys 3 at 9.5.

Ada quotes 12.3. (b)uy at 12.8, (s)ell at 11.8 or (p)ass?
  You pass. Bram passes. Cleo passes.

Bram quotes 11.5. (b)uy at 12.0, (s)ell at 11.0 or (p)ass?
  Trading is closed. The trades so far still stand.

Coin 12 goes on... and the bridge holds.
Coin 13 goes on... and the bridge COLLAPSES!

            /\              /\  /\  /\  /\  /\  /\  /\  /\
###########/  \            /  \/  \/  \/  \/  \/  \/  \/  \###########
                  O O O
                O O O O O
                O O O O O
                /\  /\  /\
               /  \/  \/  \
            7  [7] [1] [4]  9   5   6   6   5   5   7   6
          |    You    |    Ada    |   Bram    |   Cleo    |
round 1   |    9.0    |   12.0    |11.9 (12.1)|   12.2    |
round 2   |    9.0    |   12.3    |13.0 (13.1)|   13.5    |
round 3   |    9.0    |   12.7    |11.6 (13.0)|   13.4    |
round 4   |    9.0    |   12.5    |11.7 (12.7)|   13.0    |
round 5   |    9.0    |   12.3    |13.6 (12.6)|   12.8    |
round 6   |    9.0    |   12.3    |11.9 (12.6)|   12.7    |
round 7   |    9.0    |   12.2    |12.1 (12.4)|   12.6    |
round 8   |    9.0    |   12.2    |12.2 (12.4)|   12.2    |
round 9   |    9.0    |   12.3    |           |           |
          |-----------|-----------|-----------|-----------|
tickets   |    -78    |    +21    |    +26    |    +31    |
cash      |  +747.6   |  -183.0   |  -251.2   |  -313.4   |
profit    |  -188.4   |   +69.0   |   +60.8   |   +58.6   |

After each bluff, in brackets, is what the rival really thought.
It held 12 coins, so each ticket pays 12 points.
Ada wins with +69.0. You end on -188.4.

Standings after 3 of 3 bridges:
  1. Bram     +69.4
  2. Ada      +66.4
  3. Cleo     +29.1
  4. You     -164.9

You left the match, so nobody wins it.
To play this match again, add --bridges 3 --seed 1016
