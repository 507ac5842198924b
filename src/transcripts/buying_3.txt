COINS ON A PAPER BRIDGE

The bridge has 12 pleats, each with a hidden strength from 1 to 9. Any three
pleats in a row can carry as many coins as their strengths add up to, and the
weakest three decide when it falls. You've inspected three pleats, and so has
each rival. It starts with 3 coins, and another goes on after each round.

A ticket pays one point for each coin that the bridge finally holds. In each
round, everyone quotes a price. Each of the others may then buy a ticket from
them for 0.5 more, or sell them one for 0.5 less. You can sell tickets that
you don't have, and then you owe what they pay. The biggest profit wins.

A low quote hints at weak pleats, and your rivals read your quotes too.
  Ada quotes what she thinks, and believes what she hears.
  Bram bluffs.
  Cleo is honest, but slow to believe anyone, and only trades for a clear gain.

Type help to see this again, or quit to stop trading and watch it fall.

This is a match of 3 bridges, and the biggest total wins. An answer may be for
up to 2 tickets on the second bridge, and up to 3 after that: type b 2 or s 3.
If you quit, the match ends there, and nobody wins it.

*** Bridge 1 of 3: 1 ticket an answer ***

=== Round 1: 3 coins ===

                                O O O
            /\  /\  /\  /\  /\  /\  /\  /\  /\  /\  /\  /\
###########/  \/  \/  \/  \/  \/  \/  \/  \/  \/  \/  \/  \###########
########### 1   7   2   ?   ?   ?   ?   ?   ?   ?   ?   ?  ###########
          |    You    |   Cleo    |    Ada    |   Bram    |

Going by your pleats and the coins alone, a ticket is worth about 8.4.

Your quote. At what price will you trade?
  Cleo passes. Ada buys at 10.5. Bram passes.

Cleo quotes 10.8. (b)uy at 11.3, (s)ell at 10.3 or (p)ass?
  You pass. Ada passes. Bram buys at 11.3.

Ada quotes 11.1. (b)uy at 11.6, (s)ell at 10.6 or (p)ass?
  You pass. Cleo passes. Bram buys at 11.6.

Bram quotes 12.9. (b)uy at 13.4, (s)ell at 12.4 or (p)ass?
  You pass. Cleo sells at 12.4. Ada sells at 12.4.

Coin 4 goes on... and the bridge holds.

=== Round 2: 4 coins ===

                               O O O O
            /\  /\  /\  /\  /\  /\  /\  /\  /\  /\  /\  /\
###########/  \/  \/  \/  \/  \/  \/  \/  \/  \/  \/  \/  \###########
########### 1   7   2   ?   ?   ?   ?   ?   ?   ?   ?   ?  ###########
          |    You    |   Cleo    |    Ada    |   Bram    |
quoted    |   10.0    |   10.8    |   11.1    |   12.9    |
tickets   |    -1     |    -2     |    -1     |    +4     |

Going by your pleats and the coins alone, a ticket is worth about 8.4.
If the next coin breaks it, you end on +6.5. Each it holds costs you 1.

Your quote. At what price will you trade?
  Cleo buys at 10.5. Ada buys at 10.5. Bram buys at 10.5.

Cleo quotes 12.3. (b)uy at 12.8, (s)ell at 11.8 or (p)ass?
  You pass. Ada sells at 11.8. Bram passes.

Ada quotes 11.5. (b)uy at 12.0, (s)ell at 11.0 or (p)ass?
  You pass. Cleo passes. Bram passes.

Bram quotes 10.5. (b)uy at 11.0, (s)ell at 10.0 or (p)ass?
  You pass. Cleo buys at 11.0. Ada buys at 11.0.

Coin 5 goes on... and the bridge holds.

=== Round 3: 5 coins ===

                              O O O O O
            /\  /\  /\  /\  /\  /\  /\  /\  /\  /\  /\  /\
###########/  \/  \/  \/  \/  \/  \/  \/  \/  \/  \/  \/  \###########
########### 1   7   2   ?   ?   ?   ?   ?   ?   ?   ?   ?  ###########
          |    You    |   Cleo    |    Ada    |   Bram    |
quoted    |   10.0    |   12.3    |   11.5    |   10.5    |
tickets   |    -4     |    +1     |     0     |    +3     |

Going by your pleats and the coins alone, a ticket is worth about 8.6.
If the next coin breaks it, you end on +22.0. Each it holds costs you 4.

Your quote. At what price will you trade?
  Cleo buys at 10.5. Ada buys at 10.5. Bram buys at 10.5.

Cleo quotes 12.6. (b)uy at 13.1, (s)ell at 12.1 or (p)ass?
  You pass. Ada sells at 12.1. Bram passes.

Ada quotes 11.5. (b)uy at 12.0, (s)ell at 11.0 or (p)ass?
  You pass. Cleo buys at 12.0. Bram buys at 12.0.

Bram quotes 12.7. (b)uy at 13.2, (s)ell at 12.2 or (p)ass?
  You pass. Cleo passes. Ada sells at 12.2.

Coin 6 goes on... and the bridge holds.

=== Round 4: 6 coins ===

                             O O O O O O
            /\  /\  /\  /\  /\  /\  /\  /\  /\  /\  /\  /\
###########/  \/  \/  \/  \/  \/  \/  \/  \/  \/  \/  \/  \###########
########### 1   7   2   ?   ?   ?   ?   ?   ?   ?   ?   ?  ###########
          |    You    |   Cleo    |    Ada    |   Bram    |
quoted    |   10.0    |   12.6    |   11.5    |   12.7    |
tickets   |    -7     |    +4     |    -3     |    +6     |

Going by your pleats and the coins alone, a ticket is worth about 8.8.
If the next coin breaks it, you end on +31.5. Each it holds costs you 7.

Your quote. At what price will you trade?
  Cleo buys at 10.5. Ada buys at 10.5. Bram buys at 10.5.

Cleo quotes 12.4. (b)uy at 12.9, (s)ell at 11.9 or (p)ass?
  You pass. Ada passes. Bram passes.

Ada quotes 12.1. (b)uy at 12.6, (s)ell at 11.6 or (p)ass?
  You pass. Cleo passes. Bram passes.

Bram quotes 10.8. (b)uy at 11.3, (s)ell at 10.3 or (p)ass?
  You pass. Cleo buys at 11.3. Ada buys at 11.3.

Coin 7 goes on... and the bridge holds.

=== Round 5: 7 coins ===

                            O O O O O O O
            /\  /\  /\  /\  /\  /\  /\  /\  /\  /\  /\  /\
###########/  \/  \/  \/  \/  \/  \/  \/  \/  \/  \/  \/  \###########
########### 1   7   2   ?   ?   ?   ?   ?   ?   ?   ?   ?  ###########
          |    You    |   Cleo    |    Ada    |   Bram    |
quoted    |   10.0    |   12.4    |   12.1    |   10.8    |
tickets   |    -10    |    +6     |    -1     |    +5     |

Going by your pleats and the coins alone, a ticket is worth about 9.1.
If the next coin breaks it, you end on +35.0. Each it holds costs you 10.

Your quote. At what price will you trade?
  Cleo buys at 10.5. Ada buys at 10.5. Bram buys at 10.5.

Cleo quotes 12.5. (b)uy at 13.0, (s)ell at 12.0 or (p)ass?
  You pass. Ada passes. Bram passes.

Ada quotes 12.0. (b)uy at 12.5, (s)ell at 11.5 or (p)ass?
  You pass. Cleo passes. Bram passes.

Bram quotes 13.7. (b)uy at 14.2, (s)ell at 13.2 or (p)ass?
  You pass. Cleo sells at 13.2. Ada sells at 13.2.

Coin 8 goes on... and the bridge holds.

=== Round 6: 8 coins ===

                           O O O O O O O O
            /\  /\  /\  /\  /\  /\  /\  /\  /\  /\  /\  /\
###########/  \/  \/  \/  \/  \/  \/  \/  \/  \/  \/  \/  \###########
########### 1   7   2   ?   ?   ?   ?   ?   ?   ?   ?   ?  ###########
          |    You    |   Cleo    |    Ada    |   Bram    |
quoted    |   10.0    |   12.5    |   12.0    |   13.7    |
tickets   |    -13    |    +6     |    -1     |    +8     |

Going by your pleats and the coins alone, a ticket is worth about 9.5.
If the next coin breaks it, you end on +32.5. Each it holds costs you 13.

Your quote. At what price will you trade?
  Cleo buys at 10.5. Ada buys at 10.5. Bram buys at 10.5.

Cleo quotes 12.4. (b)uy at 12.9, (s)ell at 11.9 or (p)ass?
  You pass. Ada passes. Bram passes.

Ada quotes 12.0. (b)uy at 12.5, (s)ell at 11.5 or (p)ass?
  You pass. Cleo passes. Bram passes.

Bram quotes 13.1. (b)uy at 13.6, (s)ell at 12.6 or (p)ass?
  You pass. Cleo passes. Ada sells at 12.6.

Coin 9 goes on... and the bridge holds.

=== Round 7: 9 coins ===

                          O O O O O O O O O
            /\  /\  /\  /\  /\  /\  /\  /\  /\  /\  /\  /\
###########/  \/  \/  \/  \/  \/  \/  \/  \/  \/  \/  \/  \###########
########### 1   7   2   ?   ?   ?   ?   ?   ?   ?   ?   ?  ###########
          |    You    |   Cleo    |    Ada    |   Bram    |
quoted    |   10.0    |   12.4    |   12.0    |   13.1    |
tickets   |    -16    |    +7     |    -1     |    +10    |

Going by your pleats and the coins alone, a ticket is worth about 9.8.
If the next coin breaks it, you end on +24.0. Each it holds costs you 16.

Your quote. At what price will you trade?
  Cleo buys at 10.5. Ada buys at 10.5. Bram buys at 10.5.

Cleo quotes 12.3. (b)uy at 12.8, (s)ell at 11.8 or (p)ass?
  You pass. Ada passes. Bram passes.

Ada quotes 12.1. (b)uy at 12.6, (s)ell at 11.6 or (p)ass?
  You pass. Cleo passes. Bram passes.

Bram quotes 12.8. (b)uy at 13.3, (s)ell at 12.3 or (p)ass?
  You pass. Cleo passes. Ada sells at 12.3.

Coin 10 goes on... and the bridge holds.

=== Round 8: 10 coins ===

                                  O
                          O O O O O O O O O
            /\  /\  /\  /\  /\  /\  /\  /\  /\  /\  /\  /\
###########/  \/  \/  \/  \/  \/  \/  \/  \/  \/  \/  \/  \###########
########### 1   7   2   ?   ?   ?   ?   ?   ?   ?   ?   ?  ###########
          |    You    |   Cleo    |    Ada    |   Bram    |
quoted    |   10.0    |   12.3    |   12.1    |   12.8    |
tickets   |    -19    |    +8     |    -1     |    +12    |

Going by your pleats and the coins alone, a ticket is worth about 10.0.
If the next coin breaks it, you end on +9.5. Each it holds costs you 19.

Your quote. At what price will you trade?
  Cleo buys at 10.5. Ada buys at 10.5. Bram buys at 10.5.

Cleo quotes 12.2. (b)uy at 12.7, (s)ell at 11.7 or (p)ass?
  You pass. Ada passes. Bram passes.

Ada quotes 12.1. (b)uy at 12.6, (s)ell at 11.6 or (p)ass?
  You pass. Cleo passes. Bram passes.

Bram quotes 12.8. (b)uy at 13.3, (s)ell at 12.3 or (p)ass?
  You pass. Cleo passes. Ada sells at 12.3.

Coin 11 goes on... and the bridge COLLAPSES!

                        /\  /\  /\  /\  /\  /\  /\  /\  /\
###########            /  \/  \/  \/  \/  \/  \/  \/  \/  \###########
                O
            O O O O O
            O O O O O
            /\  /\  /\
           /  \/  \/  \
           [1] [7] [2]  7   3   6   3   8   9   6   9   9
          |    You    |   Cleo    |    Ada    |   Bram    |
round 1   |   10.0    |   10.8    |   11.1    |12.9 (11.9)|
round 2   |   10.0    |   12.3    |   11.5    |10.5 (11.9)|
round 3   |   10.0    |   12.6    |   11.5    |12.7 (12.3)|
round 4   |   10.0    |   12.4    |   12.1    |10.8 (12.3)|
round 5   |   10.0    |   12.5    |   12.0    |13.7 (12.3)|
round 6   |   10.0    |   12.4    |   12.0    |13.1 (12.3)|
round 7   |   10.0    |   12.3    |   12.1    |12.8 (12.3)|
round 8   |   10.0    |   12.2    |   12.1    |12.8 (12.3)|
          |-----------|-----------|-----------|-----------|
tickets   |    -22    |    +9     |    -1     |    +14    |
cash      |  +231.0   |   -94.8   |   +28.2   |  -164.4   |
profit    |   +11.0   |   -4.8    |   +18.2   |   -24.4   |

After each bluff, in brackets, is what the rival really thought.
It held 10 coins, so each ticket pays 10 points.
Ada wins with +18.2. You end on +11.0.

Standings after 1 of 3 bridges:
  1. Ada      +18.2
  2. You      +11.0
  3. Cleo      -4.8
  4. Bram     -24.4

Press Enter for bridge 2, or type quit.

*** Bridge 2 of 3: up to 2 tickets an answer ***

=== Round 1: 3 coins ===

                                O O O
            /\  /\  /\  /\  /\  /\  /\  /\  /\  /\  /\  /\
###########/  \/  \/  \/  \/  \/  \/  \/  \/  \/  \/  \/  \###########
########### ?   ?   ?   8   3   4   ?   ?   ?   ?   ?   ?  ###########
          |   Cleo    |    You    |   Bram    |    Ada    |
match     |   -4.8    |   +11.0   |   -24.4   |   +18.2   |

Going by your pleats and the coins alone, a ticket is worth about 9.5.

Cleo quotes 3.0. (b)uy at 3.5, (s)ell at 2.5 or (p)ass?
  You pass. Bram buys 2 at 3.5. Ada buys 2 at 3.5.

Your quote. At what price will you trade?
  Cleo sells 2 at 9.5. Bram sells 2 at 9.5. Ada sells 2 at 9.5.

Bram quotes 6.8. (b)uy at 7.3, (s)ell at 6.3 or (p)ass?
  Cleo sells 2 at 6.3. You pass. Ada sells at 6.3.

Ada quotes 4.5. (b)uy at 5.0, (s)ell at 4.0 or (p)ass?
  Cleo sells at 4.0. You pass. Bram passes.

Coin 4 goes on... and the bridge COLLAPSES!

                        /\  /\  /\  /\  /\  /\  /\  /\  /\
###########            /  \/  \/  \/  \/  \/  \/  \/  \/  \###########
             O O O O
            /\  /\  /\
           /  \/  \/  \
           [1] [1] [1]  8   3   4   5   3   1   5   1   2
          |   Cleo    |    You    |   Bram    |    Ada    |
round 1   |    3.0    |   10.0    | 6.8 (6.4) |    4.5    |
          |-----------|-----------|-----------|-----------|
tickets   |    -9     |    +6     |    +3     |     0     |
cash      |   +49.6   |   -57.0   |   -6.9    |   +14.3   |
profit    |   +22.6   |   -39.0   |   +2.1    |   +14.3   |

After each bluff, in brackets, is what the rival really thought.
It held 3 coins, so each ticket pays 3 points.
Cleo wins with +22.6. You end on -39.0.

Standings after 2 of 3 bridges:
  1. Ada      +32.5
  2. Cleo     +17.8
  3. Bram     -22.3
  4. You      -28.0

Press Enter for bridge 3, or type quit.

*** Bridge 3 of 3: up to 3 tickets an answer ***

=== Round 1: 3 coins ===

                                O O O
            /\  /\  /\  /\  /\  /\  /\  /\  /\  /\  /\  /\
###########/  \/  \/  \/  \/  \/  \/  \/  \/  \/  \/  \/  \###########
########### ?   ?   ?   5   9   5   ?   ?   ?   ?   ?   ?  ###########
          |   Bram    |    You    |    Ada    |   Cleo    |
match     |   -22.3   |   -28.0   |   +32.5   |   +17.8   |

Going by your pleats and the coins alone, a ticket is worth about 10.2.

Bram quotes 10.3. (b)uy at 10.8, (s)ell at 9.8 or (p)ass?
  You pass. Ada passes. Cleo passes.

Your quote. At what price will you trade?
  Bram buys 2 at 10.5. Ada buys at 10.5. Cleo passes.

Ada quotes 11.1. (b)uy at 11.6, (s)ell at 10.6 or (p)ass?
  Bram buys at 11.6. You pass. Cleo passes.

Cleo quotes 11.0. (b)uy at 11.5, (s)ell at 10.5 or (p)ass?
  Bram buys at 11.5. You pass. Ada passes.

Coin 4 goes on... and the bridge holds.

=== Round 2: 4 coins ===

                               O O O O
            /\  /\  /\  /\  /\  /\  /\  /\  /\  /\  /\  /\
###########/  \/  \/  \/  \/  \/  \/  \/  \/  \/  \/  \/  \###########
########### ?   ?   ?   5   9   5   ?   ?   ?   ?   ?   ?  ###########
          |   Bram    |    You    |    Ada    |   Cleo    |
match     |   -22.3   |   -28.0   |   +32.5   |   +17.8   |
quoted    |   10.3    |   10.0    |   11.1    |   11.0    |
tickets   |    +4     |    -3     |     0     |    -1     |

Going by your pleats and the coins alone, a ticket is worth about 10.2.
If the next coin breaks it, you end on +19.5. Each it holds costs you 3.

Bram quotes 11.6. (b)uy at 12.1, (s)ell at 11.1 or (p)ass?
  You pass. Ada sells at 11.1. Cleo passes.

Your quote. At what price will you trade?
  Bram buys at 10.5. Ada buys at 10.5. Cleo buys at 10.5.

Ada quotes 10.8. (b)uy at 11.3, (s)ell at 10.3 or (p)ass?
  Bram buys at 11.3. You pass. Cleo passes.

Cleo quotes 11.2. (b)uy at 11.7, (s)ell at 10.7 or (p)ass?
  Bram passes. You pass. Ada sells at 10.7.

Coin 5 goes on... and the bridge holds.

=== Round 3: 5 coins ===

                              O O O O O
            /\  /\  /\  /\  /\  /\  /\  /\  /\  /\  /\  /\
###########/  \/  \/  \/  \/  \/  \/  \/  \/  \/  \/  \/  \###########
########### ?   ?   ?   5   9   5   ?   ?   ?   ?   ?   ?  ###########
          |   Bram    |    You    |    Ada    |   Cleo    |
match     |   -22.3   |   -28.0   |   +32.5   |   +17.8   |
quoted    |   11.6    |   10.0    |   10.8    |   11.2    |
tickets   |    +7     |    -6     |    -2     |    +1     |

Going by your pleats and the coins alone, a ticket is worth about 10.4.
If the next coin breaks it, you end on +33.0. Each it holds costs you 6.

Bram quotes 10.6. (b)uy at 11.1, (s)ell at 10.1 or (p)ass?
  You pass. Ada passes. Cleo passes.

Your quote. At what price will you trade?
  Bram buys at 10.5. Ada passes. Cleo buys at 10.5.

Ada quotes 10.3. (b)uy at 10.8, (s)ell at 9.8 or (p)ass?
  Bram passes. You pass. Cleo passes.

Cleo quotes 10.9. (b)uy at 11.4, (s)ell at 10.4 or (p)ass?
  Bram passes. You pass. Ada sells at 10.4.

Coin 6 goes on... and the bridge holds.

=== Round 4: 6 coins ===

                             O O O O O O
            /\  /\  /\  /\  /\  /\  /\  /\  /\  /\  /\  /\
###########/  \/  \/  \/  \/  \/  \/  \/  \/  \/  \/  \/  \###########
########### ?   ?   ?   5   9   5   ?   ?   ?   ?   ?   ?  ###########
          |   Bram    |    You    |    Ada    |   Cleo    |
match     |   -22.3   |   -28.0   |   +32.5   |   +17.8   |
quoted    |   10.6    |   10.0    |   10.3    |   10.9    |
tickets   |    +8     |    -8     |    -3     |    +3     |

Going by your pleats and the coins alone, a ticket is worth about 10.6.
If the next coin breaks it, you end on +36.0. Each it holds costs you 8.

Bram quotes 11.9. (b)uy at 12.4, (s)ell at 11.4 or (p)ass?
  You pass. Ada sells 2 at 11.4. Cleo sells at 11.4.

Your quote. At what price will you trade?
  Bram passes. Ada passes. Cleo passes.

Ada quotes 10.5. (b)uy at 11.0, (s)ell at 10.0 or (p)ass?
  Bram passes. You pass. Cleo passes.

Cleo quotes 10.6. (b)uy at 11.1, (s)ell at 10.1 or (p)ass?
  Bram passes. You pass. Ada passes.

Coin 7 goes on... and the bridge holds.

=== Round 5: 7 coins ===

                            O O O O O O O
            /\  /\  /\  /\  /\  /\  /\  /\  /\  /\  /\  /\
###########/  \/  \/  \/  \/  \/  \/  \/  \/  \/  \/  \/  \###########
########### ?   ?   ?   5   9   5   ?   ?   ?   ?   ?   ?  ###########
          |   Bram    |    You    |    Ada    |   Cleo    |
match     |   -22.3   |   -28.0   |   +32.5   |   +17.8   |
quoted    |   11.9    |   10.0    |   10.5    |   10.6    |
tickets   |    +11    |    -8     |    -5     |    +2     |

Going by your pleats and the coins alone, a ticket is worth about 10.8.
If the next coin breaks it, you end on +28.0. Each it holds costs you 8.

Bram quotes 12.0. (b)uy at 12.5, (s)ell at 11.5 or (p)ass?
  You pass. Ada sells at 11.5. Cleo sells at 11.5.

Your quote. At what price will you trade?
  Bram passes. Ada buys at 10.5. Cleo passes.

Ada quotes 10.6. (b)uy at 11.1, (s)ell at 10.1 or (p)ass?
  Bram passes. You pass. Cleo passes.

Cleo quotes 10.8. (b)uy at 11.3, (s)ell at 10.3 or (p)ass?
  Bram passes. You pass. Ada passes.

Coin 8 goes on... and the bridge holds.

=== Round 6: 8 coins ===

                           O O O O O O O O
            /\  /\  /\  /\  /\  /\  /\  /\  /\  /\  /\  /\
###########/  \/  \/  \/  \/  \/  \/  \/  \/  \/  \/  \/  \###########
########### ?   ?   ?   5   9   5   ?   ?   ?   ?   ?   ?  ###########
          |   Bram    |    You    |    Ada    |   Cleo    |
match     |   -22.3   |   -28.0   |   +32.5   |   +17.8   |
quoted    |   12.0    |   10.0    |   10.6    |   10.8    |
tickets   |    +13    |    -9     |    -5     |    +1     |

Going by your pleats and the coins alone, a ticket is worth about 11.2.
If the next coin breaks it, you end on +22.5. Each it holds costs you 9.

Bram quotes 9.5. (b)uy at 10.0, (s)ell at 9.0 or (p)ass?
  You pass. Ada buys at 10.0. Cleo buys at 10.0.

Your quote. At what price will you trade?
  Bram buys at 10.5. Ada buys at 10.5. Cleo buys at 10.5.

Ada quotes 10.6. (b)uy at 11.1, (s)ell at 10.1 or (p)ass?
  Bram passes. You pass. Cleo passes.

Cleo quotes 10.9. (b)uy at 11.4, (s)ell at 10.4 or (p)ass?
  Bram passes. You pass. Ada passes.

Coin 9 goes on... and the bridge holds.

=== Round 7: 9 coins ===

                          O O O O O O O O O
            /\  /\  /\  /\  /\  /\  /\  /\  /\  /\  /\  /\
###########/  \/  \/  \/  \/  \/  \/  \/  \/  \/  \/  \/  \###########
########### ?   ?   ?   5   9   5   ?   ?   ?   ?   ?   ?  ###########
          |   Bram    |    You    |    Ada    |   Cleo    |
match     |   -22.3   |   -28.0   |   +32.5   |   +17.8   |
quoted    |    9.5    |   10.0    |   10.6    |   10.9    |
tickets   |    +12    |    -12    |    -3     |    +3     |

Going by your pleats and the coins alone, a ticket is worth about 11.7.
If the next coin breaks it, you end on +18.0. Each it holds costs you 12.

Bram quotes 11.9. (b)uy at 12.4, (s)ell at 11.4 or (p)ass?
  You pass. Ada sells at 11.4. Cleo sells at 11.4.

Your quote. At what price will you trade?
  Bram buys at 10.5. Ada buys at 10.5. Cleo buys at 10.5.

Ada quotes 10.6. (b)uy at 11.1, (s)ell at 10.1 or (p)ass?
  Bram passes. You pass. Cleo passes.

Cleo quotes 11.1. (b)uy at 11.6, (s)ell at 10.6 or (p)ass?
  Bram passes. You pass. Ada passes.

Coin 10 goes on... and the bridge holds.

=== Round 8: 10 coins ===

                                  O
                          O O O O O O O O O
            /\  /\  /\  /\  /\  /\  /\  /\  /\  /\  /\  /\
###########/  \/  \/  \/  \/  \/  \/  \/  \/  \/  \/  \/  \###########
########### ?   ?   ?   5   9   5   ?   ?   ?   ?   ?   ?  ###########
          |   Bram    |    You    |    Ada    |   Cleo    |
match     |   -22.3   |   -28.0   |   +32.5   |   +17.8   |
quoted    |   11.9    |   10.0    |   10.6    |   11.1    |
tickets   |    +15    |    -15    |    -3     |    +3     |

Going by your pleats and the coins alone, a ticket is worth about 12.2.
If the next coin breaks it, you end on +7.5. Each it holds costs you 15.

Bram quotes 11.2. (b)uy at 11.7, (s)ell at 10.7 or (p)ass?
  You buy 3 at 11.7. Ada sells at 10.7. Cleo passes.

Your quote. At what price will you trade?
  Bram buys at 10.5. Ada buys at 10.5. Cleo buys at 10.5.

Ada quotes 10.6. (b)uy at 11.1, (s)ell at 10.1 or (p)ass?
  Bram buys at 11.1. You pass. Cleo buys at 11.1.

Cleo quotes 11.3. (b)uy at 11.8, (s)ell at 10.8 or (p)ass?
  Trading is closed. The trades so far still stand.

Coin 11 goes on... and the bridge holds.
Coin 12 goes on... and the bridge holds.
Coin 13 goes on... and the bridge COLLAPSES!

            /\  /\  /\  /\  /\  /\  /\  /\  /\
###########/  \/  \/  \/  \/  \/  \/  \/  \/  \            ###########
                                                  O O O
                                                O O O O O
                                                O O O O O
                                                /\  /\  /\
                                               /  \/  \/  \
            9   5   8   5   9   5   3   5   7  [6] [5] [1]
          |   Bram    |    You    |    Ada    |   Cleo    |
round 1   |10.3 (10.0)|   10.0    |   11.1    |   11.0    |
round 2   |11.6 (11.7)|   10.0    |   10.8    |   11.2    |
round 3   |10.6 (11.1)|   10.0    |   10.3    |   10.9    |
round 4   |11.9 (10.5)|   10.0    |   10.5    |   10.6    |
round 5   |12.0 (10.5)|   10.0    |   10.6    |   10.8    |
round 6   |9.5 (10.7) |   10.0    |   10.6    |   10.9    |
round 7   |11.9 (10.8)|   10.0    |   10.6    |   11.1    |
round 8   |11.2 (11.1)|   10.0    |   10.6    |           |
          |-----------|-----------|-----------|-----------|
tickets   |    +15    |    -15    |    -5     |    +5     |
cash      |  -165.7   |  +153.9   |   +60.7   |   -48.9   |
profit    |   +14.3   |   -26.1   |   +0.7    |   +11.1   |

After each bluff, in brackets, is what the rival really thought.
It held 12 coins, so each ticket pays 12 points.
Bram wins with +14.3. You end on -26.1.

Standings after 3 of 3 bridges:
  1. Ada      +33.2
  2. Cleo     +28.9
  3. Bram      -8.0
  4. You      -54.1

You left the match, so nobody wins it.
To play this match again, add --bridges 3 --seed 2487
