COINS ON A PAPER BRIDGE

The bridge has 12 pleats, each with a hidden strength from 1 to 9. Any three
pleats in a row can carry as many coins as their strengths add up to, and the
weakest three decide when it falls. You've inspected three pleats, and so has
each rival. It starts with 3 coins, and another goes on after each round.

A ticket pays one point for each coin that the bridge finally holds. In each
round, everyone quotes a price. Each of the others may then buy a ticket from
them for 0.5 more, or sell them one for 0.5 less. You can sell tickets that
you don't have, and then you owe what they pay. The biggest profit wins.

A low quote hints at weak pleats, and your rivals read your quotes too.
  Ada quotes what she thinks, and believes what she hears.
  Bram bluffs.
  Cleo is honest, but slow to believe anyone, and only trades for a clear gain.

Type help to see this again, or quit to stop trading and watch it fall.

This is a match of 3 bridges, and the biggest total wins. An answer may be for
up to 2 tickets on the second bridge, and up to 3 after that: type b 2 or s 3.
If you quit, the match ends there, and nobody wins it.

*** Bridge 1 of 3: 1 ticket an answer ***

=== Round 1: 3 coins ===

                                O O O
            /\  /\  /\  /\  /\  /\  /\  /\  /\  /\  /\  /\
###########/  \/  \/  \/  \/  \/  \/  \/  \/  \/  \/  \/  \###########
########### ?   ?   ?   ?   ?   ?   1   3   2   ?   ?   ?  ###########
          |   Cleo    |   Bram    |    You    |    Ada    |

Going by your pleats and the coins alone, a ticket is worth about 5.7.

Cleo quotes 9.2. (b)uy at 9.7, (s)ell at 8.7 or (p)ass?
  Bram sells at 8.7. You pass. Ada buys at 9.7.

Bram quotes 8.7. (b)uy at 9.2, (s)ell at 8.2 or (p)ass?
  Cleo passes. You pass. Ada passes.

Your quote. At what price will you trade?
  Cleo passes. Bram sells at 8.5. Ada passes.

Ada quotes 8.3. (b)uy at 8.8, (s)ell at 7.8 or (p)ass?
  Cleo passes. Bram sells at 7.8. You pass.

Coin 4 goes on... and the bridge holds.

=== Round 2: 4 coins ===

                               O O O O
            /\  /\  /\  /\  /\  /\  /\  /\  /\  /\  /\  /\
###########/  \/  \/  \/  \/  \/  \/  \/  \/  \/  \/  \/  \###########
########### ?   ?   ?   ?   ?   ?   1   3   2   ?   ?   ?  ###########
          |   Cleo    |   Bram    |    You    |    Ada    |
quoted    |    9.2    |    8.7    |    9.0    |    8.3    |
tickets   |     0     |    -3     |    +1     |    +2     |

Going by your pleats and the coins alone, a ticket is worth about 5.8.
If the next coin breaks it, you end on -4.5. Each it holds gains you 1.

Cleo quotes 8.4. (b)uy at 8.9, (s)ell at 7.9 or (p)ass?
  Bram sells at 7.9. You pass. Ada sells at 7.9.

Bram quotes 7.6. (b)uy at 8.1, (s)ell at 7.1 or (p)ass?
  Cleo passes. You pass. Ada passes.

Your quote. At what price will you trade?
  Cleo sells at 8.5. Bram sells at 8.5. Ada sells at 8.5.

Ada quotes 7.5. (b)uy at 8.0, (s)ell at 7.0 or (p)ass?
  Cleo passes. Bram buys at 8.0. You pass.

Coin 5 goes on... and the bridge COLLAPSES!

            /\  /\  /\  /\              /\  /\  /\  /\  /\
###########/  \/  \/  \/  \            /  \/  \/  \/  \/  \###########
                            O O O O O
                            /\  /\  /\
                           /  \/  \/  \
            6   1   6   7  [2] [1] [1]  3   2   5   4   7
          |   Cleo    |   Bram    |    You    |    Ada    |
round 1   |    9.2    | 8.7 (7.5) |    9.0    |    8.3    |
round 2   |    8.4    | 7.6 (7.7) |    9.0    |    7.5    |
          |-----------|-----------|-----------|-----------|
tickets   |    +1     |    -4     |    +4     |    -1     |
cash      |   -6.3    |   +33.4   |   -34.0   |   +6.9    |
profit    |   -2.3    |   +17.4   |   -18.0   |   +2.9    |

After each bluff, in brackets, is what the rival really thought.
It held 4 coins, so each ticket pays 4 points.
Bram wins with +17.4. You end on -18.0.

Standings after 1 of 3 bridges:
  1. Bram     +17.4
  2. Ada       +2.9
  3. Cleo      -2.3
  4. You      -18.0

Press Enter for bridge 2, or type quit.

*** Bridge 2 of 3: up to 2 tickets an answer ***

=== Round 1: 3 coins ===

                                O O O
            /\  /\  /\  /\  /\  /\  /\  /\  /\  /\  /\  /\
###########/  \/  \/  \/  \/  \/  \/  \/  \/  \/  \/  \/  \###########
########### ?   ?   ?   ?   ?   ?   5   8   2   ?   ?   ?  ###########
          |   Cleo    |   Bram    |    You    |    Ada    |
match     |   -2.3    |   +17.4   |   -18.0   |   +2.9    |

Going by your pleats and the coins alone, a ticket is worth about 9.5.

Cleo quotes 10.0. (b)uy at 10.5, (s)ell at 9.5 or (p)ass?
  Bram buys at 10.5. You pass. Ada buys at 10.5.

Bram quotes 10.8. (b)uy at 11.3, (s)ell at 10.3 or (p)ass?
  Cleo passes. You pass. Ada buys at 11.3.

Your quote. At what price will you trade?
  Cleo buys 2 at 9.5. Bram buys 2 at 9.5. Ada buys 2 at 9.5.

Ada quotes 11.5. (b)uy at 12.0, (s)ell at 11.0 or (p)ass?
  Cleo buys at 12.0. Bram buys at 12.0. You pass.

Coin 4 goes on... and the bridge holds.

=== Round 2: 4 coins ===

                               O O O O
            /\  /\  /\  /\  /\  /\  /\  /\  /\  /\  /\  /\
###########/  \/  \/  \/  \/  \/  \/  \/  \/  \/  \/  \/  \###########
########### ?   ?   ?   ?   ?   ?   5   8   2   ?   ?   ?  ###########
          |   Cleo    |   Bram    |    You    |    Ada    |
match     |   -2.3    |   +17.4   |   -18.0   |   +2.9    |
quoted    |   10.0    |   10.8    |    9.0    |   11.5    |
tickets   |    +1     |    +3     |    -6     |    +2     |

Going by your pleats and the coins alone, a ticket is worth about 9.5.
If the next coin breaks it, you end on +33.0. Each it holds costs you 6.

Cleo quotes 12.6. (b)uy at 13.1, (s)ell at 12.1 or (p)ass?
  Bram passes. You pass. Ada passes.

Bram quotes 12.6. (b)uy at 13.1, (s)ell at 12.1 or (p)ass?
  Cleo passes. You pass. Ada passes.

Your quote. At what price will you trade?
  Cleo buys 2 at 9.5. Bram buys 2 at 9.5. Ada buys 2 at 9.5.

Ada quotes 12.8. (b)uy at 13.3, (s)ell at 12.3 or (p)ass?
  Cleo passes. Bram passes. You pass.

Coin 5 goes on... and the bridge holds.

=== Round 3: 5 coins ===

                              O O O O O
            /\  /\  /\  /\  /\  /\  /\  /\  /\  /\  /\  /\
###########/  \/  \/  \/  \/  \/  \/  \/  \/  \/  \/  \/  \###########
########### ?   ?   ?   ?   ?   ?   5   8   2   ?   ?   ?  ###########
          |   Cleo    |   Bram    |    You    |    Ada    |
match     |   -2.3    |   +17.4   |   -18.0   |   +2.9    |
quoted    |   12.6    |   12.6    |    9.0    |   12.8    |
tickets   |    +3     |    +5     |    -12    |    +4     |

Going by your pleats and the coins alone, a ticket is worth about 9.7.
If the next coin breaks it, you end on +54.0. Each it holds costs you 12.

Cleo quotes 13.3. (b)uy at 13.8, (s)ell at 12.8 or (p)ass?
  Bram passes. You pass. Ada passes.

Bram quotes 14.6. (b)uy at 15.1, (s)ell at 14.1 or (p)ass?
  Cleo sells at 14.1. You pass. Ada sells at 14.1.

Your quote. At what price will you trade?
  Cleo buys 2 at 9.5. Bram buys 2 at 9.5. Ada buys 2 at 9.5.

Ada quotes 13.5. (b)uy at 14.0, (s)ell at 13.0 or (p)ass?
  Cleo passes. Bram passes. You pass.

Coin 6 goes on... and the bridge holds.

=== Round 4: 6 coins ===

                             O O O O O O
            /\  /\  /\  /\  /\  /\  /\  /\  /\  /\  /\  /\
###########/  \/  \/  \/  \/  \/  \/  \/  \/  \/  \/  \/  \###########
########### ?   ?   ?   ?   ?   ?   5   8   2   ?   ?   ?  ###########
          |   Cleo    |   Bram    |    You    |    Ada    |
match     |   -2.3    |   +17.4   |   -18.0   |   +2.9    |
quoted    |   13.3    |   14.6    |    9.0    |   13.5    |
tickets   |    +4     |    +9     |    -18    |    +5     |

Going by your pleats and the coins alone, a ticket is worth about 9.9.
If the next coin breaks it, you end on +63.0. Each it holds costs you 18.

Cleo quotes 13.7. (b)uy at 14.2, (s)ell at 13.2 or (p)ass?
  Bram passes. You pass. Ada passes.

Bram quotes 15.2. (b)uy at 15.7, (s)ell at 14.7 or (p)ass?
  Cleo sells at 14.7. You pass. Ada sells at 14.7.

Your quote. At what price will you trade?
  Cleo buys 2 at 9.5. Bram buys 2 at 9.5. Ada buys 2 at 9.5.

Ada quotes 14.1. (b)uy at 14.6, (s)ell at 13.6 or (p)ass?
  Cleo passes. Bram passes. You pass.

Coin 7 goes on... and the bridge holds.

=== Round 5: 7 coins ===

                            O O O O O O O
            /\  /\  /\  /\  /\  /\  /\  /\  /\  /\  /\  /\
###########/  \/  \/  \/  \/  \/  \/  \/  \/  \/  \/  \/  \###########
########### ?   ?   ?   ?   ?   ?   5   8   2   ?   ?   ?  ###########
          |   Cleo    |   Bram    |    You    |    Ada    |
match     |   -2.3    |   +17.4   |   -18.0   |   +2.9    |
quoted    |   13.7    |   15.2    |    9.0    |   14.1    |
tickets   |    +5     |    +13    |    -24    |    +6     |

Going by your pleats and the coins alone, a ticket is worth about 10.3.
If the next coin breaks it, you end on +60.0. Each it holds costs you 24.

Cleo quotes 14.1. (b)uy at 14.6, (s)ell at 13.6 or (p)ass?
  Bram passes. You pass. Ada passes.

Bram quotes 13.5. (b)uy at 14.0, (s)ell at 13.0 or (p)ass?
  Cleo passes. You pass. Ada buys at 14.0.

Your quote. At what price will you trade?
  Cleo buys 2 at 9.5. Bram buys 2 at 9.5. Ada buys 2 at 9.5.

Ada quotes 14.0. (b)uy at 14.5, (s)ell at 13.5 or (p)ass?
  Cleo passes. Bram passes. You pass.

Coin 8 goes on... and the bridge holds.

=== Round 6: 8 coins ===

                           O O O O O O O O
            /\  /\  /\  /\  /\  /\  /\  /\  /\  /\  /\  /\
###########/  \/  \/  \/  \/  \/  \/  \/  \/  \/  \/  \/  \###########
########### ?   ?   ?   ?   ?   ?   5   8   2   ?   ?   ?  ###########
          |   Cleo    |   Bram    |    You    |    Ada    |
match     |   -2.3    |   +17.4   |   -18.0   |   +2.9    |
quoted    |   14.1    |   13.5    |    9.0    |   14.0    |
tickets   |    +7     |    +14    |    -30    |    +9     |

Going by your pleats and the coins alone, a ticket is worth about 10.7.
If the next coin breaks it, you end on +45.0. Each it holds costs you 30.

Cleo quotes 14.2. (b)uy at 14.7, (s)ell at 13.7 or (p)ass?
  Bram passes. You pass. Ada passes.

Bram quotes 13.4. (b)uy at 13.9, (s)ell at 12.9 or (p)ass?
  Cleo buys at 13.9. You pass. Ada buys at 13.9.

Your quote. At what price will you trade?
  Cleo buys 2 at 9.5. Bram buys 2 at 9.5. Ada buys 2 at 9.5.

Ada quotes 14.0. (b)uy at 14.5, (s)ell at 13.5 or (p)ass?
  Cleo passes. Bram passes. You pass.

Coin 9 goes on... and the bridge holds.

=== Round 7: 9 coins ===

                          O O O O O O O O O
            /\  /\  /\  /\  /\  /\  /\  /\  /\  /\  /\  /\
###########/  \/  \/  \/  \/  \/  \/  \/  \/  \/  \/  \/  \###########
########### ?   ?   ?   ?   ?   ?   5   8   2   ?   ?   ?  ###########
          |   Cleo    |   Bram    |    You    |    Ada    |
match     |   -2.3    |   +17.4   |   -18.0   |   +2.9    |
quoted    |   14.2    |   13.4    |    9.0    |   14.0    |
tickets   |    +10    |    +14    |    -36    |    +12    |

Going by your pleats and the coins alone, a ticket is worth about 11.2.
If the next coin breaks it, you end on +18.0. Each it holds costs you 36.

Cleo quotes 14.1. (b)uy at 14.6, (s)ell at 13.6 or (p)ass?
  Bram passes. You pass. Ada passes.

Bram quotes 12.9. (b)uy at 13.4, (s)ell at 12.4 or (p)ass?
  Cleo buys at 13.4. You pass. Ada buys at 13.4.

Your quote. At what price will you trade?
  Cleo buys 2 at 9.5. Bram buys 2 at 9.5. Ada buys 2 at 9.5.

Ada quotes 13.9. (b)uy at 14.4, (s)ell at 13.4 or (p)ass?
  Cleo passes. Bram passes. You pass.

Coin 10 goes on... and the bridge holds.

=== Round 8: 10 coins ===

                                  O
                          O O O O O O O O O
            /\  /\  /\  /\  /\  /\  /\  /\  /\  /\  /\  /\
###########/  \/  \/  \/  \/  \/  \/  \/  \/  \/  \/  \/  \###########
########### ?   ?   ?   ?   ?   ?   5   8   2   ?   ?   ?  ###########
          |   Cleo    |   Bram    |    You    |    Ada    |
match     |   -2.3    |   +17.4   |   -18.0   |   +2.9    |
quoted    |   14.1    |   12.9    |    9.0    |   13.9    |
tickets   |    +13    |    +14    |    -42    |    +15    |

Going by your pleats and the coins alone, a ticket is worth about 11.8.
If the next coin breaks it, you end on -21.0. Each it holds costs you 42.

Cleo quotes 14.0. (b)uy at 14.5, (s)ell at 13.5 or (p)ass?
  Bram passes. You pass. Ada passes.

Bram quotes 12.8. (b)uy at 13.3, (s)ell at 12.3 or (p)ass?
  Cleo buys at 13.3. You pass. Ada buys at 13.3.

Your quote. At what price will you trade?
  Cleo buys 2 at 9.5. Bram buys 2 at 9.5. Ada buys 2 at 9.5.

Ada quotes 13.9. (b)uy at 14.4, (s)ell at 13.4 or (p)ass?
  Cleo passes. Bram passes. You pass.

Coin 11 goes on... and the bridge holds.

=== Round 9: 11 coins ===

                                 O O
                          O O O O O O O O O
            /\  /\  /\  /\  /\  /\  /\  /\  /\  /\  /\  /\
###########/  \/  \/  \/  \/  \/  \/  \/  \/  \/  \/  \/  \###########
########### ?   ?   ?   ?   ?   ?   5   8   2   ?   ?   ?  ###########
          |   Cleo    |   Bram    |    You    |    Ada    |
match     |   -2.3    |   +17.4   |   -18.0   |   +2.9    |
quoted    |   14.0    |   12.8    |    9.0    |   13.9    |
tickets   |    +16    |    +14    |    -48    |    +18    |

Going by your pleats and the coins alone, a ticket is worth about 12.4.
If the next coin breaks it, you end on -72.0. Each it holds costs you 48.

Cleo quotes 13.9. (b)uy at 14.4, (s)ell at 13.4 or (p)ass?
  Bram passes. You pass. Ada passes.

Bram quotes 12.4. (b)uy at 12.9, (s)ell at 11.9 or (p)ass?
  Cleo buys at 12.9. You pass. Ada buys at 12.9.

Your quote. At what price will you trade?
  Cleo buys 2 at 9.5. Bram buys 2 at 9.5. Ada buys 2 at 9.5.

Ada quotes 13.8. (b)uy at 14.3, (s)ell at 13.3 or (p)ass?
  Cleo passes. Bram passes. You pass.

Coin 12 goes on... and the bridge holds.

=== Round 10: 12 coins ===

                                O O O
                          O O O O O O O O O
            /\  /\  /\  /\  /\  /\  /\  /\  /\  /\  /\  /\
###########/  \/  \/  \/  \/  \/  \/  \/  \/  \/  \/  \/  \###########
########### ?   ?   ?   ?   ?   ?   5   8   2   ?   ?   ?  ###########
          |   Cleo    |   Bram    |    You    |    Ada    |
match     |   -2.3    |   +17.4   |   -18.0   |   +2.9    |
quoted    |   13.9    |   12.4    |    9.0    |   13.8    |
tickets   |    +19    |    +14    |    -54    |    +21    |

Going by your pleats and the coins alone, a ticket is worth about 13.1.
If the next coin breaks it, you end on -135.0. Each it holds costs you 54.

Cleo quotes 13.8. (b)uy at 14.3, (s)ell at 13.3 or (p)ass?
  Bram passes. You pass. Ada passes.

Bram quotes 14.8. (b)uy at 15.3, (s)ell at 14.3 or (p)ass?
  Cleo sells at 14.3. You pass. Ada sells at 14.3.

Your quote. At what price will you trade?
  Cleo buys 2 at 9.5. Bram buys 2 at 9.5. Ada buys 2 at 9.5.

Ada quotes 13.9. (b)uy at 14.4, (s)ell at 13.4 or (p)ass?
  Cleo passes. Bram passes. You pass.

Coin 13 goes on... and the bridge holds.

=== Round 11: 13 coins ===

                               O O O O
                          O O O O O O O O O
            /\  /\  /\  /\  /\  /\  /\  /\  /\  /\  /\  /\
###########/  \/  \/  \/  \/  \/  \/  \/  \/  \/  \/  \/  \###########
########### ?   ?   ?   ?   ?   ?   5   8   2   ?   ?   ?  ###########
          |   Cleo    |   Bram    |    You    |    Ada    |
match     |   -2.3    |   +17.4   |   -18.0   |   +2.9    |
quoted    |   13.8    |   14.8    |    9.0    |   13.9    |
tickets   |    +20    |    +18    |    -60    |    +22    |

Going by your pleats and the coins alone, a ticket is worth about 13.8.
If the next coin breaks it, you end on -210.0. Each it holds costs you 60.

Cleo quotes 14.0. (b)uy at 14.5, (s)ell at 13.5 or (p)ass?
  Bram passes. You pass. Ada passes.

Bram quotes 13.3. (b)uy at 13.8, (s)ell at 12.8 or (p)ass?
  Cleo passes. You pass. Ada buys at 13.8.

Your quote. At what price will you trade?
  Cleo buys 2 at 9.5. Bram buys 2 at 9.5. Ada buys 2 at 9.5.

Ada quotes 13.9. (b)uy at 14.4, (s)ell at 13.4 or (p)ass?
  Cleo passes. Bram passes. You pass.

Coin 14 goes on... and the bridge holds.

=== Round 12: 14 coins ===

                              O O O O O
                          O O O O O O O O O
            /\  /\  /\  /\  /\  /\  /\  /\  /\  /\  /\  /\
###########/  \/  \/  \/  \/  \/  \/  \/  \/  \/  \/  \/  \###########
########### ?   ?   ?   ?   ?   ?   5   8   2   ?   ?   ?  ###########
          |   Cleo    |   Bram    |    You    |    Ada    |
match     |   -2.3    |   +17.4   |   -18.0   |   +2.9    |
quoted    |   14.0    |   13.3    |    9.0    |   13.9    |
tickets   |    +22    |    +19    |    -66    |    +25    |

Going by your pleats and the coins alone, a ticket is worth about 14.5.
If the next coin breaks it, you end on -297.0. Each it holds costs you 66.

Cleo quotes 14.4. (b)uy at 14.9, (s)ell at 13.9 or (p)ass?
  Bram passes. You pass. Ada passes.

Bram quotes 14.0. (b)uy at 14.5, (s)ell at 13.5 or (p)ass?
  Cleo passes. You pass. Ada passes.

Your quote. At what price will you trade?
  Cleo buys 2 at 9.5. Bram buys 2 at 9.5. Ada buys 2 at 9.5.

Ada quotes 14.1. (b)uy at 14.6, (s)ell at 13.6 or (p)ass?
  Cleo passes. Bram passes. You pass.

Coin 15 goes on... and the bridge holds.

=== Round 13: 15 coins ===

                             O O O O O O
                          O O O O O O O O O
            /\  /\  /\  /\  /\  /\  /\  /\  /\  /\  /\  /\
###########/  \/  \/  \/  \/  \/  \/  \/  \/  \/  \/  \/  \###########
########### ?   ?   ?   ?   ?   ?   5   8   2   ?   ?   ?  ###########
          |   Cleo    |   Bram    |    You    |    Ada    |
match     |   -2.3    |   +17.4   |   -18.0   |   +2.9    |
quoted    |   14.4    |   14.0    |    9.0    |   14.1    |
tickets   |    +24    |    +21    |    -72    |    +27    |

Going by your pleats and the coins alone, a ticket is worth about 15.0.
If the next coin breaks it, you end on -396.0. Each it holds costs you 72.

Cleo quotes 15.2. (b)uy at 15.7, (s)ell at 14.7 or (p)ass?
  Bram passes. You pass. Ada passes.

Bram quotes 16.1. (b)uy at 16.6, (s)ell at 15.6 or (p)ass?
  Cleo sells at 15.6. You pass. Ada sells at 15.6.

Your quote. At what price will you trade?
  Cleo buys 2 at 9.5. Bram buys 2 at 9.5. Ada buys 2 at 9.5.

Ada quotes 15.0. (b)uy at 15.5, (s)ell at 14.5 or (p)ass?
  Cleo passes. Bram passes. You pass.

Coin 16 goes on... and the bridge COLLAPSES!

            /\  /\  /\  /\  /\  /\              /\  /\  /\
###########/  \/  \/  \/  \/  \/  \            /  \/  \/  \###########
                                        O
                                    O O O O O
                                    O O O O O
                                    O O O O O
                                    /\  /\  /\
                                   /  \/  \/  \
            4   9   7   8   7   8  [5] [8] [2]  9   7   7
          |   Cleo    |   Bram    |    You    |    Ada    |
round 1   |   10.0    |10.8 (12.2)|    9.0    |   11.5    |
round 2   |   12.6    |12.6 (13.4)|    9.0    |   12.8    |
round 3   |   13.3    |14.6 (13.5)|    9.0    |   13.5    |
round 4   |   13.7    |15.2 (13.9)|    9.0    |   14.1    |
round 5   |   14.1    |13.5 (14.2)|    9.0    |   14.0    |
round 6   |   14.2    |13.4 (14.3)|    9.0    |   14.0    |
round 7   |   14.1    |12.9 (14.2)|    9.0    |   13.9    |
round 8   |   14.0    |12.8 (14.1)|    9.0    |   13.9    |
round 9   |   13.9    |12.4 (13.9)|    9.0    |   13.8    |
round 10  |   13.8    |14.8 (13.8)|    9.0    |   13.9    |
round 11  |   14.0    |13.3 (13.9)|    9.0    |   13.9    |
round 12  |   14.4    |14.0 (14.1)|    9.0    |   14.1    |
round 13  |   15.2    |16.1 (15.0)|    9.0    |   15.0    |
          |-----------|-----------|-----------|-----------|
tickets   |    +25    |    +25    |    -78    |    +28    |
cash      |  -232.8   |  -240.8   |  +741.0   |  -267.4   |
profit    |  +142.2   |  +134.2   |  -429.0   |  +152.6   |

After each bluff, in brackets, is what the rival really thought.
It held 15 coins, so each ticket pays 15 points.
Ada wins with +152.6. You end on -429.0.

Standings after 2 of 3 bridges:
  1. Ada     +155.5
  2. Bram    +151.6
  3. Cleo    +139.9
  4. You     -447.0

Press Enter for bridge 3, or type quit.

*** Bridge 3 of 3: up to 3 tickets an answer ***

=== Round 1: 3 coins ===

                                O O O
            /\  /\  /\  /\  /\  /\  /\  /\  /\  /\  /\  /\
###########/  \/  \/  \/  \/  \/  \/  \/  \/  \/  \/  \/  \###########
########### 9   2   7   ?   ?   ?   ?   ?   ?   ?   ?   ?  ###########
          |    You    |    Ada    |   Cleo    |   Bram    |
match     |  -447.0   |  +155.5   |  +139.9   |  +151.6   |

Going by your pleats and the coins alone, a ticket is worth about 9.8.

Your quote. At what price will you trade?
  Ada buys at 9.5. Cleo passes. Bram buys at 9.5.

Ada quotes 10.3. (b)uy at 10.8, (s)ell at 9.8 or (p)ass?
  You pass. Cleo passes. Bram buys at 10.8.

Cleo quotes 10.8. (b)uy at 11.3, (s)ell at 10.3 or (p)ass?
  You pass. Ada sells at 10.3. Bram passes.

Bram quotes 10.7. (b)uy at 11.2, (s)ell at 10.2 or (p)ass?
  You pass. Ada passes. Cleo passes.

Coin 4 goes on... and the bridge holds.

=== Round 2: 4 coins ===

                               O O O O
            /\  /\  /\  /\  /\  /\  /\  /\  /\  /\  /\  /\
###########/  \/  \/  \/  \/  \/  \/  \/  \/  \/  \/  \/  \###########
########### 9   2   7   ?   ?   ?   ?   ?   ?   ?   ?   ?  ###########
          |    You    |    Ada    |   Cleo    |   Bram    |
match     |  -447.0   |  +155.5   |  +139.9   |  +151.6   |
quoted    |    9.0    |   10.3    |   10.8    |   10.7    |
tickets   |    -2     |    -1     |    +1     |    +2     |

Going by your pleats and the coins alone, a ticket is worth about 9.8.
If the next coin breaks it, you end on +11.0. Each it holds costs you 2.

Your quote. At what price will you trade?
  Ada buys at 9.5. Cleo buys 2 at 9.5. Bram buys 2 at 9.5.

Ada quotes 10.1. (b)uy at 10.6, (s)ell at 9.6 or (p)ass?
  You pass. Cleo buys at 10.6. Bram buys at 10.6.

Cleo quotes 11.0. (b)uy at 11.5, (s)ell at 10.5 or (p)ass?
  You pass. Ada sells at 10.5. Bram passes.

Bram quotes 11.1. (b)uy at 11.6, (s)ell at 10.6 or (p)ass?
  You pass. Ada sells at 10.6. Cleo passes.

Coin 5 goes on... and the bridge holds.

=== Round 3: 5 coins ===

                              O O O O O
            /\  /\  /\  /\  /\  /\  /\  /\  /\  /\  /\  /\
###########/  \/  \/  \/  \/  \/  \/  \/  \/  \/  \/  \/  \###########
########### 9   2   7   ?   ?   ?   ?   ?   ?   ?   ?   ?  ###########
          |    You    |    Ada    |   Cleo    |   Bram    |
match     |  -447.0   |  +155.5   |  +139.9   |  +151.6   |
quoted    |    9.0    |   10.1    |   11.0    |   11.1    |
tickets   |    -7     |    -4     |    +5     |    +6     |

Going by your pleats and the coins alone, a ticket is worth about 10.0.
If the next coin breaks it, you end on +31.5. Each it holds costs you 7.

Your quote. At what price will you trade?
  Ada buys at 9.5. Cleo buys at 9.5. Bram buys at 9.5.

Ada quotes 9.8. (b)uy at 10.3, (s)ell at 9.3 or (p)ass?
  You pass. Cleo passes. Bram buys at 10.3.

Cleo quotes 10.2. (b)uy at 10.7, (s)ell at 9.7 or (p)ass?
  You pass. Ada passes. Bram passes.

Bram quotes 9.9. (b)uy at 10.4, (s)ell at 9.4 or (p)ass?
  You pass. Ada passes. Cleo passes.

Coin 6 goes on... and the bridge holds.

=== Round 4: 6 coins ===

                             O O O O O O
            /\  /\  /\  /\  /\  /\  /\  /\  /\  /\  /\  /\
###########/  \/  \/  \/  \/  \/  \/  \/  \/  \/  \/  \/  \###########
########### 9   2   7   ?   ?   ?   ?   ?   ?   ?   ?   ?  ###########
          |    You    |    Ada    |   Cleo    |   Bram    |
match     |  -447.0   |  +155.5   |  +139.9   |  +151.6   |
quoted    |    9.0    |    9.8    |   10.2    |    9.9    |
tickets   |    -10    |    -4     |    +6     |    +8     |

Going by your pleats and the coins alone, a ticket is worth about 10.2.
If the next coin breaks it, you end on +35.0. Each it holds costs you 10.

Your quote. At what price will you trade?
  Ada buys at 9.5. Cleo buys at 9.5. Bram buys at 9.5.

Ada quotes 9.6. (b)uy at 10.1, (s)ell at 9.1 or (p)ass?
  You pass. Cleo passes. Bram passes.

Cleo quotes 9.9. (b)uy at 10.4, (s)ell at 9.4 or (p)ass?
  You pass. Ada passes. Bram passes.

Bram quotes 9.3. (b)uy at 9.8, (s)ell at 8.8 or (p)ass?
  You pass. Ada passes. Cleo passes.

Coin 7 goes on... and the bridge holds.

=== Round 5: 7 coins ===

                            O O O O O O O
            /\  /\  /\  /\  /\  /\  /\  /\  /\  /\  /\  /\
###########/  \/  \/  \/  \/  \/  \/  \/  \/  \/  \/  \/  \###########
########### 9   2   7   ?   ?   ?   ?   ?   ?   ?   ?   ?  ###########
          |    You    |    Ada    |   Cleo    |   Bram    |
match     |  -447.0   |  +155.5   |  +139.9   |  +151.6   |
quoted    |    9.0    |    9.6    |    9.9    |    9.3    |
tickets   |    -13    |    -3     |    +7     |    +9     |

Going by your pleats and the coins alone, a ticket is worth about 10.5.
If the next coin breaks it, you end on +32.5. Each it holds costs you 13.

Your quote. At what price will you trade?
  Ada passes. Cleo passes. Bram buys at 9.5.

Ada quotes 9.4. (b)uy at 9.9, (s)ell at 8.9 or (p)ass?
  You pass. Cleo passes. Bram passes.

Cleo quotes 9.4. (b)uy at 9.9, (s)ell at 8.9 or (p)ass?
  You pass. Ada passes. Bram passes.

Bram quotes 10.8. (b)uy at 11.3, (s)ell at 10.3 or (p)ass?
  You pass. Ada sells at 10.3. Cleo sells at 10.3.

Coin 8 goes on... and the bridge holds.

=== Round 6: 8 coins ===

                           O O O O O O O O
            /\  /\  /\  /\  /\  /\  /\  /\  /\  /\  /\  /\
###########/  \/  \/  \/  \/  \/  \/  \/  \/  \/  \/  \/  \###########
########### 9   2   7   ?   ?   ?   ?   ?   ?   ?   ?   ?  ###########
          |    You    |    Ada    |   Cleo    |   Bram    |
match     |  -447.0   |  +155.5   |  +139.9   |  +151.6   |
quoted    |    9.0    |    9.4    |    9.4    |   10.8    |
tickets   |    -14    |    -4     |    +6     |    +12    |

Going by your pleats and the coins alone, a ticket is worth about 10.9.
If the next coin breaks it, you end on +21.0. Each it holds costs you 14.

Your quote. At what price will you trade?
  Ada passes. Cleo passes. Bram buys at 9.5.

Ada quotes 9.5. (b)uy at 10.0, (s)ell at 9.0 or (p)ass?
  You pass. Cleo passes. Bram passes.

Cleo quotes 9.5. (b)uy at 10.0, (s)ell at 9.0 or (p)ass?
  You pass. Ada passes. Bram passes.

Bram quotes 8.3. (b)uy at 8.8, (s)ell at 7.8 or (p)ass?
  You pass. Ada buys at 8.8. Cleo buys at 8.8.

Coin 9 goes on... and the bridge holds.

=== Round 7: 9 coins ===

                          O O O O O O O O O
            /\  /\  /\  /\  /\  /\  /\  /\  /\  /\  /\  /\
###########/  \/  \/  \/  \/  \/  \/  \/  \/  \/  \/  \/  \###########
########### 9   2   7   ?   ?   ?   ?   ?   ?   ?   ?   ?  ###########
          |    You    |    Ada    |   Cleo    |   Bram    |
match     |  -447.0   |  +155.5   |  +139.9   |  +151.6   |
quoted    |    9.0    |    9.5    |    9.5    |    8.3    |
tickets   |    -15    |    -3     |    +7     |    +11    |

Going by your pleats and the coins alone, a ticket is worth about 11.4.
If the next coin breaks it, you end on +7.5. Each it holds costs you 15.

Your quote. At what price will you trade?
  Ada passes. Cleo buys at 9.5. Bram buys at 9.5.

Ada quotes 9.5. (b)uy at 10.0, (s)ell at 9.0 or (p)ass?
  You pass. Cleo passes. Bram passes.

Cleo quotes 9.9. (b)uy at 10.4, (s)ell at 9.4 or (p)ass?
  You buy 3 at 10.4. Ada passes. Bram passes.

Bram quotes 9.5. (b)uy at 10.0, (s)ell at 9.0 or (p)ass?
  You pass. Ada passes. Cleo passes.

Coin 10 goes on... and the bridge holds.

=== Round 8: 10 coins ===

                                  O
                          O O O O O O O O O
            /\  /\  /\  /\  /\  /\  /\  /\  /\  /\  /\  /\
###########/  \/  \/  \/  \/  \/  \/  \/  \/  \/  \/  \/  \###########
########### 9   2   7   ?   ?   ?   ?   ?   ?   ?   ?   ?  ###########
          |    You    |    Ada    |   Cleo    |   Bram    |
match     |  -447.0   |  +155.5   |  +139.9   |  +151.6   |
quoted    |    9.0    |    9.5    |    9.9    |    9.5    |
tickets   |    -14    |    -3     |    +5     |    +12    |

Going by your pleats and the coins alone, a ticket is worth about 11.9.
If the next coin breaks it, you end on -9.7. Each it holds costs you 14.

Your quote. At what price will you trade?
  Ada buys at 9.5. Cleo buys 2 at 9.5. Bram buys at 9.5.

Ada quotes 10.0. (b)uy at 10.5, (s)ell at 9.5 or (p)ass?
  You pass. Cleo passes. Bram passes.

Cleo quotes 10.6. (b)uy at 11.1, (s)ell at 10.1 or (p)ass?
  You pass. Ada sells at 10.1. Bram passes.

Bram quotes 10.0. (b)uy at 10.5, (s)ell at 9.5 or (p)ass?
  You pass. Ada passes. Cleo passes.

Coin 11 goes on... and the bridge holds.

=== Round 9: 11 coins ===

                                 O O
                          O O O O O O O O O
            /\  /\  /\  /\  /\  /\  /\  /\  /\  /\  /\  /\
###########/  \/  \/  \/  \/  \/  \/  \/  \/  \/  \/  \/  \###########
########### 9   2   7   ?   ?   ?   ?   ?   ?   ?   ?   ?  ###########
          |    You    |    Ada    |   Cleo    |   Bram    |
match     |  -447.0   |  +155.5   |  +139.9   |  +151.6   |
quoted    |    9.0    |   10.0    |   10.6    |   10.0    |
tickets   |    -18    |    -3     |    +8     |    +13    |

Going by your pleats and the coins alone, a ticket is worth about 12.6.
If the next coin breaks it, you end on -29.7. Each it holds costs you 18.

Your quote. At what price will you trade?
  Ada buys 2 at 9.5. Cleo buys 2 at 9.5. Bram buys 2 at 9.5.

Ada quotes 11.1. (b)uy at 11.6, (s)ell at 10.6 or (p)ass?
  You pass. Cleo passes. Bram passes.

Cleo quotes 11.3. (b)uy at 11.8, (s)ell at 10.8 or (p)ass?
  Trading is closed. The trades so far still stand.

Coin 12 goes on... and the bridge COLLAPSES!

            /\              /\  /\  /\  /\  /\  /\  /\  /\
###########/  \            /  \/  \/  \/  \/  \/  \/  \/  \###########
                   O O
                O O O O O
                O O O O O
                /\  /\  /\
               /  \/  \/  \
            9  [2] [7] [2]  6   7   2   8   9   5   9   6
          |    You    |    Ada    |   Cleo    |   Bram    |
round 1   |    9.0    |   10.3    |   10.8    |10.7 (10.8)|
round 2   |    9.0    |   10.1    |   11.0    |11.1 (10.7)|
round 3   |    9.0    |    9.8    |   10.2    |9.9 (10.2) |
round 4   |    9.0    |    9.6    |    9.9    |9.3 (10.0) |
round 5   |    9.0    |    9.4    |    9.4    |10.8 (9.5) |
round 6   |    9.0    |    9.5    |    9.5    | 8.3 (9.5) |
round 7   |    9.0    |    9.5    |    9.9    | 9.5 (9.9) |
round 8   |    9.0    |   10.0    |   10.6    |10.0 (10.4)|
round 9   |    9.0    |   11.1    |           |           |
          |-----------|-----------|-----------|-----------|
tickets   |    -24    |    -1     |    +10    |    +15    |
cash      |  +225.3   |   +18.8   |   -94.3   |  -149.8   |
profit    |   -38.7   |   +7.8    |   +15.7   |   +15.2   |

After each bluff, in brackets, is what the rival really thought.
It held 11 coins, so each ticket pays 11 points.
Cleo wins with +15.7. You end on -38.7.

Standings after 3 of 3 bridges:
  1. Bram    +166.8
  2. Ada     +163.3
  3. Cleo    +155.6
  4. You     -485.7

You left the match, so nobody wins it.
To play this match again, add --bridges 3 --seed 5419
