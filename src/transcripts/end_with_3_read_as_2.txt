Cleo quotes 9.9. (b)uy at 10.4, (s)ell at 9.4 or (p)ass?
  You buy 3 at 10.4. Ada passes. Bram passes.

Bram quotes 9.5. (b)uy at 10.0, (s)ell at 9.0 or (p)ass?
  You pass. Ada passes. Cleo passes.

Coin 10 goes on... and the bridge holds.

=== Round 8: 10 coins ===

                                  O
                          O O O O O O O O O
            /\  /\  /\  /\  /\  /\  /\  /\  /\  /\  /\  /\
###########/  \/  \/  \/  \/  \/  \/  \/  \/  \/  \/  \/  \###########
########### 9   2   7   ?   ?   ?   ?   ?   ?   ?   ?   ?  ###########
          |    You    |    Ada    |   Cleo    |   Bram    |
match     |  -447.0   |  +155.5   |  +139.9   |  +151.6   |
quoted    |    9.0    |    9.5    |    9.9    |    9.5    |
tickets   |    -14    |    -3     |    +5     |    +12    |

Going by your pleats and the coins alone, a ticket is worth about 11.9.
If the next coin breaks it, you end on -9.7. Each it holds costs you 14.

Your quote. At what price will you trade?
  Ada buys at 9.5. Cleo buys 2 at 9.5. Bram buys at 9.5.

Ada quotes 10.0. (b)uy at 10.5, (s)ell at 9.5 or (p)ass?
  You pass. Cleo passes. Bram passes.

Cleo quotes 10.6. (b)uy at 11.1, (s)ell at 10.1 or (p)ass?
  You pass. Ada sells at 10.1. Bram passes.

Bram quotes 10.0. (b)uy at 10.5, (s)ell at 9.5 or (p)ass?
  You pass. Ada passes. Cleo passes.

Coin 11 goes on... and the bridge holds.

=== Round 9: 11 coins ===

                                 O O
                          O O O O O O O O O
            /\  /\  /\  /\  /\  /\  /\  /\  /\  /\  /\  /\
###########/  \/  \/  \/  \/  \/  \/  \/  \/  \/  \/  \/  \###########
########### 9   2   7   ?   ?   ?   ?   ?   ?   ?   ?   ?  ###########
          |    You    |    Ada    |   Cleo    |   Bram    |
match     |  -447.0   |  +155.5   |  +139.9   |  +151.6   |
quoted    |    9.0    |   10.0    |   10.6    |   10.0    |
tickets   |    -18    |    -3     |    +8     |    +13    |

Going by your pleats and the coins alone, a ticket is worth about 12.6.
If the next coin breaks it, you end on -29.7. Each it holds costs you 18.

Your quote. At what price will you trade?
  Ada buys 2 at 9.5. Cleo buys 2 at 9.5. Bram buys 2 at 9.5.

Ada quotes 11.1. (b)uy at 11.6, (s)ell at 10.6 or (p)ass?
  You pass. Cleo passes. Bram passes.

Cleo quotes 11.3. (b)uy at 11.8, (s)ell at 10.8 or (p)ass?
  Trading is closed. The trades so far still stand.

Coin 12 goes on... and the bridge COLLAPSES!

            /\              /\  /\  /\  /\  /\  /\  /\  /\
###########/  \            /  \/  \/  \/  \/  \/  \/  \/  \###########
                   O O
                O O O O O
                O O O O O
                /\  /\  /\
               /  \/  \/  \
            9  [2] [7] [2]  6   7   2   8   9   5   9   6
          |    You    |    Ada    |   Cleo    |   Bram    |
round 1   |    9.0    |   10.3    |   10.8    |10.7 (10.8)|
round 2   |    9.0    |   10.1    |   11.0    |11.1 (10.7)|
round 3   |    9.0    |    9.8    |   10.2    |9.9 (10.2) |
round 4   |    9.0    |    9.6    |    9.9    |9.3 (10.0) |
round 5   |    9.0    |    9.4    |    9.4    |10.8 (9.5) |
round 6   |    9.0    |    9.5    |    9.5    | 8.3 (9.5) |
round 7   |    9.0    |    9.5    |    9.9    | 9.5 (9.9) |
round 8   |    9.0    |   10.0    |   10.6    |10.0 (10.4)|
round 9   |    9.0    |   11.1    |           |           |
          |-----------|-----------|-----------|-----------|
tickets   |    -24    |    -1     |    +10    |    +15    |
cash      |  +225.3   |   +18.8   |   -94.3   |  -149.8   |
profit    |   -38.7   |   +7.8    |   +15.7   |   +15.2   |

After each bluff, in brackets, is what the rival really thought.
It held 11 coins, so each ticket pays 11 points.
Cleo wins with +15.7. You end on -38.7.

Standings after 3 of 3 bridges:
  1. Bram    +166.8
  2. Ada     +163.3
  3. Cleo    +155.6
  4. You     -485.7

You left the match, so nobody wins it.
To play this match again, add --bridges 3 --seed 5419
