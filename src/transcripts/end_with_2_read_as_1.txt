Ada quotes 10.0. (b)uy at 10.5, (s)ell at 9.5 or (p)ass?
  Bram passes. Cleo passes. You buy 2 at 10.5.

Your quote. At what price will you trade?
  Bram buys at 9.5. Cleo buys at 9.5. Ada buys at 9.5.

Coin 8 goes on... and the bridge holds.

=== Round 6: 8 coins ===

                           O O O O O O O O
            /\  /\  /\  /\  /\  /\  /\  /\  /\  /\  /\  /\
###########/  \/  \/  \/  \/  \/  \/  \/  \/  \/  \/  \/  \###########
########### ?   ?   ?   ?   ?   ?   ?   ?   ?   7   9   5  ###########
          |   Bram    |   Cleo    |    Ada    |    You    |
match     |   +1.7    |   +17.3   |   -8.0    |   -11.0   |
quoted    |    9.4    |   10.6    |   10.0    |    9.0    |
tickets   |    +7     |    +13    |    -3     |    -17    |

Going by your pleats and the coins alone, a ticket is worth about 11.3.
If the next coin breaks it, you end on +23.5. Each it holds costs you 17.

Bram quotes 9.5. (b)uy at 10.0, (s)ell at 9.0 or (p)ass?
  Cleo buys at 10.0. Ada passes. You pass.

Cleo quotes 10.6. (b)uy at 11.1, (s)ell at 10.1 or (p)ass?
  Bram passes. Ada passes. You pass.

Ada quotes 10.0. (b)uy at 10.5, (s)ell at 9.5 or (p)ass?
  Bram passes. Cleo passes. You pass.

Your quote. At what price will you trade?
  Bram buys at 9.5. Cleo buys at 9.5. Ada buys at 9.5.

Coin 9 goes on... and the bridge holds.

=== Round 7: 9 coins ===

                          O O O O O O O O O
            /\  /\  /\  /\  /\  /\  /\  /\  /\  /\  /\  /\
###########/  \/  \/  \/  \/  \/  \/  \/  \/  \/  \/  \/  \###########
########### ?   ?   ?   ?   ?   ?   ?   ?   ?   7   9   5  ###########
          |   Bram    |   Cleo    |    Ada    |    You    |
match     |   +1.7    |   +17.3   |   -8.0    |   -11.0   |
quoted    |    9.5    |   10.6    |   10.0    |    9.0    |
tickets   |    +7     |    +15    |    -2     |    -20    |

Going by your pleats and the coins alone, a ticket is worth about 11.8.
If the next coin breaks it, you end on +8.0. Each it holds costs you 20.

Bram quotes 10.6. (b)uy at 11.1, (s)ell at 10.1 or (p)ass?
  Cleo passes. Ada sells at 10.1. You pass.

Cleo quotes 10.6. (b)uy at 11.1, (s)ell at 10.1 or (p)ass?
  Bram passes. Ada sells at 10.1. You pass.

Ada quotes 10.0. (b)uy at 10.5, (s)ell at 9.5 or (p)ass?
  Bram passes. Cleo passes. You pass.

Your quote. At what price will you trade?
  Trading is closed. The trades so far still stand.

Coin 10 goes on... and the bridge holds.
Coin 11 goes on... and the bridge holds.
Coin 12 goes on... and the bridge holds.
Coin 13 goes on... and the bridge holds.
Coin 14 goes on... and the bridge holds.
Coin 15 goes on... and the bridge holds.
Coin 16 goes on... and the bridge COLLAPSES!

            /\  /\  /\              /\  /\  /\  /\  /\  /\
###########/  \/  \/  \            /  \/  \/  \/  \/  \/  \###########
                            O
                        O O O O O
                        O O O O O
                        O O O O O
                        /\  /\  /\
                       /  \/  \/  \
            1   6   9  [5] [3] [7]  7   3   5   7   9   5
          |   Bram    |   Cleo    |    Ada    |    You    |
round 1   |9.1 (10.0) |   10.3    |   10.7    |    9.0    |
round 2   |10.7 (11.6)|   11.5    |   10.3    |    9.0    |
round 3   |9.8 (10.9) |   11.0    |   10.1    |    9.0    |
round 4   |11.6 (10.3)|   10.4    |   10.1    |    9.0    |
round 5   |9.4 (10.2) |   10.6    |   10.0    |    9.0    |
round 6   |9.5 (10.3) |   10.6    |   10.0    |    9.0    |
round 7   |10.6 (10.3)|   10.6    |   10.0    |           |
          |-----------|-----------|-----------|-----------|
tickets   |    +8     |    +16    |    -4     |    -20    |
cash      |   -81.7   |  -157.6   |   +51.3   |  +188.0   |
profit    |   +38.3   |   +82.4   |   -8.7    |  -112.0   |

After each bluff, in brackets, is what the rival really thought.
It held 15 coins, so each ticket pays 15 points.
Cleo wins with +82.4. You end on -112.0.

Standings after 2 of 2 bridges:
  1. Cleo     +99.7
  2. Bram     +40.0
  3. Ada      -16.7
  4. You     -123.0

You left the match, so nobody wins it.
To play this match again, add --bridges 2 --seed 546
