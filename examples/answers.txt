Section 6.1
1. (x + 3)(x - 3)   2. (a) prime
