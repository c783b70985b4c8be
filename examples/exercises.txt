Section 6.1
# Factor completely.
1. x^2 - 9   2. (a) x^2 + 1   (b) x^3 - 8
