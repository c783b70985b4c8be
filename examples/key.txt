# A sample key. Exercises 3 and 6 are unfinished, and 4 is wrong.
1. 6x^2 + 7x - 3 = (3x - 1)(2x + 3)
2. 8a^3 + 27b^3 = (4a^2 - 6ab + 9b^2)(3b + 2a)
3. 2x^4 - 32 = 2(x^2 + 4)(x^2 - 4)
4. x^2 - x - 6 = (x - 2)(x + 3)
5. x^4 + 1 = x^4 + 1
6. x^5 + x + 1 = x^5 + x + 1
7. a^3 + b^3 + c^3 - 3abc = (a + b + c)(a^2 + b^2 + c^2 - ab - bc - ca)
