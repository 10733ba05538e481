# Heat flow through a wall, in numbers.
1. q*R = T1 - T2   given
2. T1 = 125        given
3. T2 = 20         given
4. R = 0.115       given
5. q = 913.04      by substituting 2, 3 and 4 into 1
