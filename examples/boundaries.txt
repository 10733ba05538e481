# The temperature in a plane wall, from its boundary conditions.
assume L > 0 because it's a thickness

1. T(x) = C1*x + C2 for all x            given
2. T(0) = T1                             given
3. T(L) = T2                             given
4. C2 = T1                               by substituting 2 into 1[x = 0]
5. C1 = (T2 - T1)/L                      by combining 1[x = L], 3, 4
6. T(x) = T1 + (T2 - T1)*x/L for all x   by substituting 4 and 5 into 1
7. T(L/2) = (T1 + T2)/2                  by rearranging 6[x = L/2]
