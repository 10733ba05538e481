# Heat flow through a wall of two layers. A sign is lost on the way.
assume k1, k2, L1, L2, A > 0 because they're sizes

1. q = k1*A*(T1 - T2)/L1                   given
2. q = -k2*A*(T3 - T2)/L2                  given
3. T1 - T2 = q*L1/(k1*A)                   by rearranging 1
4. T2 - T3 = -q*L2/(k2*A)                  by rearranging 2
5. T1 - T3 = q*(L1/(k1*A) - L2/(k2*A))     by combining 3, 4
6. (T1 - T2)/q = L1/(k1*A)                 by rearranging 3
