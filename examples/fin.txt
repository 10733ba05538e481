# A straight fin with an insulated tip: its heat flow, and its efficiency.
assume h, P, k, A, L, m > 0 because they're physical sizes
assume θb != 0 because the base is hotter than the air
assume cosh(m*L) > 0

1. m^2 = h*P/(k*A)                          given
2. slope = -θb*m*sinh(m*(L - x))/cosh(m*L)  given  # the derivative of the temperature profile
3. x = 0                                    given  # at the base
4. q = -k*A*slope                           given  # Fourier's law
5. tanh(m*L) = sinh(m*L)/cosh(m*L)          given  # a rule about a function has to be stated
6. η = q/(h*P*L*θb)                         given

7. slope = -θb*m*sinh(m*L)/cosh(m*L)        by substituting 3 into 2
8. q = k*A*m*θb*tanh(m*L)                   by substituting 7 and 5 into 4
9. η = k*A*m*tanh(m*L)/(h*P*L)              by substituting 8 into 6
10. η = tanh(m*L)/(m*L)                     by combining 1, 9
