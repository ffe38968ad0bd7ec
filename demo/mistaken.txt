n = 1000000000000
rate = a*b / (a + b)
growth = 1 + rate^n
value = payment / (4*rate) * (1 - 1/growth)
