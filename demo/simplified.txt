n = 1000000000000
rate = a*b / (a + b)
factor = ((a + b + a*b) / (a + b))^n
value = payment / (4*rate) * (1 - 1/factor)
