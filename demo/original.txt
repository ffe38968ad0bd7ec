# The value of n payments, at the rate of two combined loans.
n = 10^12
rate = 1 / (1/a + 1/b)
growth = (1 + rate)^n
value = 0.25 * payment * (growth - 1)
        / (rate * growth)
