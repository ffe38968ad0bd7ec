g = (1+r)^n
pay = P*r*g/(g-1)
