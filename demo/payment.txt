P*r/(1-(1+r)^-n)
