# The scripts' model of a formula, by Python's own parser and exact fractions.
import re
from fractions import Fraction


def exact_value(formula, point):
    """Returns None after a division by zero."""
    code = re.sub(r"[\d.]+(e-\d+)?", r"Fraction('\g<0>')", formula).replace("^", "**")
    try:
        return eval(code, {"Fraction": Fraction}, {k: Fraction(v) for k, v in point.items()})
    except ZeroDivisionError:
        return None
