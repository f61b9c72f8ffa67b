# indexloops

A Stet package that turns formulas over indexed arrays into plain nested loops.
