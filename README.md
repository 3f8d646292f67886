# The Spice Merchants' Balance

A deduction game for two to five players, served over TCP. SPEC.md describes it.
