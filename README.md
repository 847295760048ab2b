# prorate
A Stet package that spreads a whole amount over periods. SPEC.md says what it's for.
