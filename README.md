# Beat the Price Changes

A shopping arithmetic race for the terminal. SPEC.md describes it.
