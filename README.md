# Where the Weed Came Ashore

A deduction game for the terminal. SPEC.md describes it.
