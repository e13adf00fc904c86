# blockqueue

A priority queue for Stet programs, whose nodes are sorted blocks. SPEC.md says what it's for.
