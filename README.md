# Five Thieves, Seven Jewels

A bargaining game for five players, served over TCP a line at a time. SPEC.md describes it.
