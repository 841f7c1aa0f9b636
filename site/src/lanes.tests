// These were worked out by hand, as 144 × (170 / radius)^1.5 − 36.
expect turns(0) == 108
expect turns(70) == 50   // 49.85 is rounded up.
expect turns(170) == 15  // 14.91
expect turns(239) == 3   // 2.59
expect turns(10) == 96   // 96.17 is rounded down.
