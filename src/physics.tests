// These were worked out on a calculator: 3,000 ln 2 is 2,079.4, and 4,200 ln 10 is 9,670.9.
expect speed_change(3_000, 10_000, 5_000) == 2_079
expect speed_change(4_200, 50_000_000, 45_000_000) == 9_670
expect speed_change(3_000, 10_000, 0) == 0
expect speed_change(8_000, 50_000_000, 1) == 0
