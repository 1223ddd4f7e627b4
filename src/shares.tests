expect split(0.1, [1, 1, 1]) == [0.034, 0.033, 0.033]
expect split(90, [2, 0, 1]) == [60, 0, 30]
expect split(0.001, [5, 5]) == [0.001, 0]
expect split(0, [7]) == [0]

// Weights that were themselves rounded still give round shares.
expect split(90, [66_666_667, 33_333_334]) == [60, 30]

expect [0, 1, 2].map(before => portion(100, before, 1, 3)) == [33, 33, 34]
