expect reached(5, [(0, 1), (1, 2), (2, 1), (3, 0)], [0]) == [true, true, true, false, false]
expect reached(2, [(0, 1)], []) == [false, false]
