expect reached(5, [(0, 1), (1, 2), (2, 1), (3, 0)], [0]) == [true, true, true, false, false]
expect reached(2, [(0, 1)], []) == [false, false]
expect has_cycle(4, [(0, 1), (1, 2), (2, 3), (3, 1)])
expect not has_cycle(4, [(0, 1), (0, 2), (1, 3), (2, 3), (2, 3)])
