const small = Grid {
  rows: 3,
  tubes_per_row: 4,
  tube_pitch: 25_000,
  row_pitch: 20_000,
  diameter: 7_000,
}

expect [0, 25, 26, 701, 702].map(row_name) == ["A", "Z", "AA", "ZZ", "AAA"]
expect small.find("A1") == 0 and small.find("b2") == 5 and small.find("C4") == 11

test "a name that isn't in the grid finds nothing" {
  name = each("", "A", "1", "A0", "A5", "D1", "AA1", "A-1", "A+1", "A1x", "É1", "ZZZZZZZZZZZZZZZZ1")
  expect small.find(name) is none
}

test "every tube is found by its name" (grid: Grid, number: Tube) {
  tube = number % grid.tube_count()
  expect grid.find(grid.name(tube)) == tube
}

test "alternate rows are moved by half a pitch" {
  expect small.center(1) == Point { x: 50_000, y: 0 }
  expect small.center(5) == Point { x: 75_000, y: 40_000 }
  expect small.center(9) == Point { x: 50_000, y: 80_000 }

  other_hand = Grid { ..small, shifted: :odd }
  expect other_hand.center(1) == Point { x: 75_000, y: 0 }
  expect other_hand.center(5) == Point { x: 50_000, y: 40_000 }
}

test "the largest grid can be measured from corner to corner" {
  largest = Grid {
    ..small,
    rows: 1000,
    tubes_per_row: 1000,
    tube_pitch: 1_000_000,
    row_pitch: 1_000_000,
  }

  expect squared_distance(largest.center(0), largest.center(999_999)) == 7_988_005_000_000_000_000
}

test "tubes overlap along a row, on a diagonal or across two rows" {
  expect not Grid { ..small, diameter: 23_584 }.tubes_overlap()
  expect Grid { ..small, diameter: 23_585 }.tubes_overlap()
  expect not Grid { ..small, rows: 1, diameter: 25_000 }.tubes_overlap()
  expect Grid { ..small, rows: 1, diameter: 25_001 }.tubes_overlap()
  expect not Grid { ..small, rows: 2, row_pitch: 3_000 }.tubes_overlap()
  expect Grid { ..small, rows: 3, row_pitch: 3_000 }.tubes_overlap()
}
