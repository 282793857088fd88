// A plain model of a face, which measures in floating point and in micrometers. It calls none of
// the code that it checks.

import ./grid { Grid }

pub fn center(layout: Grid, tube: Int) -> (F64, F64) {
  (row, position) = (tube / layout.tubes_per_row, tube % layout.tubes_per_row)
  is_shifted = ((row + 1) % 2 == 0) == (layout.shifted is :even)
  along = F64(position) + if is_shifted { 0.5 } else { 0.0 }
  (along * F64(layout.tube_pitch), F64(row * layout.row_pitch))
}

fn distance(a: (F64, F64), b: (F64, F64)) -> F64 {
  ((a.0 - b.0) * (a.0 - b.0) + (a.1 - b.1) * (a.1 - b.1)).sqrt()
}

pub fn span(layout: Grid, a: Int, b: Int) -> F64 { distance(center(layout, a), center(layout, b)) }

// The largest diameter that keeps the tubes apart. Four rows of four show every kind of neighbor.
pub fn widest_tube(layout: Grid) -> Int {
  var least = 1_000_000.0
  for row in 0..min(layout.rows, 4) {
    for position in 0..min(layout.tubes_per_row, 4) {
      tube = row * layout.tubes_per_row + position
      if tube > 0 { least = min(least, span(layout, 0, tube)) }
    }
  }

  least.floor().to_int() else panic("a span is a number")
}
