// Designs for the other tests.

import ./coil { Coil }
import ./design
import ./faults { Fault }

// The smallest sound circuit.
pub const hairpin = "front inlet A1; back bend A1 A2; front outlet A2"

// A design on a common grid, whose neighbors are all 25.4 mm apart. A semicolon also ends a line.
// The given lines come first, so that they're numbered from 1.
pub fn design_text(rows: Int, tubes_per_row: Int, lines: Str, stock: Str = "25.4") -> Text {
  """
    {lines.replace(";", "\n")}
    rows {rows}
    tubes-per-row {tubes_per_row}
    tube-pitch 25.4
    row-pitch 22
    diameter 9.52
    stock {stock}

    """
}

pub fn coil_of(rows: Int, tubes_per_row: Int, lines: Str) -> Coil {
  design.parse(design_text(rows, tubes_per_row, lines))
}

// The faults that a check finds in such a design, in words.
pub fn faults_in(
  rows: Int,
  tubes_per_row: Int,
  lines: Str,
  find: fn(Coil) -> List<Fault>,
) -> List<Text> {
  sample = coil_of(rows, tubes_per_row, lines)
  find(sample).map(fault => "{fault.title}: {fault.describe(sample.grid)}")
}
