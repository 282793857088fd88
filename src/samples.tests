// Designs for the other tests.

import ./coil { Coil }
import ./design
import ./faults { Fault }

// A design on a common grid, whose neighbors are all 25.4 mm apart. The lines are separated by
// semicolons, and come first so that they're numbered from 1.
pub fn design_text(rows: Int, tubes_per_row: Int, lines: Str) -> Text {
  size = "rows {rows}\ntubes-per-row {tubes_per_row}"
  "{lines.replace(";", "\n")}\n{size}\ntube-pitch 25.4\nrow-pitch 22\ndiameter 9.52\nstock 25.4\n"
}

pub fn coil_of(rows: Int, tubes_per_row: Int, lines: Str) -> Coil {
  design.parse(design_text(rows, tubes_per_row, lines))
}

// The faults that a check finds in such a design, in words.
pub fn faults_in(
  rows: Int,
  tubes_per_row: Int,
  lines: Str,
  find: fn(Coil) -> List<Fault>,
) -> List<Text> {
  sample = coil_of(rows, tubes_per_row, lines)
  find(sample).map(fault => "{fault.kind().title}: {fault.describe(sample)}")
}
