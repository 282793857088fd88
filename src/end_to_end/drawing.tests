// How the faces are laid out.

import server/scenarios
import ../main { expect_output }
import ../samples { design_text }

test "a long coil with its odd rows shifted is drawn in bands" with scenarios {
  lines = """
    shifted odd
    front inlet A11; back bend A11 A12; front bend A12 A13; back bend A13 B14; front outlet B14
    unused A1 A2 A3 A4 A5 A6 A7 A8 A9 A10 A14 B1 B2 B3 B4 B5 B6 B7 B8 B9 B10 B11 B12 B13
    """
  expect_output("-", design_text(2, 14, lines), 0, [
    `Coil: 2 rows of 14 tubes, 24 unused`,
    "",
    `Circuit 1`,
    `  front inlet > A11 A12 A13 B14 > front outlet (4 tubes)`,
    "",
    `Front face`,
    `       1     2     3     4     5     6     7     8     9     10    11    12`,
    `A      .     .     .     .     .     .     .     .     .     .     >     o--`,
    "",
    "",
    `B   .     .     .     .     .     .     .     .     .     .     .     .`,
    `    1     2     3     4     5     6     7     8     9     10    11    12`,
    "",
    `       13    14`,
    `A -----o     .`,
    "",
    "",
    `B   .     <`,
    `    13    14`,
    "",
    `Back face, as seen through the coil from the front`,
    `       1     2     3     4     5     6     7     8     9     10    11    12`,
    `A      .     .     .     .     .     .     .     .     .     .     o-----o`,
    "",
    "",
    `B   .     .     .     .     .     .     .     .     .     .     .     .`,
    `    1     2     3     4     5     6     7     8     9     10    11    12`,
    "",
    `       13    14`,
    `A      o     .`,
    `        \`,
    `         \`,
    `B   .     o`,
    `    13    14`,
    "",
    `o tube   . unused   > inlet   < outlet   Y split or merge   [ ] faults`,
    "",
    `PASS`,
  ])
}
