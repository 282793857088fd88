// The span that an S fault gives.

import server/scenarios
import ../main { expect_output }
import ../samples { design_text }

test "a span that rounds to a stocked size is said to be just under it" with scenarios {
  lines = "tolerance 0; circuit A1 B1; unused A2 B2"
  expect_output("-", design_text(2, 2, lines, stock: "25.403"), 1, [
    `Coil: 2 rows of 2 tubes, 2 unused`,
    "",
    `Circuit 1`,
    `  front inlet > A1 B1 > front outlet (2 tubes)`,
    "",
    `Front face`,
    `    1     2`,
    `A   >     .`,
    "",
    "",
    `B      <     .`,
    `       1     2`,
    "",
    `Back face, as seen through the coil from the front`,
    `    1     2`,
    `A   o[S]  .`,
    `     \`,
    `      \`,
    `B      o[S]  .`,
    `       1     2`,
    "",
    `o tube   . unused   > inlet   < outlet   Y split or merge   [ ] faults`,
    "",
    `Faults`,
    `  [S] no stocked size: back bend A1 B1 (line 2) spans just under 25.403 mm`,
    "",
    `FAIL: 1 fault`,
  ])
}

test "a tall size makes a bend's span just over, but not a leg's" with scenarios {
  lines = """
    tall-stock 50.705; unused A2 A3 A5 A6 B1 B2 B3 B5 B6 C1 C3 C4 C6
    max-imbalance 100%; circuit A1 C2
    front inlet A4; back split A4 to B4 C5; front outlet B4; front outlet C5
    """
  expect_output("-", design_text(3, 6, lines), 1, [
    `Coil: 3 rows of 6 tubes, 13 unused`,
    "",
    `Circuit 1`,
    `  front inlet > A1 C2 > front outlet (2 tubes)`,
    `Circuit 2`,
    `  front inlet > A4 > splits to B4 C5 (1 tube)`,
    `  B4 > front outlet (1 tube)`,
    `  C5 > front outlet (1 tube)`,
    "",
    `Front face`,
    `    1     2     3     4     5     6`,
    `A   >     .     .     >     .     .`,
    "",
    "",
    `B      .     .     .     <     .     .`,
    "",
    "",
    `C   .     <     .     .     <     .`,
    `       1     2     3     4     5     6`,
    "",
    `Back face, as seen through the coil from the front`,
    `    1     2     3     4     5     6`,
    `A   o[S]  .     .     Y[SX] .     .`,
    `     \                 \`,
    `      \                 \`,
    `B      .     .     .     o[X]  .     .`,
    `        \                 \`,
    `         \                 \`,
    `C   .     o[S]  .     .     o[SX] .`,
    `       1     2     3     4     5     6`,
    "",
    `o tube   . unused   > inlet   < outlet   Y split or merge   [ ] faults`,
    "",
    `Faults`,
    `  [S] no stocked size: back bend A1 C2 (line 4) spans just over 50.805 mm`,
    `  [S] no stocked size: back leg A4 C5 of a split (line 6) spans 50.805 mm`,
    `  [X] collision: back leg A4 B4 of a split (line 6) runs into leg A4 C5 of a split (line 6)`,
    "",
    `FAIL: 3 faults`,
  ])
}
