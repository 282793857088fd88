// Connections that are written twice.

import server/scenarios
import ../main { expect_output }
import ../samples { design_text }

test "a circuit that's written twice is listed once, and its ends are crowded" with scenarios {
  lines = "circuit A1 A2 B2 B1; circuit A1 A2 B2 B1; back bend A2 A1"
  expect_output("-", design_text(2, 2, lines), 1, [
    `Coil: 2 rows of 2 tubes, 0 unused`,
    "",
    `Circuit 1`,
    `  front inlet > A1 A2 B2 B1 > front outlet (4 tubes)`,
    "",
    `Front face`,
    `    1     2`,
    `A   >[C]  o[C]`,
    `           \`,
    `            \`,
    `B      <[C]  o[C]`,
    `       1     2`,
    "",
    `Back face, as seen through the coil from the front`,
    `    1     2`,
    `A   o[C]--o[C]`,
    "",
    "",
    `B      o[C]--o[C]`,
    `       1     2`,
    "",
    `o tube   . unused   > inlet   < outlet   Y split or merge   [ ] faults`,
    "",
    `Faults`,
    `  [C] crowded end: front A1 has 2 connections (lines 1, 2)`,
    `  [C] crowded end: back A1 has 3 connections (lines 1, 2, 3)`,
    `  [C] crowded end: front A2 has 2 connections (lines 1, 2)`,
    `  [C] crowded end: back A2 has 3 connections (lines 1, 2, 3)`,
    `  [C] crowded end: front B1 has 2 connections (lines 1, 2)`,
    `  [C] crowded end: back B1 has 2 connections (lines 1, 2)`,
    `  [C] crowded end: front B2 has 2 connections (lines 1, 2)`,
    `  [C] crowded end: back B2 has 2 connections (lines 1, 2)`,
    "",
    `FAIL: 8 faults`,
  ])
}

test "a split that's written twice is listed with each branch once" with scenarios {
  lines = """
    unused A1 A3 B3; front inlet A2
    back split A2 to B1 B2; back bend B2 A2; back split A2 to B1 B2
    front outlet B1; front outlet B2
    """
  expect_output("-", design_text(2, 3, lines), 1, [
    `Coil: 2 rows of 3 tubes, 3 unused`,
    "",
    `Circuit 1`,
    `  front inlet > A2 > splits to B1 B2 (1 tube)`,
    `  B1 > front outlet (1 tube)`,
    `  B2 > front outlet (1 tube)`,
    "",
    `Front face`,
    `    1     2     3`,
    `A   .     >     .`,
    "",
    "",
    `B      <     <     .`,
    `       1     2     3`,
    "",
    `Back face, as seen through the coil from the front`,
    `    1     2     3`,
    `A   .     Y[C]  .`,
    `         / \`,
    `        /   \`,
    `B      o[C]  o[C]  .`,
    `       1     2     3`,
    "",
    `o tube   . unused   > inlet   < outlet   Y split or merge   [ ] faults`,
    "",
    `Faults`,
    `  [C] crowded end: back A2 has 3 connections (lines 3, 4, 5)`,
    `  [C] crowded end: back B1 has 2 connections (lines 3, 5)`,
    `  [C] crowded end: back B2 has 3 connections (lines 3, 4, 5)`,
    "",
    `FAIL: 3 faults`,
  ])
}
