// Bends that cross, with and without a choice of heights.

import server/scenarios
import ../main { expect_output }
import ../samples { design_text }

test "circuits that swap rows pass, with a tall bend" with scenarios {
  lines = """
    tall-stock 44
    front inlet A1; back bend A1 A2; front bend A2 B3; back bend B3 B4; front outlet B4
    front inlet B1; back bend B1 B2; front bend B2 A3; back bend A3 A4; front outlet A4
    """
  expect_output("-", design_text(2, 4, lines), 0, [
    `Coil: 2 rows of 4 tubes, 0 unused`,
    "",
    `Circuit 1`,
    `  front inlet > A1 A2 B3 B4 > front outlet (4 tubes)`,
    `Circuit 2`,
    `  front inlet > B1 B2 A3 A4 > front outlet (4 tubes)`,
    "",
    `Front face`,
    `    1     2     3     4`,
    `A   >     T-    o     <`,
    `            \--/`,
    `              /\--`,
    `B      >     o    \T     <`,
    `       1     2     3     4`,
    "",
    `Back face, as seen through the coil from the front`,
    `    1     2     3     4`,
    `A   o-----o     o-----o`,
    "",
    "",
    `B      o-----o     o-----o`,
    `       1     2     3     4`,
    "",
    `o tube   . unused   > inlet   < outlet   Y split or merge   [ ] faults`,
    `T tall bend`,
    "",
    `PASS`,
  ])
}

test "a tall bend crosses a low one, but not an inlet or an outlet" with scenarios {
  lines = """
    tall-stock 76.2
    front inlet A1; back bend A1 A4; front bend A4 A3; back bend A3 A2; front outlet A2
    front inlet A6; back bend A6 A5; front bend A5 A8; back bend A8 A7; front outlet A7
    """
  expect_output("-", design_text(1, 8, lines), 1, [
    `Coil: 1 row of 8 tubes, 0 unused`,
    "",
    `Circuit 1`,
    `  front inlet > A1 A4 A3 A2 > front outlet (4 tubes)`,
    `Circuit 2`,
    `  front inlet > A6 A5 A8 A7 > front outlet (4 tubes)`,
    "",
    `Front face`,
    `    1     2     3     4     5     6     7     8`,
    `A   >     <     o-----o     o[X]-->[X]--<[X]--o[X]`,
    "",
    `Back face, as seen through the coil from the front`,
    `    1     2     3     4     5     6     7     8`,
    `A   T-----o-----o-----T     o-----o     o-----o`,
    "",
    `o tube   . unused   > inlet   < outlet   Y split or merge   [ ] faults`,
    `T tall bend`,
    "",
    `Faults`,
    `  [X] collision: front bend A5 A8 (line 9) runs into inlet A6 (line 7)`,
    `  [X] collision: front bend A5 A8 (line 9) runs into outlet A7 (line 11)`,
    "",
    `FAIL: 2 faults`,
  ])
}

test "a tall bend isn't drawn in a group that has no choice of heights" with scenarios {
  lines = """
    tall-stock 50.8; unused A1 B2 C1
    front inlet B1; back bend B1 B3; front outlet B3
    front inlet A2; back bend A2 C3; front outlet C3
    front inlet A3; back bend A3 C2; front outlet C2
    """
  expect_output("-", design_text(3, 3, lines, stock: "50.8"), 1, [
    `Coil: 3 rows of 3 tubes, 3 unused`,
    "",
    `Circuit 1`,
    `  front inlet > B1 B3 > front outlet (2 tubes)`,
    `Circuit 2`,
    `  front inlet > A2 C3 > front outlet (2 tubes)`,
    `Circuit 3`,
    `  front inlet > A3 C2 > front outlet (2 tubes)`,
    "",
    `Front face`,
    `    1     2     3`,
    `A   .     >     >`,
    "",
    "",
    `B      >     .     <`,
    "",
    "",
    `C   .     <     <`,
    `       1     2     3`,
    "",
    `Back face, as seen through the coil from the front`,
    `    1     2     3`,
    `A   .     o[X]  o[X]`,
    `           \   /`,
    `            \ /`,
    `B      o[X]--.-----o[X]`,
    `            / \`,
    `           /   \`,
    `C   .     o[X]  o[X]`,
    `       1     2     3`,
    "",
    `o tube   . unused   > inlet   < outlet   Y split or merge   [ ] faults`,
    "",
    `Faults`,
    `  [X] collision: back bend B1 B3 (line 4) runs into bend A2 C3 (line 7)`,
    `  [X] collision: back bend B1 B3 (line 4) runs into bend A3 C2 (line 10)`,
    "",
    `FAIL: 2 faults`,
  ])
}
