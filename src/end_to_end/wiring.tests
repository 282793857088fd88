// Faults in the ends and in the flow.

import server/scenarios
import ../main { expect_output }
import ../samples { design_text }

test "a missing bend and a sealed loop strand their tubes" with scenarios {
  lines = """
    front inlet A1; back bend A1 A2; back bend A3 A4; front outlet A4
    back bend B1 B2; front bend B1 B2; unused B3 B4
    """
  expect_output("-", design_text(2, 4, lines), 1, [
    `Coil: 2 rows of 4 tubes, 2 unused`,
    "",
    `Circuit 1`,
    `  front inlet > A1 A2 > goes no further (2 tubes)`,
    "",
    `Front face`,
    `    1     2     3     4`,
    `A   >[D]  o[OD] o[ON] <[N]`,
    "",
    "",
    `B      o[L]--o[L]  .     .`,
    `       1     2     3     4`,
    "",
    `Back face, as seen through the coil from the front`,
    `    1     2     3     4`,
    `A   o[D]--o[D]  o[N]--o[N]`,
    "",
    "",
    `B      o[L]--o[L]  .     .`,
    `       1     2     3     4`,
    "",
    `o tube   . unused   > inlet   < outlet   Y split or merge   [ ] faults`,
    "",
    `Faults`,
    `  [O] open end: front A2 has no connection`,
    `  [O] open end: front A3 has no connection`,
    `  [L] sealed loop: nothing leads into or out of B1 B2`,
    `  [D] dead end: no outlet can be reached from A1 A2`,
    `  [N] no supply: no inlet feeds A3 A4`,
    "",
    `FAIL: 5 faults`,
  ])
}

test "two inlets oppose each other, and flow is followed through an unused tube" with scenarios {
  lines = """
    front inlet A1; back bend A1 A2; front inlet A2
    front inlet A3; back bend A3 A4; front outlet A4; unused A4
    """
  expect_output("-", design_text(1, 4, lines), 1, [
    `Coil: 1 row of 4 tubes, 1 unused`,
    "",
    `Circuit 1`,
    `  front inlet > A1 A2 > goes no further (2 tubes)`,
    `  front inlet > A2 A1 > goes no further (2 tubes)`,
    `Circuit 2`,
    `  front inlet > A3 A4 > front outlet (2 tubes)`,
    "",
    `Front face`,
    `    1     2     3     4`,
    `A   >[WD] >[WD] >     <[U]`,
    "",
    `Back face, as seen through the coil from the front`,
    `    1     2     3     4`,
    `A   o[D]--o[D]  o-----.[U]`,
    "",
    `o tube   . unused   > inlet   < outlet   Y split or merge   [ ] faults`,
    "",
    `Faults`,
    `  [U] unused tube in use: front A4 is connected (line 6), but its tube is listed as unused`,
    `  [U] unused tube in use: back A4 is connected (line 5), but its tube is listed as unused`,
    `  [W] opposed flow: flow leaves front A1, but the connection there only leads in (line 1)`,
    `  [W] opposed flow: flow leaves front A2, but the connection there only leads in (line 3)`,
    `  [D] dead end: no outlet can be reached from A1 A2`,
    "",
    `FAIL: 5 faults`,
  ])
}

test "a branch that leads back upstream is listed once, and recirculates" with scenarios {
  lines = """
    front inlet A1; back merge A1 B1 to A2; front split A2 to B1 A3; back outlet A3
    unused B2 B3
    """
  expect_output("-", design_text(2, 3, lines), 1, [
    `Coil: 2 rows of 3 tubes, 2 unused`,
    "",
    `Circuit 1`,
    `  front inlet > A1 > into A2 (1 tube)`,
    `  A2 > splits to B1 A3 (1 tube)`,
    `  A3 > back outlet (1 tube)`,
    `  B1 > into A2 (1 tube)`,
    "",
    `Front face`,
    `    1     2     3`,
    `A   >     Y[R]--o`,
    `         /`,
    `        /`,
    `B      o[R]  .     .`,
    `       1     2     3`,
    "",
    `Back face, as seen through the coil from the front`,
    `    1     2     3`,
    `A   o-----Y[R]  <`,
    `         /`,
    `        /`,
    `B      o[R]  .     .`,
    `       1     2     3`,
    "",
    `o tube   . unused   > inlet   < outlet   Y split or merge   [ ] faults`,
    "",
    `Faults`,
    `  [R] recirculation: flow goes round and round through A2 B1`,
    "",
    `FAIL: 1 fault`,
  ])
}

test "an empty coil's fault is listed, but not drawn" with scenarios {
  lines = "unused A1 A2"
  expect_output("-", design_text(1, 2, lines), 1, [
    `Coil: 1 row of 2 tubes, 2 unused`,
    "",
    `No circuits, since there's no inlet`,
    "",
    `Front face`,
    `    1     2`,
    `A   .     .`,
    "",
    `Back face, as seen through the coil from the front`,
    `    1     2`,
    `A   .     .`,
    "",
    `o tube   . unused   > inlet   < outlet   Y split or merge   [ ] faults`,
    "",
    `Faults`,
    `  [E] empty coil: every tube is listed as unused`,
    "",
    `FAIL: 1 fault`,
  ])
}
