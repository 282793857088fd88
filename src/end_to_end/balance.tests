// Branches of unequal length.

import server/scenarios
import ../main { expect_output }
import ../samples { design_text }

const uneven_branches = """
  front inlet B1; back split B1 to A2 C2; front bend A2 A3; back bend A3 A4
  front merge A4 C4 to B4; back outlet B4
  front bend C2 B2; back bend B2 B3; front bend B3 C3; back bend C3 C4; unused A1 C1
  """

test "uneven branches are marked where they leave their split" with scenarios {
  expect_output("-", design_text(3, 4, uneven_branches), 1, [
    `Coil: 3 rows of 4 tubes, 2 unused`,
    "",
    `Circuit 1`,
    `  front inlet > B1 > splits to A2 C2 (1 tube)`,
    `  A2 A3 A4 > into B4 (3 tubes)`,
    `  C2 B2 B3 C3 C4 > into B4 (5 tubes)`,
    `  B4 > back outlet (1 tube)`,
    "",
    `Front face`,
    `    1     2     3     4`,
    `A   .     o-----o     o`,
    `                       \`,
    `                        \`,
    `B      >     o     o     Y`,
    `            /     /     /`,
    `           /     /     /`,
    `C   .     o     o     o`,
    `       1     2     3     4`,
    "",
    `Back face, as seen through the coil from the front`,
    `    1     2     3     4`,
    `A   .     o[B]  o-----o`,
    `         /`,
    `        /`,
    `B      Y     o-----o     <`,
    `        \`,
    `         \`,
    `C   .     o[B]  o-----o`,
    `       1     2     3     4`,
    "",
    `o tube   . unused   > inlet   < outlet   Y split or merge   [ ] faults`,
    "",
    `Faults`,
    `  [B] imbalance: from the split at back B1 to the merge at front B4, it's 5 tubes by C2 but 3 by A2`,
    "",
    `FAIL: 1 fault`,
  ])
}

test "a looser limit lets them pass, in a design with CR LF line ends" with scenarios {
  design = design_text(3, 4, "{uneven_branches}; max-imbalance 67%").replace("\n", "\r\n")
  expect_output("--parts -", design, 0, [
    `Parts`,
    `  low 25.4 mm: 6`,
    `  leg 25.4 mm: 4`,
    "",
    `Front face`,
    `  low 25.4 mm: A2 A3`,
    `  low 25.4 mm: B2 C2`,
    `  low 25.4 mm: B3 C3`,
    `  leg 25.4 mm: A4 B4`,
    `  leg 25.4 mm: B4 C4`,
    "",
    `Back face`,
    `  low 25.4 mm: A3 A4`,
    `  low 25.4 mm: B2 B3`,
    `  low 25.4 mm: C3 C4`,
    `  leg 25.4 mm: A2 B1`,
    `  leg 25.4 mm: B1 C2`,
  ])
}
