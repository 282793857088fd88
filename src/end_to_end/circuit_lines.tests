// Circuits that are written on one line.

import server/scenarios { CommandResult, run_command }
import ../main { expect_output, with_tool }
import ../samples { design_text }

test "a circuit may be written on one line" with scenarios {
  lines = "circuit A1 A2 B2 B1"
  expect_output("-", design_text(2, 2, lines), 0, [
    `Coil: 2 rows of 2 tubes, 0 unused`,
    "",
    `Circuit 1`,
    `  front inlet > A1 A2 B2 B1 > front outlet (4 tubes)`,
    "",
    `Front face`,
    `    1     2`,
    `A   >     o`,
    `           \`,
    `            \`,
    `B      <     o`,
    `       1     2`,
    "",
    `Back face, as seen through the coil from the front`,
    `    1     2`,
    `A   o-----o`,
    "",
    "",
    `B      o-----o`,
    `       1     2`,
    "",
    `o tube   . unused   > inlet   < outlet   Y split or merge   [ ] faults`,
    "",
    `PASS`,
  ])
}

test "a circuit line may come first, and mix with the long way" with scenarios {
  lines = """
    circuit b1 b2 a3 a4  # swaps rows
    stock 44; tall-stock 25.4 44
    front inlet A1; back bend A1 A2; front bend A2 B3; back bend B3 B4; front outlet B4
    """
  expect_output("--parts -", design_text(2, 4, lines), 0, [
    `Parts`,
    `  low 25.4 mm: 5`,
    `  tall 44 mm: 1`,
    "",
    `Front face`,
    `  low 25.4 mm: A3 B2`,
    `  tall 44 mm: A2 B3`,
    "",
    `Back face`,
    `  low 25.4 mm: A1 A2`,
    `  low 25.4 mm: A3 A4`,
    `  low 25.4 mm: B1 B2`,
    `  low 25.4 mm: B3 B4`,
  ])
}

test "in a tie between heights, the bend that comes earlier in a circuit line stays low"
    with scenarios {
  lines = """
    stock 44; tall-stock 25.4 44
    circuit A1 A2 B3 B4 A4 A3 B2 B1; circuit B5 B6 A7 A8 B8 B7 A6 A5
    """
  expect_output("--parts -", design_text(2, 8, lines), 0, [
    `Parts`,
    `  low 25.4 mm: 11`,
    `  low 44 mm: 1`,
    `  tall 25.4 mm: 1`,
    `  tall 44 mm: 1`,
    "",
    `Front face`,
    `  low 25.4 mm: A4 B4`,
    `  low 25.4 mm: A7 B6`,
    `  low 25.4 mm: A8 B8`,
    `  low 44 mm: A2 B3`,
    `  tall 25.4 mm: A3 B2`,
    `  tall 44 mm: A6 B7`,
    "",
    `Back face`,
    `  low 25.4 mm: A1 A2`,
    `  low 25.4 mm: A3 A4`,
    `  low 25.4 mm: A5 A6`,
    `  low 25.4 mm: A7 A8`,
    `  low 25.4 mm: B1 B2`,
    `  low 25.4 mm: B3 B4`,
    `  low 25.4 mm: B5 B6`,
    `  low 25.4 mm: B7 B8`,
  ])
}

test "a fault cites a circuit's line, and names a bend in the order of flow" with scenarios {
  lines = "circuit B4 B3 A2 A1; circuit B1 B2 A3 A4"
  expect_output("-", design_text(2, 4, lines), 1, [
    `Coil: 2 rows of 4 tubes, 0 unused`,
    "",
    `Circuit 1`,
    `  front inlet > B4 B3 A2 A1 > front outlet (4 tubes)`,
    `Circuit 2`,
    `  front inlet > B1 B2 A3 A4 > front outlet (4 tubes)`,
    "",
    `Front face`,
    `    1     2     3     4`,
    `A   <     o[SX] o[X]  <`,
    `            \--/`,
    `              /\--`,
    `B      >     o[X] \o[SX] >`,
    `       1     2     3     4`,
    "",
    `Back face, as seen through the coil from the front`,
    `    1     2     3     4`,
    `A   o-----o     o-----o`,
    "",
    "",
    `B      o-----o     o-----o`,
    `       1     2     3     4`,
    "",
    `o tube   . unused   > inlet   < outlet   Y split or merge   [ ] faults`,
    "",
    `Faults`,
    `  [S] no stocked size: front bend B3 A2 (line 1) spans 43.996 mm`,
    `  [X] collision: front bend B3 A2 (line 1) runs into bend B2 A3 (line 2)`,
    "",
    `FAIL: 2 faults`,
  ])
}

test "a tube in two circuit lines has crowded ends" with scenarios {
  lines = "circuit A1 A2; circuit A3 A2"
  expect_output("-", design_text(1, 4, lines), 1, [
    `Coil: 1 row of 4 tubes, 0 unused`,
    "",
    `Circuit 1`,
    `  front inlet > A1 > into A2 (1 tube)`,
    `  front inlet > A3 > into A2 (1 tube)`,
    `  A2 > front outlet (1 tube)`,
    "",
    `Front face`,
    `    1     2     3     4`,
    `A   >     <[C]  >     o[F]`,
    "",
    `Back face, as seen through the coil from the front`,
    `    1     2     3     4`,
    `A   o-----o[C]--o     o[F]`,
    "",
    `o tube   . unused   > inlet   < outlet   Y split or merge   [ ] faults`,
    "",
    `Faults`,
    `  [F] forgotten tube: A4 has no connections, and isn't listed as unused`,
    `  [C] crowded end: front A2 has 2 connections (lines 1, 2)`,
    `  [C] crowded end: back A2 has 2 connections (lines 1, 2)`,
    "",
    `FAIL: 3 faults`,
  ])
}

test "a bad circuit line is refused with its number" with scenarios {
  (circuits, line) = each(
    ("circuit A1 A2 B2 a1", 1),
    ("circuit A1 A2; circuit B2 B3", 2),
    ("circuit A1 A2 B2 B1;; circuit  # to do", 3),
  )
  with_tool(() => {
    outcome = run_command("-", input: design_text(2, 2, circuits))
    expect outcome.exit_code == 2 and outcome.stdout == ""
    expect outcome.stderr.contains("line {line}:")
  })
}

test "a circuit line with an odd number of tubes is refused" with scenarios {
  (args, circuits, message) = each(
    (
      "-",
      "circuit A1 A2 A3; unused B1 B2 B3",
      "line 1: this circuit has 3 tubes, but needs an even number: the flow would leave A3 at the back",
    ),
    (
      "--parts -",
      "circuit A1 B1; circuit a2 a3 a4 b4 b3  # B2 was dropped",
      "line 2: this circuit has 5 tubes, but needs an even number: the flow would leave B3 at the back",
    ),
  )
  with_tool(() => {
    expect run_command(args, input: design_text(2, 4, circuits))
      == CommandResult { exit_code: 2, stderr: "coilcheck: -: {message}\n" }
  })
}

test "an odd circuit passes the long way, with its outlet at the back" with scenarios {
  lines = "front inlet A1; back bend A1 A2; front bend A2 A3; back outlet A3"
  expect_output("-", design_text(1, 3, lines), 0, [
    `Coil: 1 row of 3 tubes, 0 unused`,
    "",
    `Circuit 1`,
    `  front inlet > A1 A2 A3 > back outlet (3 tubes)`,
    "",
    `Front face`,
    `    1     2     3`,
    `A   >     o-----o`,
    "",
    `Back face, as seen through the coil from the front`,
    `    1     2     3`,
    `A   o-----o     <`,
    "",
    `o tube   . unused   > inlet   < outlet   Y split or merge   [ ] faults`,
    "",
    `PASS`,
  ])
}
