// What --parts prints.

import server/scenarios { run_command }
import ../main { expect_output, with_tool }
import ../samples { design_text, hairpin }

test "the parts list has the second of two crossing bends tall" with scenarios {
  lines = """
    stock 44; tall-stock 25.4; tall-stock 44
    front inlet A1; back bend A1 A2; front bend A2 B3; back bend B3 B4; front outlet B4
    front inlet B1; back bend B1 B2; front bend B2 A3; back bend A3 A4; front outlet A4
    """
  expect_output("--parts -", design_text(2, 4, lines), 0, [
    `Parts`,
    `  low 25.4 mm: 4`,
    `  low 44 mm: 1`,
    `  tall 25.4 mm: 1`,
    "",
    `Front face`,
    `  low 44 mm: A2 B3`,
    `  tall 25.4 mm: A3 B2`,
    "",
    `Back face`,
    `  low 25.4 mm: A1 A2`,
    `  low 25.4 mm: A3 A4`,
    `  low 25.4 mm: B1 B2`,
    `  low 25.4 mm: B3 B4`,
  ])
}

test "the parts list has as few tall bends as it can" with scenarios {
  lines = """
    tall-stock 44 50.8; unused A1 B2 C1
    front inlet B3; back bend B3 B1; front outlet B1
    front inlet C2; back bend C2 A2; front outlet A2
    front inlet A3; back bend A3 C3; front outlet C3
    """
  expect_output("--parts -", design_text(3, 3, lines, stock: "44 50.8"), 0, [
    `Parts`,
    `  low 44 mm: 2`,
    `  tall 50.8 mm: 1`,
    "",
    `Front face`,
    "",
    `Back face`,
    `  low 44 mm: A2 C2`,
    `  low 44 mm: A3 C3`,
    `  tall 50.8 mm: B1 B3`,
  ])
}

test "the parts list has legs, and each part's nearest size" with scenarios {
  lines = """
    tall-stock 44 25.4; unused A6 B6
    front inlet A1; back bend A1 A2; front bend A2 B1; back bend B1 B2
    front inlet A5; back bend A5 B5; front bend B5 B4; back bend B4 A4
    front merge B2 A4 to B3; back bend B3 A3; front outlet A3
    """
  expect_output("--parts -", design_text(2, 6, lines, stock: "25.45 25.35"), 0, [
    `Parts`,
    `  low 25.35 mm: 3`,
    `  low 25.45 mm: 4`,
    `  leg 25.35 mm: 1`,
    `  leg 25.45 mm: 1`,
    "",
    `Front face`,
    `  low 25.35 mm: B4 B5`,
    `  low 25.45 mm: A2 B1`,
    `  leg 25.35 mm: B2 B3`,
    `  leg 25.45 mm: A4 B3`,
    "",
    `Back face`,
    `  low 25.35 mm: A1 A2`,
    `  low 25.35 mm: B1 B2`,
    `  low 25.45 mm: A3 B3`,
    `  low 25.45 mm: A4 B4`,
    `  low 25.45 mm: A5 B5`,
  ])
}

test "a coil with faults gets its report, and no parts list" with scenarios {
  lines = """
    stock 76.2; tall-stock 25.4
    front inlet A1; back bend A1 A4; front outlet A4
    front inlet A2; back bend A2 A3; front outlet A3
    """
  expect_output("--parts -", design_text(1, 4, lines), 1, [
    `Coil: 1 row of 4 tubes, 0 unused`,
    "",
    `Circuit 1`,
    `  front inlet > A1 A4 > front outlet (2 tubes)`,
    `Circuit 2`,
    `  front inlet > A2 A3 > front outlet (2 tubes)`,
    "",
    `Front face`,
    `    1     2     3     4`,
    `A   >     >     <     <`,
    "",
    `Back face, as seen through the coil from the front`,
    `    1     2     3     4`,
    `A   o[X]--o[X]--o[X]--o[X]`,
    "",
    `o tube   . unused   > inlet   < outlet   Y split or merge   [ ] faults`,
    "",
    `Faults`,
    `  [X] collision: back bend A1 A4 (line 4) runs into bend A2 A3 (line 7)`,
    "",
    `FAIL: 1 fault`,
  ])
}

test "a design that's refused gets no parts list" with scenarios {
  with_tool(() => {
    outcome = run_command("--parts -", input: design_text(1, 2, "tall-stock 0; {hairpin}"))
    expect outcome.exit_code == 2 and outcome.stdout == "" and outcome.stderr.contains("line 1:")
  })
}
