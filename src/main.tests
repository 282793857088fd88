// These tests run the real main on a simulated machine.
import random
import server/scenarios { CommandResult, run_command, write_file }
import ./random_designs { write_out }
import ./samples { design_text, hairpin }
import ./sound_coils { sound_coil }

fn with_tool(scene: fn()) { scenarios.run(main, autostart: false, scene) }

test "a sound coil passes, from a file or from standard input" with scenarios {
  with_tool(() => {
    write_file("a.coil", design_text(1, 2, hairpin))
    outcome = run_command("a.coil")
    expect outcome.exit_code == 0 and outcome.stderr == ""
    expect outcome.stdout.starts_with("Coil: 1 row of 2 tubes, 0 unused\n")
    expect outcome.stdout.contains("Circuit 1\n  front inlet > A1 A2 > front outlet (2 tubes)\n")
    expect outcome.stdout.ends_with("\nPASS\n")
    expect run_command("-", input: design_text(1, 2, hairpin)) == outcome
  })
}

test "a coil with a fault fails" with scenarios {
  with_tool(() => {
    outcome = run_command("-", input: design_text(1, 3, hairpin))
    expect outcome.exit_code == 1 and outcome.stderr == ""
    expect outcome.stdout.contains("forgotten tube: A3 has no connections")
    expect outcome.stdout.ends_with("\nFAIL: 1 fault\n")
  })
}

test "a coil that uses no tubes fails" with scenarios {
  with_tool(() => {
    outcome = run_command("-", input: design_text(1, 2, "unused A1 A2"))
    expect outcome.exit_code == 1 and outcome.stdout.contains("every tube is listed as unused")
  })
}

test "a comment needn't be UTF-8" with scenarios {
  with_tool(() => {
    write_file("a.coil", concat(["# 7 ", [0xb0], "C\n", design_text(1, 2, hairpin)]))
    expect run_command("a.coil").exit_code == 0
  })
}

test "a design that can't be read is neither passed nor failed" with scenarios {
  with_tool(() => {
    write_file("bad.coil", design_text(1, 2, "; back bend A1 A3"))
    expect run_command("bad.coil") == CommandResult {
      exit_code: 2,
      stderr: "coilcheck: bad.coil: line 2: there's no tube 'A3': the grid runs from A1 to A2\n",
    }

    expect run_command("none.coil")
      == CommandResult { exit_code: 2, stderr: "coilcheck: none.coil: no such file or folder\n" }
    expect run_command("-")
      == CommandResult { exit_code: 2, stderr: "coilcheck: -: there's no 'diameter' line\n" }
    expect run_command("").exit_code == 2
  })
}

const condenser: [u8] = embed "../examples/condenser.coil"
const condenser_report: [u8] = embed "../examples/condenser.out"
const faulty: [u8] = embed "../examples/faulty.coil"
const faulty_report: [u8] = embed "../examples/faulty.out"

test "the examples give their reports" with scenarios {
  with_tool(() => {
    write_file("condenser.coil", condenser)
    write_file("faulty.coil", faulty)
    expect run_command("condenser.coil") == CommandResult { stdout: condenser_report.utf8_lossy() }
    expect run_command("faulty.coil")
      == CommandResult { exit_code: 1, stdout: faulty_report.utf8_lossy() }
  })
}

test "a random sound coil passes, but not with a connection left out" (seed: u64) with scenarios {
  var rng = random.new(seed)
  sample = sound_coil(edit rng)
  var broken = copy sample
  _ = broken.connections.remove(rng.below(broken.connections.size))
  (sound_text, broken_text) = (write_out(edit rng, sample).text, write_out(edit rng, broken).text)
  with_tool(() => {
    outcome = run_command("-", input: sound_text)
    expect outcome.exit_code == 0 and outcome.stdout.ends_with("\nPASS\n")
    expect run_command("-", input: broken_text).exit_code == 1
  })
}

fn expect_output(args: Str, design: Str, exit_code: u8, output: [Str]) {
  with_tool(() => {
    expect run_command(args, input: design)
      == CommandResult { exit_code, stdout: output.join("\n") + "\n" }
  })
}

test "circuits that swap rows pass, with a tall bend" with scenarios {
  lines = """
    tall-stock 44
    front inlet A1; back bend A1 A2; front bend A2 B3; back bend B3 B4; front outlet B4
    front inlet B1; back bend B1 B2; front bend B2 A3; back bend A3 A4; front outlet A4
    """
  expect_output("-", design_text(2, 4, lines), 0, [
    `Coil: 2 rows of 4 tubes, 0 unused`,
    "",
    `Circuit 1`,
    `  front inlet > A1 A2 B3 B4 > front outlet (4 tubes)`,
    `Circuit 2`,
    `  front inlet > B1 B2 A3 A4 > front outlet (4 tubes)`,
    "",
    `Front face`,
    `    1     2     3     4`,
    `A   >     T-    o     <`,
    `            \--/`,
    `              /\--`,
    `B      >     o    \T     <`,
    `       1     2     3     4`,
    "",
    `Back face, as seen through the coil from the front`,
    `    1     2     3     4`,
    `A   o-----o     o-----o`,
    "",
    "",
    `B      o-----o     o-----o`,
    `       1     2     3     4`,
    "",
    `o tube   . unused   > inlet   < outlet   Y split or merge   [ ] faults`,
    `T tall bend`,
    "",
    `PASS`,
  ])
}

test "a tall bend crosses a low one, but not an inlet or an outlet" with scenarios {
  lines = """
    tall-stock 76.2
    front inlet A1; back bend A1 A4; front bend A4 A3; back bend A3 A2; front outlet A2
    front inlet A6; back bend A6 A5; front bend A5 A8; back bend A8 A7; front outlet A7
    """
  expect_output("-", design_text(1, 8, lines), 1, [
    `Coil: 1 row of 8 tubes, 0 unused`,
    "",
    `Circuit 1`,
    `  front inlet > A1 A4 A3 A2 > front outlet (4 tubes)`,
    `Circuit 2`,
    `  front inlet > A6 A5 A8 A7 > front outlet (4 tubes)`,
    "",
    `Front face`,
    `    1     2     3     4     5     6     7     8`,
    `A   >     <     o-----o     o[X]-->[X]--<[X]--o[X]`,
    "",
    `Back face, as seen through the coil from the front`,
    `    1     2     3     4     5     6     7     8`,
    `A   T-----o-----o-----T     o-----o     o-----o`,
    "",
    `o tube   . unused   > inlet   < outlet   Y split or merge   [ ] faults`,
    `T tall bend`,
    "",
    `Faults`,
    `  [X] collision: front bend A5 A8 (line 9) runs into inlet A6 (line 7)`,
    `  [X] collision: front bend A5 A8 (line 9) runs into outlet A7 (line 11)`,
    "",
    `FAIL: 2 faults`,
  ])
}

test "a tall bend isn't drawn in a group that has no choice of heights" with scenarios {
  lines = """
    tall-stock 50.8; unused A1 B2 C1
    front inlet B1; back bend B1 B3; front outlet B3
    front inlet A2; back bend A2 C3; front outlet C3
    front inlet A3; back bend A3 C2; front outlet C2
    """
  expect_output("-", design_text(3, 3, lines, stock: "50.8"), 1, [
    `Coil: 3 rows of 3 tubes, 3 unused`,
    "",
    `Circuit 1`,
    `  front inlet > B1 B3 > front outlet (2 tubes)`,
    `Circuit 2`,
    `  front inlet > A2 C3 > front outlet (2 tubes)`,
    `Circuit 3`,
    `  front inlet > A3 C2 > front outlet (2 tubes)`,
    "",
    `Front face`,
    `    1     2     3`,
    `A   .     >     >`,
    "",
    "",
    `B      >     .     <`,
    "",
    "",
    `C   .     <     <`,
    `       1     2     3`,
    "",
    `Back face, as seen through the coil from the front`,
    `    1     2     3`,
    `A   .     o[X]  o[X]`,
    `           \   /`,
    `            \ /`,
    `B      o[X]--.-----o[X]`,
    `            / \`,
    `           /   \`,
    `C   .     o[X]  o[X]`,
    `       1     2     3`,
    "",
    `o tube   . unused   > inlet   < outlet   Y split or merge   [ ] faults`,
    "",
    `Faults`,
    `  [X] collision: back bend B1 B3 (line 4) runs into bend A2 C3 (line 7)`,
    `  [X] collision: back bend B1 B3 (line 4) runs into bend A3 C2 (line 10)`,
    "",
    `FAIL: 2 faults`,
  ])
}

test "the parts list has the second of two crossing bends tall" with scenarios {
  lines = """
    stock 44; tall-stock 25.4; tall-stock 44
    front inlet A1; back bend A1 A2; front bend A2 B3; back bend B3 B4; front outlet B4
    front inlet B1; back bend B1 B2; front bend B2 A3; back bend A3 A4; front outlet A4
    """
  expect_output("--parts -", design_text(2, 4, lines), 0, [
    `Parts`,
    `  low 25.4 mm: 4`,
    `  low 44 mm: 1`,
    `  tall 25.4 mm: 1`,
    "",
    `Front face`,
    `  low 44 mm: A2 B3`,
    `  tall 25.4 mm: A3 B2`,
    "",
    `Back face`,
    `  low 25.4 mm: A1 A2`,
    `  low 25.4 mm: A3 A4`,
    `  low 25.4 mm: B1 B2`,
    `  low 25.4 mm: B3 B4`,
  ])
}

test "the parts list has as few tall bends as it can" with scenarios {
  lines = """
    tall-stock 44 50.8; unused A1 B2 C1
    front inlet B3; back bend B3 B1; front outlet B1
    front inlet C2; back bend C2 A2; front outlet A2
    front inlet A3; back bend A3 C3; front outlet C3
    """
  expect_output("--parts -", design_text(3, 3, lines, stock: "44 50.8"), 0, [
    `Parts`,
    `  low 44 mm: 2`,
    `  tall 50.8 mm: 1`,
    "",
    `Front face`,
    "",
    `Back face`,
    `  low 44 mm: A2 C2`,
    `  low 44 mm: A3 C3`,
    `  tall 50.8 mm: B1 B3`,
  ])
}

test "the parts list has legs, and each part's nearest size" with scenarios {
  lines = """
    tall-stock 44 25.4; unused A6 B6
    front inlet A1; back bend A1 A2; front bend A2 B1; back bend B1 B2
    front inlet A5; back bend A5 B5; front bend B5 B4; back bend B4 A4
    front merge B2 A4 to B3; back bend B3 A3; front outlet A3
    """
  expect_output("--parts -", design_text(2, 6, lines, stock: "25.45 25.35"), 0, [
    `Parts`,
    `  low 25.35 mm: 3`,
    `  low 25.45 mm: 4`,
    `  leg 25.35 mm: 1`,
    `  leg 25.45 mm: 1`,
    "",
    `Front face`,
    `  low 25.35 mm: B4 B5`,
    `  low 25.45 mm: A2 B1`,
    `  leg 25.35 mm: B2 B3`,
    `  leg 25.45 mm: A4 B3`,
    "",
    `Back face`,
    `  low 25.35 mm: A1 A2`,
    `  low 25.35 mm: B1 B2`,
    `  low 25.45 mm: A3 B3`,
    `  low 25.45 mm: A4 B4`,
    `  low 25.45 mm: A5 B5`,
  ])
}

test "a coil with faults gets its report, and no parts list" with scenarios {
  lines = """
    stock 76.2; tall-stock 25.4
    front inlet A1; back bend A1 A4; front outlet A4
    front inlet A2; back bend A2 A3; front outlet A3
    """
  expect_output("--parts -", design_text(1, 4, lines), 1, [
    `Coil: 1 row of 4 tubes, 0 unused`,
    "",
    `Circuit 1`,
    `  front inlet > A1 A4 > front outlet (2 tubes)`,
    `Circuit 2`,
    `  front inlet > A2 A3 > front outlet (2 tubes)`,
    "",
    `Front face`,
    `    1     2     3     4`,
    `A   >     >     <     <`,
    "",
    `Back face, as seen through the coil from the front`,
    `    1     2     3     4`,
    `A   o[X]--o[X]--o[X]--o[X]`,
    "",
    `o tube   . unused   > inlet   < outlet   Y split or merge   [ ] faults`,
    "",
    `Faults`,
    `  [X] collision: back bend A1 A4 (line 4) runs into bend A2 A3 (line 7)`,
    "",
    `FAIL: 1 fault`,
  ])
}

test "a design that's refused gets no parts list" with scenarios {
  with_tool(() => {
    outcome = run_command("--parts -", input: design_text(1, 2, "tall-stock 0; {hairpin}"))
    expect outcome.exit_code == 2 and outcome.stdout == "" and outcome.stderr.contains("line 1:")
  })
}

test "a circuit may be written on one line" with scenarios {
  lines = "circuit A1 A2 B2 B1"
  expect_output("-", design_text(2, 2, lines), 0, [
    `Coil: 2 rows of 2 tubes, 0 unused`,
    "",
    `Circuit 1`,
    `  front inlet > A1 A2 B2 B1 > front outlet (4 tubes)`,
    "",
    `Front face`,
    `    1     2`,
    `A   >     o`,
    `           \`,
    `            \`,
    `B      <     o`,
    `       1     2`,
    "",
    `Back face, as seen through the coil from the front`,
    `    1     2`,
    `A   o-----o`,
    "",
    "",
    `B      o-----o`,
    `       1     2`,
    "",
    `o tube   . unused   > inlet   < outlet   Y split or merge   [ ] faults`,
    "",
    `PASS`,
  ])
}

test "a circuit line may come first, and mix with the long way" with scenarios {
  lines = """
    circuit b1 b2 a3 a4  # swaps rows
    stock 44; tall-stock 25.4 44
    front inlet A1; back bend A1 A2; front bend A2 B3; back bend B3 B4; front outlet B4
    """
  expect_output("--parts -", design_text(2, 4, lines), 0, [
    `Parts`,
    `  low 25.4 mm: 5`,
    `  tall 44 mm: 1`,
    "",
    `Front face`,
    `  low 25.4 mm: A3 B2`,
    `  tall 44 mm: A2 B3`,
    "",
    `Back face`,
    `  low 25.4 mm: A1 A2`,
    `  low 25.4 mm: A3 A4`,
    `  low 25.4 mm: B1 B2`,
    `  low 25.4 mm: B3 B4`,
  ])
}

test "a fault cites a circuit's line, and names a bend in the order of flow" with scenarios {
  lines = "circuit B4 B3 A2 A1; circuit B1 B2 A3 A4"
  expect_output("-", design_text(2, 4, lines), 1, [
    `Coil: 2 rows of 4 tubes, 0 unused`,
    "",
    `Circuit 1`,
    `  front inlet > B4 B3 A2 A1 > front outlet (4 tubes)`,
    `Circuit 2`,
    `  front inlet > B1 B2 A3 A4 > front outlet (4 tubes)`,
    "",
    `Front face`,
    `    1     2     3     4`,
    `A   <     o[SX] o[X]  <`,
    `            \--/`,
    `              /\--`,
    `B      >     o[X] \o[SX] >`,
    `       1     2     3     4`,
    "",
    `Back face, as seen through the coil from the front`,
    `    1     2     3     4`,
    `A   o-----o     o-----o`,
    "",
    "",
    `B      o-----o     o-----o`,
    `       1     2     3     4`,
    "",
    `o tube   . unused   > inlet   < outlet   Y split or merge   [ ] faults`,
    "",
    `Faults`,
    `  [S] no stocked size: front bend B3 A2 (line 1) spans 43.996 mm`,
    `  [X] collision: front bend B3 A2 (line 1) runs into bend B2 A3 (line 2)`,
    "",
    `FAIL: 2 faults`,
  ])
}

test "a tube in two circuit lines has crowded ends" with scenarios {
  lines = "circuit A1 A2; circuit A3 A2"
  expect_output("-", design_text(1, 4, lines), 1, [
    `Coil: 1 row of 4 tubes, 0 unused`,
    "",
    `Circuit 1`,
    `  front inlet > A1 > into A2 (1 tube)`,
    `  front inlet > A3 > into A2 (1 tube)`,
    `  A2 > front outlet (1 tube)`,
    "",
    `Front face`,
    `    1     2     3     4`,
    `A   >     <[C]  >     o[F]`,
    "",
    `Back face, as seen through the coil from the front`,
    `    1     2     3     4`,
    `A   o-----o[C]--o     o[F]`,
    "",
    `o tube   . unused   > inlet   < outlet   Y split or merge   [ ] faults`,
    "",
    `Faults`,
    `  [F] forgotten tube: A4 has no connections, and isn't listed as unused`,
    `  [C] crowded end: front A2 has 2 connections (lines 1, 2)`,
    `  [C] crowded end: back A2 has 2 connections (lines 1, 2)`,
    "",
    `FAIL: 3 faults`,
  ])
}

test "a circuit line with an odd number of tubes is refused" with scenarios {
  (args, circuits, message) = each(
    (
      "-",
      "circuit A1 A2 A3; unused B1 B2 B3",
      "line 1: this circuit has 3 tubes, but needs an even number: the flow would leave A3 at the back",
    ),
    (
      "--parts -",
      "circuit A1 B1; circuit a2 a3 a4 b4 b3  # B2 was dropped",
      "line 2: this circuit has 5 tubes, but needs an even number: the flow would leave B3 at the back",
    ),
  )
  with_tool(() => {
    expect run_command(args, input: design_text(2, 4, circuits))
      == CommandResult { exit_code: 2, stderr: "coilcheck: -: {message}\n" }
  })
}

test "an odd circuit passes the long way, with its outlet at the back" with scenarios {
  lines = "front inlet A1; back bend A1 A2; front bend A2 A3; back outlet A3"
  expect_output("-", design_text(1, 3, lines), 0, [
    `Coil: 1 row of 3 tubes, 0 unused`,
    "",
    `Circuit 1`,
    `  front inlet > A1 A2 A3 > back outlet (3 tubes)`,
    "",
    `Front face`,
    `    1     2     3`,
    `A   >     o-----o`,
    "",
    `Back face, as seen through the coil from the front`,
    `    1     2     3`,
    `A   o-----o     <`,
    "",
    `o tube   . unused   > inlet   < outlet   Y split or merge   [ ] faults`,
    "",
    `PASS`,
  ])
}

test "a bad circuit line is refused with its number" with scenarios {
  (circuits, line) = each(
    ("circuit A1 A2 B2 a1", 1),
    ("circuit A1 A2; circuit B2 B3", 2),
    ("circuit A1 A2 B2 B1;; circuit  # to do", 3),
  )
  with_tool(() => {
    outcome = run_command("-", input: design_text(2, 2, circuits))
    expect outcome.exit_code == 2 and outcome.stdout == ""
    expect outcome.stderr.contains("line {line}:")
  })
}

test "in a tie between heights, the bend that comes earlier in a circuit line stays low"
    with scenarios {
  lines = """
    stock 44; tall-stock 25.4 44
    circuit A1 A2 B3 B4 A4 A3 B2 B1; circuit B5 B6 A7 A8 B8 B7 A6 A5
    """
  expect_output("--parts -", design_text(2, 8, lines), 0, [
    `Parts`,
    `  low 25.4 mm: 11`,
    `  low 44 mm: 1`,
    `  tall 25.4 mm: 1`,
    `  tall 44 mm: 1`,
    "",
    `Front face`,
    `  low 25.4 mm: A4 B4`,
    `  low 25.4 mm: A7 B6`,
    `  low 25.4 mm: A8 B8`,
    `  low 44 mm: A2 B3`,
    `  tall 25.4 mm: A3 B2`,
    `  tall 44 mm: A6 B7`,
    "",
    `Back face`,
    `  low 25.4 mm: A1 A2`,
    `  low 25.4 mm: A3 A4`,
    `  low 25.4 mm: A5 A6`,
    `  low 25.4 mm: A7 A8`,
    `  low 25.4 mm: B1 B2`,
    `  low 25.4 mm: B3 B4`,
    `  low 25.4 mm: B5 B6`,
    `  low 25.4 mm: B7 B8`,
  ])
}

test "a circuit that's written twice is listed once, and its ends are crowded" with scenarios {
  lines = "circuit A1 A2 B2 B1; circuit A1 A2 B2 B1; back bend A2 A1"
  expect_output("-", design_text(2, 2, lines), 1, [
    `Coil: 2 rows of 2 tubes, 0 unused`,
    "",
    `Circuit 1`,
    `  front inlet > A1 A2 B2 B1 > front outlet (4 tubes)`,
    "",
    `Front face`,
    `    1     2`,
    `A   >[C]  o[C]`,
    `           \`,
    `            \`,
    `B      <[C]  o[C]`,
    `       1     2`,
    "",
    `Back face, as seen through the coil from the front`,
    `    1     2`,
    `A   o[C]--o[C]`,
    "",
    "",
    `B      o[C]--o[C]`,
    `       1     2`,
    "",
    `o tube   . unused   > inlet   < outlet   Y split or merge   [ ] faults`,
    "",
    `Faults`,
    `  [C] crowded end: front A1 has 2 connections (lines 1, 2)`,
    `  [C] crowded end: back A1 has 3 connections (lines 1, 2, 3)`,
    `  [C] crowded end: front A2 has 2 connections (lines 1, 2)`,
    `  [C] crowded end: back A2 has 3 connections (lines 1, 2, 3)`,
    `  [C] crowded end: front B1 has 2 connections (lines 1, 2)`,
    `  [C] crowded end: back B1 has 2 connections (lines 1, 2)`,
    `  [C] crowded end: front B2 has 2 connections (lines 1, 2)`,
    `  [C] crowded end: back B2 has 2 connections (lines 1, 2)`,
    "",
    `FAIL: 8 faults`,
  ])
}

test "a split that's written twice is listed with each branch once" with scenarios {
  lines = """
    unused A1 A3 B3; front inlet A2
    back split A2 to B1 B2; back bend B2 A2; back split A2 to B1 B2
    front outlet B1; front outlet B2
    """
  expect_output("-", design_text(2, 3, lines), 1, [
    `Coil: 2 rows of 3 tubes, 3 unused`,
    "",
    `Circuit 1`,
    `  front inlet > A2 > splits to B1 B2 (1 tube)`,
    `  B1 > front outlet (1 tube)`,
    `  B2 > front outlet (1 tube)`,
    "",
    `Front face`,
    `    1     2     3`,
    `A   .     >     .`,
    "",
    "",
    `B      <     <     .`,
    `       1     2     3`,
    "",
    `Back face, as seen through the coil from the front`,
    `    1     2     3`,
    `A   .     Y[C]  .`,
    `         / \`,
    `        /   \`,
    `B      o[C]  o[C]  .`,
    `       1     2     3`,
    "",
    `o tube   . unused   > inlet   < outlet   Y split or merge   [ ] faults`,
    "",
    `Faults`,
    `  [C] crowded end: back A2 has 3 connections (lines 3, 4, 5)`,
    `  [C] crowded end: back B1 has 2 connections (lines 3, 5)`,
    `  [C] crowded end: back B2 has 3 connections (lines 3, 4, 5)`,
    "",
    `FAIL: 3 faults`,
  ])
}

test "a span that rounds to a stocked size is said to be just under it" with scenarios {
  lines = "tolerance 0; circuit A1 B1; unused A2 B2"
  expect_output("-", design_text(2, 2, lines, stock: "25.403"), 1, [
    `Coil: 2 rows of 2 tubes, 2 unused`,
    "",
    `Circuit 1`,
    `  front inlet > A1 B1 > front outlet (2 tubes)`,
    "",
    `Front face`,
    `    1     2`,
    `A   >     .`,
    "",
    "",
    `B      <     .`,
    `       1     2`,
    "",
    `Back face, as seen through the coil from the front`,
    `    1     2`,
    `A   o[S]  .`,
    `     \`,
    `      \`,
    `B      o[S]  .`,
    `       1     2`,
    "",
    `o tube   . unused   > inlet   < outlet   Y split or merge   [ ] faults`,
    "",
    `Faults`,
    `  [S] no stocked size: back bend A1 B1 (line 2) spans just under 25.403 mm`,
    "",
    `FAIL: 1 fault`,
  ])
}

test "a tall size makes a bend's span just over, but not a leg's" with scenarios {
  lines = """
    tall-stock 50.705; unused A2 A3 A5 A6 B1 B2 B3 B5 B6 C1 C3 C4 C6
    max-imbalance 100%; circuit A1 C2
    front inlet A4; back split A4 to B4 C5; front outlet B4; front outlet C5
    """
  expect_output("-", design_text(3, 6, lines), 1, [
    `Coil: 3 rows of 6 tubes, 13 unused`,
    "",
    `Circuit 1`,
    `  front inlet > A1 C2 > front outlet (2 tubes)`,
    `Circuit 2`,
    `  front inlet > A4 > splits to B4 C5 (1 tube)`,
    `  B4 > front outlet (1 tube)`,
    `  C5 > front outlet (1 tube)`,
    "",
    `Front face`,
    `    1     2     3     4     5     6`,
    `A   >     .     .     >     .     .`,
    "",
    "",
    `B      .     .     .     <     .     .`,
    "",
    "",
    `C   .     <     .     .     <     .`,
    `       1     2     3     4     5     6`,
    "",
    `Back face, as seen through the coil from the front`,
    `    1     2     3     4     5     6`,
    `A   o[S]  .     .     Y[SX] .     .`,
    `     \                 \`,
    `      \                 \`,
    `B      .     .     .     o[X]  .     .`,
    `        \                 \`,
    `         \                 \`,
    `C   .     o[S]  .     .     o[SX] .`,
    `       1     2     3     4     5     6`,
    "",
    `o tube   . unused   > inlet   < outlet   Y split or merge   [ ] faults`,
    "",
    `Faults`,
    `  [S] no stocked size: back bend A1 C2 (line 4) spans just over 50.805 mm`,
    `  [S] no stocked size: back leg A4 C5 of a split (line 6) spans 50.805 mm`,
    `  [X] collision: back leg A4 B4 of a split (line 6) runs into leg A4 C5 of a split (line 6)`,
    "",
    `FAIL: 3 faults`,
  ])
}
