// Writes a coil out as a design, in the many ways that README.md allows.

import random { Rng }
import ./coil { Coil, Connection, Face }
import ./grid { Grid, Tube }

pub fn tube_name(layout: Grid, tube: Int) -> Text {
  alphabet = "ABCDEFGHIJKLMNOPQRSTUVWXYZ"
  row = tube / layout.tubes_per_row
  letters: List<Int> = if row < 26 {
    [row]
  } else if row < 702 {
    [(row - 26) / 26, row % 26]
  } else {
    [0, (row - 702) / 26, row % 26]
  }

  "{letters.map(at => alphabet[at..at + 1]).join("")}{tube % layout.tubes_per_row + 1}"
}

fn write_tubes(edit rng: Rng, layout: Grid, tubes: [Tube]) -> Text {
  tubes
    .map(tube => tube_name(layout, tube))
    .map(name => if rng.chance(0.3) { name.lower_ascii() } else { copy name })
    .join(" ")
}

fn write_length(edit rng: Rng, micrometers: Int) -> Text {
  full = "{micrometers / 1000}.{(micrometers % 1000).zero_pad(3)}"
  if rng.chance(0.3) { full } else { full.without_trailing_zeros() }
}

fn write_connection(edit rng: Rng, layout: Grid, connection: Connection) -> Text {
  stem = write_tubes(edit rng, layout, [connection.stem])
  branches = write_tubes(edit rng, layout, connection.branches)
  tubes = match connection.fitting {
    :inlet | :outlet | :bend => "{stem} {branches}"
    :split => "{stem} to {branches}"
    :merge => "{branches} to {stem}"
  }

  "{connection.face.name} {connection.fitting.name} {tubes}"
}

// A setting that has its default is sometimes left out.
fn write_settings(edit rng: Rng, design: Coil) -> List<Text> {
  layout = design.grid
  var lines: List<Text> = [
    "rows {layout.rows}",
    "tubes-per-row {layout.tubes_per_row}",
    "tube-pitch {write_length(edit rng, layout.tube_pitch)}",
    "row-pitch {write_length(edit rng, layout.row_pitch)}",
    "diameter {write_length(edit rng, layout.diameter)}",
  ]

  if layout.shifted is :odd or rng.chance(0.5) { lines.push("shifted {layout.shifted.name}") }
  if design.tolerance != 100 or rng.chance(0.5) {
    lines.push("tolerance {write_length(edit rng, design.tolerance)}")
  }

  if design.max_imbalance != 25 or rng.chance(0.5) {
    lines.push("max-imbalance {design.max_imbalance}%")
  }

  for (keyword, stocked) in [("stock", design.stock), ("tall-stock", design.tall_stock)] {
    for sizes in stocked.chunks(rng.between(1, 3)) {
      lines.push("{keyword} {sizes.map(size => write_length(edit rng, size)).join(" ")}")
    }
  }

  for tubes in design.unused.keys().chunks(rng.between(1, 3)) {
    lines.push("unused {write_tubes(edit rng, layout, tubes)}")
  }

  lines
}

// Each line may end in its own way, as in a file that was pasted together from several.
pub fn join_lines(edit rng: Rng, lines: [Text]) -> Text {
  endings: List<Str> = ["\n", "\r\n", "\r"]
  used = rng.sample(endings, rng.between(1, 3))
  var text = copy lines[0]
  for line in lines[1..] {
    ending = used[rng.below(used.size)]

    // An empty line between CR and LF would be no line at all.
    text.add(if text.ends_with("\r") and ending == "\n" { "\r\n" } else { ending })
    text.add(line)
  }

  text
}

// What a circuit line is short for. It follows the flow, which changes face in each tube.
pub fn long_way(tubes: [Tube]) -> List<Connection> {
  inlet = Connection { face: :front, fitting: :inlet, stem: tubes[0], branches: [], line: 1 }
  var connections: List<Connection> = [inlet], face = Face.front, last = tubes[0]
  for tube in tubes[1..] {
    face = if face is :front { :back } else { :front }
    connections.push(Connection { face, fitting: :bend, stem: last, branches: [tube], line: 1 })
    last = tube
  }

  connections + [Connection { ..inlet, fitting: :outlet, stem: last }]
}

// Gives each connection a line of its own, in order from line 1.
pub fn write_in_order(edit rng: Rng, design: Coil) -> Text {
  var lines = List<Text>()
  for connection in design.connections {
    lines.push(write_connection(edit rng, design.grid, connection))
  }

  (lines + write_settings(edit rng, design)).join("\n")
}

// `design` is what the text says. Its connections are in the order of their lines, and know them.
pub data Written { text: Text, design: Coil }

// Each of the circuits is added to the design, on one line.
pub fn write_out(edit rng: Rng, design: Coil, circuits: [List<Tube>] = []) -> Written {
  var statements = List<(Text, List<Connection>)>()
  for setting in write_settings(edit rng, design) { statements.push((setting, [])) }
  for connection in design.connections {
    statements.push((write_connection(edit rng, design.grid, connection), [connection]))
  }

  for tubes in circuits {
    statements.push(("circuit {write_tubes(edit rng, design.grid, tubes)}", long_way(tubes)))
  }

  rng.shuffle(edit statements)
  var lines = List<Text>(), connections = List<Connection>()
  for (words, meaning) in statements {
    while rng.chance(0.2) {
      lines.push(["", " \t", "# front inlet A1", "#rows 7 °"][rng.below(4)])
    }

    spaced = words.replace(" ", [" ", "\t", "  "][rng.below(3)])
    lines.push(["", " "][rng.below(2)] + spaced + ["", "", " ", "#A1", " # a # b"][rng.below(5)])
    for step, connection in meaning {
      connections.push(Connection { ..connection, line: lines.size, step: u32(step) })
    }
  }

  if rng.chance(0.5) { lines.push("") }
  Written { text: join_lines(edit rng, lines), design: Coil { ..design, connections } }
}
