// Draws designs at random, and writes them out in the many ways that README.md allows.

import random { Rng }
import ./coil { Coil, Connection, Face, Fitting }
import ./grid { Grid, ShiftedRows, Tube }
import ./measures

// Round lengths make exact ties, and tiny ones show any rounding.
fn random_pitch(edit rng: Rng) -> Int {
  match rng.below(5) {
    0 => rng.between(1, 12)
    1 => rng.between(1, 1_000_000)
    2 => 5000 * rng.between(1, 8)
    else => rng.between(10_000, 40_000)
  }
}

pub fn random_grid(edit rng: Rng, rows: Int, tubes_per_row: Int) -> Grid {
  thin = Grid {
    rows,
    tubes_per_row,
    tube_pitch: random_pitch(edit rng),
    row_pitch: random_pitch(edit rng),
    diameter: 1,
    shifted: ShiftedRows.all[rng.below(2)],
  }

  widest = measures.widest_tube(thin)
  diameters = [widest, widest / 2, rng.between(1, widest), rng.between(1, widest)]
  Grid { ..thin, diameter: max(diameters[rng.below(4)], 1) }
}

// Up to `count` different tubes.
pub fn random_tubes(edit rng: Rng, layout: Grid, count: Int) -> List<Tube> {
  Set.of(List.filled_by(count, _ => Tube(rng.below(layout.rows * layout.tubes_per_row)))).keys()
}

fn random_connection(edit rng: Rng, layout: Grid, line: Int) -> Connection {
  tubes = random_tubes(edit rng, layout, [1, 2, 2, 3, 4][rng.below(5)])
  fittings: List<Fitting> = match tubes.size {
    1 => [:inlet, :outlet]
    2 => [:bend]
    else => [:split, :merge]
  }

  Connection {
    face: Face.all[rng.below(2)],
    fitting: fittings[rng.below(fittings.size)],
    stem: tubes[0],
    branches: copy tubes[1..],
    line,
  }
}

// A design that can be read, but whose connections are scattered with no thought for the flow.
pub fn scattered(edit rng: Rng, layout: Grid, connection_count: Int) -> Coil {
  Coil {
    grid: layout,
    stock: List.filled_by(rng.below(5), _ => random_pitch(edit rng)),
    tall_stock: List.filled_by(rng.below(5), _ => random_pitch(edit rng)),
    tolerance: [0, 100, random_pitch(edit rng)][rng.below(3)],
    max_imbalance: [0, 25, rng.below(1000)][rng.below(3)],
    unused: Set.of(random_tubes(edit rng, layout, rng.below(5))),
    connections: List.filled_by(
      connection_count,
      at => random_connection(edit rng, layout, at + 1),
    ),
  }
}

// A design of thin bends that often cross, with most of their sizes in stock at both heights. A few
// of its connections are of any kind, and may share an end with another.
pub fn crisscrossed(edit rng: Rng) -> Coil {
  wide = random_grid(edit rng, rng.between(2, 5), rng.between(3, 7))
  layout = Grid { ..wide, diameter: max(wide.diameter / [1, 4, 50][rng.below(3)], 1) }
  var design = scattered(edit rng, layout, rng.below(3))
  var tubes = List.filled_by(layout.rows * layout.tubes_per_row, tube => Tube(tube))
  rng.shuffle(edit tubes)
  for at in 0..min(rng.between(2, 8), tubes.size / 2) {
    design.connections.push(Connection {
      face: if rng.chance(0.7) { :front } else { :back },
      fitting: :bend,
      stem: tubes[2 * at],
      branches: [tubes[2 * at + 1]],
      line: design.connections.size + 1,
    })
  }

  for strip in measures.strips(design).filter(strip => strip.from != strip.to) {
    size = measures.span(layout, strip.from, strip.to).to_int_clamped(1, 1_000_000)
    if rng.chance(0.8) { design.stock.push(size) }
    if rng.chance(0.8) { design.tall_stock.push(size) }
  }

  design
}

pub fn tube_name(layout: Grid, tube: Int) -> Text {
  alphabet = "ABCDEFGHIJKLMNOPQRSTUVWXYZ"
  row = tube / layout.tubes_per_row
  letters: List<Int> = if row < 26 {
    [row]
  } else if row < 702 {
    [(row - 26) / 26, row % 26]
  } else {
    [0, (row - 702) / 26, row % 26]
  }

  "{letters.map(at => alphabet[at..at + 1]).join("")}{tube % layout.tubes_per_row + 1}"
}

fn write_tubes(edit rng: Rng, layout: Grid, tubes: [Tube]) -> Text {
  tubes
    .map(tube => tube_name(layout, tube))
    .map(name => if rng.chance(0.3) { name.lower_ascii() } else { copy name })
    .join(" ")
}

fn write_length(edit rng: Rng, micrometers: Int) -> Text {
  full = "{micrometers / 1000}.{(micrometers % 1000).zero_pad(3)}"
  if rng.chance(0.3) { full } else { full.without_trailing_zeros() }
}

fn write_connection(edit rng: Rng, layout: Grid, connection: Connection) -> Text {
  stem = write_tubes(edit rng, layout, [connection.stem])
  branches = write_tubes(edit rng, layout, connection.branches)
  tubes = match connection.fitting {
    :inlet | :outlet | :bend => "{stem} {branches}"
    :split => "{stem} to {branches}"
    :merge => "{branches} to {stem}"
  }

  "{connection.face.name} {connection.fitting.name} {tubes}"
}

// A setting that has its default is sometimes left out.
fn write_settings(edit rng: Rng, design: Coil) -> List<Text> {
  layout = design.grid
  var lines: List<Text> = [
    "rows {layout.rows}",
    "tubes-per-row {layout.tubes_per_row}",
    "tube-pitch {write_length(edit rng, layout.tube_pitch)}",
    "row-pitch {write_length(edit rng, layout.row_pitch)}",
    "diameter {write_length(edit rng, layout.diameter)}",
  ]

  if layout.shifted is :odd or rng.chance(0.5) { lines.push("shifted {layout.shifted.name}") }
  if design.tolerance != 100 or rng.chance(0.5) {
    lines.push("tolerance {write_length(edit rng, design.tolerance)}")
  }

  if design.max_imbalance != 25 or rng.chance(0.5) {
    lines.push("max-imbalance {design.max_imbalance}%")
  }

  for (keyword, stocked) in [("stock", design.stock), ("tall-stock", design.tall_stock)] {
    for sizes in stocked.chunks(rng.between(1, 3)) {
      lines.push("{keyword} {sizes.map(size => write_length(edit rng, size)).join(" ")}")
    }
  }

  for tubes in design.unused.keys().chunks(rng.between(1, 3)) {
    lines.push("unused {write_tubes(edit rng, layout, tubes)}")
  }

  lines
}

// Each line may end in its own way, as in a file that was pasted together from several.
pub fn join_lines(edit rng: Rng, lines: [Text]) -> Text {
  endings: List<Str> = ["\n", "\r\n", "\r"]
  used = rng.sample(endings, rng.between(1, 3))
  var text = copy lines[0]
  for line in lines[1..] {
    ending = used[rng.below(used.size)]

    // An empty line between CR and LF would be no line at all.
    text.add(if text.ends_with("\r") and ending == "\n" { "\r\n" } else { ending })
    text.add(line)
  }

  text
}

// What a circuit line is short for. It follows the flow, which changes face in each tube.
pub fn long_way(tubes: [Tube]) -> List<Connection> {
  inlet = Connection { face: :front, fitting: :inlet, stem: tubes[0], branches: [], line: 1 }
  var connections: List<Connection> = [inlet], face = Face.front, last = tubes[0]
  for tube in tubes[1..] {
    face = if face is :front { :back } else { :front }
    connections.push(Connection { face, fitting: :bend, stem: last, branches: [tube], line: 1 })
    last = tube
  }

  connections + [Connection { ..inlet, fitting: :outlet, stem: last }]
}

// Gives each connection a line of its own, in order from line 1.
pub fn write_in_order(edit rng: Rng, design: Coil) -> Text {
  var lines = List<Text>()
  for connection in design.connections {
    lines.push(write_connection(edit rng, design.grid, connection))
  }

  (lines + write_settings(edit rng, design)).join("\n")
}

// `design` is what the text says. Its connections are in the order of their lines, and know them.
pub data Written { text: Text, design: Coil }

// Each of the circuits is added to the design, on one line.
pub fn write_out(edit rng: Rng, design: Coil, circuits: [List<Tube>] = []) -> Written {
  var statements = List<(Text, List<Connection>)>()
  for setting in write_settings(edit rng, design) { statements.push((setting, [])) }
  for connection in design.connections {
    statements.push((write_connection(edit rng, design.grid, connection), [connection]))
  }

  for tubes in circuits {
    statements.push(("circuit {write_tubes(edit rng, design.grid, tubes)}", long_way(tubes)))
  }

  rng.shuffle(edit statements)
  var lines = List<Text>(), connections = List<Connection>()
  for (words, meaning) in statements {
    while rng.chance(0.2) {
      lines.push(["", " \t", "# front inlet A1", "#rows 7 °"][rng.below(4)])
    }

    spaced = words.replace(" ", [" ", "\t", "  "][rng.below(3)])
    lines.push(["", " "][rng.below(2)] + spaced + ["", "", " ", "#A1", " # a # b"][rng.below(5)])
    for step, connection in meaning {
      connections.push(Connection { ..connection, line: lines.size, step: u32(step) })
    }
  }

  if rng.chance(0.5) { lines.push("") }
  Written { text: join_lines(edit rng, lines), design: Coil { ..design, connections } }
}
