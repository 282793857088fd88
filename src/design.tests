import random { Rng }
import ./coils_for_geometry { random_grid, random_tubes, scattered }
import ./design_writer { Written, join_lines, tube_name, write_out }
import ./measures
import ./samples { coil_of, design_text }

fn complaint_about(text: Str) -> Text {
  _ = parse(text) catch e { return "{e.line else 0}: {e.message}" }
  "accepted"
}

fn complaint(lines: Str) -> Text { complaint_about(design_text(2, 4, lines)) }

test "settings may come in any order, and some have defaults" {
  plain = coil_of(2, 4, "")
  expect plain.grid
    == Grid { rows: 2, tubes_per_row: 4, tube_pitch: 25_400, row_pitch: 22_000, diameter: 9_520 }
  expect plain.tolerance == 100 and plain.max_imbalance == 25

  full = coil_of(
    2,
    4,
    "unused B4 a1; shifted odd; tolerance 0; max-imbalance 40%; stock 44 50.8; unused A2",
  )
  expect full.grid.shifted == :odd and full.tolerance == 0 and full.max_imbalance == 40
  expect full.stock == [44_000, 50_800, 25_400] and full.unused.keys() == [7, 0, 1]
}

test "tall sizes are kept apart from low ones, and may take several lines" {
  sample = coil_of(2, 4, "tall-stock 44 25.4; tall-stock; tall-stock 50.8")
  expect sample.tall_stock == [44_000, 25_400, 50_800] and sample.stock == [25_400]
  expect coil_of(2, 4, "").tall_stock.is_empty()
}

test "comments, blank lines, tabs and CR LF are ignored" {
  text = "\u{feff}# A coil\n\n\tback  bend A1 B2# why\n" + design_text(2, 4, "")
  expect parse(text.replace("\n", "\r\n")).connections
    == [Connection { face: :back, fitting: :bend, stem: 0, branches: [5], line: 3 }]
}

test "a comment ends at a lone CR, as it does in an editor" {
  expect coil_of(2, 4, "# Keep these close\rmax-imbalance 10%").max_imbalance == 10
  expect complaint_about(design_text(2, 4, "# A coil").replace("\n", "\r")) == "accepted"
}

test "a merge's stem is its last tube, and a split's is its first" {
  connections = coil_of(2, 4, "front merge B1 B2 to A2; back split A2 to B1 B2").connections
  expect connections.all(connection => connection.stem == 1 and connection.branches == [4, 5])
}

// The connection as a design would have it, without its face.
fn as_written(connection: Connection, layout: Grid) -> Text {
  stem = layout.name(connection.stem)
  branches = layout.names(connection.branches)
  match connection.fitting {
    :inlet | :outlet => "{connection.fitting.name} {stem}"
    :bend => "bend {stem} {branches}"
    :split => "split {stem} to {branches}"
    :merge => "merge {branches} to {stem}"
  }
}

test "a connection keeps its fitting and the order of its tubes" {
  line = each("inlet A1", "outlet B4", "bend B2 A1", "split A2 to B1 B2 A3", "merge B2 B1 to A2")
  sample = coil_of(2, 4, "front {line}")
  expect as_written(sample.connections[0], sample.grid) == line
}

test "a bad connection is refused with its line" {
  expect complaint(";front bend A1 C1") == "2: there's no tube 'C1': the grid runs from A1 to B4"
  expect complaint("front bend A1 a1") == "1: A1 is named twice"
  expect complaint("back split A1 to A2 A1") == "1: A1 is named twice"
  expect complaint("front bend A1") == "1: a bend has two tubes, as in 'bend A1 A2'"
  expect complaint("front inlet A1 A2") == "1: an inlet has one tube, as in 'inlet A1'"
  expect complaint("front split A1 to A2").starts_with("1: a split leads")
  expect complaint("front split A1 A2 to A3").starts_with("1: a split leads")
  expect complaint("front merge A1 to A2 A3").starts_with("1: a merge leads")
  expect complaint("back") == "1: expected inlet, outlet, bend, split or merge after 'back'"
  expect complaint("bend A1 A2").ends_with("front, back, but found 'bend'")
}

test "a circuit line is short for an inlet, a bend between each two tubes and an outlet" {
  sample = coil_of(2, 4, "back inlet A4; circuit A1 a2 B2 B1; back outlet B4")
  expect sample.connections.map(c => "{c.line}: {c.face.name} {as_written(c, sample.grid)}") == [
    "1: back inlet A4",
    "2: front inlet A1",
    "2: back bend A1 A2",
    "2: front bend A2 B2",
    "2: back bend B2 B1",
    "2: front outlet B1",
    "3: back outlet B4",
  ]
}

test "a bad circuit is refused with its line" {
  expect complaint(";circuit {each("", "A1", "A1 # A2")}")
    == "2: a circuit has two or more tubes, as in 'circuit A1 A2'"
  expect complaint("circuit A1 A5") == "1: there's no tube 'A5': the grid runs from A1 to B4"
  expect complaint("circuit A1 A2 B2 a1") == "1: A1 is named twice"
  expect complaint("circuits A1 A2").ends_with("unused, circuit, front, back, but found 'circuits'")
}

test "an odd circuit with another mistake is refused for that one" {
  expect complaint("circuit A1 A2 A1") == "1: A1 is named twice"
  expect complaint("circuit A1 A5 A2") == "1: there's no tube 'A5': the grid runs from A1 to B4"
}

test "a bad setting is refused" {
  expect complaint_about("rows 1") == "0: there's no 'diameter' line"
  expect complaint("rows 3") == "2: rows was already set on line 1"
  expect complaint("tolerance 1 mm") == "1: tolerance takes one value"
  expect complaint("shifted up") == "1: shifted has to be odd or even, not 'up'"
  expect complaint("max-imbalance -1").starts_with("1: max-imbalance has to be a whole percentage")
  expect complaint_about(design_text(2, 4, "").replace("9.52", "26"))
    == "6: diameter has to be small enough to keep the tubes apart, not '26'"
}

test "a number that's out of range is refused" {
  rows = each(-1, 0, 1001)
  expect complaint_about(design_text(rows, 4, ""))
    == "2: rows has to be a whole number from 1 to 1000, not '{rows}'"

  size = each("0", "-1", "25.4001", "1000.001", "25,4", "99999999999999999999")
  expect complaint("{each("stock", "tall-stock")} {size}")
    == "1: a stocked size has to be a number with at most 3 decimals, from 0.001 mm to 1000 mm, not '{size}'"
}

test "no line crashes the reader" (keyword: u8, fitting: Fitting?, words: List<Text>) {
  _ = complaint("{keywords[keyword % keywords.size]} {fitting?.name else ""} {words.join(" ")}")
}

fn random_side(edit rng: Rng) -> Int { rng.between(1, [2, 5, 30, 1000][rng.below(4)]) }

fn random_file(edit rng: Rng) -> Written {
  layout = random_grid(edit rng, random_side(edit rng), random_side(edit rng))
  circuits = List.filled_by(rng.below(7), _ => random_tubes(edit rng, layout, rng.between(2, 9)))
  sample = scattered(edit rng, layout, rng.below(20))
  write_out(edit rng, sample, circuits.filter(tubes => tubes.size % 2 == 0))
}

test "a circuit line is refused just when its count is odd" (seed: u64) {
  var rng = random.new(seed)
  layout = random_grid(edit rng, random_side(edit rng), random_side(edit rng))
  tubes = random_tubes(edit rng, layout, rng.between(2, 40))
  if tubes.size < 2 { return }
  written = write_out(edit rng, scattered(edit rng, layout, 0), [tubes])
  count = "{written.design.connections[0].line}: this circuit has {tubes.size} tubes"
  reason = "the flow would leave {tube_name(layout, tubes[tubes.size - 1])} at the back"
  expect complaint_about(written.text)
    == if tubes.size % 2 == 0 { "accepted" } else { "{count}, but needs an even number: {reason}" }
}

test "every line reaches the checks as it was written" (seed: u64) {
  var rng = random.new(seed)
  written = random_file(edit rng)
  found = parse(written.text)

  // The lines were shuffled, and the order of the stock means nothing.
  expect Coil { ..found, stock: found.stock.sorted(), tall_stock: found.tall_stock.sorted() }
    == Coil {
      ..written.design,
      stock: written.design.stock.sorted(),
      tall_stock: written.design.tall_stock.sorted(),
    }
}

test "a stray word is refused at its line, wherever it stands" (seed: u64) {
  var rng = random.new(seed)
  text = random_file(edit rng).text.replace("\r\n", "\n").replace("\r", "\n")
  lines = text.lines().map(line => copy line)
  for at, line in lines {
    words = line.cut('#').0.words().list()
    cut = rng.between(0, words.size)
    stray =
      "{words[..cut].join(" ")} {["oops", "to", "A0", "-1"][rng.below(4)]} {words[cut..].join(" ")}"
    damaged = lines[..at] + [stray] + lines[at + 1..]
    expect complaint_about(join_lines(edit rng, damaged)).starts_with("{at + 1}: ")
  }
}

test "tubes may touch on any grid, but not overlap" (seed: u64) {
  var rng = random.new(seed)
  sample = random_file(edit rng).design
  widest = measures.widest_tube(sample.grid)
  for diameter in widest..=min(widest + 1, 1_000_000) {
    text = write_out(edit rng, Coil { ..sample, grid: Grid { ..sample.grid, diameter } }).text
    verdict = if diameter == widest { "accepted" } else { "small enough to keep the tubes apart" }
    expect complaint_about(text).contains(verdict)
  }
}
