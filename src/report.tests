// Reads the printed report as a designer would, and compares it with what the models expect.

import random
import ./choices
import ./coil { End, Face }
import ./coils_for_flow { Mistake, Mistakes, random_wiring, spread_out }
import ./coils_for_geometry { crisscrossed }
import ./design_writer { tube_name }
import ./measures { Strip }
import ./model

// In the order of README.md's table.
const letters = "FOCUSXLRWDNB"

fn both_ends(tube: Int) -> List<End> { [End { tube, face: :front }, End { tube, face: :back }] }

fn is_sealed(design: Coil, tube: Int) -> Bool {
  var joined: List<Int> = [tube], at = 0
  while at < joined.size {
    if both_ends(joined[at]).any(end => model.connections_at(design, end) == 0) { return false }
    for connection in design.connections {
      if connection.stem != joined[at] and not connection.branches.has(joined[at]) { continue }
      if connection.fitting is :inlet | :outlet { return false }
      for other in connection.branches + [connection.stem] { joined.push_unique(other) }
    }

    at += 1
  }

  true
}

// The letter of each fault, at each end where it belongs. Branches of the same length may stand for
// each other, so imbalances are taken as found, and balance.tests checks them.
fn expected_marks(design: Coil, found: [Fault]) -> Set<(End, u8)> {
  (fed, live) = (model.fed_entries(design), model.live_entries(design))
  var marks = Set<(End, u8)>()
  for tube in 0..design.grid.rows * design.grid.tubes_per_row {
    ends = both_ends(tube)
    is_bare = ends.all(end => model.connections_at(design, end) == 0)
    for at, end in ends {
      count = model.connections_at(design, end)
      if design.unused.has(tube) {
        if count > 0 { marks.add((end, 'U')) }
      } else if count != 1 {
        marks.add((end, if is_bare { 'F' } else if count == 0 { 'O' } else { 'C' }))
      }

      if not is_bare and not ends.any(entry => live.has(entry)) {
        marks.add(
          (
            end,
            if is_sealed(design, tube) {
              'L'
            } else if ends.any(entry => fed.has(entry)) {
              'D'
            } else {
              'N'
            },
          )
        )
      }

      if ends.any(entry => fed.has(entry) and model.comes_back(design, entry)) {
        marks.add((end, 'R'))
      }

      entry = ends[1 - at]
      is_stuck =
        model.next_entries(design, entry).is_empty() and not model.leaves_by_outlet(design, entry)
      if count == 1 and fed.has(entry) and is_stuck { marks.add((end, 'W')) }
    }
  }

  for (letter, strips) in [
    (u8('S'), measures.unstocked(design)),
    (u8('X'), choices.colliding(design)),
  ] {
    for strip in strips {
      for tube in [strip.from, strip.to] { marks.add((End { tube, face: strip.face }, letter)) }
    }
  }

  for fault in found {
    if fault is :imbalance(imbalance) {
      for branch in [imbalance.shorter, imbalance.longer] { marks.add((branch.end, 'B')) }
    }
  }

  marks
}

// A tube's symbol, and its mark if it has one.
fn expected_label(design: Coil, tall: [Strip], marks: Set<(End, u8)>, end: End) -> Text {
  fitted = design.connections.last_where(
    c => c.face == end.face and c.stem == end.tube and c.fitting is not :bend
  )
  is_tall =
    tall.any(bend => bend.face == end.face and (bend.from == end.tube or bend.to == end.tube))
  symbol = match fitted?.fitting {
    some(:inlet) => ">"
    some(:outlet) => "<"
    some(_) => "Y"
    none => if design.unused.has(end.tube) { "." } else if is_tall { "T" } else { "o" }
  }

  match letters.bytes.filter(letter => marks.has((end, letter))).map(letter => Char(letter)) {
    [] => symbol
    [only] => "{symbol}[{only}]"
    [first, second] => "{symbol}[{first}{second}]"
    [first, ..] => "{symbol}[{first}+]"
  }
}

// Finds each tube's label by its row's letter, and the numbers above or below the drawing.
fn read_labels(picture: Str) -> Map<Text, Text> {
  lines = picture.lines()
  var labels = Map<Text, Text>(), row_count = 0
  for at, line in lines {
    if is_ruler(line) { row_count = 0 }
    if line.is_empty() or not line[0].is_letter() { continue }
    ruler = if row_count % 2 == 0 {
      lines[..at].last_where(is_ruler)
    } else {
      lines[at..].first_where(is_ruler)
    }

    numbers = ruler else panic("a drawing has rulers")
    for number in numbers.words() {
      column = "{numbers} ".find_bytes(" {number} ") else panic("it's one of the words")
      rest = line[column + 1..]
      size = if rest[1..].starts_with("[") { rest.find_or_end(']') + 1 } else { 1 }
      labels["{line.cut(' ').0}{number}"] = rest[..size]
    }

    row_count += 1
  }

  labels
}

fn is_ruler(line: Str) -> Bool {
  line.starts_with(" ") and line.bytes.any(byte => byte.is_digit())
}

// What lies between a heading's line and the next heading.
fn section(text: Str, heading: Str, next: Str) -> Text {
  (_, some(rest)) = text.cut_text(heading) else return ""
  (rest.cut('\n').1 else "").cut_text(next).0
}

// Returns the letters that it expected.
fn compare_with_models(design: Coil) -> Set<u8> {
  findings = check.examine(design)
  text = write(design, findings)
  marks = expected_marks(design, findings.faults)
  tall = choices.tall_bends(design)
  names = List.filled_by(
    design.grid.rows * design.grid.tubes_per_row,
    tube => tube_name(design.grid, tube),
  )
  for face in Face.all {
    picture = if face is :front {
      section(text, "Front face", "Back face")
    } else {
      section(text, "Back face", "o tube")
    }

    labels = Map.of_pairs(
      List.filled_by(
        names.size,
        tube => (names[tube], expected_label(design, tall, marks, End { tube, face })),
      )
    )
    expect read_labels(picture) == labels
    expect picture.count("[") == labels.count((_, label) => label.size > 1)
  }

  // The list has the letters that a mark has no room for. An imbalance also names its split and
  // merge.
  for letter in letters.bytes {
    listed = section(text, "Faults", "FAIL")
      .lines()
      .filter(line => line.starts_with("  [{Char(letter)}]"))
      .join(" ")
    named = Set.of(
      listed.replace(",", " ").words().map(word => copy word).filter(word => names.has(word))
    )
    marked = Set.of(marks.keys().filter(mark => mark.1 == letter).map(mark => names[mark.0.tube]))
    if letter == 'B' { expect named.has_all(marked) } else { expect named == marked }
  }

  expect text.contains("[ ] faults\nT tall bend\n\n") == not tall.is_empty()
  expect text.ends_with("\nPASS\n") == (marks.is_empty() and design.unused.size < names.size)
  Set.of(marks.map(mark => mark.1))
}

test "each fault is marked at its tubes with its letter, and listed" (
  seed: u64,
  mistakes: Mistakes,
) {
  var rng = random.new(seed)
  _ = compare_with_models(spread_out(edit rng, random_wiring(seed, mistakes)))
}

test "tall bends are drawn, and only a group with no choice of heights is marked X" (seed: u64) {
  var rng = random.new(seed)
  _ = compare_with_models(crisscrossed(edit rng))
}

test "the random coils have every letter, several bands and rows beyond Z" {
  var seen = Set<u8>(), most_rows = 0, longest_row = 0
  for seed in 0..400 {
    var rng = random.new(seed)
    mistakes = [Mistake.all[seed % 5], Mistake.all[seed / 5 % 5]]
    design = spread_out(edit rng, random_wiring(u64(seed), mistakes))
    seen.add_all(compare_with_models(design))
    most_rows = max(most_rows, design.grid.rows)
    longest_row = max(longest_row, design.grid.tubes_per_row)
  }

  expect seen == Set.of(letters.bytes) and most_rows > 26 and longest_row > 24
}
