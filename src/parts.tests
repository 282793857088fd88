import random
import ./check
import ./coils_that_pass { crossed_coil }
import ./design_writer { tube_name }
import ./heights
import ./measures { Strip }
import ./samples { coil_of }

fn listed(lines: Str) -> List<Text> {
  sample = coil_of(3, 12, lines)
  write(sample, heights.choose(sample)).lines().map(line => copy line)
}

test "inlets and outlets aren't listed, and empty sections keep their headings" {
  expect listed("front inlet A1; back outlet A1") == ["Parts", "", "Front face", "", "Back face"]
}

test "tubes and sizes are sorted as numbers, and not as text" {
  lines = "back bend A11 A10; back bend B5 B1; back bend A3 A2; back bend A9 B9; stock 101.6"
  expect listed(lines)[1..] == [
    "  low 25.4 mm: 3",
    "  low 101.6 mm: 1",
    "",
    "Front face",
    "",
    "Back face",
    "  low 25.4 mm: A2 A3",
    "  low 25.4 mm: A9 B9",
    "  low 25.4 mm: A10 A11",
    "  low 101.6 mm: B1 B5",
  ]
}

test "legs that share their first tube are in the order of their second" {
  expect listed("front split A2 to B2 A3 B1")[4..7]
    == ["  leg 25.4 mm: A2 A3", "  leg 25.4 mm: A2 B1", "  leg 25.4 mm: A2 B2"]
}

// A line of a face, such as "  low 25.4 mm: A1 A2", as the factory would read it.
data Line { label: Text, kind: Text, size: Int, first: Int, second: Int }

fn read_line(design: Coil, text: Str) -> Line {
  [kind, size, "mm:", first, second] = text.words().list() else panic("it's a part's line")
  names = List.filled_by(design.grid.tube_count(), tube => tube_name(design.grid, tube))
  millimeters = size.to_float() else panic("a size is a number")
  Line {
    label: text.cut(':').0,
    kind,
    size: (millimeters * 1000.0).round().to_int() else panic("a size is finite"),
    first: names.find(first) else panic("it's a tube"),
    second: names.find(second) else panic("it's a tube"),
  }
}

fn Line.order(self) -> (Int, Int, Int, Int) {
  kinds: List<Text> = ["low", "leg", "tall"]
  (kinds.find(@kind) else panic("it's one of the kinds"), @size, @first, @second)
}

fn expect_nearest_size(design: Coil, line: Line) {
  span = measures.span(design.grid, line.first, line.second)
  sizes = if line.kind == "tall" { design.tall_stock } else { design.stock }
  expect sizes.min_by(size => ((span - F64(size)).abs(), size)) == line.size
  expect (span - F64(line.size)).abs() <= F64(design.tolerance)
}

// Fits the coil from its printed list. Returns how many bends and legs are crossed over.
fn fit_as_listed(design: Coil) -> Int {
  findings = check.examine(design)
  expect findings.passes()
  text = write(design, findings.tall)
  sections = text.split_text("\n\n").map(section => section.lines())
  expect sections.map(section => section[0]) == ["Parts", "Front face", "Back face"]

  strips = measures.strips(design)
  var all_lines = List<Line>(), tall = List<Strip>()
  for at, face in Face.all {
    lines = sections[at + 1][1..].map(line => read_line(design, line))
    wanted = strips.filter(strip => strip.face == face and strip.from != strip.to)
    expect lines.size == wanted.size and lines.map(line => line.order()).is_sorted()
    for strip in wanted {
      tubes = (min(strip.from, strip.to), max(strip.from, strip.to))
      line = lines.first_where(line => (line.first, line.second) == tubes) else panic("it's listed")
      expect (line.kind == "leg") == (strip.fitting is not :bend)
      expect_nearest_size(design, line)
      if line.kind == "tall" { tall.push(strip) }
    }

    all_lines.append(lines)
  }

  var counted = Map<Text, Int>()
  for line in all_lines.sorted_by(line => line.order()) { counted.increment(line.label) }
  expect sections[0][1..].join("\n") == counted.map((label, count) => "{label}: {count}").join("\n")

  overlapping = measures.overlapping(design)
  for a in overlapping {
    for b in overlapping.filter(b => measures.overlap(design.grid, a, b)) {
      expect measures.is_allowed(design.grid, tall, a, b)
    }
  }

  overlapping.count(strip => not tall.has(strip))
}

test "a coil with crossings passes, and can be fitted just as its list says" (seed: u64) {
  var rng = random.new(seed)
  _ = fit_as_listed(crossed_coil(edit rng))
}

test "the random coils include ones with many crossings" {
  var rng = random.new(1), rich_count = 0
  for _ in 0..100 {
    if fit_as_listed(crossed_coil(edit rng)) >= 3 { rich_count += 1 }
  }

  expect rich_count >= 10
}
