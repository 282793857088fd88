// Writes random coils with circuit lines and the long way, and compares what's printed for the two.

import random { Rng }
import ./check
import ./choices
import ./coil { Coil }
import ./coils_for_geometry { random_grid, random_tubes, scattered, shuffled_tubes, thinned }
import ./design
import ./design_writer { Written, long_way, tube_name }
import ./grid { Tube }
import ./measures
import ./parts
import ./report

// `circuits` has the tubes of each circuit line.
data Sample { written: Written, circuits: List<List<Tube>> }

// Its circuits wander at random, so their bends often cross. Some are written the long way, as
// the few with an odd number of tubes have to be. A few run into another connection.
fn random_sample(edit rng: Rng) -> Sample {
  wide = random_grid(edit rng, rng.between(2, 5), rng.between(3, 7))
  layout = thinned(wide, [4, 50][rng.below(2)])
  var base = scattered(edit rng, layout, if rng.chance(0.2) { 2 } else { 0 })
  var free = shuffled_tubes(edit rng, layout)
  var circuits = List<List<Tube>>()
  for _ in 0..rng.between(1, 3) {
    length = 2 * rng.between(1, 4) + if rng.chance(0.1) { 1 } else { 0 }
    tubes = if rng.chance(0.1) {
      random_tubes(edit rng, layout, length)
    } else {
      copy free.first_items(length)
    }

    if tubes.size < 2 { continue }
    free.retain(tube => not tubes.has(tube))
    for at in 1..tubes.size {
      size = measures.stock_size(layout, tubes[at - 1], tubes[at])
      if rng.chance(0.95) { base.stock.push(size) }
      if rng.chance(0.95) { base.tall_stock.push(size) }
    }

    if rng.chance(0.2) or tubes.size % 2 == 1 {
      base.connections.append(long_way(tubes))
    } else {
      circuits.push(tubes)
    }
  }

  sample = Coil { ..base, unused: Set.of(free), tolerance: 100 }
  Sample { written: design_writer.write_out(edit rng, sample, circuits), circuits }
}

// The report, and then the parts list if there is one.
fn printed(text: Str) -> Text {
  sample = design.parse(text)
  findings = check.examine(sample)
  listed = if findings.passes() { parts.write(sample, findings.tall) } else { "" }
  report.write(sample, findings) + listed
}

// Where the text cites line n, cites the line of the coil's nth connection.
fn renumbered(text: Str, sample: Coil) -> Text {
  pieces = text.split_text("(line")
  var changed = copy pieces[0]
  for piece in pieces[1..] {
    (cited, some(rest)) = piece.cut(')') else panic("a citation ends")
    (plural, some(numbers)) = cited.cut(' ') else panic("a citation has numbers")
    lines = numbers.split_text(", ").map(number => {
      "{sample.connections[(number.to_int() else panic("it's a number")) - 1].line}"
    })

    changed.add("(line{plural} {lines.join(", ")}){rest}")
  }

  changed
}

// Returns what's printed for the circuit lines.
fn compare_both_ways(edit rng: Rng, sample: Sample) -> Text {
  meant = sample.written.design
  text = printed(sample.written.text)
  expect text == renumbered(printed(design_writer.write_in_order(edit rng, meant)), meant)
  if text.contains("\nPASS\n") {
    for tubes in sample.circuits {
      names = tubes.map(tube => tube_name(meant.grid, tube)).join(" ")
      expect text.contains("\n  front inlet > {names} > front outlet ({tubes.size} tubes)\n")
    }
  }

  text
}

test "circuit lines print what the long way does, and flow keeps to their order" (seed: u64) {
  var rng = random.new(seed)
  for _ in 0..5 { _ = compare_both_ways(edit rng, random_sample(edit rng)) }
}

fn has_tie_on_one_line(sample: Coil) -> Bool {
  choices.groups(sample)
    .any(group => group.is_tie and group.strips.all(strip => strip.line == group.strips[0].line))
}

test "the random circuits have ties on one line, parts lists and each fault that cites a line" {
  var rng = random.new(1), texts = List<Text>(), tie_count = 0
  for _ in 0..400 {
    sample = random_sample(edit rng)
    texts.push(compare_both_ways(edit rng, sample))
    meant = sample.written.design
    tall = check.examine(design.parse(sample.written.text)).tall
    expect Set.of(tall.map(measures.strip_of)) == Set.of(choices.tall_bends(meant))
    if has_tie_on_one_line(meant) { tie_count += 1 }
  }

  expect tie_count >= 20
  expect texts.count(text => text.contains("\nParts\n") and text.contains("  tall ")) >= 10
  for letter in "CUSXW".chars { expect texts.any(text => text.contains("\n  [{letter}] ")) }
}
