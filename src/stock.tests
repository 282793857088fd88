import decimal
import random
import ./coils_for_geometry { random_grid, scattered }
import ./measures
import ./samples { coil_of, faults_in }

fn passes(lines: Str) -> Bool { faults_in(3, 4, lines, find_faults).is_empty() }

test "one size spans all six neighbors of a tube" {
  expect passes("back bend B2 {each("A2", "A3", "B1", "B3", "C2", "C3")}")
}

test "a longer bend needs a size of its own" {
  expect faults_in(3, 4, "back bend B2 A1", find_faults)
    == ["no stocked size: back bend B2 A1 (line 1) spans 43.996 mm"]
  expect passes("back bend B2 A1; stock 44")
  expect not passes("back bend B2 A1; stock 50.8")
}

test "the stagger decides which tubes are neighbors" {
  expect passes("back bend A2 B1") and not passes("back bend A1 B2")
  expect passes("shifted odd; back bend A1 B2") and not passes("shifted odd; back bend A2 B1")
}

test "a size may be off by the tolerance, and no more" {
  expect passes("back bend A1 A3; stock {each("50.7", "50.9")}")
  expect not passes("back bend A1 A3; stock {each("50.699", "50.901")}")
  expect passes("tolerance 0; back bend A1 A2") and not passes("tolerance 0; back bend A1 B1")
  expect passes("tolerance 100; back bend A1 A3")
}

test "each leg of a split or a merge needs a size" {
  expect passes("front split A2 to B1 B2; back merge B1 B2 to A2")
  expect faults_in(3, 4, "front merge A1 A4 to A2", find_faults)
    == ["no stocked size: front leg A2 A4 of a merge (line 1) spans 50.8 mm"]
}

test "a tall size spans a bend with the same tolerance, but never a leg" {
  expect passes("back bend A1 A3; tall-stock {each("50.7", "50.9")}")
  expect not passes("back bend A1 A3; tall-stock {each("50.699", "50.901")}")
  expect not passes("front merge A1 A4 to A2; tall-stock 50.8")
}

test "the nearest size of the right height is taken, and in a tie the smaller" {
  sample =
    coil_of(3, 4, "stock {each("50.75 50.85", "50.85 50.75")} 50.9; tall-stock 50.7 50.81 50.88")
  expect nearest_size(sample, :low, 0, 2) == 50_750 and nearest_size(sample, :tall, 0, 2) == 50_810
  expect nearest_size(sample, :tall, 0, 1) is none
}

// A1 and B1 are 25.40256 mm apart, which is just past halfway between these sizes.
test "the nearest size is judged by the exact distance" {
  expect nearest_size(coil_of(3, 4, "tall-stock 25.402 25.403"), :tall, 0, 4) == 25_403
}

// A coil whose sizes all miss or meet its spans by about a micrometer, at either height.
fn nearly_stocked(seed: u64) -> Coil {
  var rng = random.new(seed)
  var design = scattered(edit rng, random_grid(edit rng, 4, 4), 6)
  for strip in measures.bends_and_legs(design) {
    off_by = design.tolerance * [-1, 1][rng.below(2)] + rng.between(-1, 2)
    size = measures.stock_size(design.grid, strip.from, strip.to, off_by)
    if rng.chance(0.5) { design.stock.push(size) } else { design.tall_stock.push(size) }
  }

  design
}

// Reads each fault's span back, as a designer would. Returns the words that came before the
// numbers.
fn check_spans(design: Coil) -> List<Text> {
  find_faults(design).map(fault => {
    :no_stocked_size(piece, _) = fault else panic("it only looks at sizes")
    (_, some(span)) = fault.describe(design.grid).cut_text(") ") else panic("it cites a line")
    (words, some(number)) = span.trim_suffix(" mm").cut_last(' ') else panic("it gives a span")
    printed = decimal.read(number, 3) else panic("a span is a number")
    exact = measures.span(design.grid, piece.from, piece.to)
    usable = if piece.fitting is :bend { design.stock + design.tall_stock } else { design.stock }
    expect (F64(printed) - exact).abs() <= 0.5
    if usable.any(size => (size - printed).abs() <= design.tolerance) {
      expect words == if exact < F64(printed) { "spans just under" } else { "spans just over" }
    } else {
      expect words == "spans"
    }

    copy words
  })
}

test "a fault's span is bare just when no size that the part could use would fit it" (seed: u64) {
  _ = check_spans(nearly_stocked(seed))
}

test "the nearly stocked coils have bare spans, and spans just under and just over" {
  var counts = Map<Text, Int>()
  for seed in 0..300 {
    for words in check_spans(nearly_stocked(u64(seed))) { counts.increment(words) }
  }

  expect counts.size == 3 and counts.all((_, count) => count >= 20)
}
