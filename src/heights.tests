import random
import ./check
import ./choices
import ./coils_for_geometry { crisscrossed }
import ./faults { Fault }
import ./measures
import ./samples { coil_of }

fn tall_lines(sample: Coil) -> List<Int> { choose(sample).map(piece => piece.line).sorted() }

fn tall_in(lines: Str) -> List<Int> { tall_lines(coil_of(3, 8, lines)) }

test "a bend by itself is tall only if it has to be" {
  expect tall_in("back bend A1 A2; tall-stock 25.4") == []
  expect tall_in("back bend A1 A3; tall-stock 50.8") == [1]
  expect tall_in("back bend A1 A3; tall-stock 44") == []
}

test "in a tie, the bend that's written first stays low" {
  bends = each("back bend A1 B2; back bend A2 B1", "back bend A2 B1; back bend A1 B2")
  expect tall_in("{bends}; stock 44; tall-stock 25.4 44") == [2]
}

fn tall_names(lines: Str) -> List<Text> {
  sample = coil_of(2, 4, "{lines}; stock 44; tall-stock 25.4 44")
  choose(sample).map(piece => sample.grid.names([piece.from, piece.to]))
}

test "a circuit's bends count as written at its line, in the order of flow" {
  expect tall_names("circuit A1 B2 B1 A2") == ["B1 A2"]
  expect tall_names("circuit A2 B1 B2 A1") == ["B2 A1"]
  expect tall_names("circuit A4 A3 A2 B1; back bend A1 B2") == ["A1 B2"]
  expect tall_names("back bend A1 B2; circuit A4 A3 A2 B1") == ["A2 B1"]
}

test "fewer tall bends count for more than the order" {
  bends = "back bend B1 B3; back bend A2 C2; back bend A3 C3"
  expect tall_in("{bends}; stock 44 50.8; tall-stock 44 50.8") == [1]
  expect tall_in("{bends}; stock 44 50.8; tall-stock 44") == [2, 3]
}

test "a leg stays low, and so does a bend that no size spans" {
  expect tall_in("back bend A1 B2; back split A2 to B1 A3; stock 44; tall-stock 25.4 44") == [1]
  expect tall_in("back bend A1 B2; back split A2 to B1 A3; stock 44; tall-stock 25.4") == []
  expect tall_in("back bend A2 B1; back bend A1 B2; tall-stock 25.4") == [1]
}

test "three bends that all cross have no choice, and another group isn't affected" {
  ring = "back bend B1 B4; back bend A2 C4; back bend A4 C2"
  sample = coil_of(
    3,
    8,
    "{ring}; back bend A6 B7; back bend A7 B6; stock 44 67.2 76.2; tall-stock 25.4 44 67.2 76.2",
  )
  expect tall_lines(sample) == [5]
  expect collisions.find_faults(sample, choose(sample)).size == 2
}

fn collisions_in(design: Coil) -> List<Fault> {
  check.examine(design).faults.filter(fault => fault is :collision(_, _))
}

test "the heights are the best of all the choices, and only a group with none collides" (
  seed: u64,
) {
  var rng = random.new(seed)
  for _ in 0..5 {
    design = crisscrossed(edit rng)
    expect Set.of(choose(design).map(measures.strip_of)) == Set.of(choices.tall_bends(design))

    // Such a group's collisions are those that it would have with no tall stock.
    stuck = choices.colliding(design)
    flat = collisions_in(Coil { ..design, tall_stock: [] })
    expect collisions_in(design)
      == flat.filter(fault => fault is :collision(a, _) and stuck.has(measures.strip_of(a)))
  }
}

test "the random designs have ties, large groups, legs that are crossed and groups with no choice" {
  var rng = random.new(1), groups = List<choices.Group>()
  for _ in 0..1500 {
    design = crisscrossed(edit rng)
    expect Set.of(choose(design).map(measures.strip_of)) == Set.of(choices.tall_bends(design))
    groups.append(choices.groups(design))
  }

  expect groups.count(group => group.is_tie) >= 20
  expect groups.count(group => group.options == 2 and group.strips.size > 2 and not group.is_tie)
    >= 10
  expect groups.count(group => group.tall.size >= 2) >= 20
  expect groups.count(
    group => group.options > 0
      and group.strips.size > 1
      and group.strips.any(strip => strip.fitting is not :bend)
  ) >= 20
  expect groups.count(group => group.options == 0) >= 20
}
