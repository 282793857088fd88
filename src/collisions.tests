import random
import ./coil { Connection }
import ./coils_for_geometry { random_grid, scattered }
import ./grid { Grid }
import ./measures { strip_of }
import ./samples { coil_of, faults_in }

fn find_when_low(design: Coil) -> List<Fault> { find_faults(design, Set()) }

fn is_clear(lines: Str) -> Bool { faults_in(3, 5, lines, find_when_low).is_empty() }

test "bends that cross collide, but not on different faces" {
  expect faults_in(3, 5, "back bend A1 B2; back bend A2 B1", find_when_low)
    == ["collision: back bend A1 B2 (line 1) runs into bend A2 B1 (line 2)"]
  expect is_clear("back bend A1 B2; front bend A2 B1")
  expect is_clear("back bend A1 B1; back bend A2 B2; back bend C1 C2")
}

test "a bend can pass over an unused tube, but not over a connection" {
  expect is_clear("back bend A1 A3; unused A2")
  expect not is_clear("back bend A1 A3; back {each("inlet A2", "outlet A2", "bend A2 B2")}")
  expect not is_clear("back bend A1 A4; back bend A2 A3")
}

test "legs meet at their stem, but can't run over each other's tubes" {
  expect is_clear("front split B2 to B1 B3 A2 A3")
  expect not is_clear("front split A1 to A2 A3")
}

test "a crowded end isn't a collision too" {
  expect is_clear("front inlet A1; front bend A1 A2; front bend A2 A1; front bend A2 A3")
}

test "a bend may just touch what it passes" {
  sample = coil_of(3, 5, "front bend A2 C2; front inlet B1")
  expect find_when_low(Coil { ..sample, grid: Grid { ..sample.grid, diameter: 12_700 } }).is_empty()
  expect find_when_low(Coil { ..sample, grid: Grid { ..sample.grid, diameter: 12_701 } }).size == 1
}

// The gap is 13.9999997 micrometers.
test "a bend that's too close by a hair collides" {
  sample = coil_of(3, 3, "front split A3 to A1 C1")
  flat = Grid { ..sample.grid, tube_pitch: 33_008, row_pitch: 7, diameter: 14 }
  expect find_when_low(Coil { ..sample, grid: flat }).size == 1
}

test "the largest grid doesn't overflow" {
  sample = coil_of(1000, 1000, "back bend A1 ALL1000; back bend A1000 ALL1; back inlet ALK2")
  widest = Grid { ..sample.grid, tube_pitch: 1_000_000, row_pitch: 1_000_000, diameter: 1_000_000 }
  expect find_when_low(Coil { ..sample, grid: widest }).size == 2
}

// The connections on the given lines are tall.
fn fits(sample: Coil, tall_lines: [Int]) -> Bool {
  pieces = sample.connections.flat_map(connection => connection.pieces())
  find_faults(sample, Set.of(pieces.filter(piece => tall_lines.has(piece.line)))).is_empty()
}

test "two bends may cross if just one is tall" {
  sample = coil_of(3, 5, "back bend A1 B2; back bend A2 B1")
  expect fits(sample, [1]) and fits(sample, [2])
  expect not fits(sample, []) and not fits(sample, [1, 2])
}

test "a tall bend may cross a leg, but not an inlet or an outlet" {
  expect fits(coil_of(3, 5, "back bend A1 A3; back split A2 to B1 B2"), [1])
  expect not fits(coil_of(3, 5, "back bend A1 A3; back {each("inlet", "outlet")} A2"), [1])
}

test "a low bend can't run into a tall one's tubes, even one that they share" {
  sample = coil_of(3, 5, "back bend A1 A4; back bend {each("A2 A3", "A2 B2", "B2 A2")}")
  expect fits(sample, [1]) and not fits(sample, [2])
  expect not fits(coil_of(3, 5, "back bend A1 A3; back bend A1 A2"), [each(1, 2)])
}

test "a low bend may just touch a tall one's tubes" {
  sample = coil_of(3, 5, "front bend B1 B2; front bend A2 C2")
  expect fits(Coil { ..sample, grid: Grid { ..sample.grid, diameter: 12_700 } }, [1])
  expect not fits(Coil { ..sample, grid: Grid { ..sample.grid, diameter: 12_701 } }, [1])
}

// The model slides a point along each of two bends in a grid of 4 by 5, and measures the least gap.
fn model_gap(a: (Int, Int), b: (Int, Int)) -> F64 {
  var least = F64.infinity()
  for i in 0..=100 {
    (ax, ay) = model_point(a, F64(i) / 100.0)
    for j in 0..=100 {
      (bx, by) = model_point(b, F64(j) / 100.0)
      least = min(least, (ax - bx) * (ax - bx) + (ay - by) * (ay - by))
    }
  }

  least.sqrt()
}

fn model_center(tube: Int) -> (F64, F64) {
  (F64(tube % 5) * 25.4 + F64(tube / 5 % 2) * 12.7, F64(tube / 5) * 22.0)
}

fn model_point(bend: (Int, Int), share: F64) -> (F64, F64) {
  (from, to) = (model_center(bend.0), model_center(bend.1))
  (from.0 + (to.0 - from.0) * share, from.1 + (to.1 - from.1) * share)
}

type BendCount = Int where 2 <= it <= 5

test "the bends that are named are those that the model finds too close" (
  seed: u64,
  count: BendCount,
) {
  var rng = random.new(seed), tubes = List.filled_by(20, tube => tube)
  rng.shuffle(edit tubes)
  bends = List.filled_by(count, i => (tubes[2 * i], tubes[2 * i + 1]))
  connections = List.filled_by(count, i => Connection {
    face: :back,
    fitting: :bend,
    stem: bends[i].0,
    branches: [bends[i].1],
    line: i,
  })

  found = find_when_low(Coil { ..coil_of(4, 5, ""), connections })
  for i, bend in bends {
    is_named = found.any(fault => fault is :collision(a, b) and (a.line == i or b.line == i))
    expect is_named == bends.any(other => other != bend and model_gap(bend, other) < 9.52)
  }
}

// Returns how many pieces collide.
fn compare_with_model(design: Coil) -> Int {
  var named = Set<measures.Strip>()
  for fault in find_when_low(design) {
    :collision(a, b) = fault else panic("it only looks for collisions")
    expect measures.overlap(design.grid, strip_of(a), strip_of(b))
    expect not (named.has(strip_of(a)) and named.has(strip_of(b)))
    named.extend([strip_of(a), strip_of(b)])
  }

  expect named == Set.of(measures.overlapping(design))
  named.size
}

test "inlets, outlets, bends and legs collide as the model says, on any grid" (seed: u64) {
  var rng = random.new(seed)
  for _ in 0..10 {
    layout = random_grid(edit rng, rng.between(1, 6), rng.between(1, 8))
    _ = compare_with_model(scattered(edit rng, layout, rng.between(1, 8)))
  }
}

test "every two pieces of a small grid collide as the model says" {
  layout = Grid {
    ..coil_of(3, 3, "").grid,
    diameter: each(9_520, 12_700, 12_701, 22_000, 22_001),
    shifted: each(:odd, :even),
  }

  var pieces = List<Connection>()
  for stem in 0..9 {
    stub = Connection { face: :front, fitting: :inlet, stem, branches: [], line: 1 }
    pieces.push(stub)
    for branch in 0..stem {
      pieces.push(Connection { ..stub, fitting: :bend, branches: [branch] })
    }
  }

  empty = Coil { ..coil_of(3, 3, ""), grid: layout }
  var collision_count = 0
  for at, a in pieces {
    for b in pieces[..at] {
      pair = Coil { ..empty, connections: [a, Connection { ..b, line: 2 }] }
      if compare_with_model(pair) > 0 { collision_count += 1 }
    }
  }

  expect collision_count >= 100
}
