// Random grids and connections, with no thought for the flow. Use these to test sizes, collisions,
// heights and reading. They almost never pass.

import random { Rng }
import ./coil { Coil, Connection, Face, Fitting }
import ./grid { Grid, ShiftedRows, Tube }
import ./measures

// Round lengths make exact ties, and tiny ones show any rounding.
fn random_pitch(edit rng: Rng) -> Int {
  match rng.below(5) {
    0 => rng.between(1, 12)
    1 => rng.between(1, 1_000_000)
    2 => 5000 * rng.between(1, 8)
    else => rng.between(10_000, 40_000)
  }
}

pub fn random_grid(edit rng: Rng, rows: Int, tubes_per_row: Int) -> Grid {
  thin = Grid {
    rows,
    tubes_per_row,
    tube_pitch: random_pitch(edit rng),
    row_pitch: random_pitch(edit rng),
    diameter: 1,
    shifted: ShiftedRows.all[rng.below(2)],
  }

  widest = measures.widest_tube(thin)
  diameters = [widest, widest / 2, rng.between(1, widest), rng.between(1, widest)]
  Grid { ..thin, diameter: max(diameters[rng.below(4)], 1) }
}

// The same grid with thinner tubes, which leave room for bends to cross.
pub fn thinned(layout: Grid, divisor: Int) -> Grid {
  Grid { ..layout, diameter: max(layout.diameter / divisor, 1) }
}

pub fn shuffled_tubes(edit rng: Rng, layout: Grid) -> List<Tube> {
  var tubes = List.filled_by(layout.rows * layout.tubes_per_row, tube => Tube(tube))
  rng.shuffle(edit tubes)
  tubes
}

// Up to `count` different tubes.
pub fn random_tubes(edit rng: Rng, layout: Grid, count: Int) -> List<Tube> {
  Set.of(List.filled_by(count, _ => Tube(rng.below(layout.rows * layout.tubes_per_row)))).keys()
}

fn random_connection(edit rng: Rng, layout: Grid, line: Int) -> Connection {
  tubes = random_tubes(edit rng, layout, [1, 2, 2, 3, 4][rng.below(5)])
  fittings: List<Fitting> = match tubes.size {
    1 => [:inlet, :outlet]
    2 => [:bend]
    else => [:split, :merge]
  }

  Connection {
    face: Face.all[rng.below(2)],
    fitting: fittings[rng.below(fittings.size)],
    stem: tubes[0],
    branches: copy tubes[1..],
    line,
  }
}

// A design that can be read, but whose connections are scattered with no thought for the flow.
pub fn scattered(edit rng: Rng, layout: Grid, connection_count: Int) -> Coil {
  Coil {
    grid: layout,
    stock: List.filled_by(rng.below(5), _ => random_pitch(edit rng)),
    tall_stock: List.filled_by(rng.below(5), _ => random_pitch(edit rng)),
    tolerance: [0, 100, random_pitch(edit rng)][rng.below(3)],
    max_imbalance: [0, 25, rng.below(1000)][rng.below(3)],
    unused: Set.of(random_tubes(edit rng, layout, rng.below(5))),
    connections: List.filled_by(
      connection_count,
      at => random_connection(edit rng, layout, at + 1),
    ),
  }
}

// A design of thin bends that often cross, with most of their sizes in stock at both heights. A few
// of its connections are of any kind, and may share an end with another.
pub fn crisscrossed(edit rng: Rng) -> Coil {
  wide = random_grid(edit rng, rng.between(2, 5), rng.between(3, 7))
  layout = thinned(wide, [1, 4, 50][rng.below(3)])
  var design = scattered(edit rng, layout, rng.below(3))
  tubes = shuffled_tubes(edit rng, layout)
  for at in 0..min(rng.between(2, 8), tubes.size / 2) {
    design.connections.push(Connection {
      face: if rng.chance(0.7) { :front } else { :back },
      fitting: :bend,
      stem: tubes[2 * at],
      branches: [tubes[2 * at + 1]],
      line: design.connections.size + 1,
    })
  }

  for strip in measures.bends_and_legs(design) {
    size = measures.stock_size(layout, strip.from, strip.to)
    if rng.chance(0.8) { design.stock.push(size) }
    if rng.chance(0.8) { design.tall_stock.push(size) }
  }

  design
}
