// Random coils that keep every rule, sizes and collisions included. Use these where a test needs a
// PASS or a parts list. Only the models judge them as they grow.

import random { Rng }
import ./coil { Coil, Connection, Face, Fitting }
import ./coils_for_geometry { random_grid, thinned }
import ./grid { Grid, Tube }
import ./measures { Strip }
import ./model

fn fit(face: Face, fitting: Fitting, stem: Tube, take branches: List<Tube> = []) -> Connection {
  Connection { face, fitting, stem, branches, line: 1 }
}

// Some of the tubes nearest to this one, and now and then one from further off.
fn nearby(edit rng: Rng, design: Coil, tube: Tube, choices: [Tube], count: Size) -> List<Tube> {
  by_distance = choices.sorted_by(other => measures.span(design.grid, tube, other))
  rng.sample(by_distance.first_items(count + [0, 2, 10][rng.below(3)]), count)
}

// Starts a circuit, or replaces outlets with a fitting that leads on to new tubes. Each new tube
// ends in an outlet, so the wiring stays sound.
fn propose(edit rng: Rng, design: Coil) -> Coil? {
  free = design.unused.keys()
  outlets = design.connections.filter(connection => connection.fitting is :outlet)
  var replaced = List<Tube>(), added = fit(Face.all[rng.below(2)], :inlet, try rng.choice(free))
  if rng.chance(0.9) and rng.choice(outlets) is some(outlet) {
    (face, tube) = (outlet.face, outlet.stem)
    fitting = [Fitting.bend, :bend, :split, :merge][rng.below(4)]
    width = if fitting is :bend { 1 } else { rng.between(2, 3) }
    if fitting is :merge {
      waiting = outlets.filter(other => other.face == face).map(other => other.stem)
      replaced = nearby(edit rng, design, tube, waiting, width)
      added = fit(face, fitting, nearby(edit rng, design, tube, free, 1)[0], replaced)
    } else {
      replaced = [tube]
      added = fit(face, fitting, tube, nearby(edit rng, design, tube, free, width))
    }

    if added.branches.size < width { return none }
  }

  var grown = copy design
  grown.connections.retain(c => not (c.fitting is :outlet and replaced.has(c.stem)))
  grown.connections.push(added)
  for tube in added.branches + [added.stem] {
    if replaced.has(tube) { continue }
    _ = grown.unused.swap_remove(tube)
    grown.connections.push(fit(if added.face is :front { :back } else { :front }, :outlet, tube))
  }

  grown
}

fn can_be_built(grown: Coil, tall: [Strip], before: Coil) -> Bool {
  (strips, known) = (measures.strips(grown), measures.strips(before))
  strips.filter(strip => not known.has(strip)).all(strip => {
    measures.span(grown.grid, strip.from, strip.to) <= 1_000_000.0
      and strips.all(
        other => not measures.overlap(grown.grid, strip, other)
          or measures.is_allowed(grown.grid, tall, strip, other)
      )
  })
}

// Each size is often as far off as the tolerance allows.
fn fill_stock(edit rng: Rng, edit design: Coil, tall: [Strip]) {
  for strip in measures.bends_and_legs(design) {
    least = measures.stock_size(design.grid, strip.from, strip.to, -design.tolerance, :up)
    most = measures.stock_size(design.grid, strip.from, strip.to, design.tolerance)
    edit sizes = if tall.has(strip) { design.tall_stock } else { design.stock }
    sizes.push_unique([least, most, rng.between(least, most)][rng.below(3)])
  }
}

// The coil's `max_imbalance` is the least that it can pass with.
fn grow(edit rng: Rng, layout: Grid, has_crossings: Bool) -> Coil {
  var design = Coil {
    grid: layout,
    stock: [],
    tall_stock: [],
    tolerance: [1, 100, 2000][rng.below(3)],
    max_imbalance: 0,
    unused: Set.of(List.filled_by(layout.rows * layout.tubes_per_row, tube => Tube(tube))),
    connections: [],
  }

  var tall = List<Strip>()
  for _ in 0..rng.between(1, 100) {
    grown = propose(edit rng, design) else continue
    known = measures.strips(design)
    raised = measures.strips(grown).filter(strip => strip.fitting is :bend and not known.has(strip))
    if can_be_built(grown, tall, design) and not (has_crossings and rng.chance(0.3)) {
      design = grown
    } else if has_crossings and can_be_built(grown, tall + raised, design) {
      design = grown
      tall.append(raised)
    }
  }

  fill_stock(edit rng, edit design, tall)
  design.max_imbalance = model.least_limit(model.model_of(design).paths)
  design
}

// All of its bends are low.
pub fn sound_coil(edit rng: Rng) -> Coil {
  grow(edit rng, random_grid(edit rng, rng.between(1, 6), rng.between(1, 14)), false)
}

// Some of its bends are tall, and cross others.
pub fn crossed_coil(edit rng: Rng) -> Coil {
  wide = random_grid(edit rng, rng.between(2, 6), rng.between(3, 10))
  grow(edit rng, thinned(wide, rng.between(2, 10)), true)
}
