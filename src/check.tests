// Compares the checks of flow with a model that lists every way through a coil, one by one.

import random
import ./coils_for_flow { Mistake, Mistakes, random_wiring }
import ./coils_that_pass { sound_coil }
import ./drawing
import ./measures
import ./model { is_balanced, is_wired_soundly, model_of }
import ./report

// These coils are laid out with no thought for the factory, so sizes and collisions are left aside.
fn flow_faults(design: Coil) -> List<Fault> {
  examine(design).faults.filter(fault => fault is not :no_stocked_size(_, _) | :collision(_, _))
}

fn letters_of(found: [Fault]) -> Set<u8> { Set.of(found.map(fault => fault.letter)) }

test "the wiring passes just when the model finds it sound" (seed: u64, mistakes: Mistakes) {
  design = random_wiring(seed, mistakes)
  expect flow_faults(design).all(fault => fault is :imbalance(_))
    == is_wired_soundly(design, model_of(design))
}

test "a sound coil passes just when the model finds it balanced" (seed: u64) {
  design = random_wiring(seed, [])
  expect flow_faults(design).is_empty() == is_balanced(design, model_of(design))
}

test "every fault is listed, and marked on its face" (seed: u64, mistakes: Mistakes) {
  design = random_wiring(seed, mistakes)
  findings = examine(design)
  text = report.write(design, findings)
  for fault in findings.faults {
    expect text.contains(fault.describe(design.grid)) and not fault.places().is_empty()
  }

  for face in Face.all {
    places = findings.faults.flat_map(fault => fault.places()).filter(end => end.face == face)
    expect drawing.draw(design, findings.tall, findings.faults, face).count("[")
      == Set.of(places).size
  }
}

test "the random coils include every kind of fault in the flow, and sound ones with merges" {
  var letters = Set<u8>(), sound_count = 0
  for seed in 0..400 {
    mistakes = [Mistake.all[seed % 5], Mistake.all[seed / 5 % 5]]
    letters.add_all(letters_of(flow_faults(random_wiring(u64(seed), mistakes))))
    design = random_wiring(u64(seed), [])
    if flow_faults(design).is_empty() and design.connections.any(c => c.fitting is :merge) {
      sound_count += 1
    }
  }

  expect letters == Set.of("FOCLRWDNB".bytes)
  expect sound_count >= 20
}

test "a sound coil passes every check, until its limit or its stock is cut" (seed: u64) {
  var rng = random.new(seed)
  design = sound_coil(edit rng)
  expect examine(design).passes()
  if design.max_imbalance > 0 {
    strict = Coil { ..design, max_imbalance: design.max_imbalance - 1 }
    expect letters_of(examine(strict).faults).keys() == ['B']
  }

  for size in design.stock {
    short = Coil { ..design, stock: design.stock.filter(other => other != size) }
    expect examine(short).passes() == measures.unstocked(short).is_empty()
  }
}

test "the sound coils include large ones, with splits, merges and many sizes" {
  var rng = random.new(1), rich_count = 0
  for _ in 0..100 {
    design = sound_coil(edit rng)
    expect examine(design).passes()
    fittings = Set.of(design.connections.map(connection => connection.fitting))
    if fittings.size == 5 and design.connections.size >= 20 and design.stock.size >= 4 {
      rich_count += 1
    }
  }

  expect rich_count >= 10
}
