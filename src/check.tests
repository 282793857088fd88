// Compares the checks of flow with a model that lists every way through a coil, one by one.

import random { Rng }
import ./coil { Connection, End, Fitting }
import ./drawing
import ./faults { Kind }
import ./grid { Tube }
import ./report
import ./samples { coil_of }

// Builds a coil in the order of its flow, so that every tube is on a path.
type Builder {
  rng: Rng,
  tube_count: Int = 0,
  exits: List<End> = [],  // the ends where flow has left a tube, and has yet to be connected
  connections: List<Connection> = [],
}

fn Builder.new_tube(edit self, entry: Face) -> Tube {
  @exits.push(End { tube: @tube_count, face: if entry is :front { :back } else { :front } })
  @tube_count += 1
  @tube_count - 1
}

fn Builder.connect(edit self, face: Face, fitting: Fitting, stem: Tube, take branches: List<Tube>) {
  @connections.push(Connection { face, fitting, stem, branches, line: @connections.size + 1 })
}

fn Builder.grow(edit self) {
  face = Face.all[@rng.below(2)]
  choice = @rng.below(10)
  width = 2 + @rng.below(2)
  @rng.shuffle(edit @exits)
  waiting = @exits.filter(end => end.face == face).map(end => end.tube)
  if @exits.is_empty() or choice == 0 { return @connect(face, :inlet, @new_tube(face), []) }
  if waiting.is_empty() { return }

  used = if choice >= 6 { waiting.first_items(width) } else { waiting.first_items(1) }
  @exits.retain(end => not used.has(end.tube))
  if used.size > 1 {
    @connect(face, :merge, @new_tube(face), copy used)
  } else if choice == 1 {
    @connect(face, :outlet, used[0], [])
  } else if choice <= 3 {
    @connect(face, :split, used[0], List.filled_by(width, _ => @new_tube(face)))
  } else {
    @connect(face, :bend, used[0], [@new_tube(face)])
  }
}

type Mistake = leave_out | wrong_face | repeat | swap_stems | turn_around

fn Builder.make(edit self, mistake: Mistake) {
  if @connections.is_empty() { return }
  at = @rng.below(@connections.size)
  other = @rng.below(@connections.size)
  (a, b) = (@connections[at], @connections[other])
  match mistake {
    :leave_out => _ = @connections.remove(at)
    :wrong_face => @connections[at].face = if a.face is :front { :back } else { :front }
    :repeat => @connections.push(a)
    :swap_stems => if not a.branches.has(b.stem) and not b.branches.has(a.stem) {
      @connections[at].stem = b.stem
      @connections[other].stem = a.stem
    }
    :turn_around => @connections[at].fitting = turned_around(a.fitting)
  }
}

table turned_around(fitting: Fitting) -> Fitting {
  :inlet  => :outlet
  :outlet => :inlet
  :bend   => :bend
  :split  => :merge
  :merge  => :split
}

fn random_coil(seed: u64, mistakes: [Mistake]) -> Coil {
  var builder = Builder { rng: random.new(seed) }
  for _ in 0..=builder.rng.below(24) { builder.grow() }
  for end in copy builder.exits { builder.connect(end.face, :outlet, end.tube, []) }
  for mistake in mistakes { builder.make(mistake) }
  limit = [0, 25, 50, 100, 300][builder.rng.below(5)]
  Coil {
    ..coil_of(1, builder.tube_count, "max-imbalance {limit}"),
    connections: builder.connections,
  }
}

// What the model finds. A path lists its tubes, from an inlet to an outlet.
type Model { paths: List<List<Int>> = [], has_loop: Bool = false }

fn Model.walk(edit self, design: Coil, before: [Int], tube: Int, entry: Face) {
  if before.has(tube) {
    @has_loop = true
    return
  }

  path = before + [tube]
  for connection in design.connections {
    if connection.face == entry { continue }
    if connection.stem == tube and connection.fitting is :outlet { @paths.push(path) }
    if connection.stem == tube and connection.fitting is :bend | :split {
      for branch in connection.branches { @walk(design, path, branch, connection.face) }
    }

    if connection.branches.has(tube) and connection.fitting is :bend | :merge {
      @walk(design, path, connection.stem, connection.face)
    }
  }
}

fn model_of(design: Coil) -> Model {
  var model = Model {}
  for connection in design.connections {
    if connection.fitting is :inlet { model.walk(design, [], connection.stem, connection.face) }
  }

  model
}

fn is_wired_soundly(design: Coil, model: Model) -> Bool {
  not model.has_loop and List.filled_by(design.grid.tube_count(), tube => tube).all(tube => {
    faces = design.connections.filter(c => c.stem == tube or c.branches.has(tube)).map(c => c.face)
    faces.size == 2 and faces[0] != faces[1] and model.paths.any(path => path.has(tube))
  })
}

// Whether two of these ways begin differently, and are too unequal by the first tube that all
// share.
fn part_unevenly(ways: [List<Int>], limit: Int) -> Bool {
  meeting = ways[0].first_where(tube => ways.all(way => way.has(tube)))
  lengths = ways.map(way => if meeting is some(tube) {
    way.find(tube) else panic("it's shared")
  } else {
    way.size
  })

  for i, a in ways {
    for j, b in ways {
      if a.first() != b.first() and lengths[i] * 100 > lengths[j] * (100 + limit) { return true }
    }
  }

  false
}

fn has_uneven_fork(paths: [List<Int>], limit: Int) -> Bool {
  part_unevenly(paths, limit) or Set.of(paths.flat_map(path => copy path)).any(tube => {
    part_unevenly(paths.filter_map(path => copy path[(try path.find(tube)) + 1..]), limit)
  })
}

fn is_balanced(design: Coil, model: Model) -> Bool {
  not has_uneven_fork(model.paths, design.max_imbalance)
    and not has_uneven_fork(model.paths.map(path => path.reversed()), design.max_imbalance)
}

// These coils are laid out with no thought for the factory, so sizes and collisions are left aside.
fn flow_faults(design: Coil) -> List<Kind> {
  examine(design).faults
    .map(fault => fault.kind())
    .filter(kind => kind is not :no_size | :collision)
}

type Mistakes = List<Mistake> where it.size <= 3

test "the wiring passes just when the model finds it sound" (seed: u64, mistakes: Mistakes) {
  design = random_coil(seed, mistakes)
  expect flow_faults(design).all(kind => kind is :imbalance)
    == is_wired_soundly(design, model_of(design))
}

test "a sound coil passes just when the model finds it balanced" (seed: u64) {
  design = random_coil(seed, [])
  expect flow_faults(design).is_empty() == is_balanced(design, model_of(design))
}

test "no way through a coil that passes is much longer than another" (seed: u64) {
  design = random_coil(seed, [])
  if not flow_faults(design).is_empty() { return }
  lengths = model_of(design).paths.map(path => path.size)
  expect lengths.all(a => lengths.all(b => a * 100 <= b * (100 + design.max_imbalance)))
}

test "every fault is listed, and marked on its face" (seed: u64, mistakes: Mistakes) {
  design = random_coil(seed, mistakes)
  findings = examine(design)
  text = report.write(design, findings)
  for fault in findings.faults {
    expect text.contains(fault.describe(design)) and not fault.places().is_empty()
  }

  for face in Face.all {
    places = findings.faults.flat_map(fault => fault.places()).filter(end => end.face == face)
    expect drawing.draw(design, findings.faults, face).count("[") == Set.of(places).size
  }
}

test "the random coils include every kind of fault in the flow, and sound ones with merges" {
  var kinds = Set<Kind>(), sound_count = 0
  for seed in 0..400 {
    kinds.extend(flow_faults(random_coil(u64(seed), [
      Mistake.all[seed % 5],
      Mistake.all[seed / 5 % 5],
    ])))
    design = random_coil(u64(seed), [])
    if flow_faults(design).is_empty() and design.connections.any(c => c.fitting is :merge) {
      sound_count += 1
    }
  }

  expect Kind.all.filter(kind => not kinds.has(kind)) == [:empty, :not_unused, :no_size, :collision]
  expect sound_count >= 20
}
