// Coils that are wired at random, soundly or with a few mistakes. Use these to test ends, paths and
// balance. They're laid out with no thought for sizes or collisions, so few of them pass.

import random { Rng }
import ./coil { Coil, Connection, End, Face, Fitting }
import ./coils_for_geometry { random_grid, shuffled_tubes }
import ./grid { Tube }
import ./measures
import ./samples { coil_of }

// Builds a coil in the order of its flow, so that every tube is on a path.
type Builder {
  rng: Rng,
  tube_count: Int = 0,
  exits: List<End> = [],  // the ends where flow has left a tube, and has yet to be connected
  connections: List<Connection> = [],
}

fn Builder.new_tube(edit self, entry: Face) -> Tube {
  @exits.push(End { tube: @tube_count, face: if entry is :front { :back } else { :front } })
  @tube_count += 1
  @tube_count - 1
}

fn Builder.connect(edit self, face: Face, fitting: Fitting, stem: Tube, take branches: List<Tube>) {
  @connections.push(Connection { face, fitting, stem, branches, line: @connections.size + 1 })
}

fn Builder.grow(edit self) {
  face = Face.all[@rng.below(2)]
  choice = @rng.below(10)
  width = 2 + @rng.below(2)
  @rng.shuffle(edit @exits)
  waiting = @exits.filter(end => end.face == face).map(end => end.tube)
  if @exits.is_empty() or choice == 0 { return @connect(face, :inlet, @new_tube(face), []) }
  if waiting.is_empty() { return }

  used = if choice >= 6 { waiting.first_items(width) } else { waiting.first_items(1) }
  @exits.retain(end => not used.has(end.tube))
  if used.size > 1 {
    @connect(face, :merge, @new_tube(face), copy used)
  } else if choice == 1 {
    @connect(face, :outlet, used[0], [])
  } else if choice <= 3 {
    @connect(face, :split, used[0], List.filled_by(width, _ => @new_tube(face)))
  } else {
    @connect(face, :bend, used[0], [@new_tube(face)])
  }
}

pub type Mistake = leave_out | wrong_face | repeat | swap_stems | turn_around
pub type Mistakes = List<Mistake> where it.size <= 3

fn Builder.make(edit self, mistake: Mistake) {
  if @connections.is_empty() { return }
  at = @rng.below(@connections.size)
  other = @rng.below(@connections.size)
  (a, b) = (@connections[at], @connections[other])
  match mistake {
    :leave_out => _ = @connections.remove(at)
    :wrong_face => @connections[at].face = if a.face is :front { :back } else { :front }
    :repeat => @connections.push(a)
    :swap_stems => if not a.branches.has(b.stem) and not b.branches.has(a.stem) {
      @connections[at].stem = b.stem
      @connections[other].stem = a.stem
    }
    :turn_around => @connections[at].fitting = turned_around(a.fitting)
  }
}

table turned_around(fitting: Fitting) -> Fitting {
  :inlet  => :outlet
  :outlet => :inlet
  :bend   => :bend
  :split  => :merge
  :merge  => :split
}

fn Builder.finish(edit self, mistakes: [Mistake]) -> Coil {
  for end in copy @exits { @connect(end.face, :outlet, end.tube, []) }
  for mistake in mistakes { @make(mistake) }
  limit = [0, 25, 50, 100, 300][@rng.below(5)]
  width = min(@tube_count, grid.max_count)
  empty = coil_of(@tube_count.ceil_div(width), width, "max-imbalance {limit}")
  Coil { ..empty, connections: @connections }
}

pub fn random_wiring(seed: u64, mistakes: [Mistake]) -> Coil {
  var builder = Builder { rng: random.new(seed) }
  for _ in 0..=builder.rng.below(24) { builder.grow() }
  builder.finish(mistakes)
}

// Leads flow into a new run of tubes, which ends on the front face, and returns its first tube.
fn Builder.new_run(edit self, length: Int) -> Tube {
  first = @new_tube(:front)
  for _ in 1..length {
    end = @exits.pop() else panic("a new tube has an exit")
    @connect(end.face, :bend, end.tube, [@new_tube(end.face)])
  }

  first
}

// Adds an inlet that leads into a new run.
fn Builder.feed(edit self, length: Int) { @connect(:front, :inlet, @new_run(length), []) }

// Leads the latest exits into one new run, which ends on the front face.
fn Builder.collect(edit self, count: Int, length: Int = 2) {
  legs = @exits.split_off(@exits.size - count).map(end => end.tube)
  @connect(:front, if count > 1 { :merge } else { :bend }, @new_run(length), legs)
}

// Leads the latest exit into a new run of each length.
fn Builder.split(edit self, lengths: [Int]) {
  end = @exits.pop() else panic("there's an exit")
  @connect(:front, :split, end.tube, lengths.map(length => @new_run(length)))
}

// Removes all of the exits, and returns them in a random order.
fn Builder.take_shuffled_exits(edit self) -> List<End> {
  @rng.shuffle(edit @exits)
  replace(edit @exits, [])
}

// A soundly wired coil in stages, each of which splits every run and merges the legs at random. So
// some legs of a split meet sooner than others, and some never do.
pub fn woven_coil(seed: u64) -> Coil {
  var builder = Builder { rng: random.new(seed) }
  for _ in 0..builder.rng.between(1, 3) { builder.feed(12) }
  for _ in 0..builder.rng.between(1, 2) {
    for end in replace(edit builder.exits, []) {
      builder.exits.push(end)
      width = builder.rng.between(2, 3)
      builder.split(List.filled_by(width, _ => [2, 4, 4, 4, 6][builder.rng.below(5)]))
    }

    for legs in builder.take_shuffled_exits().chunks(builder.rng.between(2, 3)) {
      builder.exits.extend(legs)
      builder.collect(legs.size, length: [2, 10, 12][builder.rng.below(3)])
    }
  }

  builder.finish([])
}

// A soundly wired coil whose short runs split, and then merge in any order, so that many of its
// ways are equally long. Each merge has an inlet of its own too, so it only shows as uneven from a
// split.
pub fn braided_coil(seed: u64) -> Coil {
  var builder = Builder { rng: random.new(seed) }
  builder.feed(2)
  for stage in 0..builder.rng.between(1, 4) {
    builder.rng.shuffle(edit builder.exits)
    width = if stage == 0 { builder.rng.between(4, 7) } else { 2 }
    builder.split(List.filled_by(width, _ => 2 * builder.rng.between(1, 3)))
    if stage > 0 and builder.rng.chance(0.4) { builder.collect(2) }
  }

  for legs in builder.take_shuffled_exits().chunks(builder.rng.between(2, 4)) {
    builder.exits.extend(legs)
    builder.feed(6)
    builder.collect(legs.size + 1, length: 24)
  }

  builder.finish([])
}

// How a manifold's branches reach the outlets. A chain of merges may run either way.
pub type Collector = outlet_each | outlet_per_pair | one_merge | onward_chain | backward_chain

// A chain of splits feeds a branch of each length, which has to be even. Each branch then splits in
// two and merges again, `diamond_count` times.
pub fn manifold(lengths: [Int], diamond_count: Int, collector: Collector) -> Coil {
  var builder = Builder { rng: random.new(0) }
  builder.feed(2)
  for at, length in lengths {
    feed = builder.exits.pop() else panic("the chain has an exit")
    first = builder.new_run(length)
    for _ in 0..diamond_count {
      builder.split([2, 2])
      builder.collect(2)
    }

    if collector is :onward_chain { builder.collect(min(at + 1, 2)) }
    if collector is :outlet_per_pair and at % 2 == 1 { builder.collect(2) }
    if at + 1 < lengths.size {
      builder.connect(:front, :split, feed.tube, [first, builder.new_run(2)])
    } else {
      builder.connect(:front, :bend, feed.tube, [first])
    }
  }

  if collector is :one_merge { builder.collect(lengths.size) }
  while collector is :backward_chain and builder.exits.size > 1 { builder.collect(2) }
  builder.finish([])
}

// Moves a coil's tubes to random places in a larger grid. A few tubes are listed wrongly, as used
// or unused, and a few sizes are left out of the stock.
pub fn spread_out(edit rng: Rng, design: Coil) -> Coil {
  tube_count = design.grid.rows * design.grid.tubes_per_row
  rows = rng.between(1, [2, 5, 28][rng.below(3)])
  spare = rng.between(1, if rows <= 2 { 20 } else { 3 })
  layout = random_grid(edit rng, rows, tube_count / rows + spare)
  places = shuffled_tubes(edit rng, layout)
  var spread = Coil { ..design, grid: layout, stock: [] }
  for edit connection in spread.connections {
    connection.stem = places[connection.stem]
    for edit branch in connection.branches {
      branch = places[branch]
      size = measures.stock_size(layout, connection.stem, branch)
      if rng.chance(0.8) { spread.stock.push(size) }
    }
  }

  for at, tube in places {
    if (at >= tube_count) != rng.chance(0.05) { spread.unused.add(tube) }
  }

  spread
}

test "a coil of several rows can be spread out" (seed: u64) {
  var rng = random.new(seed)
  design = coil_of(3, 2, "circuit A1 A2 B2 B1 C1 C2")
  spread = spread_out(edit rng, design)
  expect Set.of(spread.connections.flat_map(connection => connection.tubes())).size == 6
}
