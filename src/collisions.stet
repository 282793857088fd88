// Finds connections that need the same space. Seen on its face, a piece covers a strip as wide as a
// tube, with round ends.

import ./coil { Coil, Face, Piece }
import ./faults { Fault }
import ./geometry { Gap, Segment }
import ./grid { Point, units_per_micrometer }

type Footprint { piece: Piece, path: Segment }

fn footprints(design: Coil, face: Face) -> List<Footprint> {
  design.connections
    .filter(connection => connection.face == face)
    .flat_map(connection => connection.pieces())
    .map(piece => Footprint {
      piece,
      path: Segment { from: design.grid.center(piece.from), to: design.grid.center(piece.to) },
    })
}

// Pieces don't collide at a tube that they share. They're either legs of one fitting, or a crowded
// end, which is a fault of its own.
fn covers(path: Segment, center: Point, width: Gap) -> Bool {
  center != path.from and center != path.to and path.is_within(width, center)
}

// Two segments that don't cross are closest at an end of one of them.
fn collide(a: Segment, b: Segment, width: Gap) -> Bool {
  if a.is_far_from(b, width) { return false }
  a.crosses(b)
    or covers(a, b.from, width)
    or covers(a, b.to, width)
    or covers(b, a.from, width)
    or covers(b, a.to, width)
}

proof fn order_is_ignored(a: Segment, b: Segment, width: Gap) {
  claim collide(a, b, width) == collide(b, a, width)
  claim not collide(a, a, width)
}

spec fn are_apart(placed: [Footprint], width: Gap) -> Bool {
  opaque
  every a in placed {
    every b in placed { not collide(a.path, b.path, width) }
  }
}

proof fn subset_is_apart(part: [Footprint], whole: [Footprint], width: Gap) {
  require every a in part { whole.has(a) }
  claim if are_apart(whole, width) { are_apart(part, width) }
}

// Whether the piece at `at` misses those that follow it, up to `end`.
spec fn is_clear_of(placed: [Footprint], at: Int, end: Int, width: Gap) -> Bool {
  every other in at + 1..end {
    at < 0 or other >= placed.size or not collide(placed[at].path, placed[other].path, width)
  }
}

// Every piece that collides is named. A pair is left out if both of its pieces have been named
// already, since a tangle can have far more pairs than anyone could read.
fn sweep(placed: [Footprint], width: Gap) -> List<Fault> {
  proved require every j in 0..placed.size {
    every i in 0..j { placed[i].path.left() <= placed[j].path.left() }
  }

  claim result.is_empty() == are_apart(placed, width)

  var found = List<Fault>(), is_named = List.filled(placed.size, false)
  for i, first in placed {
    invariant found.is_empty() == every k in 0..i { is_clear_of(placed, k, placed.size, width) }
    invariant if found.is_empty() {
      every named in is_named { not named }
    }

    spec was_empty = found.is_empty()
    for j in i + 1..placed.size {
      invariant found.is_empty() == (was_empty and is_clear_of(placed, i, j, width))
      invariant if found.is_empty() {
        every named in is_named { not named }
      }

      second = placed[j]
      if second.path.left() - first.path.right() >= width {
        prove every k in j..placed.size { first.path.is_far_from(placed[k].path, width) }
        break
      }

      if is_named[i] and is_named[j] { continue }
      if collide(first.path, second.path, width) {
        found.push(:collision(first.piece, second.piece))
        is_named[i] = true
        is_named[j] = true
      }
    }
  }

  prove if found.is_empty() {
    every i in 0..placed.size {
      every j in 0..placed.size { not collide(placed[i].path, placed[j].path, width) }
    }
  } by {
    prove every i in 0..placed.size {
      every j in 0..placed.size { not collide(placed[i].path, placed[j].path, width) }
    } by {
      order_is_ignored(placed[i].path, placed[j].path, width)
      prove is_clear_of(placed, i, placed.size, width)
        and is_clear_of(placed, j, placed.size, width)
    }
  }

  found
}

pub spec fn has_no_collision(design: Coil, face: Face) -> Bool {
  are_apart(footprints(design, face), design.grid.diameter * units_per_micrometer)
}

fn collisions_on(design: Coil, face: Face) -> List<Fault> {
  claim result.is_empty() == has_no_collision(design, face)

  spec placed = footprints(design, face)
  from_left = footprints(design, face).sorted_by(footprint => footprint.path.left())
  proof subset_is_apart(placed, from_left, design.grid.diameter * units_per_micrometer)
  proof subset_is_apart(from_left, placed, design.grid.diameter * units_per_micrometer)
  sweep(from_left, design.grid.diameter * units_per_micrometer)
}

pub fn find_faults(design: Coil) -> List<Fault> {
  claim result.is_empty() == (has_no_collision(design, :front) and has_no_collision(design, :back))

  collisions_on(design, :front) + collisions_on(design, :back)
}
