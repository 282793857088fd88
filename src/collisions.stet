// Finds connections that need the same space. Seen on its face, a piece covers a strip as wide as a
// tube, with round ends.

part proofs/collisions

import ./coil { Coil, Connection, Face, Piece }
import ./ends
import ./faults { Fault }
import ./geometry { Gap, Segment, come_within, passes_within }
import ./grid { Grid, Point, Tube, units_per_micrometer }

// Whether this is the tube's center, in half micrometers. It's worked out from the pitches alone,
// so that it doesn't share a mistake with the code that places the tubes.
spec fn is_center(layout: Grid, tube: Int, point: Point) -> Bool {
  (row, position) = (tube / layout.tubes_per_row, tube % layout.tubes_per_row)
  shift = if layout.shifted is :even { row % 2 } else { 1 - row % 2 }
  point.x == (2 * position + shift) * layout.tube_pitch and point.y == 2 * row * layout.row_pitch
}

// Whether the path is the center line of the connection, or of one of its legs.
spec fn is_strip_of(layout: Grid, connection: Connection, path: Segment) -> Bool {
  is_center(layout, connection.stem, path.from)
    and if connection.branches.is_empty() {
      path.to == path.from
    } else {
      any branch in connection.branches { is_center(layout, branch, path.to) }
    }
}

spec fn is_strip(design: Coil, face: Face, path: Segment) -> Bool {
  any connection in design.connections {
    connection.face == face and is_strip_of(design.grid, connection, path)
  }
}

spec fn ends_at(path: Segment, point: Point) -> Bool { path.from == point or path.to == point }

// Strips that share a tube have to meet there, so they're judged at their other ends.
spec fn overlap(a: Segment, b: Segment, width: Int) -> Bool {
  opaque
  if not ends_at(a, b.from) and not ends_at(a, b.to) { return come_within(a, b, width) }
  runs_over(a, b.from, width)
    or runs_over(a, b.to, width)
    or runs_over(b, a.from, width)
    or runs_over(b, a.to, width)
}

spec fn runs_over(path: Segment, point: Point, width: Int) -> Bool {
  not ends_at(path, point) and passes_within(path, point, width)
}

pub spec fn has_no_collision(design: Coil, face: Face) -> Bool {
  opaque
  every a: Segment {
    every b: Segment {
      if is_strip(design, face, a) and is_strip(design, face, b) {
        not overlap(a, b, 2 * design.grid.diameter)
      }
    }
  }
}

// What the factory needs, with no exception for a shared tube: on each face, every point of one
// connection is at least a diameter from every point of another.
pub spec fn keeps_connections_apart(design: Coil) -> Bool {
  opaque
  every i in 0..design.connections.size {
    every j in 0..i {
      (first, second) = (design.connections[i], design.connections[j])
      first.face != second.face or every a: Segment {
        every b: Segment {
          if is_strip_of(design.grid, first, a) and is_strip_of(design.grid, second, b) {
            not come_within(a, b, 2 * design.grid.diameter)
          }
        }
      }
    }
  }
}

type Footprint { piece: Piece, path: Segment }

fn center_of(layout: Grid, tube: Tube) -> Point {
  claim is_center(layout, tube, result)

  layout.center(tube)
}

fn footprints_of(layout: Grid, connection: Connection) -> List<Footprint> {
  claim every path: Segment {
    (any footprint in result { footprint.path == path }) == is_strip_of(layout, connection, path)
  }

  connection.pieces().map(piece => Footprint {
    piece,
    path: Segment { from: center_of(layout, piece.from), to: center_of(layout, piece.to) },
  })
}

fn footprints(design: Coil, face: Face) -> List<Footprint> {
  claim every path: Segment {
    (any footprint in result { footprint.path == path }) == is_strip(design, face, path)
  }

  design.connections
    .filter(connection => connection.face == face)
    .flat_map(connection => footprints_of(design.grid, connection))
}

// Pieces don't collide at a tube that they share. They're either legs of one fitting, or a crowded
// end, which is a fault of its own.
fn covers(path: Segment, center: Point, width: Gap) -> Bool {
  center != path.from and center != path.to and path.is_within(width, center)
}

// Two segments that don't cross are closest at an end of one of them.
fn collide(a: Segment, b: Segment, width: Gap) -> Bool {
  claim result == overlap(a, b, width)

  proof geometry.crossing_or_end(a, b, width)
  proof far_means_apart(a, b, width)
  if a.is_far_from(b, width) { return false }
  a.crosses(b)
    or covers(a, b.from, width)
    or covers(a, b.to, width)
    or covers(b, a.from, width)
    or covers(b, a.to, width)
}

// Every piece that collides is named. A pair is left out if both of its pieces have been named
// already, since a tangle can have far more pairs than anyone could read.
fn sweep(placed: [Footprint], width: Gap) -> List<Fault> {
  proved require every j in 0..placed.size {
    every i in 0..j { placed[i].path.left() <= placed[j].path.left() }
  }

  claim result.is_empty() == are_apart(placed, width)

  var found = List<Fault>(), is_named = List.filled(placed.size, false)
  for i, first in placed {
    invariant found.is_empty() == every k in 0..i { is_clear_of(placed, k, placed.size, width) }
    invariant if found.is_empty() {
      every named in is_named { not named }
    }

    spec was_empty = found.is_empty()
    for j in i + 1..placed.size {
      invariant found.is_empty() == (was_empty and is_clear_of(placed, i, j, width))
      invariant if found.is_empty() {
        every named in is_named { not named }
      }

      second = placed[j]
      if second.path.left() - first.path.right() >= width {
        prove every k in j..placed.size { not overlap(first.path, placed[k].path, width) } by {
          far_means_apart(first.path, placed[k].path, width)
        }

        break
      }

      if is_named[i] and is_named[j] { continue }
      if collide(first.path, second.path, width) {
        found.push(:collision(first.piece, second.piece))
        is_named[i] = true
        is_named[j] = true
      }
    }
  }

  prove if found.is_empty() {
    every i in 0..placed.size {
      every j in 0..placed.size { not overlap(placed[i].path, placed[j].path, width) }
    }
  } by {
    prove every i in 0..placed.size {
      every j in 0..placed.size { not overlap(placed[i].path, placed[j].path, width) }
    } by {
      order_is_ignored(placed[i].path, placed[j].path, width)
      prove is_clear_of(placed, i, placed.size, width)
        and is_clear_of(placed, j, placed.size, width)
    }
  }

  found
}

fn collisions_on(design: Coil, face: Face) -> List<Fault> {
  claim result.is_empty() == has_no_collision(design, face)

  from_left = footprints(design, face).sorted_by(footprint => footprint.path.left())
  sweep(from_left, design.grid.diameter * units_per_micrometer)
}

pub fn find_faults(design: Coil) -> List<Fault> {
  claim result.is_empty() == (has_no_collision(design, :front) and has_no_collision(design, :back))
  claim if result.is_empty()
      and ends.has_right_ends_everywhere(design)
      and ends.stays_in_grid(design) {
    keeps_connections_apart(design)
  }

  proof no_end_is_shared(design)
  collisions_on(design, :front) + collisions_on(design, :back)
}
