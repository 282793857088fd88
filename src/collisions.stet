// Finds connections that need the same space. Seen on its face, a piece covers a strip as wide as a
// tube, with round ends. Strips may only overlap where a tall bend crosses over a low piece.

part proofs/collisions

import ./coil { Coil, Connection, Face, Height, Piece }
import ./ends
import ./faults { Fault }
import ./geometry { Gap, Segment, come_within, passes_within }
import ./grid { Grid, Point, Tube, units_per_micrometer }

// Whether this is the tube's center, in half micrometers. It's worked out from the pitches alone,
// so that it doesn't share a mistake with the code that places the tubes.
spec fn is_center(layout: Grid, tube: Int, point: Point) -> Bool {
  (row, position) = (tube / layout.tubes_per_row, tube % layout.tubes_per_row)
  shift = if layout.shifted is :even { row % 2 } else { 1 - row % 2 }
  point.x == (2 * position + shift) * layout.tube_pitch and point.y == 2 * row * layout.row_pitch
}

// Whether this is the connection, or one of its legs, with its center line.
spec fn is_strip_of(layout: Grid, connection: Connection, strip: Strip) -> Bool {
  coil.is_piece_of(connection, strip.piece)
    and is_center(layout, strip.piece.from, strip.path.from)
    and is_center(layout, strip.piece.to, strip.path.to)
}

pub spec fn is_strip(design: Coil, face: Face, strip: Strip) -> Bool {
  any connection in design.connections {
    connection.face == face and is_strip_of(design.grid, connection, strip)
  }
}

spec fn ends_at(path: Segment, point: Point) -> Bool { path.from == point or path.to == point }

// Strips that share a tube have to meet there, so they're judged at their other ends.
pub spec fn overlap(a: Segment, b: Segment, width: Int) -> Bool {
  opaque
  if not ends_at(a, b.from) and not ends_at(a, b.to) { return come_within(a, b, width) }
  runs_over(a, b.from, width)
    or runs_over(a, b.to, width)
    or runs_over(b, a.from, width)
    or runs_over(b, a.to, width)
}

spec fn runs_over(path: Segment, point: Point, width: Int) -> Bool {
  not ends_at(path, point) and passes_within(path, point, width)
}

// Whether the first, if it were tall, would leave room for the second to pass under it.
pub spec fn has_room_under(over: Strip, under: Strip, width: Int) -> Bool {
  opaque
  over.piece.fitting is :bend
    and under.piece.fitting is :bend | :split | :merge
    and not passes_within(under.path, over.path.from, width)
    and not passes_within(under.path, over.path.to, width)
}

pub spec fn may_overlap(a: Strip, is_a_tall: Bool, b: Strip, is_b_tall: Bool, width: Int) -> Bool {
  (is_a_tall and not is_b_tall and has_room_under(a, b, width))
    or (is_b_tall and not is_a_tall and has_room_under(b, a, width))
}

// Whether the two overlap, and their heights don't allow it.
pub spec fn clash(tall: Set<Piece>, a: Strip, b: Strip, width: Int) -> Bool {
  overlap(a.path, b.path, width)
    and not may_overlap(a, tall.has(a.piece), b, tall.has(b.piece), width)
}

// Whether the fault is a collision between two of these strips, which really do clash.
spec fn is_clash_among(fault: Fault, placed: [Strip], tall: Set<Piece>, width: Int) -> Bool {
  opaque
  fault is :collision(first, second) and any a in placed {
    any b in placed {
      a.piece == first and b.piece == second and clash(tall, a, b, width)
    }
  }
}

// The same, for any two strips of the design.
pub spec fn is_clash(fault: Fault, design: Coil, tall: Set<Piece>) -> Bool {
  opaque
  fault is :collision(first, second) and any a: Strip {
    any b: Strip {
      is_strip(design, first.face, a)
        and is_strip(design, first.face, b)
        and a.piece == first
        and b.piece == second
        and clash(tall, a, b, 2 * design.grid.diameter)
    }
  }
}

pub spec fn has_no_collision(design: Coil, tall: Set<Piece>, face: Face) -> Bool {
  opaque
  every a: Strip {
    every b: Strip {
      if is_strip(design, face, a) and is_strip(design, face, b) {
        not clash(tall, a, b, 2 * design.grid.diameter)
      }
    }
  }
}

// Whether the strip fills the path at this height above the face. An inlet or an outlet stands up
// through both heights, and a tall bend comes down through the low one at each of its tubes.
spec fn fills(tall: Set<Piece>, strip: Strip, height: Height, path: Segment) -> Bool {
  if strip.piece.fitting is :inlet | :outlet { return path == strip.path }
  if not tall.has(strip.piece) { return height is :low and path == strip.path }
  if height is :tall { return path == strip.path }
  path.from == path.to and ends_at(strip.path, path.from)
}

spec fn need_same_space(tall: Set<Piece>, a: Strip, b: Strip, width: Int) -> Bool {
  opaque
  any height: Height {
    any here: Segment {
      any there: Segment {
        fills(tall, a, height, here)
          and fills(tall, b, height, there)
          and come_within(here, there, width)
      }
    }
  }
}

// What the factory needs, with no exception for a shared tube: on each face and at each height,
// every point of one connection is at least a diameter from every point of another.
pub spec fn keeps_connections_apart(design: Coil, tall: Set<Piece>) -> Bool {
  opaque
  every i in 0..design.connections.size {
    every j in 0..i {
      (first, second) = (design.connections[i], design.connections[j])
      first.face != second.face or every a: Strip {
        every b: Strip {
          if is_strip_of(design.grid, first, a) and is_strip_of(design.grid, second, b) {
            not need_same_space(tall, a, b, 2 * design.grid.diameter)
          }
        }
      }
    }
  }
}

// A piece, and the center line of the strip that it covers.
pub data Strip { piece: Piece, path: Segment }

fn center_of(layout: Grid, tube: Tube) -> Point {
  claim is_center(layout, tube, result)

  layout.center(tube)
}

fn strips_of(layout: Grid, connection: Connection) -> List<Strip> {
  claim every strip: Strip { result.has(strip) == is_strip_of(layout, connection, strip) }

  connection.pieces().map(piece => Strip {
    piece,
    path: Segment { from: center_of(layout, piece.from), to: center_of(layout, piece.to) },
  })
}

fn strips(design: Coil, face: Face) -> List<Strip> {
  claim every strip: Strip { result.has(strip) == is_strip(design, face, strip) }

  design.connections
    .filter(connection => connection.face == face)
    .flat_map(connection => strips_of(design.grid, connection))
}

pub spec fn is_from_left(placed: [Strip]) -> Bool {
  every j in 0..placed.size {
    every i in 0..j { placed[i].path.left() <= placed[j].path.left() }
  }
}

pub fn strips_from_left(design: Coil, face: Face) -> List<Strip> {
  claim every strip: Strip { result.has(strip) == is_strip(design, face, strip) }
  claim is_from_left(result)

  strips(design, face).sorted_by(strip => strip.path.left())
}

// Pieces don't collide at a tube that they share. They're either legs of one fitting, or a crowded
// end, which is a fault of its own.
fn covers(path: Segment, center: Point, width: Gap) -> Bool {
  center != path.from and center != path.to and path.is_within(width, center)
}

// Two segments that don't cross are closest at an end of one of them.
fn collide(a: Segment, b: Segment, width: Gap) -> Bool {
  claim result == overlap(a, b, width)

  proof geometry.crossing_or_end(a, b, width)
  a.crosses(b)
    or covers(a, b.from, width)
    or covers(a, b.to, width)
    or covers(b, a.from, width)
    or covers(b, a.to, width)
}

// Finds the next strip after `last` that overlaps the one at `at`. A tangle can have far too many
// overlaps even to test, so a pair is skipped if the caller is done with both of its strips.
pub fn next_overlap(placed: [Strip], is_done: [Bool], at: Size, last: Size, width: Gap) -> Size? {
  require is_done.size == placed.size, at <= last < placed.size
  proved require is_from_left(placed)
  claim if result is some(next) {
    last < next < placed.size and overlap(placed[at].path, placed[next].path, width)
  }

  claim every skipped in last + 1..(result else placed.size) {
    (is_done[at] and is_done[skipped]) or not overlap(placed[at].path, placed[skipped].path, width)
  }

  // These are read just once, since a tangle spends nearly all of its time in this loop.
  (path, is_at_done) = (placed[at].path, is_done[at])
  for next in last + 1..placed.size {
    other = placed[next].path

    // The rest begin even further to the right.
    if other.left() - path.right() >= width {
      prove every rest in next..placed.size { not overlap(path, placed[rest].path, width) } by {
        far_means_apart(path, placed[rest].path, width)
      }

      return none
    }

    proof far_means_apart(path, other, width)
    if (is_at_done and is_done[next]) or path.is_far_from(other, width) { continue }
    if collide(path, other, width) { return next }
  }

  none
}

pub fn Strip.can_cross_over(self, under: Strip, width: Gap) -> Bool {
  claim result == has_room_under(self, under, width)

  @piece.fitting.can_be(:tall)
    and under.piece.fitting is not :inlet | :outlet
    and not under.path.is_within(width, @path.from)
    and not under.path.is_within(width, @path.to)
}

fn is_allowed(tall: Set<Piece>, a: Strip, b: Strip, width: Gap) -> Bool {
  match (tall.has(a.piece), tall.has(b.piece)) {
    (true, false) => a.can_cross_over(b, width)
    (false, true) => b.can_cross_over(a, width)
    else => false
  }
}

// Every piece that collides is named. A pair is left out if both of its pieces have been named
// already, since a tangle can have far more pairs than anyone could read.
fn sweep(placed: [Strip], tall: Set<Piece>, width: Gap) -> List<Fault> {
  proved require is_from_left(placed)
  claim result.is_empty() == are_apart(placed, tall, width)
  claim every fault in result { is_clash_among(fault, placed, tall, width) }

  var found = List<Fault>(), is_named = List.filled(placed.size, false)
  for i, first in placed {
    invariant found.is_empty()
      == every k in 0..i { is_clear_of(placed, tall, k, placed.size, width) }

    spec was_empty = found.is_empty()
    var last = i
    while next_overlap(placed, is_named, i, last, width) is some(j) {
      invariant every fault in found { is_clash_among(fault, placed, tall, width) }
      invariant found.is_empty() == (was_empty and is_clear_of(placed, tall, i, last + 1, width))
      invariant if found.is_empty() {
        every named in is_named { not named }
      }

      decreases placed.size - last

      last = j
      if not is_allowed(tall, first, placed[j], width) {
        found.push(:collision(first.piece, placed[j].piece))
        is_named[i] = true
        is_named[j] = true
      }
    }
  }

  prove every i in 0..placed.size {
    every j in 0..placed.size {
      if found.is_empty() { not clash(tall, placed[i], placed[j], width) }
    }
  } by {
    order_is_ignored(placed[i].path, placed[j].path, width)
  }

  found
}

fn collisions_on(design: Coil, tall: Set<Piece>, face: Face) -> List<Fault> {
  claim result.is_empty() == has_no_collision(design, tall, face)
  claim every fault in result { is_clash(fault, design, tall) }

  sweep(strips_from_left(design, face), tall, design.grid.diameter * units_per_micrometer)
}

// `tall` has the bends that are tall. Every other piece is low.
pub fn find_faults(design: Coil, tall: Set<Piece>) -> List<Fault> {
  claim result.is_empty()
    == (has_no_collision(design, tall, :front) and has_no_collision(design, tall, :back))
  claim every fault in result { is_clash(fault, design, tall) }
  claim if result.is_empty()
      and ends.has_right_ends_everywhere(design)
      and ends.stays_in_grid(design) {
    keeps_connections_apart(design, tall)
  }

  proof no_end_is_shared(design, tall)
  collisions_on(design, tall, :front) + collisions_on(design, tall, :back)
}
