// Why a sweep over the strips settles whether any two connections overlap.

part of collisions

proof fn far_means_apart(a: Segment, b: Segment, width: Gap) {
  claim if a.is_far_from(b, width) { not overlap(a, b, width) }

  if a.is_far_from(b, width) { geometry.far_boxes_are_apart(a, b, width) }
}

pub proof fn order_is_ignored(a: Segment, b: Segment, width: Gap) {
  claim overlap(a, b, width) == overlap(b, a, width)
  claim not overlap(a, a, width)

  geometry.either_order(a, b, width)
}

pub proof fn piece_has_one_strip(design: Coil, face: Face, a: Strip, b: Strip) {
  require is_strip(design, face, a), is_strip(design, face, b)
  claim if a.piece == b.piece { a == b }
}

spec fn are_apart(placed: [Strip], tall: Set<Piece>, width: Gap) -> Bool {
  opaque
  every a in placed {
    every b in placed { not clash(tall, a, b, width) }
  }
}

// Whether the piece at `at` misses those that follow it, up to `end`.
spec fn is_clear_of(placed: [Strip], tall: Set<Piece>, at: Int, end: Int, width: Gap) -> Bool {
  every other in at + 1..end {
    at < 0 or other >= placed.size or not clash(tall, placed[at], placed[other], width)
  }
}

spec fn has_tube_at(layout: Grid, connection: Connection, point: Point) -> Bool {
  any tube: Tube {
    ends.joins(connection, tube, connection.face) and is_center(layout, tube, point)
  }
}

proof fn point_is_not_shared(design: Coil, i: Int, j: Int, point: Point) {
  require ends.has_right_ends_everywhere(design), ends.stays_in_grid(design)
  require 0 <= j < i < design.connections.size,
    design.connections[i].face == design.connections[j].face
  claim not (has_tube_at(design.grid, design.connections[i], point)
    and has_tube_at(design.grid, design.connections[j], point))

  face = design.connections[i].face
  prove every a: Tube {
    every b: Tube {
      if ends.joins(design.connections[i], a, face)
          and is_center(design.grid, a, point)
          and ends.joins(design.connections[j], b, face)
          and is_center(design.grid, b, point) {
        false
      }
    }
  } by {
    ends.end_is_not_shared(design, i, j, a, face)
  }
}

proof fn fills_only_its_strip(
  tall: Set<Piece>,
  strip: Strip,
  height: Height,
  path: Segment,
  other: Segment,
  width: Gap,
) {
  require fills(tall, strip, height, path), come_within(path, other, width)
  claim come_within(other, strip.path, width)

  geometry.either_order(path, other, width)
  geometry.crossing_or_end(other, strip.path, width)
}

proof fn shared_space_is_a_clash(tall: Set<Piece>, a: Strip, b: Strip, width: Gap) {
  require not ends_at(a.path, b.path.from),
    not ends_at(a.path, b.path.to),
    not clash(tall, a, b, width)
  claim not need_same_space(tall, a, b, width)

  prove every height: Height {
    every here: Segment {
      every there: Segment {
        if fills(tall, a, height, here)
            and fills(tall, b, height, there)
            and come_within(here, there, width) {
          false
        }
      }
    }
  } by {
    fills_only_its_strip(tall, a, height, here, there, width)
    fills_only_its_strip(tall, b, height, there, a.path, width)
    geometry.either_order(here, there, width)
  }
}

proof fn connections_are_apart(design: Coil, tall: Set<Piece>, i: Int, j: Int, a: Strip, b: Strip) {
  require ends.has_right_ends_everywhere(design), ends.stays_in_grid(design)
  require 0 <= j < i < design.connections.size,
    design.connections[i].face == design.connections[j].face
  require has_no_collision(design, tall, design.connections[i].face)
  require is_strip_of(design.grid, design.connections[i], a),
    is_strip_of(design.grid, design.connections[j], b)
  claim not need_same_space(tall, a, b, 2 * design.grid.diameter)

  point_is_not_shared(design, i, j, b.path.from)
  point_is_not_shared(design, i, j, b.path.to)
  shared_space_is_a_clash(tall, a, b, 2 * design.grid.diameter)
}

proof fn no_end_is_shared(design: Coil, tall: Set<Piece>) {
  spec is_clear = has_no_collision(design, tall, :front) and has_no_collision(design, tall, :back)
  spec is_wired = ends.has_right_ends_everywhere(design) and ends.stays_in_grid(design)
  claim if is_clear and is_wired { keeps_connections_apart(design, tall) }

  if is_clear and is_wired {
    prove every i in 0..design.connections.size {
      every j in 0..i {
        every a: Strip {
          every b: Strip {
            if design.connections[i].face == design.connections[j].face
                and is_strip_of(design.grid, design.connections[i], a)
                and is_strip_of(design.grid, design.connections[j], b) {
              not need_same_space(tall, a, b, 2 * design.grid.diameter)
            }
          }
        }
      }
    } by {
      connections_are_apart(design, tall, i, j, a, b)
    }
  }
}
