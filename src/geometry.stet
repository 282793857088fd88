// Exact tests on line segments. They use only whole numbers, so a near miss is never rounded.

part proofs/geometry, proofs/segments

import ./grid { Point, squared_distance }

// Up to a tube's diameter, in the units of a Point.
pub type Gap = Int where 1 <= it <= grid.max_millimeters * 1000 * grid.units_per_micrometer

// The two points may be the same.
pub data Segment { from: Point, to: Point }

// Picks a point on each of two segments: `first / whole` of the way along one, and `second / whole`
// of the way along the other.
pub spec data Shares { first: Int, second: Int, whole: Int }

// A coordinate of the point that's `share / whole` of the way, times `whole`.
spec fn part_way(from: Int, to: Int, share: Int, whole: Int) -> Int {
  whole * from + share * (to - from)
}

spec fn gap_x(a: Segment, b: Segment, at: Shares) -> Int {
  part_way(a.from.x, a.to.x, at.first, at.whole) - part_way(b.from.x, b.to.x, at.second, at.whole)
}

spec fn gap_y(a: Segment, b: Segment, at: Shares) -> Int {
  part_way(a.from.y, a.to.y, at.first, at.whole) - part_way(b.from.y, b.to.y, at.second, at.whole)
}

spec fn is_shorter(x: Int, y: Int, length: Int) -> Bool { x * x + y * y < length * length }

spec fn are_near_at(a: Segment, b: Segment, distance: Int, at: Shares) -> Bool {
  at.whole > 0
    and 0 <= at.first <= at.whole
    and 0 <= at.second <= at.whole
    and is_shorter(gap_x(a, b, at), gap_y(a, b, at), distance * at.whole)
}

// Whether some point of one is less than `distance` from some point of the other. This is what the
// tests below are proved against, and it uses none of them.
pub spec fn come_within(a: Segment, b: Segment, distance: Int) -> Bool {
  opaque
  any at: Shares { are_near_at(a, b, distance, at) }
}

pub spec fn passes_within(path: Segment, point: Point, distance: Int) -> Bool {
  come_within(path, Segment { from: point, to: point }, distance)
}

pub spec fn has_near_end(a: Segment, b: Segment, distance: Int) -> Bool {
  passes_within(a, b.from, distance)
    or passes_within(a, b.to, distance)
    or passes_within(b, a.from, distance)
    or passes_within(b, a.to, distance)
}

// Twice the area of the triangle that the point makes with the segment. Its sign is the point's
// side.
fn Segment.cross_product(self, point: Point) -> Int {
  (@to.x - @from.x) * (point.y - @from.y) - (@to.y - @from.y) * (point.x - @from.x)
}

fn Segment.separates(self, other: Segment) -> Bool {
  @cross_product(other.from).sign() * @cross_product(other.to).sign() < 0
}

// Whether each passes through the other. Segments that only touch don't cross.
pub fn Segment.crosses(self, other: Segment) -> Bool { @separates(other) and other.separates(self) }

// Whether any part of the segment is less than `distance` from the point.
pub fn Segment.is_within(self, distance: Gap, point: Point) -> Bool {
  claim result == passes_within(self, point, distance)

  proof nearest_point_decides(self, point, distance)
  limit = distance * distance
  squared_length = squared_distance(@from, @to)
  projection = (@to.x - @from.x) * (point.x - @from.x) + (@to.y - @from.y) * (point.y - @from.y)
  if projection <= 0 { return squared_distance(@from, point) < limit }
  if projection >= squared_length { return squared_distance(@to, point) < limit }

  cross_product = i128(@cross_product(point))
  cross_product * cross_product < i128(limit) * squared_length
}

pub fn Segment.left(self) -> Int { min(@from.x, @to.x) }
pub fn Segment.right(self) -> Int { max(@from.x, @to.x) }
fn Segment.top(self) -> Int { min(@from.y, @to.y) }
fn Segment.bottom(self) -> Int { max(@from.y, @to.y) }

// A quick test of the boxes around two segments. If it's true, they're at least `distance` apart.
pub fn Segment.is_far_from(self, other: Segment, distance: Gap) -> Bool {
  other.top() - @bottom() >= distance
    or @top() - other.bottom() >= distance
    or other.left() - @right() >= distance
    or @left() - other.right() >= distance
}

// Two segments that don't cross are closest at an end of one of them.
pub proof fn crossing_or_end(a: Segment, b: Segment, distance: Gap) {
  claim come_within(a, b, distance) == (a.crosses(b) or has_near_end(a, b, distance))

  // An end of either segment is one of its points.
  ends_are_points(a, b, distance)
  ends_are_points(b, a, distance)
  either_order(a, b, distance)
  crossing_is_inside(a, b)
  if a.crosses(b) {
    crossing_is_near(a, b, distance)
  } else {
    prove every at: Shares {
      if are_near_at(a, b, distance, at) { has_near_end(a, b, distance) }
    } by {
      slide_to_end(a, b, distance, at, meeting(a, b), 0)
    }
  }
}

pub proof fn far_boxes_are_apart(a: Segment, b: Segment, distance: Gap) {
  require a.is_far_from(b, distance)
  claim not come_within(a, b, distance)

  // Each point stays in its segment's box, and the boxes are apart on one of four sides.
  prove every at: Shares { not are_near_at(a, b, distance, at) } by {
    if at.whole > 0 and 0 <= at.first <= at.whole and 0 <= at.second <= at.whole {
      stays_between(a.from.x, a.to.x, at.first, at.whole)  // Each coordinate is like this.
      one_side_is_enough(gap_x(a, b, at), gap_y(a, b, at), distance * at.whole)
      keeps_gap(a.bottom(), b.top(), distance, at.whole)
      keeps_gap(b.bottom(), a.top(), distance, at.whole)
      keeps_gap(a.right(), b.left(), distance, at.whole)
      keeps_gap(b.right(), a.left(), distance, at.whole)  // The four sides are alike.
    }
  }
}
