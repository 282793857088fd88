// Why two segments that come close either cross, or are as close at an end of one of them.
//
// Take two close points, and slide them toward where the two lines meet. They only get closer. If
// the segments don't cross, one of the points comes to an end of its segment on the way.

part of geometry

pub proof fn either_order(a: Segment, b: Segment, distance: Int) {
  claim come_within(a, b, distance) == come_within(b, a, distance)

  prove every at: Shares {
    if are_near_at(a, b, distance, at) { come_within(b, a, distance) }
  } by {
    shows_within(b, a, distance, Shares { first: at.second, second: at.first, whole: at.whole })
  }

  prove every at: Shares {
    if are_near_at(b, a, distance, at) { come_within(a, b, distance) }
  } by {
    shows_within(a, b, distance, Shares { first: at.second, second: at.first, whole: at.whole })
  }
}

proof fn ends_are_points(a: Segment, b: Segment, distance: Int) {
  claim if passes_within(a, b.from, distance) or passes_within(a, b.to, distance) {
    come_within(a, b, distance)
  }

  prove every at: Shares {
    if are_near_at(a, Segment { from: b.from, to: b.from }, distance, at) {
      come_within(a, b, distance)
    }
  } by {
    shows_within(a, b, distance, Shares { ..at, second: 0 })
  }

  prove every at: Shares {
    if are_near_at(a, Segment { from: b.to, to: b.to }, distance, at) {
      come_within(a, b, distance)
    }
  } by {
    shows_within(a, b, distance, Shares { ..at, second: at.whole })
  }
}

spec fn is_inside(at: Shares) -> Bool { 0 < at.first < at.whole and 0 < at.second < at.whole }

spec fn is_zero(at: Shares) -> Bool { at.first == 0 and at.second == 0 and at.whole == 0 }

// Where the lines meet, which may be beyond the segments. If they're parallel, `whole` is 0, and
// it's a direction in which both points can slide together.
spec fn meeting(a: Segment, b: Segment) -> Shares {
  claim gap_x(a, b, result) == 0 and gap_y(a, b, result) == 0
  claim result.whole >= 0 and not is_zero(result)

  (ux, uy) = (a.to.x - a.from.x, a.to.y - a.from.y)
  (vx, vy) = (b.to.x - b.from.x, b.to.y - b.from.y)
  (px, py) = (a.from.x - b.from.x, a.from.y - b.from.y)
  (first, second, whole) = (vx * py - vy * px, ux * py - uy * px, ux * vy - uy * vx)
  if whole > 0 { return Shares { first, second, whole } }
  if whole < 0 {
    return Shares { first: -first, second: -second, whole: -whole }
  }

  if ux != 0 or vx != 0 { return Shares { first: vx, second: ux, whole: 0 } }
  if uy != 0 or vy != 0 { return Shares { first: vy, second: uy, whole: 0 } }
  Shares { first: 1, second: 0, whole: 0 }
}

proof fn crossing_is_inside(a: Segment, b: Segment) {
  claim a.crosses(b) == is_inside(meeting(a, b))
}

proof fn crossing_is_near(a: Segment, b: Segment, distance: Gap) {
  require a.crosses(b)
  claim come_within(a, b, distance)

  crossing_is_inside(a, b)
  shows_within(a, b, distance, meeting(a, b))
}

// Whether the gap at `other` is the gap at `at`, shrunk by `scale * at.whole / other.whole`.
spec fn is_shrunk(a: Segment, b: Segment, at: Shares, other: Shares, scale: Int) -> Bool {
  0 <= scale
    and scale * at.whole <= other.whole
    and gap_x(a, b, other) == scale * gap_x(a, b, at)
    and gap_y(a, b, other) == scale * gap_y(a, b, at)
}

// How far inside one of the four ends the points are. It's negative beyond that end.
spec fn room(at: Shares, end: Int) -> Int {
  match end {
    0 => at.first
    1 => at.whole - at.first
    2 => at.second
    else => at.whole - at.second
  }
}

spec fn beyond(at: Shares, end: Int) -> Int {
  if room(at, end) < 0 { 1 } else { 0 }
}

spec fn ends_passed(at: Shares) -> Int {
  beyond(at, 0) + beyond(at, 1) + beyond(at, 2) + beyond(at, 3)
}

spec fn blend(at: Shares, weight: Int, other: Shares, other_weight: Int) -> Shares {
  Shares {
    first: weight * at.first + other_weight * other.first,
    second: weight * at.second + other_weight * other.second,
    whole: weight * at.whole + other_weight * other.whole,
  }
}

proof fn blend_is_shrunk(
  a: Segment,
  b: Segment,
  at: Shares,
  weight: Int,
  other: Shares,
  other_weight: Int,
  scale: Int,
) {
  require is_shrunk(a, b, at, other, scale), weight > 0, other_weight >= 0
  claim is_shrunk(a, b, at, blend(at, weight, other, other_weight), weight + other_weight * scale)
}

// Comes back from `other` toward `at`, as far as an end that `other` is beyond.
proof fn blend_stops_at_end(at: Shares, other: Shares, end: Int) {
  require at.whole > 0, ends_passed(at) == 0, other.whole >= 0, 0 <= end < 4, room(other, end) < 0

  spec mixed = blend(at, -room(other, end), other, room(at, end))
  claim mixed.whole > 0 and not is_inside(mixed) and ends_passed(mixed) < ends_passed(other)
}

proof fn shrunk_is_shorter(
  x: Int,
  y: Int,
  distance: Int,
  whole: Int,
  scale: Int,
  other_whole: Int,
) {
  require is_shorter(x, y, distance * whole), distance > 0, whole > 0
  require 0 <= scale, scale * whole <= other_whole, other_whole > 0
  claim is_shorter(scale * x, scale * y, distance * other_whole)

  if scale > 0 {
    (least, most) = (scale * whole * distance, other_whole * distance)
    product_grows(least, least, most, most)
  }
}

proof fn near_at_an_end(a: Segment, b: Segment, distance: Int, at: Shares) {
  require are_near_at(a, b, distance, at), not is_inside(at)
  claim has_near_end(a, b, distance)

  if at.first == 0 {
    shows_passing(b, a.from, distance, at.second, at.whole)
  } else if at.first == at.whole {
    shows_passing(b, a.to, distance, at.second, at.whole)
  } else if at.second == 0 {
    shows_passing(a, b.from, distance, at.first, at.whole)
  } else {
    shows_passing(a, b.to, distance, at.first, at.whole)
  }
}

proof fn slide_to_end(a: Segment, b: Segment, distance: Gap, at: Shares, goal: Shares, scale: Int) {
  require are_near_at(a, b, distance, at), is_shrunk(a, b, at, goal, scale)
  require goal.whole >= 0, not is_zero(goal), not is_inside(goal)
  claim has_near_end(a, b, distance)
  decreases ends_passed(goal)

  if ends_passed(goal) == 0 {
    shrunk_is_shorter(gap_x(a, b, at), gap_y(a, b, at), distance, at.whole, scale, goal.whole)
    near_at_an_end(a, b, distance, goal)
  } else {
    end = if room(goal, 0) < 0 {
      0
    } else if room(goal, 1) < 0 {
      1
    } else if room(goal, 2) < 0 {
      2
    } else {
      3
    }

    (weight, goal_weight) = (-room(goal, end), room(at, end))
    blend_stops_at_end(at, goal, end)
    blend_is_shrunk(a, b, at, weight, goal, goal_weight, scale)
    slide_to_end(
      a,
      b,
      distance,
      at,
      blend(at, weight, goal, goal_weight),
      weight + goal_weight * scale,
    )
  }
}

// ## Boxes

proof fn stays_between(from: Int, to: Int, share: Int, whole: Int) {
  require 0 <= share <= whole
  claim min(from, to) * whole <= part_way(from, to, share, whole) <= max(from, to) * whole
}

proof fn keeps_gap(low: Int, high: Int, distance: Int, whole: Int) {
  require whole > 0
  claim if high - low >= distance { high * whole - low * whole >= distance * whole }
}

proof fn one_side_is_enough(x: Int, y: Int, length: Int) {
  require length >= 0
  claim if is_shorter(x, y, length) { -length < x < length and -length < y < length }
}
