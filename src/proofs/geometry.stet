// Why a few exact tests decide how close two segments come, anywhere along them.

part of geometry

// ## A point and a segment
// The segment runs from the origin to (ux, uy), and the point is at (px, py).

spec fn is_near_origin_line(ux: Int, uy: Int, px: Int, py: Int, distance: Int) -> Bool {
  (squared_length, projection, cross) = (ux * ux + uy * uy, ux * px + uy * py, ux * py - uy * px)
  if projection <= 0 { return is_shorter(px, py, distance) }
  if projection >= squared_length { return is_shorter(px - ux, py - uy, distance) }
  cross * cross < distance * distance * squared_length
}

proof fn start_is_nearest(
  ux: Int,
  uy: Int,
  px: Int,
  py: Int,
  distance: Int,
  share: Int,
  whole: Int,
) {
  require whole > 0, share >= 0, ux * px + uy * py <= 0
  require is_shorter(share * ux - whole * px, share * uy - whole * py, distance * whole)
  claim is_shorter(px, py, distance)
}

proof fn square_is_nonnegative(n: Int) { claim n * n >= 0 }

proof fn cancel(a: Int, b: Int, factor: Int) {
  require factor > 0
  claim (a * factor < b * factor) == (a < b)
}

proof fn foot_is_nearest(
  ux: Int,
  uy: Int,
  px: Int,
  py: Int,
  distance: Int,
  share: Int,
  whole: Int,
) {
  require whole > 0, ux * ux + uy * uy > 0
  require is_shorter(share * ux - whole * px, share * uy - whole * py, distance * whole)
  claim (ux * py - uy * px) * (ux * py - uy * px) < distance * distance * (ux * ux + uy * uy)

  (x, y) = (share * ux - whole * px, share * uy - whole * py)
  (squared_length, cross) = (ux * ux + uy * uy, ux * py - uy * px)
  cancel(x * x + y * y, distance * whole * distance * whole, squared_length)
  square_is_nonnegative(x * ux + y * uy)

  // By Pythagoras, the gap has a part across the segment and a part along it.
  prove (x * x + y * y) * squared_length
    == cross * cross * whole * whole + (x * ux + y * uy) * (x * ux + y * uy)
}

proof fn no_point_is_nearer(
  ux: Int,
  uy: Int,
  px: Int,
  py: Int,
  distance: Int,
  share: Int,
  whole: Int,
) {
  require whole > 0, 0 <= share <= whole
  require is_shorter(share * ux - whole * px, share * uy - whole * py, distance * whole)
  claim is_near_origin_line(ux, uy, px, py, distance)

  // The nearest point is the start, the end, or the foot of the perpendicular.
  if ux * px + uy * py <= 0 {
    start_is_nearest(ux, uy, px, py, distance, share, whole)
  } else if ux * px + uy * py >= ux * ux + uy * uy {
    start_is_nearest(-ux, -uy, px - ux, py - uy, distance, whole - share, whole)
  } else {
    foot_is_nearest(ux, uy, px, py, distance, share, whole)
  }
}

proof fn foot_is_near(ux: Int, uy: Int, px: Int, py: Int, distance: Int, share: Int, whole: Int) {
  require share == ux * px + uy * py, whole == ux * ux + uy * uy, 0 < share < whole
  require is_near_origin_line(ux, uy, px, py, distance)
  claim is_shorter(share * ux - whole * px, share * uy - whole * py, distance * whole)

  cross = ux * py - uy * px
  prove share * ux - whole * px == cross * uy and share * uy - whole * py == -cross * ux
}

proof fn shows_within(a: Segment, b: Segment, distance: Int, at: Shares) {
  require are_near_at(a, b, distance, at)
  claim come_within(a, b, distance)
}

proof fn shows_passing(path: Segment, point: Point, distance: Int, share: Int, whole: Int) {
  require whole > 0, 0 <= share <= whole
  require is_shorter(
    share * (path.to.x - path.from.x) - whole * (point.x - path.from.x),
    share * (path.to.y - path.from.y) - whole * (point.y - path.from.y),
    distance * whole,
  )
  claim passes_within(path, point, distance)

  shows_within(path, Segment { from: point, to: point }, distance, Shares {
    first: share,
    second: 0,
    whole,
  })
}

proof fn nearest_point_decides(path: Segment, point: Point, distance: Int) {
  claim passes_within(path, point, distance) == is_near_origin_line(
    path.to.x - path.from.x,
    path.to.y - path.from.y,
    point.x - path.from.x,
    point.y - path.from.y,
    distance,
  )

  (ux, uy) = (path.to.x - path.from.x, path.to.y - path.from.y)
  (px, py) = (point.x - path.from.x, point.y - path.from.y)
  (squared_length, projection) = (ux * ux + uy * uy, ux * px + uy * py)
  dot = Segment { from: point, to: point }
  if not is_near_origin_line(ux, uy, px, py, distance) {
    prove every at: Shares {
      if are_near_at(path, dot, distance, at) { is_near_origin_line(ux, uy, px, py, distance) }
    } by {
      no_point_is_nearer(ux, uy, px, py, distance, at.first, at.whole)
    }
  } else if projection <= 0 {
    shows_passing(path, point, distance, 0, 1)
  } else if projection >= squared_length {
    shows_passing(path, point, distance, 1, 1)
  } else {
    foot_is_near(ux, uy, px, py, distance, projection, squared_length)
    shows_passing(path, point, distance, projection, squared_length)
  }
}
