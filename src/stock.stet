// Checks that a stocked size spans each bend, and each leg of a split or a merge.

import ./coil { Coil, Fitting, Height, Piece }
import ./faults { Fault, Span }
import ./grid { Grid, Micrometers, Tube, units_per_micrometer }

// The square of twice the distance between two tubes, in micrometers. It's worked out from the
// pitches alone, so that it doesn't share a mistake with the code that places the tubes.
spec fn squared_double_span(layout: Grid, a: Tube, b: Tube) -> Int {
  rows = a / layout.tubes_per_row - b / layout.tubes_per_row
  positions = a % layout.tubes_per_row - b % layout.tubes_per_row
  stagger = (a / layout.tubes_per_row) % 2 - (b / layout.tubes_per_row) % 2
  along =
    (2 * positions + if layout.shifted is :even { stagger } else { -stagger }) * layout.tube_pitch
  across = 2 * rows * layout.row_pitch
  along * along + across * across
}

pub spec fn spans(design: Coil, size: Int, a: Tube, b: Tube) -> Bool {
  least = 2 * max(size - design.tolerance, 0)
  most = 2 * (size + design.tolerance)
  least * least <= squared_double_span(design.grid, a, b) <= most * most
}

pub spec fn is_stocked(design: Coil, height: Height, a: Tube, b: Tube) -> Bool {
  if height is :tall {
    any size in design.tall_stock { spans(design, size, a, b) }
  } else {
    any size in design.stock { spans(design, size, a, b) }
  }
}

pub spec fn is_stocked_at_height(design: Coil, tall: Set<Piece>, piece: Piece) -> Bool {
  if not tall.has(piece) { return is_stocked(design, :low, piece.from, piece.to) }
  piece.fitting is :bend and is_stocked(design, :tall, piece.from, piece.to)
}

// Whether the size is at least as near to the distance as the other is, and no larger if they tie.
spec fn is_as_near(design: Coil, size: Int, other: Int, a: Tube, b: Tube) -> Bool {
  size == other
    or (size < other) == (squared_double_span(design.grid, a, b) <= (size + other) * (size + other))
}

pub spec fn is_nearest(design: Coil, height: Height, size: Micrometers, a: Tube, b: Tube) -> Bool {
  opaque
  sizes = if height is :tall { design.tall_stock } else { design.stock }
  sizes.has(size) and spans(design, size, a, b) and every other in sizes {
    if spans(design, other, a, b) { is_as_near(design, size, other, a, b) }
  }
}

fn squared_span(layout: Grid, a: Tube, b: Tube) -> Int {
  claim result == squared_double_span(layout, a, b)

  grid.squared_distance(layout.center(a), layout.center(b))
}

// Compares squares, so that no rounding can decide whether a bend passes.
fn fits(size: Micrometers, tolerance: Micrometers, squared_distance: Int) -> Bool {
  // A size that fits is never further than the tolerance from the distance that it has to span.
  claim every distance: Size {
    if distance * distance == squared_distance {
      result == (-2 * tolerance <= distance - 2 * size <= 2 * tolerance)
    }
  }

  least = max(size - tolerance, 0) * units_per_micrometer
  most = (size + tolerance) * units_per_micrometer
  least * least <= squared_distance <= most * most
}

// Whether a size that the fitting could use at this height would fit the distance.
fn has_size(design: Coil, fitting: Fitting, height: Height, squared_distance: Int) -> Bool {
  fitting.can_be(height)
    and design.sizes(height).any(size => fits(size, design.tolerance, squared_distance))
}

// Whether the piece could be made at this height, from a size that's in stock.
pub fn has_size_for(design: Coil, height: Height, piece: Piece) -> Bool {
  claim result
    == ((height is :low or piece.fitting is :bend)
      and is_stocked(design, height, piece.from, piece.to))

  has_size(design, piece.fitting, height, squared_span(design.grid, piece.from, piece.to))
}

// Whether the distance is on the first size's side of the point halfway between the two. At that
// point, the smaller is the better.
fn is_better(size: Micrometers, other: Micrometers, squared_distance: Int) -> Bool {
  claim every distance: Size {
    if distance * distance == squared_distance and size != other {
      (miss, other_miss) = ((distance - 2 * size).abs(), (distance - 2 * other).abs())
      result == (miss < other_miss or (miss == other_miss and size < other))
    }
  }

  halfway = (size + other) * units_per_micrometer / 2
  (size < other) == (squared_distance <= halfway * halfway)
}

proof fn nearness_carries_over(
  design: Coil,
  best: Micrometers,
  middle: Micrometers,
  worst: Micrometers,
  a: Tube,
  b: Tube,
) {
  claim if is_as_near(design, best, middle, a, b) and is_as_near(design, middle, worst, a, b) {
    is_as_near(design, best, worst, a, b)
  }

  // The halfway points are in the same order as the sizes.
  (x, y, z) = (best + middle, best + worst, middle + worst)
  prove (x <= y) == (x * x <= y * y)
    and (x <= z) == (x * x <= z * z)
    and (y <= z) == (y * y <= z * z)
}

// Of the sizes that span the two tubes, the nearest to their exact distance.
pub fn nearest_size(design: Coil, height: Height, a: Tube, b: Tube) -> Micrometers? {
  claim (result is not none) == is_stocked(design, height, a, b)
  claim if result is some(size) { is_nearest(design, height, size, a, b) }

  squared_distance = squared_span(design.grid, a, b)
  var nearest: Micrometers? = none
  sizes = design.sizes(height)
  for at, size in sizes {
    invariant if nearest is some(best) { sizes.has(best) and spans(design, best, a, b) }
    invariant every k in 0..at {
      if spans(design, sizes[k], a, b) {
        nearest is some(best) and is_as_near(design, best, sizes[k], a, b)
      }
    }

    if not fits(size, design.tolerance, squared_distance) { continue }
    if nearest is some(other) and not is_better(size, other, squared_distance) { continue }
    prove every k in 0..at {
      if spans(design, sizes[k], a, b) { is_as_near(design, size, sizes[k], a, b) }
    } by {
      nearness_carries_over(design, size, nearest else size, sizes[k], a, b)
    }

    nearest = size
  }

  nearest
}

// The span of a piece that no size fits. If it rounds to a span that one would fit, this says which
// way the true span lies, so that the fault doesn't seem to deny a size that's in stock.
fn span_of(design: Coil, piece: Piece) -> Span {
  rounded = design.grid.rounded_distance(piece.from, piece.to)
  squared_rounded = (rounded * units_per_micrometer).pow(2)
  seems_stocked = Height.all.any(height => has_size(design, piece.fitting, height, squared_rounded))
  if not seems_stocked { return Span { rounded, side: none } }
  is_under = squared_span(design.grid, piece.from, piece.to) < squared_rounded
  Span { rounded, side: if is_under { :under } else { :over } }
}

pub fn find_faults(design: Coil) -> List<Fault> {
  claim result.is_empty() == every connection in design.connections {
    every branch in connection.branches {
      is_stocked(design, :low, connection.stem, branch)
        or (connection.fitting is :bend and is_stocked(design, :tall, connection.stem, branch))
    }
  }

  var found = List<Fault>()
  for connection in design.connections {
    for branch in connection.branches {
      piece = connection.piece_to(branch)
      if not Height.all.any(height => has_size_for(design, height, piece)) {
        found.push(:no_stocked_size(piece, span_of(design, piece)))
      }
    }
  }

  found
}
