// A plain model of a face. It calls none of the code that it checks.

import big { Integer }
import ./coil { Coil, Face, Fitting, Piece }
import ./grid { Grid }

// In half micrometers.
fn center(layout: Grid, tube: Int) -> (Int, Int) {
  (row, position) = (tube / layout.tubes_per_row, tube % layout.tubes_per_row)
  is_shifted = ((row + 1) % 2 == 0) == (layout.shifted is :even)
  (
    2 * position * layout.tube_pitch + if is_shifted { layout.tube_pitch } else { 0 },
    2 * row * layout.row_pitch,
  )
}

fn minus(a: (Int, Int), b: (Int, Int)) -> (Int, Int) { (a.0 - b.0, a.1 - b.1) }

// In micrometers.
pub fn span(layout: Grid, a: Int, b: Int) -> F64 {
  (x, y) = minus(center(layout, a), center(layout, b))
  F64(x * x + y * y).sqrt() / 2.0
}

pub type Rounding = down | up

// A size to stock for two tubes: their span in whole micrometers, plus `off_by`. It's kept within
// the sizes that a design can give.
pub fn stock_size(
  layout: Grid,
  a: Int,
  b: Int,
  off_by: Int = 0,
  rounding: Rounding = :down,
) -> Int {
  size = span(layout, a, b) + F64(off_by)
  whole = if rounding is :up { size.ceil() } else { size.floor() }
  whole.to_int_clamped(1, 1_000_000)
}

// The largest diameter that keeps the tubes apart. Four rows of four show every kind of neighbor.
pub fn widest_tube(layout: Grid) -> Int {
  var least = 1_000_000.0
  for row in 0..min(layout.rows, 4) {
    for position in 0..min(layout.tubes_per_row, 4) {
      tube = row * layout.tubes_per_row + position
      if tube > 0 { least = min(least, span(layout, 0, tube)) }
    }
  }

  least.floor().to_int() else panic("a span is a number")
}

// What a bend or a leg covers. An inlet or an outlet goes from its tube to itself.
pub data Strip { face: Face, fitting: Fitting, from: Int, to: Int, line: Int, step: Int }

pub fn strip_of(piece: Piece) -> Strip {
  Strip {
    face: piece.face,
    fitting: piece.fitting,
    from: piece.from,
    to: piece.to,
    line: piece.line,
    step: piece.step,
  }
}

pub fn strips(design: Coil) -> List<Strip> {
  var found = List<Strip>()
  for connection in design.connections {
    stem = connection.stem
    stub = Strip {
      face: connection.face,
      fitting: connection.fitting,
      from: stem,
      to: stem,
      line: connection.line,
      step: connection.step,
    }

    if connection.fitting is :inlet | :outlet { found.push(stub) }
    for branch in connection.branches { found.push(Strip { ..stub, to: branch }) }
  }

  found
}

pub fn bends_and_legs(design: Coil) -> List<Strip> {
  strips(design).filter(strip => strip.from != strip.to)
}

// The point (x / scale, y / scale). Floats won't do, since on a flat grid a gap can be short of the
// diameter by less than they round off.
data Spot { x: Integer, y: Integer, scale: Integer }

data Line { start: (Int, Int), step: (Int, Int) }

fn Strip.center_line(self, layout: Grid) -> Line {
  Line { start: center(layout, @from), step: minus(center(layout, @to), center(layout, @from)) }
}

// The spot that's `part / whole` of the way along the line, but never beyond its ends.
fn Line.spot(self, part: Integer, whole: Integer) -> Spot {
  if whole.sign() < 0 { return @spot(part.neg(), whole.neg()) }
  (zero, one) = (Integer.from_int(0), Integer.from_int(1))
  if whole.is_zero() or part.sign() < 0 { return @spot(zero, one) }
  if part.compare(whole) > 0 { return @spot(one, one) }
  Spot {
    x: whole.mul_int(@start.0).add(part.mul_int(@step.0)),
    y: whole.mul_int(@start.1).add(part.mul_int(@step.1)),
    scale: whole,
  }
}

fn Line.nearest(self, to: Spot) -> Spot {
  (x, y) = (to.x.sub(to.scale.mul_int(@start.0)), to.y.sub(to.scale.mul_int(@start.1)))
  along = x.mul_int(@step.0).add(y.mul_int(@step.1))
  @spot(along, to.scale.mul_int(@step.0 * @step.0 + @step.1 * @step.1))
}

fn cross(a: (Int, Int), b: (Int, Int)) -> Integer { Integer.from_int(a.0 * b.1 - a.1 * b.0) }

// Finds the closest two spots, by starting where the lines would meet and stepping over and back.
fn is_too_close(layout: Grid, a: Strip, b: Strip) -> Bool {
  (first, second) = (a.center_line(layout), b.center_line(layout))
  meeting =
    first.spot(cross(minus(second.start, first.start), second.step), cross(first.step, second.step))
  there = second.nearest(meeting)
  here = first.nearest(there)
  x = here.x.mul(there.scale).sub(there.x.mul(here.scale))
  y = here.y.mul(there.scale).sub(there.y.mul(here.scale))
  width = here.scale.mul(there.scale).mul_int(2 * layout.diameter)
  x.mul(x).add(y.mul(y)).compare(width.mul(width)) < 0
}

fn Strip.has(self, tube: Int) -> Bool { @from == tube or @to == tube }

fn Strip.passes_over(self, layout: Grid, tube: Int) -> Bool {
  not @has(tube) and is_too_close(layout, self, Strip { ..self, from: tube, to: tube })
}

// Strips that share a tube have to meet there, so they only collide at their other ends.
pub fn overlap(layout: Grid, a: Strip, b: Strip) -> Bool {
  if a.face != b.face { return false }
  if not a.has(b.from) and not a.has(b.to) { return is_too_close(layout, a, b) }
  [b.from, b.to].any(tube => a.passes_over(layout, tube))
    or [a.from, a.to].any(tube => b.passes_over(layout, tube))
}

// Whether an overlap of the two is allowed, when these bends are the tall ones.
pub fn is_allowed(layout: Grid, tall: [Strip], a: Strip, b: Strip) -> Bool {
  if tall.has(a) == tall.has(b) { return false }
  (over, under) = if tall.has(a) { (a, b) } else { (b, a) }
  under.fitting is not :inlet | :outlet
    and [over.from, over.to].all(tube => not is_too_close(layout, under, Strip {
      ..over,
      from: tube,
      to: tube,
    }))
}

// The strips that overlap another, whether or not some choice of heights would allow it.
pub fn overlapping(design: Coil) -> List<Strip> {
  all = strips(design)
  all.filter(a => all.any(b => overlap(design.grid, a, b)))
}

pub fn is_spanned(design: Coil, strip: Strip, sizes: [Int]) -> Bool {
  length = span(design.grid, strip.from, strip.to)
  sizes.any(size => (length - F64(size)).abs() <= F64(design.tolerance))
}

pub fn has_tall_size(design: Coil, strip: Strip) -> Bool {
  strip.fitting is :bend and is_spanned(design, strip, design.tall_stock)
}

pub fn unstocked(design: Coil) -> List<Strip> {
  bends_and_legs(design).filter(strip => {
    not is_spanned(design, strip, design.stock) and not has_tall_size(design, strip)
  })
}
