// What can be wrong with a coil, and how each fault is put into words.

import ./coil { End, Face, Piece }
import ./grid { Grid, Tube }

// A branch is known by its end at the split or the merge, and its length is in tubes.
pub data Branch { end: End, length: Size }

// With no split the branches begin at the inlets, and with no merge they finish at the outlets.
pub data Imbalance { split: End?, merge: End?, shorter: Branch, longer: Branch }

// Which side of a rounded length the true one is on.
pub type Side = under | over

// The distance between two tubes, to the nearest micrometer. It has a side only if the rounded
// length alone would seem to fit a size that's in stock.
pub data Span { rounded: Int, side: Side? }

// The letter marks a fault on the drawing. Faults are listed by rank, causes before effects.
pub table Fault                               | rank: u8 | letter: u8 | title: Str {
  no_tubes_used                               | 1        | 'E'        | "empty coil"
  forgotten_tube(Tube)                        | 2        | 'F'        | "forgotten tube"
  open_end(End)                               | 3        | 'O'        | "open end"
  crowded_end(End, lines: List<Int>)          | 4        | 'C'        | "crowded end"
  unused_but_connected(End, lines: List<Int>) | 5        | 'U'        | "unused tube in use"
  no_stocked_size(Piece, Span)                | 6        | 'S'        | "no stocked size"
  collision(Piece, Piece)                     | 7        | 'X'        | "collision"
  sealed_loop(List<Tube>)                     | 8        | 'L'        | "sealed loop"
  recirculation(List<Tube>)                   | 9        | 'R'        | "recirculation"
  opposed_flow(End, line: Int)                | 10       | 'W'        | "opposed flow"
  dead_end(List<Tube>)                        | 11       | 'D'        | "dead end"
  unfed(List<Tube>)                           | 12       | 'N'        | "no supply"
  imbalance(Imbalance)                        | 13       | 'B'        | "imbalance"
}

fn both_ends(tube: Tube) -> List<End> { Face.all.map(face => End { tube, face }) }

// Where to mark the fault on the drawing.
pub fn Fault.places(self) -> List<End> {
  match self {
    :no_tubes_used => []
    :forgotten_tube(tube) => both_ends(tube)
    :open_end(end)
      | :crowded_end(end, _)
      | :unused_but_connected(end, _)
      | :opposed_flow(end, _) => [end]
    :no_stocked_size(piece, _) => piece.ends()
    :collision(a, b) => a.ends() + b.ends()
    :sealed_loop(tubes) | :recirculation(tubes) | :dead_end(tubes) | :unfed(tubes) =>
      tubes.flat_map(both_ends)
    :imbalance(imbalance) => [imbalance.shorter.end, imbalance.longer.end]
  }
}

fn cite(lines: [Int]) -> Text {
  "{if lines.size == 1 { "line" } else { "lines" }} {lines.map(line => "{line}").join(", ")}"
}

fn Span.describe(self) -> Text {
  length = coil.millimeters(@rounded)
  if @side is some(side) { "just {side.name} {length}" } else { length }
}

fn Imbalance.describe(self, layout: Grid) -> Text {
  from = if @split is some(end) { "the split at {end.describe(layout)}" } else { "the inlets" }
  to = if @merge is some(end) { "the merge at {end.describe(layout)}" } else { "the outlets" }
  longer = "{@longer.length} tubes by {layout.name(@longer.end.tube)}"
  shorter = "{@shorter.length} by {layout.name(@shorter.end.tube)}"
  "from {from} to {to}, it's {longer} but {shorter}"
}

pub fn Fault.describe(self, layout: Grid) -> Text {
  match self {
    :no_tubes_used => "every tube is listed as unused"
    :forgotten_tube(tube) => "{layout.name(tube)} has no connections, and isn't listed as unused"
    :open_end(end) => "{end.describe(layout)} has no connection"
    :crowded_end(end, lines) =>
      "{end.describe(layout)} has {lines.size} connections ({cite(lines)})"
    :unused_but_connected(end, lines) =>
      "{end.describe(layout)} is connected ({cite(lines)}), but its tube is listed as unused"
    :no_stocked_size(piece, span) =>
      "{piece.face.name} {piece.describe(layout)} spans {span.describe()}"
    :collision(a, b) => "{a.face.name} {a.describe(layout)} runs into {b.describe(layout)}"
    :sealed_loop(tubes) => "nothing leads into or out of {layout.names(tubes)}"
    :recirculation(tubes) => "flow goes round and round through {layout.names(tubes)}"
    :opposed_flow(end, line) =>
      "flow leaves {end.describe(layout)}, but the connection there only leads in (line {line})"
    :dead_end(tubes) => "no outlet can be reached from {layout.names(tubes)}"
    :unfed(tubes) => "no inlet feeds {layout.names(tubes)}"
    :imbalance(imbalance) => imbalance.describe(layout)
  }
}
