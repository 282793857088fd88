// What can be wrong with a coil, and how each fault is put into words.

import ./coil { Coil, End, Face, Piece }
import ./grid { Grid, Tube }
import ./stock

// A branch is known by its end at the split or the merge, and its length is in tubes.
pub data Branch { end: End, length: Size }

// With no split the branches begin at the inlets, and with no merge they finish at the outlets.
pub data Imbalance { split: End?, merge: End?, shorter: Branch, longer: Branch }

pub type Fault =
  | no_tubes_used
  | forgotten_tube(Tube)
  | open_end(End)
  | crowded_end(End, lines: List<Int>)
  | unused_but_connected(End, lines: List<Int>)
  | no_stocked_size(Piece)
  | collision(Piece, Piece)
  | sealed_loop(List<Tube>)
  | recirculation(List<Tube>)
  | opposed_flow(End, line: Int)
  | dead_end(List<Tube>)
  | unfed(List<Tube>)
  | imbalance(Imbalance)

// The letter marks a fault on the drawing. Faults are listed in this order, causes before effects.
pub table Kind  | letter: Str | title: Str {
  empty         | "E"         | "empty coil"
  forgotten     | "F"         | "forgotten tube"
  open_end      | "O"         | "open end"
  crowded_end   | "C"         | "crowded end"
  not_unused    | "U"         | "unused tube in use"
  no_size       | "S"         | "no stocked size"
  collision     | "X"         | "collision"
  sealed_loop   | "L"         | "sealed loop"
  recirculation | "R"         | "recirculation"
  opposed_flow  | "W"         | "opposed flow"
  dead_end      | "D"         | "dead end"
  unfed         | "N"         | "no supply"
  imbalance     | "B"         | "imbalance"
}

pub table Fault.kind(self) -> Kind {
  :no_tubes_used              => :empty
  :forgotten_tube(_)          => :forgotten
  :open_end(_)                => :open_end
  :crowded_end(_, _)          => :crowded_end
  :unused_but_connected(_, _) => :not_unused
  :no_stocked_size(_)         => :no_size
  :collision(_, _)            => :collision
  :sealed_loop(_)             => :sealed_loop
  :recirculation(_)           => :recirculation
  :opposed_flow(_, _)         => :opposed_flow
  :dead_end(_)                => :dead_end
  :unfed(_)                   => :unfed
  :imbalance(_)               => :imbalance
}

fn both_ends(tube: Tube) -> List<End> { Face.all.map(face => End { tube, face }) }

// Where to mark the fault on the drawing.
pub fn Fault.places(self) -> List<End> {
  match self {
    :no_tubes_used => []
    :forgotten_tube(tube) => both_ends(tube)
    :open_end(end)
      | :crowded_end(end, _)
      | :unused_but_connected(end, _)
      | :opposed_flow(end, _) => [end]
    :no_stocked_size(piece) => piece.ends()
    :collision(a, b) => a.ends() + b.ends()
    :sealed_loop(tubes) | :recirculation(tubes) | :dead_end(tubes) | :unfed(tubes) =>
      tubes.flat_map(both_ends)
    :imbalance(imbalance) => [imbalance.shorter.end, imbalance.longer.end]
  }
}

fn cite(lines: [Int]) -> Text {
  "{if lines.size == 1 { "line" } else { "lines" }} {lines.map(line => "{line}").join(", ")}"
}

fn Imbalance.describe(self, layout: Grid) -> Text {
  from = if @split is some(end) { "the split at {end.describe(layout)}" } else { "the inlets" }
  to = if @merge is some(end) { "the merge at {end.describe(layout)}" } else { "the outlets" }
  longer = "{@longer.length} tubes by {layout.name(@longer.end.tube)}"
  shorter = "{@shorter.length} by {layout.name(@shorter.end.tube)}"
  "from {from} to {to}, it's {longer} but {shorter}"
}

pub fn Fault.describe(self, design: Coil) -> Text {
  layout = design.grid
  match self {
    :no_tubes_used => "every tube is listed as unused"
    :forgotten_tube(tube) => "{layout.name(tube)} has no connections, and isn't listed as unused"
    :open_end(end) => "{end.describe(layout)} has no connection"
    :crowded_end(end, lines) =>
      "{end.describe(layout)} has {lines.size} connections ({cite(lines)})"
    :unused_but_connected(end, lines) =>
      "{end.describe(layout)} is connected ({cite(lines)}), but its tube is listed as unused"
    :no_stocked_size(piece) =>
      "{piece.face.name} {piece.describe(layout)} spans {stock.describe_span(design, piece)}"
    :collision(a, b) => "{a.face.name} {a.describe(layout)} runs into {b.describe(layout)}"
    :sealed_loop(tubes) => "nothing leads into or out of {layout.names(tubes)}"
    :recirculation(tubes) => "flow goes round and round through {layout.names(tubes)}"
    :opposed_flow(end, line) =>
      "flow leaves {end.describe(layout)}, but the connection there only leads in (line {line})"
    :dead_end(tubes) => "no outlet can be reached from {layout.names(tubes)}"
    :unfed(tubes) => "no inlet feeds {layout.names(tubes)}"
    :imbalance(imbalance) => imbalance.describe(layout)
  }
}
