// What can be wrong with a coil, and how each fault is put into words.

import ./coil { Coil, End }
import ./grid { Tube }

pub type Fault =
  | no_tubes_used
  | forgotten_tube(Tube)
  | open_end(End)
  | crowded_end(End, lines: List<Int>)
  | unused_but_connected(End, lines: List<Int>)

pub table Kind | title: Str {
  empty        | "empty coil"
  forgotten    | "forgotten tube"
  open_end     | "open end"
  crowded_end  | "crowded end"
  not_unused   | "unused tube in use"
}

pub table Fault.kind(self) -> Kind {
  :no_tubes_used              => :empty
  :forgotten_tube(_)          => :forgotten
  :open_end(_)                => :open_end
  :crowded_end(_, _)          => :crowded_end
  :unused_but_connected(_, _) => :not_unused
}

fn cite(lines: [Int]) -> Text {
  "{if lines.size == 1 { "line" } else { "lines" }} {lines.map(line => "{line}").join(", ")}"
}

pub fn Fault.describe(self, design: Coil) -> Text {
  layout = design.grid
  match self {
    :no_tubes_used => "every tube is listed as unused"
    :forgotten_tube(tube) => "{layout.name(tube)} has no connections, and isn't listed as unused"
    :open_end(end) => "{end.describe(layout)} has no connection"
    :crowded_end(end, lines) =>
      "{end.describe(layout)} has {lines.size} connections ({cite(lines)})"
    :unused_but_connected(end, lines) =>
      "{end.describe(layout)} is connected ({cite(lines)}), but its tube is listed as unused"
  }
}
