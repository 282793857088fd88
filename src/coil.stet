// A coil as its designer describes it. Nothing here says that the design is sound.

import decimal
import graph { UnionFind }
import ./grid { Grid, Micrometers, Tube }

pub type Face = front | back

pub table Face.opposite(self) -> Face {
  :front => :back
  :back  => :front
}

// One of a tube's two ends.
pub data End { tube: Tube, face: Face }

// Numbers the ends from 0, for use in tables and graphs.
pub fn End.number(self) -> Int {
  2 * @tube + if @face is :front { 0 } else { 1 }
}

pub fn End.from_number(number: Int) -> End {
  End { tube: number / 2, face: if number % 2 == 0 { :front } else { :back } }
}

// The other end of the same tube.
pub fn End.opposite(self) -> End { End { tube: @tube, face: @face.opposite() } }

pub fn End.describe(self, grid: Grid) -> Text { "{@face.name} {grid.name(@tube)}" }

pub type Fitting = inlet | outlet | bend | split | merge

// A split leads from its stem to its branches, and a merge from its branches to its stem. A bend
// works either way, and its second tube is its only branch. An inlet or an outlet has no branches.
pub data Connection {
  face: Face,
  fitting: Fitting,
  stem: Tube,
  branches: List<Tube>,
  line: Int,
  step: u32 = 0,  // how many connections come before it on its line; narrow, to keep a Piece small
}

pub fn Connection.tubes(self) -> List<Tube> { [@stem] + @branches }

// Lets a claim speak of every circuit line, however long.
pub spec data Circuit { tubes: List<Tube> }

// The face where flow enters a circuit's tube, by the tube's place in the line.
pub spec fn entry_face(at: Int) -> Face {
  if at % 2 == 0 { :front } else { :back }
}

// Whether this is the circuit's connection that comes after `step` of its tubes.
pub spec fn is_step_of(connection: Connection, tubes: [Tube], step: Int) -> Bool {
  if not (0 <= step <= tubes.size and tubes.size >= 2) { return false }
  if step == 0 {
    connection.face is :front and connection.fitting is :inlet and connection.stem == tubes[0]
  } else if step == tubes.size {
    connection.face is :front
      and connection.fitting is :outlet
      and connection.stem == tubes[step - 1]
  } else {
    connection.face == entry_face(step)
      and connection.fitting is :bend
      and connection.stem == tubes[step - 1]
      and connection.branches == [tubes[step]]
  }
}

// Whether the connections include all that a circuit line with these tubes is short for.
pub spec fn has_circuit(connections: [Connection], tubes: [Tube]) -> Bool {
  every step in 0..tubes.size + 1 {
    any connection in connections { is_step_of(connection, tubes, step) }
  }
}

// The connections that a circuit line is short for, in the order of flow.
pub fn circuit(tubes: [Tube], line: Int) -> List<Connection> {
  require tubes.size >= 2
  proved require tubes.size % 2 == 0
  claim result.size == tubes.size + 1 and has_circuit(result, tubes)
  claim every step in 0..result.size {
    is_step_of(result[step], tubes, step)
      and result[step].line == line
      and result[step].step == step
  }

  // The outlet is where the flow leaves the last tube, so a line is never at odds with itself.
  claim result[tubes.size].face != entry_face(tubes.size - 1)

  List.filled_by(tubes.size + 1, at => {
    step = u32(at)
    if at == 0 {
      Connection { face: :front, fitting: :inlet, stem: tubes[0], branches: [], line, step }
    } else if at == tubes.size {
      Connection { face: :front, fitting: :outlet, stem: tubes[at - 1], branches: [], line, step }
    } else {
      face: Face = if at % 2 == 1 { :back } else { :front }
      Connection { face, fitting: :bend, stem: tubes[at - 1], branches: [tubes[at]], line, step }
    }
  })
}

// A part of a connection that takes up room on a face: a bend, one leg of a split or a merge, or
// the stub of an inlet or an outlet, which stands straight out and so goes from its tube to itself.
pub data Piece { face: Face, fitting: Fitting, from: Tube, to: Tube, line: Int, step: u32 }

pub spec fn is_piece_of(connection: Connection, piece: Piece) -> Bool {
  piece.face == connection.face
    and piece.fitting == connection.fitting
    and piece.line == connection.line
    and piece.step == connection.step
    and piece.from == connection.stem
    and if connection.branches.is_empty() {
      piece.to == connection.stem
    } else {
      connection.branches.has(piece.to)
    }
}

pub fn Connection.piece_to(self, tube: Tube) -> Piece {
  Piece { face: @face, fitting: @fitting, from: @stem, to: tube, line: @line, step: @step }
}

pub fn Connection.pieces(self) -> List<Piece> {
  if @branches.is_empty() { [@piece_to(@stem)] } else { @branches.map(tube => @piece_to(tube)) }
}

pub fn Piece.ends(self) -> List<End> {
  [End { tube: @from, face: @face }, End { tube: @to, face: @face }]
}

pub fn Piece.describe(self, grid: Grid) -> Text {
  what = match @fitting {
    :inlet | :outlet => "{@fitting.name} {grid.name(@from)}"
    :bend => "bend {grid.name(@from)} {grid.name(@to)}"
    :split | :merge => "leg {grid.name(@from)} {grid.name(@to)} of a {@fitting.name}"
  }

  "{what} (line {@line})"
}

pub type Height = low | tall

// A bend may be of either height, but the legs of a split or a merge are always low.
pub fn Fitting.can_be(self, height: Height) -> Bool { height is :low or self is :bend }

pub type Percent = Int where it >= 0

pub data Coil {
  grid: Grid,
  stock: List<Micrometers>,       // the span of each size of low bend, from center to center
  tall_stock: List<Micrometers>,  // the same for tall bends, which can cross over low ones
  tolerance: Micrometers,         // how far a size may be from the distance that it has to span
  max_imbalance: Percent,         // how much longer one branch may be than another
  unused: Set<Tube>,              // the tubes that are left out on purpose
  connections: List<Connection>,
}

pub fn Coil.sizes(self, height: Height) -> [Micrometers] {
  match height {
    :low => @stock
    :tall => @tall_stock
  }
}

pub fn Coil.end_count(self) -> Int { 2 * @grid.tube_count() }

// For each tube, the first of all the tubes that it's joined to, whichever way the flow goes.
pub fn Coil.joined_groups(self) -> List<Size> {
  var groups = UnionFind.new()
  for connection in @connections {
    for branch in connection.branches { _ = groups.union(connection.stem, branch) }
  }

  groups.labels(@grid.tube_count())
}

pub fn millimeters(micrometers: Int) -> Text {
  "{decimal.text(micrometers, 3).without_trailing_zeros()} mm"
}
