// Checks that each used tube has exactly one connection at each end, and each unused tube none.

import ./coil { Coil, Connection, End, Face }
import ./faults { Fault }
import ./grid { Tube }

spec fn times_joined(connection: Connection, tube: Tube, face: Face) -> Int {
  if connection.face != face { return 0 }
  connection.branches.count_of(tube) + if connection.stem == tube { 1 } else { 0 }
}

pub spec fn times_connected(connections: [Connection], tube: Tube, face: Face) -> Int {
  connections.sum(connection => times_joined(connection, tube, face))
}

pub spec fn has_right_ends(design: Coil, tube: Tube) -> Bool {
  wanted = if design.unused.has(tube) { 0 } else { 1 }
  times_connected(design.connections, tube, :front) == wanted
    and times_connected(design.connections, tube, :back) == wanted
}

pub spec fn has_right_ends_everywhere(design: Coil) -> Bool {
  every tube in 0..design.grid.tube_count() { has_right_ends(design, tube) }
}

pub spec fn joins(connection: Connection, tube: Tube, face: Face) -> Bool {
  connection.face == face and (connection.stem == tube or connection.branches.has(tube))
}

pub spec fn stays_in_grid(design: Coil) -> Bool {
  every connection in design.connections {
    connection.stem < design.grid.tube_count()
      and every branch in connection.branches { branch < design.grid.tube_count() }
  }
}

proof fn counts_both(connections: [Connection], i: Int, j: Int, tube: Tube, face: Face) {
  require 0 <= i < connections.size, 0 <= j < connections.size
  claim times_connected(connections, tube, face)
    >= times_joined(connections[i], tube, face)
      + if i == j { 0 } else { times_joined(connections[j], tube, face) }
}

// Two connections never share an end, and a connection never has the same tube twice.
pub proof fn end_is_not_shared(design: Coil, i: Int, j: Int, tube: Tube, face: Face) {
  require has_right_ends(design, tube),
    0 <= i < design.connections.size,
    0 <= j < design.connections.size
  require joins(design.connections[i], tube, face), joins(design.connections[j], tube, face)
  claim i == j and not design.unused.has(tube)
  claim not (design.connections[i].stem == tube and design.connections[i].branches.has(tube))

  counts_both(design.connections, i, j, tube, face)
}

fn add_connection(edit lines: [List<Int>], connection: Connection) {
  claim 2 * connection.stem < lines.size
    and every branch in connection.branches { 2 * branch < lines.size }
  claim every end: End {
    if end.number() < lines.size {
      lines[end.number()].size
        == (old lines)[end.number()].size + times_joined(connection, end.tube, end.face)
    }
  }

  tubes = connection.tubes()
  for at, tube in tubes {
    invariant every end: End {
      if end.number() < lines.size {
        added = if end.face == connection.face { tubes[..at].count_of(end.tube) } else { 0 }
        lines[end.number()].size == (old lines)[end.number()].size + added
      }
    }

    lines[End { tube, face: connection.face }.number()].push(connection.line)
  }
}

// Returns the lines of the design that connect each end, by the end's number.
pub fn lines_by_end(design: Coil) -> List<List<Int>> {
  claim result.size == design.end_count() and stays_in_grid(design)
  claim every tube in 0..design.grid.tube_count() {
    every face: Face {
      result[End { tube, face }.number()].size == times_connected(design.connections, tube, face)
    }
  }

  var lines = List.filled(design.end_count(), List<Int>())
  for connection in design.connections { add_connection(edit lines, connection) }

  lines
}

pub fn has_crowded_end(design: Coil) -> Bool {
  claim if has_right_ends_everywhere(design) { not result }

  lines = lines_by_end(design)
  prove every number in 0..lines.size {
    if has_right_ends(design, number / 2) { lines[number].size <= 1 }
  }

  lines.any(at_end => at_end.size > 1)
}

fn end_fault(end: End, lines: [Int], is_unused: Bool) -> Fault? {
  match (is_unused, lines.size) {
    (true, 0) | (false, 1) => none
    (true, _) => :unused_but_connected(end, copy lines)
    (false, 0) => :open_end(end)
    (false, _) => :crowded_end(end, copy lines)
  }
}

pub fn find_faults(design: Coil) -> List<Fault> {
  claim stays_in_grid(design)
  claim result.is_empty()
    == every tube in 0..design.grid.tube_count() { has_right_ends(design, tube) }

  lines = lines_by_end(design)
  var found = List<Fault>()
  for tube in 0..design.grid.tube_count() {
    front = End { tube, face: :front }
    back = End { tube, face: :back }
    is_unused = design.unused.has(tube)
    if not is_unused and lines[front.number()].is_empty() and lines[back.number()].is_empty() {
      found.push(:forgotten_tube(tube))
    } else {
      if end_fault(front, lines[front.number()], is_unused) is some(fault) { found.push(fault) }
      if end_fault(back, lines[back.number()], is_unused) is some(fault) { found.push(fault) }
    }
  }

  found
}
