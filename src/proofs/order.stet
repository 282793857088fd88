// Why flow keeps to a circuit line's order. Each end has just one connection, the circuit's own. So
// a path that shares a pass with the circuit also shares the one before it, and the one after.

part of flow

spec fn is_wired_with(design: Coil, tubes: [Tube]) -> Bool {
  ends.has_right_ends_everywhere(design)
    and ends.stays_in_grid(design)
    and coil.has_circuit(design.connections, tubes)
}

// The pass through one of a circuit's tubes, by its place in the line.
spec fn pass_at(tubes: [Tube], at: Int) -> Int {
  if 0 <= at < tubes.size { 2 * tubes[at] + at % 2 } else { -1 }
}

proof fn end_belongs_to_step(design: Coil, tubes: [Tube], step: Int, tube: Tube, face: Face) {
  require is_wired_with(design, tubes), 0 <= step <= tubes.size
  require (step < tubes.size and tube == tubes[step]) or (step > 0 and tube == tubes[step - 1])
  require face == if step == tubes.size { Face.front } else { coil.entry_face(step) }
  claim every connection in design.connections {
    if ends.joins(connection, tube, face) { coil.is_step_of(connection, tubes, step) }
  }

  prove every i in 0..design.connections.size {
    every j in 0..design.connections.size {
      if coil.is_step_of(design.connections[i], tubes, step)
          and ends.joins(design.connections[j], tube, face) {
        i == j
      }
    }
  } by {
    ends.end_is_not_shared(design, i, j, tube, face)
  }
}

// With an odd number, the last bend and the outlet would share an end.
proof fn has_even_size(design: Coil, tubes: [Tube]) {
  require is_wired_with(design, tubes)
  claim tubes.size >= 2 and tubes.size % 2 == 0

  end_belongs_to_step(design, tubes, tubes.size, tubes[tubes.size - 1], :front)
}

proof fn has_one_way_in(design: Coil, tubes: [Tube], at: Int) {
  require is_wired_with(design, tubes), 0 <= at < tubes.size
  claim begins_at_inlet(design, pass_at(tubes, at)) == (at == 0)
  claim every before: Int {
    is_linked(design, before, pass_at(tubes, at)) == (at > 0 and before == pass_at(tubes, at - 1))
  }

  end_belongs_to_step(design, tubes, at, tubes[at], coil.entry_face(at))
}

proof fn has_one_way_out(design: Coil, tubes: [Tube], at: Int) {
  require is_wired_with(design, tubes), 0 <= at < tubes.size
  claim ends_at_outlet(design, pass_at(tubes, at)) == (at == tubes.size - 1)
  claim every next: Int {
    if is_linked(design, pass_at(tubes, at), next) {
      at < tubes.size - 1 and next == pass_at(tubes, at + 1)
    }
  }

  has_even_size(design, tubes)
  end_belongs_to_step(design, tubes, at + 1, tubes[at], coil.entry_face(at + 1))
}

proof fn begins_alike(design: Coil, tubes: [Tube], passes: [Int], i: Int, at: Int) {
  require is_wired_with(design, tubes), is_path(design, passes)
  require 0 <= i < passes.size, 0 <= at < tubes.size, passes[i] == pass_at(tubes, at)
  claim passes[0] == pass_at(tubes, 0)
  decreases i

  has_one_way_in(design, tubes, at)
  if i > 0 { begins_alike(design, tubes, passes, i - 1, at - 1) }
}

proof fn goes_on_alike(design: Coil, tubes: [Tube], passes: [Int], at: Int) {
  require is_wired_with(design, tubes), is_path(design, passes)
  require 0 <= at < passes.size, at < tubes.size, passes[at] == pass_at(tubes, at)
  claim passes.size == tubes.size and every i in at..passes.size { passes[i] == pass_at(tubes, i) }
  decreases passes.size - at

  has_one_way_out(design, tubes, at)
  if at < passes.size - 1 { goes_on_alike(design, tubes, passes, at + 1) }
}

pub proof fn circuit_keeps_order(design: Coil, tubes: [Tube]) {
  require is_wired_with(design, tubes), goes_one_way(design)
  claim keeps_order(design, tubes)

  has_even_size(design, tubes)
  spec own = Walk { nodes: range_list(0, tubes.size).map(at => pass_at(tubes, at)) }

  // The circuit's own passes make a path, from its inlet through its bends to its outlet.
  prove is_path(design, own.nodes) and visits(own.nodes, tubes)

  prove every path: Walk {
    every i in 0..path.nodes.size {
      every at in 0..tubes.size {
        if is_path(design, path.nodes) and tube_of(path.nodes[i]) == tubes[at] {
          visits(path.nodes, tubes)
        }
      }
    }
  } by {
    // Flow goes only one way in each tube.
    prove path.nodes[i] == own.nodes[at]
    begins_alike(design, tubes, path.nodes, i, at)
    goes_on_alike(design, tubes, path.nodes, 0)
  }
}
