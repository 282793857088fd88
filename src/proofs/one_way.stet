// Why flow goes only one way in each tube. If it went both ways in one, the second flow would run
// back up the first, until it met an inlet, a split or a merge that only leads in.

part of flow

// The pass through the same tube in the other direction.
pub spec fn against(pass: Int) -> Int {
  if pass % 2 == 0 { pass + 1 } else { pass - 1 }
}

// Whether the flow in a used tube always has somewhere to go.
pub spec fn is_never_opposed(design: Coil, traced: Flow) -> Bool {
  every pass in 0..traced.is_fed.size {
    if traced.is_fed[pass] and not design.unused.has(tube_of(pass)) {
      ends_at_outlet(design, pass) or any next: Int { is_linked(design, pass, next) }
    }
  }
}

// The connection that lets a pass in.
spec fn admits(connection: Connection, pass: Int) -> Bool {
  (connection.fitting is :inlet and pass == entering(connection.stem, connection.face))
    or any before: Int { is_link(connection, (before, pass)) }
}

// The connection that lets a pass out.
spec fn releases(connection: Connection, pass: Int) -> Bool {
  (connection.fitting is :outlet and pass == leaving(connection.stem, connection.face))
    or any next: Int { is_link(connection, (pass, next)) }
}

proof fn only_a_bend_works_both_ways(design: Coil, i: Int, j: Int, pass: Int) {
  require ends.has_right_ends_everywhere(design), 0 <= pass < design.end_count()
  require 0 <= i < design.connections.size, 0 <= j < design.connections.size
  require admits(design.connections[i], pass), releases(design.connections[j], against(pass))
  claim design.connections[i].fitting is :bend

  end = End.from_number(pass)
  ends.end_is_not_shared(design, i, j, end.tube, end.face)
}

proof fn is_not_met(design: Coil, traced: Flow, passes: [Int], at: Int) {
  require is_flow_of(traced, design),
    is_never_opposed(design, traced),
    ends.has_right_ends_everywhere(design)
  require is_way(design, passes), 0 <= at < passes.size
  claim 0 <= against(passes[at]) < traced.is_fed.size and not traced.is_fed[against(passes[at])]
  decreases at

  pass = passes[at]
  if traced.is_fed[against(pass)] {
    prove every i in 0..design.connections.size {
      if admits(design.connections[i], pass) { not design.unused.has(tube_of(pass)) }
    } by {
      ends.end_is_not_shared(design, i, i, tube_of(pass), End.from_number(pass).face)
    }

    prove every i in 0..design.connections.size {
      every j in 0..design.connections.size {
        if admits(design.connections[i], pass) and releases(design.connections[j], against(pass)) {
          design.connections[i].fitting is :bend
        }
      }
    } by {
      only_a_bend_works_both_ways(design, i, j, pass)
    }

    // So it's a bend, and the second flow goes on through it, against the pass before.
    before = passes[at - 1]
    prove is_linked(design, before, pass)
    prove is_linked(design, against(pass), against(before))
    is_not_met(design, traced, passes, at - 1)
  }
}

pub proof fn unopposed_flow_goes_one_way(design: Coil, traced: Flow) {
  require is_flow_of(traced, design),
    is_never_opposed(design, traced),
    ends.has_right_ends_everywhere(design)
  claim goes_one_way(design)
  claim if never_repeats_a_pass(design) { never_repeats_a_tube(design) }

  prove every way: Walk {
    every at in 0..way.nodes.size {
      if is_way(design, way.nodes) {
        0 <= way.nodes[at] < traced.is_fed.size
          and traced.is_fed[way.nodes[at]]
          and not traced.is_fed[against(way.nodes[at])]
      }
    }
  } by {
    is_not_met(design, traced, way.nodes, at)
  }
}
