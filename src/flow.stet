// Follows refrigerant through a coil.
//
// A pass is a trip through one tube in one direction, and has the number of the end where it
// enters. Bends don't say which way they're used, so each tube has two possible passes, and the
// inlets decide which one happens.

part proofs/flow, proofs/one_way, proofs/order

import graph { Graph }
import ./coil { Coil, Connection, End, Face }
import ./ends
import ./grid { Tube }
import ./search { Edge, Walk }

// The pass that enters a tube on this face.
pub fn entering(tube: Tube, face: Face) -> Int { End { tube, face }.number() }

// The pass that leaves a tube on this face.
pub fn leaving(tube: Tube, face: Face) -> Int {
  claim result == entering(tube, if face is :front { :back } else { :front })

  End { tube, face }.opposite().number()
}

// Whether the connection takes what leaves one tube, and sends it into the other.
spec fn carries(connection: Connection, from: Tube, to: Tube) -> Bool {
  is_outward = from == connection.stem and connection.branches.has(to)
  is_inward = to == connection.stem and connection.branches.has(from)
  match connection.fitting {
    :inlet | :outlet => false
    :bend => is_outward or is_inward
    :split => is_outward
    :merge => is_inward
  }
}

spec fn is_pass(number: Int) -> Bool { 0 <= number < 2 * grid.max_count * grid.max_count }

// Whether one pass leads straight to another: flow leaves the first tube on the face opposite to
// the one where it entered, and a connection on that face carries it into the second.
spec fn is_link(connection: Connection, link: Edge) -> Bool {
  if not (is_pass(link.0) and is_pass(link.1)) { return false }
  (from, to) = (End.from_number(link.0), End.from_number(link.1))
  from.face != connection.face
    and to.face == connection.face
    and carries(connection, from.tube, to.tube)
}

pub spec fn is_linked(design: Coil, from: Int, to: Int) -> Bool {
  any connection in design.connections { is_link(connection, (from, to)) }
}

pub spec fn begins_at_inlet(design: Coil, pass: Int) -> Bool {
  any inlet in design.connections {
    inlet.fitting is :inlet and pass == entering(inlet.stem, inlet.face)
  }
}

pub spec fn ends_at_outlet(design: Coil, pass: Int) -> Bool {
  any outlet in design.connections {
    outlet.fitting is :outlet and pass == leaving(outlet.stem, outlet.face)
  }
}

// Whether flow from an inlet can make these passes, one after another.
pub spec fn is_way(design: Coil, passes: [Int]) -> Bool {
  passes.size > 0
    and begins_at_inlet(design, passes[0])
    and every i in 1..passes.size { is_linked(design, passes[i - 1], passes[i]) }
}

pub spec fn is_path(design: Coil, passes: [Int]) -> Bool {
  is_way(design, passes) and ends_at_outlet(design, passes[passes.size - 1])
}

pub spec fn tube_of(pass: Int) -> Int { pass / 2 }

pub spec fn lies_on_path(design: Coil, tube: Int) -> Bool {
  opaque
  any path: Walk {
    is_path(design, path.nodes) and any pass in path.nodes { tube_of(pass) == tube }
  }
}

pub spec fn never_repeats_a_pass(design: Coil) -> Bool {
  opaque
  every way: Walk {
    if is_way(design, way.nodes) { way.nodes.all_distinct(pass => pass) }
  }
}

// No tube is entered on one face by one way, and on the other face by the same way or another.
pub spec fn goes_one_way(design: Coil) -> Bool {
  opaque
  every a: Walk {
    every b: Walk {
      if is_way(design, a.nodes) and is_way(design, b.nodes) {
        every i in 0..a.nodes.size {
          every j in 0..b.nodes.size {
            if tube_of(a.nodes[i]) == tube_of(b.nodes[j]) { a.nodes[i] == b.nodes[j] }
          }
        }
      }
    }
  }
}

pub spec fn never_repeats_a_tube(design: Coil) -> Bool {
  opaque
  every way: Walk {
    if is_way(design, way.nodes) { way.nodes.all_distinct(pass => tube_of(pass)) }
  }
}

spec fn visits(passes: [Int], tubes: [Tube]) -> Bool {
  passes.size == tubes.size and every at in 0..tubes.size { tube_of(passes[at]) == tubes[at] }
}

// Whether a path goes through just these tubes in this order, and no other path has any of them.
pub spec fn keeps_order(design: Coil, tubes: [Tube]) -> Bool {
  opaque
  (any path: Walk { is_path(design, path.nodes) and visits(path.nodes, tubes) })
    and every path: Walk {
      every pass in path.nodes {
        every tube in tubes {
          if is_path(design, path.nodes) and tube_of(pass) == tube { visits(path.nodes, tubes) }
        }
      }
    }
}

fn links_of(connection: Connection) -> List<Edge> {
  claim every link: Edge { result.has(link) == is_link(connection, link) }

  (stem, face) = (connection.stem, connection.face)
  outward = connection.branches.map(branch => (leaving(stem, face), entering(branch, face)))
  inward = connection.branches.map(branch => (leaving(branch, face), entering(stem, face)))
  match connection.fitting {
    :inlet | :outlet => []
    :bend => outward + inward
    :split => outward
    :merge => inward
  }
}

fn links(design: Coil) -> List<Edge> {
  claim every link: Edge { result.has(link) == is_linked(design, link.0, link.1) }

  design.connections.flat_map(connection => links_of(connection))
}

fn reversed(edges: [Edge]) -> List<Edge> {
  claim every edge: Edge { result.has(edge) == edges.has((edge.1, edge.0)) }

  edges.map(((from, to)) => (to, from))
}

fn inlet_passes(design: Coil) -> List<Int> {
  claim every pass: Int { result.has(pass) == begins_at_inlet(design, pass) }

  design.connections
    .filter(connection => connection.fitting is :inlet)
    .map(inlet => entering(inlet.stem, inlet.face))
}

fn outlet_passes(design: Coil) -> List<Int> {
  claim every pass: Int { result.has(pass) == ends_at_outlet(design, pass) }

  design.connections
    .filter(connection => connection.fitting is :outlet)
    .map(outlet => leaving(outlet.stem, outlet.face))
}

pub data Flow {
  graph: Graph,        // leads from each pass to those that follow it
  inlets: List<Int>,   // the passes that begin at an inlet
  outlets: List<Int>,  // the passes that end at an outlet
  is_fed: List<Bool>,  // for each pass, whether an inlet leads to it
  drains: List<Bool>,  // for each pass, whether it leads to an outlet
  recirculates: Bool,  // whether flow from an inlet can come back to a pass that it has made
}

// What the checks rely on, when they're given a design and its flow.
pub spec fn is_flow_of(traced: Flow, design: Coil) -> Bool {
  count = design.end_count()
  traced.graph.node_count == count
    and traced.is_fed.size == count
    and traced.drains.size == count
    and (every link: Edge {
      search.has_edge(traced.graph, link.0, link.1) == is_linked(design, link.0, link.1)
    })
    and (every pass: Int { traced.inlets.has(pass) == begins_at_inlet(design, pass) })
    and (every pass: Int { traced.outlets.has(pass) == ends_at_outlet(design, pass) })
    and (every pass in traced.inlets { 0 <= pass < count and traced.is_fed[pass] })
    and (every pass in traced.outlets { 0 <= pass < count and traced.drains[pass] })
    and every link: Edge {
      if is_linked(design, link.0, link.1) {
        0 <= link.0 < count
          and 0 <= link.1 < count
          and (if traced.is_fed[link.0] { traced.is_fed[link.1] })
          and (if traced.drains[link.1] { traced.drains[link.0] })
      }
    }
}

pub fn Flow.is_live(self, pass: Int) -> Bool { @is_fed[pass] and @drains[pass] }

pub fn Flow.runs_through(self, tube: Tube) -> Bool {
  @is_live(entering(tube, :front)) or @is_live(entering(tube, :back))
}

pub fn Flow.reaches(self, tube: Tube) -> Bool {
  @is_fed[entering(tube, :front)] or @is_fed[entering(tube, :back)]
}

pub fn follow(design: Coil) -> Flow {
  claim is_flow_of(result, design)
  claim every tube in 0..design.grid.tube_count() {
    result.runs_through(tube) == lies_on_path(design, tube)
  }

  claim result.recirculates or never_repeats_a_pass(design)

  pass_count = design.end_count()
  edges = links(design)
  backward = reversed(edges)
  inlets = inlet_passes(design)
  outlets = outlet_passes(design)
  is_fed = search.reached(pass_count, edges, inlets)
  fed_edges = edges.filter(((from, _)) => is_fed[from])
  traced = Flow {
    graph: search.graph_of(pass_count, edges),
    drains: search.reached(pass_count, backward, outlets),
    recirculates: search.has_cycle(pass_count, fed_edges),
    is_fed,
    inlets,
    outlets,
  }

  prove every tube in 0..design.grid.tube_count() {
    traced.runs_through(tube) == lies_on_path(design, tube)
  } by {
    live_means_on_path(design, traced, edges, backward, tube)
  }

  prove if not traced.recirculates { never_repeats_a_pass(design) } by {
    ways_follow_fed_edges(design, traced, fed_edges)
  }

  traced
}
