// Follows refrigerant through a coil.
//
// A pass is a trip through one tube in one direction, and has the number of the end where it
// enters. Bends don't say which way they're used, so each tube has two possible passes, and the
// inlets decide which one happens.

import graph { Graph }
import ./coil { Coil, Connection, End, Face }
import ./grid { Tube }
import ./search { Edge }

// The pass that enters a tube on this face.
pub fn entering(tube: Tube, face: Face) -> Int { End { tube, face }.number() }

// The pass that leaves a tube on this face.
pub fn leaving(tube: Tube, face: Face) -> Int {
  claim result == entering(tube, if face is :front { :back } else { :front })

  End { tube, face }.opposite().number()
}

// Whether the connection takes what leaves one tube, and sends it into the other.
spec fn carries(connection: Connection, from: Tube, to: Tube) -> Bool {
  is_outward = from == connection.stem and connection.branches.has(to)
  is_inward = to == connection.stem and connection.branches.has(from)
  match connection.fitting {
    :inlet | :outlet => false
    :bend => is_outward or is_inward
    :split => is_outward
    :merge => is_inward
  }
}

spec fn is_pass(number: Int) -> Bool { 0 <= number < 2 * grid.max_count * grid.max_count }

// Whether one pass leads straight to another: flow leaves the first tube on the face opposite to
// the one where it entered, and a connection on that face carries it into the second.
spec fn is_link(connection: Connection, link: Edge) -> Bool {
  if not (is_pass(link.0) and is_pass(link.1)) { return false }
  (from, to) = (End.from_number(link.0), End.from_number(link.1))
  from.face != connection.face
    and to.face == connection.face
    and carries(connection, from.tube, to.tube)
}

fn links_of(connection: Connection) -> List<Edge> {
  claim every link: Edge { result.has(link) == is_link(connection, link) }

  (stem, face) = (connection.stem, connection.face)
  outward = connection.branches.map(branch => (leaving(stem, face), entering(branch, face)))
  inward = connection.branches.map(branch => (leaving(branch, face), entering(stem, face)))
  match connection.fitting {
    :inlet | :outlet => []
    :bend => outward + inward
    :split => outward
    :merge => inward
  }
}

fn links(design: Coil) -> List<Edge> {
  claim every link: Edge {
    result.has(link) == any connection in design.connections { is_link(connection, link) }
  }

  design.connections.flat_map(connection => links_of(connection))
}

fn reversed(edges: [Edge]) -> List<Edge> {
  claim every edge: Edge { result.has(edge) == edges.has((edge.1, edge.0)) }

  edges.map(((from, to)) => (to, from))
}

fn inlet_passes(design: Coil) -> List<Int> {
  claim every pass: Int {
    result.has(pass) == any inlet in design.connections {
      inlet.fitting is :inlet and pass == entering(inlet.stem, inlet.face)
    }
  }

  design.connections
    .filter(connection => connection.fitting is :inlet)
    .map(inlet => entering(inlet.stem, inlet.face))
}

fn outlet_passes(design: Coil) -> List<Int> {
  claim every pass: Int {
    result.has(pass) == any outlet in design.connections {
      outlet.fitting is :outlet and pass == leaving(outlet.stem, outlet.face)
    }
  }

  design.connections
    .filter(connection => connection.fitting is :outlet)
    .map(outlet => leaving(outlet.stem, outlet.face))
}

// Whether links lead from an inlet to the tube, and on from there to an outlet.
pub spec fn lies_on_path(design: Coil, tube: Tube) -> Bool {
  any face: Face {
    search.leads_to(links(design), inlet_passes(design), entering(tube, face))
      and search.leads_to(reversed(links(design)), outlet_passes(design), entering(tube, face))
  }
}

pub data Flow {
  graph: Graph,        // leads from each pass to those that follow it
  inlets: List<Int>,   // the passes that begin at an inlet
  outlets: List<Int>,  // the passes that end at an outlet
  is_fed: List<Bool>,  // for each pass, whether an inlet leads to it
  drains: List<Bool>,  // for each pass, whether it leads to an outlet
}

pub fn Flow.is_live(self, pass: Int) -> Bool { @is_fed[pass] and @drains[pass] }

pub fn Flow.runs_through(self, tube: Tube) -> Bool {
  @is_live(entering(tube, :front)) or @is_live(entering(tube, :back))
}

pub fn Flow.reaches(self, tube: Tube) -> Bool {
  @is_fed[entering(tube, :front)] or @is_fed[entering(tube, :back)]
}

pub fn follow(design: Coil) -> Flow {
  claim result.is_fed.size == design.end_count() and result.drains.size == design.end_count()
  claim every tube in 0..design.grid.tube_count() {
    result.runs_through(tube) == lies_on_path(design, tube)
  }

  pass_count = design.end_count()
  edges = links(design)
  inlets = inlet_passes(design)
  outlets = outlet_passes(design)
  Flow {
    graph: search.graph_of(pass_count, edges),
    is_fed: search.reached(pass_count, edges, inlets),
    drains: search.reached(pass_count, reversed(edges), outlets),
    inlets,
    outlets,
  }
}
