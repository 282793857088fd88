// Runs every check on a coil.

import ./balance
import ./coil { Circuit, Coil, Face, Piece }
import ./collisions
import ./ends
import ./faults { Fault }
import ./flow { Flow }
import ./heights { Choice }
import ./paths
import ./stock

pub data Findings { flow: Flow, tall: Set<Piece>, faults: List<Fault> }

pub fn Findings.passes(self) -> Bool { @faults.is_empty() }

pub fn examine(design: Coil) -> Findings {
  claim if result.passes() {
    every tube in 0..design.grid.tube_count() { ends.has_right_ends(design, tube) }
  }

  claim if result.passes() {
    every connection in design.connections {
      every branch in connection.branches {
        stock.is_stocked_at_height(design, result.tall, connection.piece_to(branch))
      }
    }
  }

  // No group is given a collision if some choice of heights works for it.
  claim every face: Face {
    every choice: Choice {
      every fault in collisions.find_faults(design, result.tall) {
        if heights.works(design, face, choice) { not heights.blames(fault, design, face, choice) }
      }
    }
  }

  claim if result.passes() {
    every face: Face { collisions.has_no_collision(design, result.tall, face) }
  }

  claim if result.passes() { collisions.keeps_connections_apart(design, result.tall) }

  claim if result.passes() {
    every tube in 0..design.grid.tube_count() {
      design.unused.has(tube) or flow.lies_on_path(design, tube)
    }
  }

  claim if result.passes() {
    flow.never_repeats_a_tube(design) and flow.goes_one_way(design)
  }

  claim every circuit: Circuit {
    if result.passes() and coil.has_circuit(design.connections, circuit.tubes) {
      flow.keeps_order(design, circuit.tubes)
    }
  }

  claim if result.passes() { balance.has_even_paths(design) }

  traced = flow.follow(design)
  tall = heights.choose(design)
  var found = ends.find_faults(design)
  found.append(stock.find_faults(design))
  found.append(collisions.find_faults(design, tall))
  found.append(paths.find_faults(design, traced))
  found.append(balance.find_faults(design, traced))
  if design.unused.size == design.grid.tube_count() { found.push(:no_tubes_used) }
  prove if found.is_empty() {
    flow.never_repeats_a_tube(design) and flow.goes_one_way(design)
  } by {
    flow.unopposed_flow_goes_one_way(design, traced)
  }

  prove every circuit: Circuit {
    if found.is_empty() and coil.has_circuit(design.connections, circuit.tubes) {
      flow.keeps_order(design, circuit.tubes)
    }
  } by {
    flow.circuit_keeps_order(design, circuit.tubes)
  }

  prove every face: Face {
    every choice: Choice {
      every fault in collisions.find_faults(design, tall) {
        if heights.works(design, face, choice) { not heights.blames(fault, design, face, choice) }
      }
    }
  } by {
    heights.working_group_is_not_blamed(design, tall, fault, face, choice)
  }

  prove every connection in design.connections {
    every branch in connection.branches {
      if found.is_empty() {
        stock.is_stocked_at_height(design, tall, connection.piece_to(branch))
      }
    }
  } by {
    heights.clear_piece_keeps_to_stock(design, tall, connection, connection.piece_to(branch))
  }

  Findings { flow: traced, tall, faults: found }
}
