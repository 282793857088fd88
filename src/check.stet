// Runs every check on a coil.

import ./coil { Coil }
import ./ends
import ./faults { Fault }

// A coil passes if this finds nothing.
pub fn find_faults(design: Coil) -> List<Fault> {
  claim if result.is_empty() {
    every tube in 0..design.grid.tube_count() { ends.has_right_ends(design, tube) }
  }

  var found = ends.find_faults(design)
  if design.unused.size == design.grid.tube_count() { found.push(:no_tubes_used) }
  found
}
