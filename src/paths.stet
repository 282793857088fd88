// Checks that each used tube lies on a path from an inlet to an outlet, and says why not.

import ./coil { Coil, End }
import ./ends
import ./faults { Fault }
import ./flow { Flow }
import ./grid { Tube }
import ./search

// Returns the groups that have no way in or out: no inlet, no outlet and no open end.
fn sealed_groups(design: Coil, groups: [Size], lines: [List<Int>]) -> List<Bool> {
  var is_sealed = List.filled(groups.size, true)
  for connection in design.connections {
    if connection.fitting is :inlet | :outlet { is_sealed[groups[connection.stem]] = false }
  }

  for number, at_end in lines {
    if at_end.is_empty() { is_sealed[groups[End.from_number(number).tube]] = false }
  }

  is_sealed
}

// Reports the tubes that are on no path. Those that are joined, and stranded in the same way, make
// one fault. A tube with no connections is left to the check of the ends.
fn stranded_tubes(design: Coil, traced: Flow, lines: [List<Int>]) -> List<Fault> {
  require lines.size == design.end_count()
  proved require flow.is_flow_of(traced, design)
  claim result.is_empty() == every tube in 0..design.grid.tube_count() {
    traced.runs_through(tube) or not is_connected(lines, tube)
  }

  var stranded = List<Tube>()
  for tube in 0..design.grid.tube_count() {
    invariant stranded.is_empty()
      == every done in 0..tube { traced.runs_through(done) or not is_connected(lines, done) }

    if is_connected(lines, tube) and not traced.runs_through(tube) { stranded.push(tube) }
  }

  groups = design.joined_groups()
  is_sealed = sealed_groups(design, groups, lines)
  by_cause = stranded.group_by(tube => (groups[tube], traced.reaches(tube)))

  by_cause.map(((group, is_fed), tubes) => {
    if is_sealed[group] {
      Fault.sealed_loop(tubes)
    } else if is_fed {
      Fault.dead_end(tubes)
    } else {
      Fault.unfed(tubes)
    }
  })
}

fn is_connected(lines: [List<Int>], tube: Tube) -> Bool {
  not lines[End { tube, face: :front }.number()].is_empty()
    or not lines[End { tube, face: :back }.number()].is_empty()
}

spec fn is_opposed(traced: Flow, lines: [List<Int>], pass: Int) -> Bool {
  traced.is_fed.get(pass) == true
    and lines.get(flow.against(pass)) is some(at_exit)
    and at_exit.size == 1
    and not traced.outlets.has(pass)
    and not any next: Int { search.has_edge(traced.graph, pass, next) }
}

// Finds where flow runs into a connection that should be feeding the tube, such as a second inlet.
fn opposed_flows(traced: Flow, lines: [List<Int>]) -> List<Fault> {
  claim if result.is_empty() {
    every pass in 0..traced.is_fed.size { not is_opposed(traced, lines, pass) }
  }

  outlets = Set.of(traced.outlets)
  var found = List<Fault>()
  for pass, is_fed in traced.is_fed {
    if not is_fed or outlets.has(pass) or not search.successors(traced.graph, pass).is_empty() {
      continue
    }

    exit = End.from_number(pass).opposite()
    if lines[exit.number()] is [line] { found.push(:opposed_flow(exit, line)) }
  }

  found
}

// Finds where flow comes back to a tube that it has been through. The tubes that bring it back do
// reach an outlet, but only by using some tube twice, which isn't a path.
fn recirculations(traced: Flow) -> List<Fault> {
  claim result.is_empty() == not traced.recirculates

  if not traced.recirculates { return [] }
  cycles = traced.graph.cycles()
  var loops = Map<Int, List<Tube>>()
  for pass, is_fed in traced.is_fed {
    if is_fed and cycles[pass] is some(cycle) {
      loops.get_or_insert(cycle, []).push(End.from_number(pass).tube)
    }
  }

  if loops.is_empty() { panic("flow that recirculates has a loop") }
  loops.map((_, tubes) => Fault.recirculation(Set.of(tubes).keys()))
}

pub fn find_faults(design: Coil, traced: Flow) -> List<Fault> {
  proved require flow.is_flow_of(traced, design)
  claim if result.is_empty() { not traced.recirculates }
  claim if result.is_empty() and ends.has_right_ends_everywhere(design) {
    flow.is_never_opposed(design, traced)
  }

  claim if result.is_empty() {
    every tube in 0..design.grid.tube_count() {
      if ends.has_right_ends(design, tube) and not design.unused.has(tube) {
        traced.runs_through(tube)
      }
    }
  }

  lines = ends.lines_by_end(design)
  prove every pass in 0..design.end_count() {
    if ends.has_right_ends(design, flow.tube_of(pass))
        and not design.unused.has(flow.tube_of(pass)) {
      lines[flow.against(pass)].size == 1
    }
  }

  stranded_tubes(design, traced, lines) + opposed_flows(traced, lines) + recirculations(traced)
}
