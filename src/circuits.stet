// Lists where the refrigerant goes, tube by tube.

import graph { Graph }
import ./coil { Coil, End, Face }
import ./flow { Flow }
import ./grid { Grid, Tube }

// Tubes that follow one another with no split or merge between them.
data Run {
  inlet: Face?,
  tubes: List<Tube>,
  outlet: Face?,
  next: List<Tube>,  // the first tubes of the runs that this one feeds
}

// Keeps each step from one pass to another once, where it's first given, however many connections
// give it.
fn distinct_steps(steps: Graph) -> Graph {
  var is_kept = List.filled(steps.node_count, false)
  Graph.filled_by(steps.node_count, (kept, pass) => {
    for next in steps.successors(pass) {
      if not is_kept[next] { kept.add(next) }
      is_kept[next] = true
    }

    // Another pass may lead to the same ones.
    for next in steps.successors(pass) { is_kept[next] = false }
  })
}

// Flags the passes that begin a run: those that aren't simply the sequel of one other pass.
fn run_starts(traced: Flow, steps: Graph, outlets: Set<Int>) -> List<Bool> {
  var is_start = List.filled(traced.is_fed.size, false)
  var has_feeder = List.filled(traced.is_fed.size, false)
  for pass in traced.inlets { is_start[pass] = true }
  for pass, is_fed in traced.is_fed {
    if not is_fed { continue }
    successors = steps.successors(pass)
    for next in successors {
      if successors.size > 1 or outlets.has(pass) or has_feeder[next] { is_start[next] = true }
      has_feeder[next] = true
    }
  }

  is_start
}

// Each run comes after those that feed it, and otherwise in the order of the inlets and the tubes.
fn runs(traced: Flow) -> List<Run> {
  steps = distinct_steps(traced.graph)
  inlets = Set.of(traced.inlets)
  outlets = Set.of(traced.outlets)
  is_start = run_starts(traced, steps, outlets)

  // allow(slow-guard): checking the inlets once costs less than the search does.
  order = steps.with_sorted_edges((a, b) => a > b).postorder(inlets.keys().reversed())
  order.reversed().filter(pass => is_start[pass]).map(first => {
    var last = Int(first), tubes: List<Tube> = [End.from_number(first).tube]
    while steps.successors(last) is [next] and not is_start[next] {
      last = next
      tubes.push(End.from_number(next).tube)
    }

    Run {
      inlet: if inlets.has(first) { End.from_number(first).face } else { none },
      tubes,
      outlet: if outlets.has(last) { End.from_number(last).face.opposite() } else { none },
      next: steps.successors(last).map(next => End.from_number(next).tube),
    }
  })
}

fn Run.describe(self, layout: Grid) -> Text {
  var exits = List<Text>()
  if @outlet is some(face) { exits.push("{face.name} outlet") }
  if @next.size == 1 { exits.push("into {layout.names(@next)}") }
  if @next.size > 1 { exits.push("splits to {layout.names(@next)}") }
  entry = if @inlet is some(face) { "{face.name} inlet > " } else { "" }
  exit = if exits.is_empty() { "goes no further" } else { exits.join(", and ") }
  "{entry}{layout.names(@tubes)} > {exit} ({@tubes.size.with_noun("tube")})"
}

// A circuit is a group of joined tubes that has an inlet.
pub fn list(design: Coil, traced: Flow) -> Text {
  groups = design.joined_groups()
  circuits = runs(traced).group_by(run => groups[run.tubes[0]]).values()
  var text = if circuits.is_empty() { "No circuits, since there's no inlet\n" } else { "" }
  for index, circuit in circuits {
    text.add("Circuit {index + 1}\n")
    for run in circuit { text.add("  {run.describe(design.grid)}\n") }
  }

  text
}
