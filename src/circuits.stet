// Lists where the refrigerant goes, tube by tube.

import graph { Graph }
import ./coil { Coil, End, Face }
import ./flow { Flow }
import ./grid { Grid, Tube }

// Tubes that follow one another with no split or merge between them.
data Run {
  inlet: Face?,
  tubes: List<Tube>,
  outlet: Face?,
  next: List<Tube>,  // the first tubes of the runs that this one feeds
}

// Keeps each step and each inlet once, where it's first given, however many connections give it.
fn without_repeats(traced: Flow) -> Flow {
  var last_feeder = List.filled(traced.graph.node_count, -1)
  steps = Graph.filled_by(traced.graph.node_count, (edges, pass) => {
    for next in traced.graph.successors(pass) {
      if last_feeder[next] != pass { edges.add(next) }
      last_feeder[next] = pass
    }
  })

  Flow { ..traced, graph: steps, inlets: Set.of(traced.inlets).keys() }
}

// Flags the passes that begin a run: those that aren't simply the sequel of one other pass.
fn run_starts(traced: Flow, outlets: Set<Int>) -> List<Bool> {
  var is_start = List.filled(traced.is_fed.size, false)
  var has_feeder = List.filled(traced.is_fed.size, false)
  for pass in traced.inlets { is_start[pass] = true }
  for pass, is_fed in traced.is_fed {
    if not is_fed { continue }
    successors = traced.graph.successors(pass)
    for next in successors {
      if successors.size > 1 or outlets.has(pass) or has_feeder[next] { is_start[next] = true }
      has_feeder[next] = true
    }
  }

  is_start
}

// Each run comes after those that feed it, and otherwise in the order of the inlets and the tubes.
fn runs(as_written: Flow) -> List<Run> {
  traced = without_repeats(as_written)
  inlets = Set.of(traced.inlets)
  outlets = Set.of(traced.outlets)
  is_start = run_starts(traced, outlets)

  // allow(slow-guard): checking the inlets once costs less than the search does.
  order = traced.graph.with_sorted_edges((a, b) => a > b).postorder(traced.inlets.reversed())
  order.reversed().filter(pass => is_start[pass]).map(first => {
    var last = Int(first), tubes: List<Tube> = [End.from_number(first).tube]
    while traced.graph.successors(last) is [next] and not is_start[next] {
      last = next
      tubes.push(End.from_number(next).tube)
    }

    Run {
      inlet: if inlets.has(first) { End.from_number(first).face } else { none },
      tubes,
      outlet: if outlets.has(last) { End.from_number(last).face.opposite() } else { none },
      next: traced.graph.successors(last).map(next => End.from_number(next).tube),
    }
  })
}

fn Run.describe(self, layout: Grid) -> Text {
  var exits = List<Text>()
  if @outlet is some(face) { exits.push("{face.name} outlet") }
  if @next.size == 1 { exits.push("into {layout.names(@next)}") }
  if @next.size > 1 { exits.push("splits to {layout.names(@next)}") }
  entry = if @inlet is some(face) { "{face.name} inlet > " } else { "" }
  exit = if exits.is_empty() { "goes no further" } else { exits.join(", and ") }
  "{entry}{layout.names(@tubes)} > {exit} ({@tubes.size.with_noun("tube")})"
}

// A circuit is a group of joined tubes that has an inlet.
pub fn list(design: Coil, traced: Flow) -> Text {
  groups = design.joined_groups()
  circuits = runs(traced).group_by(run => groups[run.tubes[0]]).values()
  var text = if circuits.is_empty() { "No circuits, since there's no inlet\n" } else { "" }
  for index, circuit in circuits {
    text.add("Circuit {index + 1}\n")
    for run in circuit { text.add("  {run.describe(design.grid)}\n") }
  }

  text
}
