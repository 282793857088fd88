// Compares the lengths, in tubes, of the branches that share a flow.
//
// Branches are measured from where they part to where they all meet again, so that a long shared
// trunk can't hide a difference, and also to each merge where just some of them meet. All the
// inlets count as one place, and so do all the outlets.

part merges, partings, proofs/balance

import graph { Dominators, Graph }
import ./coil { Coil, End, Percent }
import ./ends
import ./faults { Branch, Fault, Imbalance }
import ./flow { Flow }
import ./search { Edge, Region, Walk }

// Whether one length is at most `percent` percent more than another.
pub spec fn is_within(length: Int, percent: Int, other: Int) -> Bool {
  100 * length <= (100 + percent) * other
}

// Compares whole paths, with no thought of where they part or meet.
pub spec fn has_even_paths(design: Coil) -> Bool {
  opaque
  every a: Walk {
    every b: Walk {
      if flow.is_path(design, a.nodes) and flow.is_path(design, b.nodes) {
        is_within(a.nodes.size, design.max_imbalance, b.nodes.size)
      }
    }
  }
}

// The passes that are on a path, between a node for all the inlets and one for all the outlets.
type Routes { network: Graph, source: Size, sink: Size }

fn Routes.new(traced: Flow) -> Routes {
  proved require traced.is_fed.size == traced.graph.node_count
  claim holds_live_passes(result, traced)

  source = traced.graph.node_count
  sink = source + 1
  var edges = List<Edge>()
  for at, pass in traced.inlets {
    invariant every done in traced.inlets[..at] {
      if flow.is_live_in(traced, done) { edges.has((source, done)) }
    }

    if traced.is_live(pass) { edges.push((source, pass)) }
  }

  spec with_inlets = edges
  for at, pass in traced.outlets {
    invariant every edge in with_inlets { edges.has(edge) }
    invariant every done in traced.outlets[..at] {
      if flow.is_live_in(traced, done) { edges.has((done, sink)) }
    }

    if traced.is_live(pass) { edges.push((pass, sink)) }
  }

  spec with_outlets = edges
  for pass in 0..source {
    invariant every edge in edges { edge.0 <= source }
    invariant every edge in with_outlets { edges.has(edge) }
    invariant every link: Edge {
      if link.0 < pass and is_live_link(traced, link) { edges.has(link) }
    }

    onward = search.successors(traced.graph, pass)
    for at, next in onward {
      invariant every done in 0..at {
        if is_live_link(traced, (pass, onward[done])) { edges.has((pass, onward[done])) }
      }

      if traced.is_live(pass) and traced.is_live(next) { edges.push((pass, next)) }
    }
  }

  Routes { network: search.graph_of(sink + 1, edges), source, sink }
}

fn Routes.imbalance(self, from: Int, to: Int, shorter: Branch, longer: Branch) -> Fault {
  :imbalance(Imbalance {
    split: if from == @source { none } else { End.from_number(from).opposite() },
    merge: if to == @sink { none } else { End.from_number(to) },
    shorter,
    longer,
  })
}

fn Way.at_entry(self) -> Branch { Branch { end: End.from_number(@node), length: @length } }

fn Way.at_exit(self) -> Branch {
  Branch { end: End.from_number(@node).opposite(), length: @length }
}

// A crowded end or a recirculation leaves the branches undefined, so nothing is compared until
// those faults are mended.
pub fn find_faults(design: Coil, traced: Flow) -> List<Fault> {
  proved require flow.is_flow_of(traced, design)
  claim if result.is_empty()
      and ends.has_right_ends_everywhere(design)
      and not traced.recirculates {
    has_even_paths(design)
  }

  if ends.has_crowded_end(design) { return [] }
  routes = Routes(traced)
  if traced.recirculates and routes.network.cycles().any(cycle => cycle is not none) { return [] }

  var found = List<Fault>(), reported = Set<(Int, Int)>()
  for split in uneven_partings(routes.network, routes.sink, design.max_imbalance) {
    reported.add((split.parting, split.join))
    found.push(
      routes.imbalance(split.parting, split.join, split.shorter.at_entry(), split.longer.at_entry())
    )
  }

  prove if found.is_empty() { has_even_paths(design) } by {
    paths_are_branches(design, traced, routes)
  }

  // Seen from downstream, a merge is a parting too.
  for merge in uneven_partings(routes.network.reversed(), routes.source, design.max_imbalance) {
    if reported.has((merge.join, merge.parting)) { continue }
    reported.add((merge.join, merge.parting))
    found.push(
      routes.imbalance(merge.join, merge.parting, merge.shorter.at_exit(), merge.longer.at_exit())
    )
  }

  named = Set.of(reported.map(((split, _)) => split))
  found + routes.uneven_merges(named, design.max_imbalance)
}
