// Compares the lengths, in tubes, of the branches that share a flow.
//
// All the inlets count as one split, and all the outlets as one merge. A split's join is the first
// place that all of its flow goes through, and a merge's origin is the last place that all of its
// flow has been through. Branches are only measured between the places where they part and meet, so
// that a long shared trunk can't hide a difference. That takes three searches:
//
// 1. `uneven_splits` measures from each split to its join. This is enough to keep whole paths even.
// 2. `uneven_merges` measures from each merge back to its origin. Say that two short circuits merge
//    into a long trunk, and a third has its own outlet. The first search measures all three to the
//    outlets, so the trunk hides the difference between the two.
// 3. `uneven_partial_merges` measures from each split to each merge where just some of its branches
//    meet. Say that such a merge is also fed from elsewhere. Then it's before the split's join, and
//    the split is after its origin, so both of the other searches measure too far.

part partial_merges, partings, proofs/balance

import graph { Dominators, Graph }
import ./coil { Coil, End, Percent }
import ./ends
import ./faults { Branch, Fault, Imbalance }
import ./flow { Flow }
import ./search { Edge, Region, Walk }

// Whether one length is at most `percent` percent more than another.
pub spec fn is_within(length: Int, percent: Int, other: Int) -> Bool {
  100 * length <= (100 + percent) * other
}

// Compares whole paths, with no thought of where they part or meet.
pub spec fn has_even_paths(design: Coil) -> Bool {
  opaque
  every a: Walk {
    every b: Walk {
      if flow.is_path(design, a.nodes) and flow.is_path(design, b.nodes) {
        is_within(a.nodes.size, design.max_imbalance, b.nodes.size)
      }
    }
  }
}

// The passes that are on a path, between a node for all the inlets and one for all the outlets.
type Routes { network: Graph, source: Size, sink: Size }

fn Routes.new(traced: Flow) -> Routes {
  proved require traced.is_fed.size == traced.graph.node_count
  claim holds_live_passes(result, traced)

  source = traced.graph.node_count
  sink = source + 1
  var edges = List<Edge>()
  for at, pass in traced.inlets {
    invariant every done in traced.inlets[..at] {
      if flow.is_live_in(traced, done) { edges.has((source, done)) }
    }

    if traced.is_live(pass) { edges.push((source, pass)) }
  }

  spec with_inlets = edges
  for at, pass in traced.outlets {
    invariant every edge in with_inlets { edges.has(edge) }
    invariant every done in traced.outlets[..at] {
      if flow.is_live_in(traced, done) { edges.has((done, sink)) }
    }

    if traced.is_live(pass) { edges.push((pass, sink)) }
  }

  spec with_outlets = edges
  for pass in 0..source {
    invariant every edge in edges { edge.0 <= source }
    invariant every edge in with_outlets { edges.has(edge) }
    invariant every link: Edge {
      if link.0 < pass and is_live_link(traced, link) { edges.has(link) }
    }

    onward = search.successors(traced.graph, pass)
    for at, next in onward {
      invariant every done in 0..at {
        if is_live_link(traced, (pass, onward[done])) { edges.has((pass, onward[done])) }
      }

      if traced.is_live(pass) and traced.is_live(next) { edges.push((pass, next)) }
    }
  }

  Routes { network: search.graph_of(sink + 1, edges), source, sink }
}

fn Routes.imbalance(self, from: Int, to: Int, shorter: Branch, longer: Branch) -> Imbalance {
  Imbalance {
    split: if from == @source { none } else { End.from_number(from).opposite() },
    merge: if to == @sink { none } else { End.from_number(to) },
    shorter,
    longer,
  }
}

fn Way.at_entry(self) -> Branch { Branch { end: End.from_number(@node), length: @length } }

fn Way.at_exit(self) -> Branch {
  Branch { end: End.from_number(@node).opposite(), length: @length }
}

fn Routes.uneven_splits(self, max_imbalance: Percent) -> List<Imbalance> {
  claim if result.is_empty() and is_last(@network, @sink) {
    has_even_branches(@network, @sink, max_imbalance)
  }

  uneven_partings(@network, @sink, max_imbalance).map(uneven => {
    UnevenParting { parting: split, join, shorter, longer } = uneven
    @imbalance(split, join, shorter.at_entry(), longer.at_entry())
  })
}

// Against the flow, ways part at each merge, and join at its origin.
fn Routes.uneven_merges(self, max_imbalance: Percent) -> List<Imbalance> {
  uneven_partings(@network.reversed(), @source, max_imbalance).map(uneven => {
    UnevenParting { parting: merge, join: origin, shorter, longer } = uneven
    @imbalance(origin, merge, shorter.at_exit(), longer.at_exit())
  })
}

// Leaves out the imbalances whose split and merge are those of a known one.
fn at_new_places(found: [Imbalance], known: [Imbalance]) -> List<Imbalance> {
  places = Set.of(known.map(imbalance => (imbalance.split, imbalance.merge)))
  found.filter(imbalance => not places.has((imbalance.split, imbalance.merge)))
}

// The splits that none of these imbalances begins at.
fn Routes.other_splits(self, known: [Imbalance]) -> List<Int> {
  named = Set.of(known.filter_map(imbalance => imbalance.split.map(end => end.opposite().number())))
  List
    .filled_by(@source, pass => pass)
    .filter(pass => search.successors(@network, pass).size > 1 and not named.has(pass))
}

// A crowded end or a recirculation leaves the branches undefined, so nothing is compared until
// those faults are mended.
pub fn find_faults(design: Coil, traced: Flow) -> List<Fault> {
  proved require flow.is_flow_of(traced, design)
  claim if result.is_empty()
      and ends.has_right_ends_everywhere(design)
      and not traced.recirculates {
    has_even_paths(design)
  }

  if ends.has_crowded_end(design) { return [] }
  routes = Routes(traced)
  if traced.recirculates and routes.network.cycles().any(cycle => cycle is not none) { return [] }

  var found = routes.uneven_splits(design.max_imbalance)
  prove if found.is_empty() { has_even_paths(design) } by {
    paths_are_branches(design, traced, routes)
  }

  // Both searches find the same branches if a split's join is a merge whose origin is that split.
  found.append(at_new_places(routes.uneven_merges(design.max_imbalance), found))

  // The last search is the slowest, so it's spared the splits that already have to be mended.
  found.append(routes.uneven_partial_merges(routes.other_splits(found), design.max_imbalance))
  found.map(imbalance => Fault.imbalance(imbalance))
}
