// Compares the lengths, in tubes, of the branches that share a flow.
//
// Branches are measured from where they part to where they all meet again, so that a long shared
// trunk can't hide a difference, and also to each merge where just some of them meet. All the
// inlets count as one place, and so do all the outlets.

part merges, proofs/balance

import graph { Dominators, Graph }
import ./coil { Coil, End, Percent }
import ./ends
import ./faults { Branch, Fault, Imbalance }
import ./flow { Flow }
import ./search { Edge, Region, Walk }

// Whether one length is at most `percent` percent more than another.
pub spec fn is_within(length: Int, percent: Int, other: Int) -> Bool {
  100 * length <= (100 + percent) * other
}

// Compares whole paths, with no thought of where they part or meet.
pub spec fn has_even_paths(design: Coil) -> Bool {
  opaque
  every a: Walk {
    every b: Walk {
      if flow.is_path(design, a.nodes) and flow.is_path(design, b.nodes) {
        is_within(a.nodes.size, design.max_imbalance, b.nodes.size)
      }
    }
  }
}

fn is_uneven(shorter: Size, longer: Size, max_imbalance: Percent) -> Bool {
  claim result == not is_within(longer, max_imbalance, shorter)

  i128(longer - shorter) * 100 > i128(shorter) * max_imbalance
}

// The fewest and the most tubes on the ways from one place to another.
data Lengths { least: Size, most: Size }

fn Lengths.spread(self) -> Int { @most - @least }

// The first node of a branch, and its length.
data Way { node: Int, length: Size }

// Two branches that part at `fork` and are too unequal by the time that they reach `join`.
data UnevenFork { fork: Int, join: Int, shorter: Way, longer: Way }

// The lengths from each node to the goal, counting the node but not the goal.
fn lengths_to_goal(network: Graph) -> List<Lengths> {
  claim are_measured(network, result)

  order = search.successors_first(network) else panic("the network has no cycles")
  var lengths = List.filled(network.node_count, Lengths { least: 0, most: 0 })
  for at, node in order {
    spec before = lengths
    lengths[node] = lengths_from(network, lengths, node)
    prove every done in 0..at + 1 { is_measured(network, lengths, order[done]) } by {
      stays_measured(network, order, before, lengths, at, done)
    }
  }

  lengths
}

fn lengths_from(network: Graph, lengths: [Lengths], node: Size) -> Lengths {
  claim follows_from(network, lengths, node, result)

  onward = search.successors(network, node)
  least = onward.map(next => lengths[next].least).min() else return Lengths { least: 0, most: 0 }
  most = onward.map(next => lengths[next].most).max() else panic("there's a least")
  Lengths { least: least + 1, most: most + 1 }
}

// One branch may hold both the shortest way and the longest. That difference belongs to a fork
// further on, so the runners-up are tried too.
fn uneven_pair(shortest: [Way], longest: [Way], max_imbalance: Percent) -> (Way, Way)? {
  claim if result is some((shorter, longer)) {
    shortest.has(shorter)
      and longest.has(longer)
      and shorter.node != longer.node
      and not is_within(longer.length, max_imbalance, shorter.length)
  }

  claim if result is none {
    every shorter in shortest {
      every longer in longest {
        shorter.node == longer.node or is_within(longer.length, max_imbalance, shorter.length)
      }
    }
  }

  least = try shortest.min_by(way => way.length)
  if longest.filter(way => way.node != least.node).min_by(way => -way.length) is some(longer)
      and is_uneven(least.length, longer.length, max_imbalance) {
    return (least, longer)
  }

  most = try longest.min_by(way => -way.length)
  if shortest.filter(way => way.node != most.node).min_by(way => way.length) is some(shorter)
      and is_uneven(shorter.length, most.length, max_imbalance) {
    return (shorter, most)
  }

  none
}

fn uneven_fork(
  network: Graph,
  lengths: [Lengths],
  fork: Size,
  join: Size,
  max_imbalance: Percent,
) -> UnevenFork? {
  proved require lengths.size == network.node_count, join < lengths.size
  claim if result is none { is_even_fork(network, lengths, fork, max_imbalance) }

  // Every way to the goal goes through the join, so what lies beyond it can be subtracted.
  branches = search.successors(network, fork)
  shortest = branches.map(node => Way { node, length: lengths[node].least - lengths[join].least })
  longest = branches.map(node => Way { node, length: lengths[node].most - lengths[join].most })
  (shorter, longer) = uneven_pair(shortest, longest, max_imbalance) else return none
  UnevenFork { fork, join, shorter, longer }
}

// Every edge of the network has to lead on to the goal, with no cycles.
fn uneven_forks(network: Graph, goal: Size, max_imbalance: Percent) -> List<UnevenFork> {
  claim if result.is_empty() and is_last(network, goal) {
    has_even_branches(network, goal, max_imbalance)
  }

  lengths = lengths_to_goal(network)
  joins = network.reversed().dominators(goal)
  var found = List<UnevenFork>()
  for fork in 0..network.node_count {
    invariant if found.is_empty() {
      every done in 0..fork { is_even_fork(network, lengths, done, max_imbalance) }
    }

    if search.successors(network, fork).size < 2 { continue }
    join = joins.immediate_dominator(fork) else panic("every fork leads to the goal")
    if uneven_fork(network, lengths, fork, join, max_imbalance) is some(uneven) {
      found.push(uneven)
    }
  }

  prove if found.is_empty() and is_last(network, goal) {
    has_even_branches(network, goal, max_imbalance)
  } by {
    even_forks_are_enough(network, lengths, goal, max_imbalance)
  }

  found
}

// The passes that are on a path, between a node for all the inlets and one for all the outlets.
type Routes { network: Graph, source: Size, sink: Size }

fn Routes.new(traced: Flow) -> Routes {
  proved require traced.is_fed.size == traced.graph.node_count
  claim holds_live_passes(result, traced)

  source = traced.graph.node_count
  sink = source + 1
  var edges = List<Edge>()
  for at, pass in traced.inlets {
    invariant every done in traced.inlets[..at] {
      if flow.is_live_in(traced, done) { edges.has((source, done)) }
    }

    if traced.is_live(pass) { edges.push((source, pass)) }
  }

  spec with_inlets = edges
  for at, pass in traced.outlets {
    invariant every edge in with_inlets { edges.has(edge) }
    invariant every done in traced.outlets[..at] {
      if flow.is_live_in(traced, done) { edges.has((done, sink)) }
    }

    if traced.is_live(pass) { edges.push((pass, sink)) }
  }

  spec with_outlets = edges
  for pass in 0..source {
    invariant every edge in edges { edge.0 <= source }
    invariant every edge in with_outlets { edges.has(edge) }
    invariant every link: Edge {
      if link.0 < pass and is_live_link(traced, link) { edges.has(link) }
    }

    onward = search.successors(traced.graph, pass)
    for at, next in onward {
      invariant every done in 0..at {
        if is_live_link(traced, (pass, onward[done])) { edges.has((pass, onward[done])) }
      }

      if traced.is_live(pass) and traced.is_live(next) { edges.push((pass, next)) }
    }
  }

  Routes { network: search.graph_of(sink + 1, edges), source, sink }
}

fn Routes.imbalance(self, from: Int, to: Int, shorter: Branch, longer: Branch) -> Fault {
  :imbalance(Imbalance {
    split: if from == @source { none } else { End.from_number(from).opposite() },
    merge: if to == @sink { none } else { End.from_number(to) },
    shorter,
    longer,
  })
}

fn Way.at_entry(self) -> Branch { Branch { end: End.from_number(@node), length: @length } }

fn Way.at_exit(self) -> Branch {
  Branch { end: End.from_number(@node).opposite(), length: @length }
}

// A crowded end or a recirculation leaves the branches undefined, so nothing is compared until
// those faults are mended.
pub fn find_faults(design: Coil, traced: Flow) -> List<Fault> {
  proved require flow.is_flow_of(traced, design)
  claim if result.is_empty()
      and ends.has_right_ends_everywhere(design)
      and not traced.recirculates {
    has_even_paths(design)
  }

  if ends.has_crowded_end(design) { return [] }
  routes = Routes(traced)
  if traced.recirculates and routes.network.cycles().any(cycle => cycle is not none) { return [] }

  var found = List<Fault>(), reported = Set<(Int, Int)>()
  for split in uneven_forks(routes.network, routes.sink, design.max_imbalance) {
    reported.add((split.fork, split.join))
    found.push(
      routes.imbalance(split.fork, split.join, split.shorter.at_entry(), split.longer.at_entry())
    )
  }

  prove if found.is_empty() { has_even_paths(design) } by {
    paths_are_branches(design, traced, routes)
  }

  // Seen from downstream, a merge is a fork too.
  for merge in uneven_forks(routes.network.reversed(), routes.source, design.max_imbalance) {
    if reported.has((merge.join, merge.fork)) { continue }
    reported.add((merge.join, merge.fork))
    found.push(
      routes.imbalance(merge.join, merge.fork, merge.shorter.at_exit(), merge.longer.at_exit())
    )
  }

  named = Set.of(reported.map(((split, _)) => split))
  found + routes.uneven_merges(named, design.max_imbalance)
}
