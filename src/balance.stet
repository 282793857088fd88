// Compares the lengths, in tubes, of the branches that share a flow.
//
// Branches are measured from where they part to where they all meet again, so that a long shared
// trunk can't hide a difference. All the inlets count as one place, and so do all the outlets.

import graph { Graph }
import ./coil { Coil, End, Percent }
import ./ends
import ./faults { Branch, Fault, Imbalance }
import ./flow { Flow }
import ./search { Edge }

fn is_uneven(shorter: Size, longer: Size, max_imbalance: Percent) -> Bool {
  i128(longer - shorter) * 100 > i128(shorter) * max_imbalance
}

// The fewest and the most tubes on the ways from one place to another.
data Lengths { least: Size, most: Size }

// The first node of a branch, and its length.
data Way { node: Int, length: Size }

// Two branches that part at `fork` and are too unequal by the time that they reach `join`.
data UnevenFork { fork: Int, join: Int, shorter: Way, longer: Way }

// The lengths from each node to the goal, counting the node but not the goal. `order` has to put
// each node after its successors.
fn lengths_to_goal(network: Graph, order: [u32]) -> List<Lengths> {
  var lengths = List.filled(network.node_count, Lengths { least: 0, most: 0 })
  for node in order {
    onward = network.successors(node).map(next => lengths[next])
    least = onward.map(way => way.least).min() else continue
    most = onward.map(way => way.most).max() else continue
    lengths[node] = Lengths { least: least + 1, most: most + 1 }
  }

  lengths
}

// One branch may hold both the shortest way and the longest. That difference belongs to a fork
// further on, so the runners-up are tried too.
fn uneven_pair(shortest: [Way], longest: [Way], max_imbalance: Percent) -> (Way, Way)? {
  for shorter in shortest.sorted_by(way => way.length).first_items(2) {
    for longer in longest.sorted_by(way => -way.length).first_items(2) {
      if shorter.node != longer.node and is_uneven(shorter.length, longer.length, max_imbalance) {
        return (shorter, longer)
      }
    }
  }

  none
}

// Every edge of the network has to lead on to the goal, with no cycles.
fn uneven_forks(network: Graph, goal: Size, max_imbalance: Percent) -> List<UnevenFork> {
  lengths =
    lengths_to_goal(network, network.postorder(List.filled_by(network.node_count, node => node)))
  joins = network.reversed().dominators(goal)
  var found = List<UnevenFork>()
  for fork in 0..network.node_count {
    branches = network.successors(fork)
    if branches.size < 2 { continue }

    // Every way to the goal goes through the join, so what lies beyond it can be subtracted.
    join = joins.immediate_dominator(fork) else panic("every fork leads to the goal")
    shortest = branches.map(node => Way { node, length: lengths[node].least - lengths[join].least })
    longest = branches.map(node => Way { node, length: lengths[node].most - lengths[join].most })
    if uneven_pair(shortest, longest, max_imbalance) is some((shorter, longer)) {
      found.push(UnevenFork { fork, join, shorter, longer })
    }
  }

  found
}

// The passes that are on a path, between a node for all the inlets and one for all the outlets.
type Routes { network: Graph, source: Size, sink: Size }

fn Routes.new(traced: Flow) -> Routes {
  source = traced.graph.node_count
  sink = source + 1
  var edges = List<Edge>()
  for pass in traced.inlets {
    if traced.is_live(pass) { edges.push((source, pass)) }
  }

  for pass in traced.outlets {
    if traced.is_live(pass) { edges.push((pass, sink)) }
  }

  for pass in 0..source {
    for next in traced.graph.successors(pass) {
      if traced.is_live(pass) and traced.is_live(next) { edges.push((pass, next)) }
    }
  }

  Routes { network: search.graph_of(sink + 1, edges), source, sink }
}

fn Routes.imbalance(self, from: Int, to: Int, shorter: Branch, longer: Branch) -> Fault {
  :imbalance(Imbalance {
    split: if from == @source { none } else { End.from_number(from).opposite() },
    merge: if to == @sink { none } else { End.from_number(to) },
    shorter,
    longer,
  })
}

fn Way.at_entry(self) -> Branch { Branch { end: End.from_number(@node), length: @length } }

fn Way.at_exit(self) -> Branch {
  Branch { end: End.from_number(@node).opposite(), length: @length }
}

// A crowded end or a recirculation leaves the branches undefined, so nothing is compared until
// those faults are mended.
pub fn find_faults(design: Coil, traced: Flow) -> List<Fault> {
  if ends.lines_by_end(design).any(lines => lines.size > 1) { return [] }
  routes = Routes(traced)
  if routes.network.cycles().any(cycle => cycle is not none) { return [] }

  var found = List<Fault>(), reported = Set<(Int, Int)>()
  for split in uneven_forks(routes.network, routes.sink, design.max_imbalance) {
    reported.add((split.fork, split.join))
    found.push(
      routes.imbalance(split.fork, split.join, split.shorter.at_entry(), split.longer.at_entry())
    )
  }

  // Seen from downstream, a merge is a fork too.
  for merge in uneven_forks(routes.network.reversed(), routes.source, design.max_imbalance) {
    if reported.has((merge.join, merge.fork)) { continue }
    found.push(
      routes.imbalance(merge.join, merge.fork, merge.shorter.at_exit(), merge.longer.at_exit())
    )
  }

  found
}
