// Compares the branches at each parting of a network that has no cycles, and leads to one goal.
//
// A parting is a node that several edges lead on from. Its join is the first node after it that all
// of its ways to the goal go through. Nothing here knows which way the refrigerant flows.

part of balance

fn is_uneven(shorter: Size, longer: Size, max_imbalance: Percent) -> Bool {
  claim result == not is_within(longer, max_imbalance, shorter)

  i128(longer - shorter) * 100 > i128(shorter) * max_imbalance
}

// The fewest and the most tubes on the ways from one place to another.
data Lengths { least: Size, most: Size }

fn Lengths.spread(self) -> Int { @most - @least }

// The first node of a branch, and its length.
data Way { node: Int, length: Size }

// Two branches that part at `parting` and are too unequal by the time that they reach `join`.
data UnevenParting { parting: Int, join: Int, shorter: Way, longer: Way }

// The lengths from each node to the goal, counting the node but not the goal.
fn lengths_to_goal(network: Graph) -> List<Lengths> {
  claim are_measured(network, result)

  order = search.successors_first(network) else panic("the network has no cycles")
  var lengths = List.filled(network.node_count, Lengths { least: 0, most: 0 })
  for at, node in order {
    spec before = lengths
    lengths[node] = lengths_from(network, lengths, node)
    prove every done in 0..at + 1 { is_measured(network, lengths, order[done]) } by {
      stays_measured(network, order, before, lengths, at, done)
    }
  }

  lengths
}

fn lengths_from(network: Graph, lengths: [Lengths], node: Size) -> Lengths {
  claim follows_from(network, lengths, node, result)

  onward = search.successors(network, node)
  least = onward.map(next => lengths[next].least).min() else return Lengths { least: 0, most: 0 }
  most = onward.map(next => lengths[next].most).max() else panic("there's a least")
  Lengths { least: least + 1, most: most + 1 }
}

// One branch may hold both the shortest way and the longest. That difference belongs to a parting
// further on, so the runners-up are tried too.
fn uneven_pair(shortest: [Way], longest: [Way], max_imbalance: Percent) -> (Way, Way)? {
  claim if result is some((shorter, longer)) {
    shortest.has(shorter)
      and longest.has(longer)
      and shorter.node != longer.node
      and not is_within(longer.length, max_imbalance, shorter.length)
  }

  claim if result is none {
    every shorter in shortest {
      every longer in longest {
        shorter.node == longer.node or is_within(longer.length, max_imbalance, shorter.length)
      }
    }
  }

  least = try shortest.min_by(way => way.length)
  if longest.filter(way => way.node != least.node).min_by(way => -way.length) is some(longer)
      and is_uneven(least.length, longer.length, max_imbalance) {
    return (least, longer)
  }

  most = try longest.min_by(way => -way.length)
  if shortest.filter(way => way.node != most.node).min_by(way => way.length) is some(shorter)
      and is_uneven(shorter.length, most.length, max_imbalance) {
    return (shorter, most)
  }

  none
}

fn uneven_parting(
  network: Graph,
  lengths: [Lengths],
  parting: Size,
  join: Size,
  max_imbalance: Percent,
) -> UnevenParting? {
  proved require lengths.size == network.node_count, join < lengths.size
  claim if result is none { is_even_parting(network, lengths, parting, max_imbalance) }

  // Every way to the goal goes through the join, so what lies beyond it can be subtracted.
  branches = search.successors(network, parting)
  shortest = branches.map(node => Way { node, length: lengths[node].least - lengths[join].least })
  longest = branches.map(node => Way { node, length: lengths[node].most - lengths[join].most })
  (shorter, longer) = uneven_pair(shortest, longest, max_imbalance) else return none
  UnevenParting { parting, join, shorter, longer }
}

// Every edge of the network has to lead on to the goal, with no cycles.
fn uneven_partings(network: Graph, goal: Size, max_imbalance: Percent) -> List<UnevenParting> {
  claim if result.is_empty() and is_last(network, goal) {
    has_even_branches(network, goal, max_imbalance)
  }

  lengths = lengths_to_goal(network)
  joins = network.reversed().dominators(goal)
  var found = List<UnevenParting>()
  for parting in 0..network.node_count {
    invariant if found.is_empty() {
      every done in 0..parting { is_even_parting(network, lengths, done, max_imbalance) }
    }

    if search.successors(network, parting).size < 2 { continue }
    join = joins.immediate_dominator(parting) else panic("every parting leads to the goal")
    if uneven_parting(network, lengths, parting, join, max_imbalance) is some(uneven) {
      found.push(uneven)
    }
  }

  prove if found.is_empty() and is_last(network, goal) {
    has_even_branches(network, goal, max_imbalance)
  } by {
    even_partings_are_enough(network, lengths, goal, max_imbalance)
  }

  found
}
