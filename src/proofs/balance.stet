// Why whole paths are even, if the branches of every parting are even as far as their join. The
// proof needs nothing of the join but that it's nearer to the goal, so it doesn't rely on
// `dominators`.

part of balance

spec fn is_last(network: Graph, node: Int) -> Bool {
  every next: Int { not search.has_edge(network, node, next) }
}

// Whether `own` is one more than the least, and the most, of the lengths of the node's successors.
spec fn follows_from(network: Graph, lengths: [Lengths], node: Int, own: Lengths) -> Bool {
  if is_last(network, node) { return own.least == 0 and own.most == 0 }
  (every next: Int {
    if search.has_edge(network, node, next) {
      0 <= next < lengths.size
        and own.least <= lengths[next].least + 1
        and own.most >= lengths[next].most + 1
    }
  })
    and (any next in 0..lengths.size {
      search.has_edge(network, node, next) and own.least == lengths[next].least + 1
    })
    and (any next in 0..lengths.size {
      search.has_edge(network, node, next) and own.most == lengths[next].most + 1
    })
}

spec fn is_measured(network: Graph, lengths: [Lengths], node: Int) -> Bool {
  0 <= node < lengths.size and follows_from(network, lengths, node, lengths[node])
}

spec fn are_measured(network: Graph, lengths: [Lengths]) -> Bool {
  lengths.size == network.node_count
    and every node in 0..lengths.size { is_measured(network, lengths, node) }
}

proof fn stays_measured(
  network: Graph,
  order: [u32],
  before: [Lengths],
  after: [Lengths],
  at: Int,
  done: Int,
) {
  require search.is_sorted_order(network, order), 0 <= done <= at < order.size
  require before.size == network.node_count, after.size == before.size
  require every node in 0..before.size { node == order[at] or after[node] == before[node] }
  require every earlier in 0..at { is_measured(network, before, order[earlier]) }
  require follows_from(network, before, order[at], after[order[at]])
  claim is_measured(network, after, order[done])

  // If the order had a node twice, it would get the same lengths again.
  prove every earlier in 0..at { after[order[earlier]] == before[order[earlier]] }
}

// Whether the longest way by one node is within the limit of the shortest by another, up to a join.
spec fn are_even_until(
  lengths: [Lengths],
  shorter: Int,
  longer: Int,
  join: Int,
  percent: Int,
) -> Bool {
  0 <= shorter < lengths.size
    and 0 <= longer < lengths.size
    and 0 <= join < lengths.size
    and lengths[join].most <= lengths[longer].most
    and is_within(
      lengths[longer].most - lengths[join].most,
      percent,
      lengths[shorter].least - lengths[join].least,
    )
}

spec fn is_even_parting(network: Graph, lengths: [Lengths], parting: Int, percent: Int) -> Bool {
  every a: Int {
    every b: Int {
      if search.has_edge(network, parting, a) and search.has_edge(network, parting, b) and a != b {
        any join in 0..lengths.size { are_even_until(lengths, a, b, join, percent) }
      }
    }
  }
}

spec fn are_even_partings(network: Graph, lengths: [Lengths], percent: Int) -> Bool {
  percent >= 0
    and are_measured(network, lengths)
    and every parting in 0..lengths.size { is_even_parting(network, lengths, parting, percent) }
}

proof fn node_is_even(network: Graph, lengths: [Lengths], percent: Int, node: Int) {
  require are_even_partings(network, lengths, percent), 0 <= node < lengths.size
  claim is_within(lengths[node].most, percent, lengths[node].least)
  decreases (lengths[node].most, 1)

  prove every a in 0..lengths.size {
    every b in 0..lengths.size {
      if search.has_edge(network, node, a) and search.has_edge(network, node, b) {
        is_within(lengths[b].most + 1, percent, lengths[a].least + 1)
      }
    }
  } by {
    branches_are_even(network, lengths, percent, node, a, b)
  }
}

proof fn branches_are_even(
  network: Graph,
  lengths: [Lengths],
  percent: Int,
  parting: Int,
  a: Int,
  b: Int,
) {
  require are_even_partings(network, lengths, percent), 0 <= parting < lengths.size
  require search.has_edge(network, parting, a), search.has_edge(network, parting, b)
  require 0 <= a < lengths.size, 0 <= b < lengths.size
  claim is_within(lengths[b].most, percent, lengths[a].least)
  decreases (lengths[parting].most, 0)

  if a == b {
    node_is_even(network, lengths, percent, a)
  } else {
    prove every join in 0..lengths.size {
      if are_even_until(lengths, a, b, join, percent) {
        is_within(lengths[b].most, percent, lengths[a].least)
      }
    } by {
      node_is_even(network, lengths, percent, join)
    }
  }
}

// Whether these are the nodes between the parting and the goal, on some way from one to the other.
spec fn is_branch(network: Graph, parting: Int, goal: Int, nodes: [Int]) -> Bool {
  nodes.size > 0
    and search.has_edge(network, parting, nodes[0])
    and search.has_edge(network, nodes[nodes.size - 1], goal)
    and every i in 1..nodes.size { search.has_edge(network, nodes[i - 1], nodes[i]) }
}

spec fn has_even_branches(network: Graph, goal: Int, percent: Int) -> Bool {
  opaque
  every parting: Int {
    every a: Walk {
      every b: Walk {
        if is_branch(network, parting, goal, a.nodes)
            and is_branch(network, parting, goal, b.nodes) {
          is_within(a.nodes.size, percent, b.nodes.size)
        }
      }
    }
  }
}

proof fn branch_is_bounded(
  network: Graph,
  lengths: [Lengths],
  parting: Int,
  goal: Int,
  nodes: [Int],
  at: Int,
) {
  require are_measured(network, lengths),
    is_last(network, goal),
    is_branch(network, parting, goal, nodes)
  require 0 <= at < nodes.size
  claim 0 <= nodes[at] < lengths.size
    and lengths[nodes[at]].least <= nodes.size - at <= lengths[nodes[at]].most
  decreases nodes.size - at

  if at < nodes.size - 1 {
    branch_is_bounded(network, lengths, parting, goal, nodes, at + 1)
  }
}

proof fn even_partings_are_enough(network: Graph, lengths: [Lengths], goal: Int, percent: Int) {
  require are_even_partings(network, lengths, percent), is_last(network, goal)
  claim has_even_branches(network, goal, percent)

  prove every parting: Int {
    every a: Walk {
      every b: Walk {
        if is_branch(network, parting, goal, a.nodes)
            and is_branch(network, parting, goal, b.nodes) {
          is_within(a.nodes.size, percent, b.nodes.size)
        }
      }
    }
  } by {
    branch_is_bounded(network, lengths, parting, goal, a.nodes, 0)
    branch_is_bounded(network, lengths, parting, goal, b.nodes, 0)
    branches_are_even(network, lengths, percent, parting, b.nodes[0], a.nodes[0])
    mul_monotonic(lengths[b.nodes[0]].least, b.nodes.size, 100 + percent)
  }
}

spec fn is_live_link(traced: Flow, link: Edge) -> Bool {
  search.has_edge(traced.graph, link.0, link.1)
    and flow.is_live_in(traced, link.0)
    and flow.is_live_in(traced, link.1)
}

spec fn holds_live_passes(routes: Routes, traced: Flow) -> Bool {
  is_last(routes.network, routes.sink)
    and (every pass in traced.inlets {
      if flow.is_live_in(traced, pass) { search.has_edge(routes.network, routes.source, pass) }
    })
    and (every pass in traced.outlets {
      if flow.is_live_in(traced, pass) { search.has_edge(routes.network, pass, routes.sink) }
    })
    and every link: Edge {
      if is_live_link(traced, link) { search.has_edge(routes.network, link.0, link.1) }
    }
}

proof fn paths_are_branches(design: Coil, traced: Flow, routes: Routes) {
  require flow.is_flow_of(traced, design), holds_live_passes(routes, traced)
  require has_even_branches(routes.network, routes.sink, design.max_imbalance)
  claim has_even_paths(design)

  prove every path: Walk {
    if flow.is_path(design, path.nodes) {
      is_branch(routes.network, routes.source, routes.sink, path.nodes)
    }
  } by {
    flow.path_is_live(design, traced, path.nodes)
  }
}
