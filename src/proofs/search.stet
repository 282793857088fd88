// Why the order of a breadth-first search holds exactly the nodes that can be reached, and why
// a graph that can be sorted has no cycle.

part of search

spec fn is_search_order(edges: [Edge], starts: [Int], nodes: [Int]) -> Bool {
  every i in 0..nodes.size {
    starts.has(nodes[i]) or any j in 0..i { edges.has((nodes[j], nodes[i])) }
  }
}

spec fn is_closed(edges: [Edge], starts: [Int], nodes: [Int]) -> Bool {
  (every start in starts { nodes.has(start) }) and every edge in edges {
    if nodes.has(edge.0) { nodes.has(edge.1) }
  }
}

proof fn found_is_reachable(edges: [Edge], starts: [Int], nodes: [Int], at: Int, steps: Int) {
  require is_search_order(edges, starts, nodes), 0 <= at < nodes.size, at <= steps
  claim leads_within(edges, starts, nodes[at], steps)
  decreases at

  prove every j in 0..at { leads_within(edges, starts, nodes[j], steps - 1) } by {
    found_is_reachable(edges, starts, nodes, j, steps - 1)
  }
}

proof fn reachable_is_found(edges: [Edge], starts: [Int], nodes: [Int], node: Int, steps: Int) {
  require is_closed(edges, starts, nodes)
  claim if leads_within(edges, starts, node, steps) { nodes.has(node) }
  decreases steps

  if steps > 0 {
    prove every edge in edges {
      if leads_within(edges, starts, edge.0, steps - 1) { nodes.has(edge.0) }
    } by {
      reachable_is_found(edges, starts, nodes, edge.0, steps - 1)
    }
  }
}

proof fn finds_exactly(edges: [Edge], starts: [Int], nodes: [Int], node: Int) {
  require is_search_order(edges, starts, nodes),
    is_closed(edges, starts, nodes),
    nodes.size <= 1 << 48
  claim nodes.has(node) == leads_to(edges, starts, node)

  if nodes.find(node) is some(at) {
    found_is_reachable(edges, starts, nodes, at, at)
  } else {
    prove every steps: Size { not leads_within(edges, starts, node, steps) } by {
      reachable_is_found(edges, starts, nodes, node, steps)
    }
  }
}

spec fn rank(order: [u32], node: Int) -> Int {
  order.find_where(other => other == node) else order.size
}

proof fn chain_descends(network: Graph, order: [u32], nodes: [Int], first: Int, last: Int) {
  require is_sorted_order(network, order), 0 <= first < last < nodes.size
  require every i in 1..nodes.size { has_edge(network, nodes[i - 1], nodes[i]) }
  claim rank(order, nodes[last]) < rank(order, nodes[first])
  decreases last

  if first < last - 1 { chain_descends(network, order, nodes, first, last - 1) }
}

proof fn never_repeats(network: Graph, order: [u32], nodes: [Int]) {
  require is_sorted_order(network, order)
  require every i in 1..nodes.size { has_edge(network, nodes[i - 1], nodes[i]) }
  claim nodes.all_distinct(node => node)

  prove every last in 0..nodes.size {
    every first in 0..last { nodes[last] != nodes[first] }
  } by {
    chain_descends(network, order, nodes, first, last)
  }
}

// One of the walks that `leads_within` says there is.
spec fn walk_to(edges: [Edge], starts: [Int], node: Int, steps: Int) -> [Int] {
  claim result.size > 0 and result[result.size - 1] == node
  claim if leads_within(edges, starts, node, steps) {
    starts.has(result[0]) and is_chain(edges, result)
  }

  decreases steps

  if starts.has(node) or steps <= 0 { return [node] }
  edge = edges.first_where(
    edge => edge.1 == node and leads_within(edges, starts, edge.0, steps - 1)
  ) else return [node]
  walk_to(edges, starts, edge.0, steps - 1) + [node]
}

pub proof fn has_walk(edges: [Edge], starts: [Int], node: Int) {
  require leads_to(edges, starts, node)
  claim any walk: Walk { is_walk_to(edges, starts, node, walk.nodes) }

  prove every steps: Size {
    if leads_within(edges, starts, node, steps) {
      any walk: Walk { is_walk_to(edges, starts, node, walk.nodes) }
    }
  } by {
    found = Walk { nodes: walk_to(edges, starts, node, steps) }
    prove is_walk_to(edges, starts, node, found.nodes)
  }
}
