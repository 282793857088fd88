// Why the order of a breadth-first search holds exactly the nodes that can be reached.

part of search

spec fn is_search_order(edges: [Edge], starts: [Int], nodes: [Int]) -> Bool {
  every i in 0..nodes.size {
    starts.has(nodes[i]) or any j in 0..i { edges.has((nodes[j], nodes[i])) }
  }
}

spec fn is_closed(edges: [Edge], starts: [Int], nodes: [Int]) -> Bool {
  (every start in starts { nodes.has(start) }) and every edge in edges {
    if nodes.has(edge.0) { nodes.has(edge.1) }
  }
}

proof fn found_is_reachable(edges: [Edge], starts: [Int], nodes: [Int], at: Int, steps: Int) {
  require is_search_order(edges, starts, nodes), 0 <= at < nodes.size, at <= steps
  claim leads_within(edges, starts, nodes[at], steps)
  decreases at

  prove every j in 0..at { leads_within(edges, starts, nodes[j], steps - 1) } by {
    found_is_reachable(edges, starts, nodes, j, steps - 1)
  }
}

proof fn reachable_is_found(edges: [Edge], starts: [Int], nodes: [Int], node: Int, steps: Int) {
  require is_closed(edges, starts, nodes)
  claim if leads_within(edges, starts, node, steps) { nodes.has(node) }
  decreases steps

  if steps > 0 {
    prove every edge in edges {
      if leads_within(edges, starts, edge.0, steps - 1) { nodes.has(edge.0) }
    } by {
      reachable_is_found(edges, starts, nodes, edge.0, steps - 1)
    }
  }
}

proof fn finds_exactly(edges: [Edge], starts: [Int], nodes: [Int], node: Int) {
  require is_search_order(edges, starts, nodes),
    is_closed(edges, starts, nodes),
    nodes.size <= 1 << 48
  claim nodes.has(node) == leads_to(edges, starts, node)

  if nodes.find(node) is some(at) {
    found_is_reachable(edges, starts, nodes, at, at)
  } else {
    prove every steps: Size { not leads_within(edges, starts, node, steps) } by {
      reachable_is_found(edges, starts, nodes, node, steps)
    }
  }
}
