// Reachability in a directed graph whose nodes are numbered from 0.

part proofs/search

import graph { Graph }

pub type Edge = (Int, Int)

// Whether at most `steps` edges, joined head to tail, lead to the node from one of the starts.
spec fn leads_within(edges: [Edge], starts: [Int], node: Int, steps: Int) -> Bool {
  if starts.has(node) { return true }
  steps > 0 and any edge in edges {
    edge.1 == node and leads_within(edges, starts, edge.0, steps - 1)
  }
}

pub spec fn leads_to(edges: [Edge], starts: [Int], node: Int) -> Bool {
  any steps: Size { leads_within(edges, starts, node, steps) }
}

pub fn graph_of(node_count: Size, edges: [Edge]) -> Graph {
  Graph.from_edges(node_count, edges) else panic("every edge joins two of the graph's nodes")
}

// Returns a flag for each node, which says whether the edges lead to it from one of the starts.
pub fn reached(node_count: Size, edges: [Edge], starts: [Int]) -> List<Bool> {
  claim result.size == node_count
  claim every node in 0..node_count { result[node] == leads_to(edges, starts, node) }

  // allow(slow-guard): checking the starts once costs less than the search does.
  order = graph_of(node_count, edges).reachable(starts)
  spec nodes = order.map(node => Int(node))
  prove every edge in edges {
    if nodes.has(edge.0) { nodes.has(edge.1) }
  }

  prove is_search_order(edges, starts, nodes)
  prove every node in 0..node_count { nodes.has(node) == leads_to(edges, starts, node) } by {
    finds_exactly(edges, starts, nodes, node)
  }

  var is_reached = List.filled(node_count, false)
  for at, node in order {
    invariant every other in 0..node_count { is_reached[other] == nodes[..at].has(other) }

    is_reached[node] = true
  }

  is_reached
}
