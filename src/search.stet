// Reachability and cycles in a directed graph whose nodes are numbered from 0.

part proofs/search

import graph { Graph }

pub type Edge = (Int, Int)

// Whether at most `steps` edges, joined head to tail, lead to the node from one of the starts.
spec fn leads_within(edges: [Edge], starts: [Int], node: Int, steps: Int) -> Bool {
  if starts.has(node) { return true }
  steps > 0 and any edge in edges {
    edge.1 == node and leads_within(edges, starts, edge.0, steps - 1)
  }
}

pub spec fn leads_to(edges: [Edge], starts: [Int], node: Int) -> Bool {
  any steps: Size { leads_within(edges, starts, node, steps) }
}

// Lets a claim speak of every list of nodes, however long.
pub spec data Walk { nodes: List<Int> }

// Whether an edge leads from each node to the next.
pub spec fn is_chain(edges: [Edge], nodes: [Int]) -> Bool {
  every i in 1..nodes.size { edges.has((nodes[i - 1], nodes[i])) }
}

pub spec fn is_walk_to(edges: [Edge], starts: [Int], node: Int, nodes: [Int]) -> Bool {
  nodes.size > 0
    and starts.has(nodes[0])
    and nodes[nodes.size - 1] == node
    and is_chain(edges, nodes)
}

pub spec fn has_edge(network: Graph, from: Int, to: Int) -> Bool {
  0 <= to < 1 << 32 and network.has_edge(from, u32(to))
}

pub fn graph_of(node_count: Size, edges: [Edge]) -> Graph {
  claim result.node_count == node_count
  claim every edge in edges { 0 <= edge.0 < node_count and 0 <= edge.1 < node_count }
  claim every edge: Edge { has_edge(result, edge.0, edge.1) == edges.has(edge) }

  Graph.from_edges(node_count, edges) else panic("every edge joins two of the graph's nodes")
}

// The same as `Graph.successors`, with claims in terms of `has_edge`.
pub fn successors(network: Graph, node: Size) -> [u32] {
  claim every i in 0..result.size { has_edge(network, node, result[i]) }
  claim every next: Int {
    if has_edge(network, node, next) {
      any i in 0..result.size { result[i] == next }
    }
  }

  network.successors(node)
}

// Returns a flag for each node, which says whether the edges lead to it from one of the starts.
pub fn reached(node_count: Size, edges: [Edge], starts: [Int]) -> List<Bool> {
  claim result.size == node_count
  claim every node in 0..node_count { result[node] == leads_to(edges, starts, node) }
  claim every start in starts { 0 <= start < node_count and result[start] }
  claim every edge in edges {
    0 <= edge.0 < node_count and 0 <= edge.1 < node_count and if result[edge.0] { result[edge.1] }
  }

  // allow(slow-guard): checking the starts once costs less than the search does.
  order = graph_of(node_count, edges).reachable(starts)
  spec nodes = order.map(node => Int(node))
  prove every edge in edges {
    if nodes.has(edge.0) { nodes.has(edge.1) }
  }

  prove every node in 0..node_count { nodes.has(node) == leads_to(edges, starts, node) } by {
    finds_exactly(edges, starts, nodes, node)
  }

  var is_reached = List.filled(node_count, false)
  for at, node in order {
    invariant every other in 0..node_count { is_reached[other] == nodes[..at].has(other) }

    is_reached[node] = true
  }

  is_reached
}

// A part of a graph, with its nodes numbered afresh. `nodes` has their old numbers.
pub data Region { network: Graph, nodes: List<Size> }

// All that the start leads to, by the edges that `onward` gives. The start becomes node 0.
pub fn region_after(start: Size, onward: fn(Size) -> List<Size>) -> Region {
  var numbers = Map.of_pairs([(start, 0)]), nodes: List<Size> = [start], network = Graph.new()
  while network.node_count < nodes.size {
    for next in onward(nodes[network.node_count]) {
      if not numbers.has(next) { nodes.push(next) }
      network.add(numbers.get_or_insert(next, numbers.size))
    }

    network.end_node()
  }

  Region { network, nodes }
}

// Whether the order has every node, and puts each after its successors.
pub spec fn is_sorted_order(network: Graph, order: [u32]) -> Bool {
  (every node in 0..network.node_count { order.has(u32(node)) }) and every i in 0..order.size {
    order[i] < network.node_count and every next: Int {
      if has_edge(network, order[i], next) {
        any j in 0..i { order[j] == next }
      }
    }
  }
}

// Returns the nodes, each after its successors, or none if there's a cycle.
pub fn successors_first(network: Graph) -> List<u32>? {
  claim if result is some(order) { is_sorted_order(network, order) }

  network.reverse_toposort() catch _ { return none }
}

pub fn has_cycle(node_count: Size, edges: [Edge]) -> Bool {
  claim if not result {
    every walk: Walk {
      if is_chain(edges, walk.nodes) { walk.nodes.all_distinct(node => node) }
    }
  }

  network = graph_of(node_count, edges)
  order = successors_first(network) else return true
  prove every walk: Walk {
    if is_chain(edges, walk.nodes) { walk.nodes.all_distinct(node => node) }
  } by {
    never_repeats(network, order, walk.nodes)
  }

  false
}
