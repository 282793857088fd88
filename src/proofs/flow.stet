// Why the passes that are fed, and that drain, are just those on the paths through a coil.

part of flow

pub proof fn way_is_fed(design: Coil, traced: Flow, passes: [Int], at: Int) {
  require is_flow_of(traced, design), is_way(design, passes), 0 <= at < passes.size
  claim 0 <= passes[at] < traced.is_fed.size and traced.is_fed[passes[at]]
  decreases at

  if at > 0 { way_is_fed(design, traced, passes, at - 1) }
}

pub proof fn path_drains(design: Coil, traced: Flow, passes: [Int], at: Int) {
  require is_flow_of(traced, design), is_path(design, passes), 0 <= at < passes.size
  claim 0 <= passes[at] < traced.drains.size and traced.drains[passes[at]]
  decreases passes.size - at

  if at < passes.size - 1 { path_drains(design, traced, passes, at + 1) }
}

// Whether the two searches were given the design's own links.
spec fn are_links_of(design: Coil, edges: [Edge], backward: [Edge]) -> Bool {
  (every link: Edge { edges.has(link) == is_linked(design, link.0, link.1) })
    and every link: Edge { backward.has(link) == is_linked(design, link.1, link.0) }
}

// `tail` runs backward, from an outlet to where `head` ends.
proof fn halves_make_a_path(design: Coil, head: [Int], tail: [Int]) {
  require is_way(design, head), tail.size > 0, ends_at_outlet(design, tail[0])
  require tail[tail.size - 1] == head[head.size - 1]
  require every i in 1..tail.size { is_linked(design, tail[i], tail[i - 1]) }
  claim any path: Walk {
    is_path(design, path.nodes) and head.is_prefix_of(path.nodes)
  }

  decreases tail.size

  if tail.size > 1 {
    halves_make_a_path(design, head + [tail[tail.size - 2]], tail[..tail.size - 1])
  }
}

proof fn live_pass_is_on_path(
  design: Coil,
  traced: Flow,
  edges: [Edge],
  backward: [Edge],
  pass: Int,
) {
  require is_flow_of(traced, design), are_links_of(design, edges, backward)
  require search.leads_to(edges, traced.inlets, pass),
    search.leads_to(backward, traced.outlets, pass)
  claim lies_on_path(design, tube_of(pass))

  search.has_walk(edges, traced.inlets, pass)
  search.has_walk(backward, traced.outlets, pass)
  prove every head: Walk {
    every tail: Walk {
      if search.is_walk_to(edges, traced.inlets, pass, head.nodes)
          and search.is_walk_to(backward, traced.outlets, pass, tail.nodes) {
        lies_on_path(design, tube_of(pass))
      }
    }
  } by {
    halves_make_a_path(design, head.nodes, tail.nodes)
  }
}

pub spec fn is_live_in(traced: Flow, pass: Int) -> Bool {
  0 <= pass < traced.is_fed.size
    and pass < traced.drains.size
    and traced.is_fed[pass]
    and traced.drains[pass]
}

pub proof fn path_is_live(design: Coil, traced: Flow, passes: [Int]) {
  require is_flow_of(traced, design), is_path(design, passes)
  claim every pass in passes { is_live_in(traced, pass) }

  prove every at in 0..passes.size { is_live_in(traced, passes[at]) } by {
    way_is_fed(design, traced, passes, at)   // What comes before a pass feeds it.
    path_drains(design, traced, passes, at)  // What comes after drains it.
  }
}

proof fn live_means_on_path(
  design: Coil,
  traced: Flow,
  edges: [Edge],
  backward: [Edge],
  tube: Int,
) {
  require is_flow_of(traced, design), are_links_of(design, edges, backward), tube >= 0
  require every pass in 0..traced.is_fed.size {
    traced.is_fed[pass] == search.leads_to(edges, traced.inlets, pass)
      and traced.drains[pass] == search.leads_to(backward, traced.outlets, pass)
  }

  claim lies_on_path(design, tube)
    == (is_live_in(traced, 2 * tube) or is_live_in(traced, 2 * tube + 1))

  // The tube's two passes are alike.
  if is_live_in(traced, 2 * tube) {
    live_pass_is_on_path(design, traced, edges, backward, 2 * tube)
  } else if is_live_in(traced, 2 * tube + 1) {
    live_pass_is_on_path(design, traced, edges, backward, 2 * tube + 1)
  } else {
    prove every path: Walk {
      if is_path(design, path.nodes) {
        every pass in path.nodes { tube_of(pass) != tube }
      }
    } by {
      path_is_live(design, traced, path.nodes)
    }
  }
}

proof fn ways_follow_fed_edges(design: Coil, traced: Flow, fed_edges: [Edge]) {
  require is_flow_of(traced, design)
  require every link: Edge {
    if is_linked(design, link.0, link.1) and traced.is_fed[link.0] { fed_edges.has(link) }
  }

  claim every way: Walk {
    if is_way(design, way.nodes) { search.is_chain(fed_edges, way.nodes) }
  } by {
    prove every i in 1..way.nodes.size { fed_edges.has((way.nodes[i - 1], way.nodes[i])) } by {
      way_is_fed(design, traced, way.nodes, i - 1)
    }
  }
}
