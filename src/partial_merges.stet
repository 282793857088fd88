// Finds uneven partial merges. A merge is partial for a split if just some of its ways meet there.
//
// That takes a search for each split, so a search mustn't visit every tube. It goes a stretch at a
// time. A stretch is a part of the network that flow can only enter by its first pass, and only
// leave by its last. It may split and merge inside, but no earlier split's branches meet there.

part of balance

// What's worked out once, for all of the splits. The lists have an item for each node.
type Survey {
  lengths: List<Lengths>,    // to the outlets
  joins: Dominators,         // where all the ways from a node meet again
  stretch_ends: List<Size>,  // the last pass of the longest stretch that begins at the node

  // How far upstream the merges from this node on draw their flow from, as the `distance` of their
  // earliest origin. It's 0 if none of them can be partial.
  origin_distances: List<Size>,
}

// The tubes on the longest way to the outlets. It falls with every step along the flow.
fn Survey.distance(self, node: Size) -> Size { @lengths[node].most }

fn Routes.survey(self) -> Survey {
  lengths = lengths_to_goal(@network)
  feeders = @network.reversed()
  joins = feeders.dominators(@sink)
  origins = @network.dominators(@source)
  var stretch_ends = List.filled_by(lengths.size, node => Size(node))
  var origin_distances = List.filled(lengths.size, Size(0))
  for node in search.successors_first(@network) else panic("the network has no cycles") {
    // A stretch goes on from a node to its join, if no other flow enters between the two.
    if joins.immediate_dominator(node) is some(join) and origins.immediate_dominator(join) == node {
      stretch_ends[node] = stretch_ends[join]
    }

    // A merge that's the join of its own origin only closes a stretch, so it can't be partial.
    if feeders.successors(node).size > 1
        and origins.immediate_dominator(node) is some(origin)
        and joins.immediate_dominator(origin) != node {
      origin_distances[node] = lengths[origin].most
    }

    for next in @network.successors(node) {
      origin_distances[node] = max(origin_distances[node], origin_distances[next])
    }
  }

  Survey { lengths, joins, stretch_ends, origin_distances }
}

// From the split's join on, all of its branches have met, so no merge there is partial.
fn Survey.is_before_join(self, node: Size, join: Size) -> Bool { @distance(node) > @distance(join) }

// How far after a split two of its ways can still be uneven, if none differ by more than `spread`.
// The shorter has less than `100 * spread / max_imbalance` tubes, and the longer at most `spread`
// more. Beyond that, the difference is too small a share to matter.
fn reach_of(spread: Int, max_imbalance: Percent) -> Int {
  if max_imbalance == 0 { Int.max_value() } else { (100 * spread).ceil_div(max_imbalance) + spread }
}

fn Survey.is_in_reach(self, node: Size, split: Size, reach: Int) -> Bool {
  @distance(split) - @distance(node) <= reach
}

// A split's branches can only meet at a merge whose origin is that split, or comes before it. Down
// most manifolds there's no such merge, which is what keeps them quick.
fn Survey.may_lead_to_meeting(self, node: Size, split: Size) -> Bool {
  @origin_distances[node] >= @distance(split)
}

// The split, and the stretches after it that may lead to an uneven partial merge. Each is known by
// its first pass. With any stretch, it has all those between the split and that one.
fn Routes.stretches_after(self, survey: Survey, split: Size, max_imbalance: Percent) -> Region? {
  join = survey.joins.immediate_dominator(split) else panic("every split leads to an outlet")
  spread = survey.lengths[split].spread() - survey.lengths[join].spread()
  if spread == 0 { return none }

  reach = reach_of(spread, max_imbalance)
  search.region_after(split, first => {
    last = if first == split { split } else { survey.stretch_ends[first] }
    @network.successors(last).map(next => Size(next)).filter(next => {
      survey.is_before_join(next, join)
        and survey.is_in_reach(next, split, reach)
        and survey.may_lead_to_meeting(next, split)
    })
  })
}

// The tubes between a split and the first pass of a stretch, and from the split through its last.
data Depth { before: Lengths, through: Lengths }

fn Survey.depths(self, stretches: [Size], feeders: Graph) -> List<Depth> {
  zero = Lengths { least: 0, most: 0 }
  var depths = List.filled(stretches.size, Depth { before: zero, through: zero })
  for at in search.successors_first(feeders) else panic("the network has no cycles") {
    arrivals = feeders.successors(at).map(feeder => depths[feeder].through)
    least = arrivals.map(arrival => arrival.least).min() else continue
    most = arrivals.map(arrival => arrival.most).max() else panic("there's a least")
    (first, last) = (@lengths[stretches[at]], @lengths[@stretch_ends[stretches[at]]])
    depths[at] = Depth {
      before: Lengths { least, most },
      through: Lengths {
        least: least + first.least - last.least + 1,
        most: most + first.most - last.most + 1,
      },
    }
  }

  depths
}

// Breaks ties between stretches that are equally near to the split. Where their shortest ways part,
// the one by the branch that was written first has the lower rank.
fn tie_ranks(network: Graph, depths: [Depth]) -> List<Size> {
  shortest_ways = network.filter_edges(
    (from, edge) => depths[from].through.least == depths[edge.target].before.least
  )
  var ranks = List.filled(depths.size, Size(0))

  // allow(slow-guard): there's only one start to check.
  for rank, at in shortest_ways.postorder([0]) { ranks[at] = rank }
  ranks
}

// Finds the split's nearest partial merge that's uneven. Only the flow from this split is kept, so
// that the merge is measured back to it and no further.
fn Routes.uneven_partial_merge(
  self,
  survey: Survey,
  split: Size,
  max_imbalance: Percent,
) -> Imbalance? {
  Region { network, nodes } = try @stretches_after(survey, split, max_imbalance)
  feeders = network.reversed()
  depths = survey.depths(nodes, feeders)
  ranks = tie_ranks(network, depths)
  origins = network.dominators(0)
  merges = List
    .filled_by(nodes.size, at => at)
    .filter(at => feeders.successors(at).size > 1 and origins.immediate_dominator(at) == 0)
  for merge in merges.sorted_by(at => (depths[at].before.least, ranks[at])) {
    branches = feeders.successors(merge).sorted_by(at => (depths[at].through.least, ranks[at]))
    shortest = branches.map(at => Way {
      node: survey.stretch_ends[nodes[at]],
      length: depths[at].through.least,
    })

    longest = branches.map(at => Way {
      node: survey.stretch_ends[nodes[at]],
      length: depths[at].through.most,
    })

    (shorter, longer) = uneven_pair(shortest, longest, max_imbalance) else continue
    return @imbalance(split, nodes[merge], shorter.at_exit(), longer.at_exit())
  }

  none
}

// Finds at most one imbalance for each of these splits.
fn Routes.uneven_partial_merges(self, splits: [Int], max_imbalance: Percent) -> List<Imbalance> {
  if splits.is_empty() { return [] }

  survey = @survey()
  splits.filter_map(split => @uneven_partial_merge(survey, split, max_imbalance))
}
