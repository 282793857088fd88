// Looks after each split for a merge where just some of its branches meet, and are uneven.
//
// That takes a search for each split, so a search mustn't visit every tube. It goes a stretch at a
// time. A stretch is a part of the network that flow can only enter by its first pass, and only
// leave by its last. It may split and merge inside, but no earlier split's branches meet there.

part of balance

// What all the searches share. The lists have an item for each node of the network.
type Survey {
  lengths: List<Lengths>,  // to the outlets
  joins: Dominators,       // where all the ways from a node meet again
  lasts: List<Size>,       // the last pass of the longest stretch that begins at the node
  // A merge's origin is the last place that all of its flow has passed. Of the merges from this
  // node on that aren't their origin's join, this is the earliest origin's longest way to the
  // outlets, or 0.
  earliest_origins: List<Size>,
}

fn Routes.survey(self) -> Survey {
  lengths = lengths_to_goal(@network)
  feeders = @network.reversed()
  joins = feeders.dominators(@sink)
  origins = @network.dominators(@source)
  var lasts = List.filled_by(lengths.size, node => Size(node))
  var earliest_origins = List.filled(lengths.size, Size(0))
  for node in search.successors_first(@network) else panic("the network has no cycles") {
    if joins.immediate_dominator(node) is some(join) and origins.immediate_dominator(join) == node {
      lasts[node] = lasts[join]
    }

    if feeders.successors(node).size > 1
        and origins.immediate_dominator(node) is some(origin)
        and joins.immediate_dominator(origin) != node {
      earliest_origins[node] = lengths[origin].most
    }

    for next in @network.successors(node) {
      earliest_origins[node] = max(earliest_origins[node], earliest_origins[next])
    }
  }

  Survey { lengths, joins, lasts, earliest_origins }
}

// The split, and the stretches after it that may lead to an uneven merge before its join. Each is
// known by its first pass. With any stretch, it has all those between the split and that one.
fn Routes.stretches_after(self, survey: Survey, split: Size, max_imbalance: Percent) -> Region? {
  join = survey.joins.immediate_dominator(split) else panic("every split leads to an outlet")
  at_split = survey.lengths[split]

  // No two ways from the split differ by more than the spread. So of two that are uneven, the
  // shorter has less than `100 * spread / max_imbalance` tubes, and the search can stop soon after
  // that.
  spread = at_split.spread() - survey.lengths[join].spread()
  if spread == 0 { return none }
  reach = if max_imbalance == 0 {
    at_split.most
  } else {
    (100 * spread).ceil_div(max_imbalance) + spread
  }

  // Nor need it go where every merge's origin comes after the split, as down most manifolds.
  search.region_after(split, first => {
    last = if first == split { split } else { survey.lasts[first] }
    @network.successors(last).map(next => Size(next)).filter(next => {
      survey.lengths[next].most > survey.lengths[join].most
        and survey.lengths[next].most >= at_split.most - reach
        and survey.earliest_origins[next] >= at_split.most
    })
  })
}

// The tubes between a split and the first pass of a stretch, and from the split through its last.
data Depth { before: Lengths, through: Lengths }

fn Survey.depths(self, stretches: [Size], feeders: Graph) -> List<Depth> {
  zero = Lengths { least: 0, most: 0 }
  var depths = List.filled(stretches.size, Depth { before: zero, through: zero })
  for at in search.successors_first(feeders) else panic("the network has no cycles") {
    arrivals = feeders.successors(at).map(feeder => depths[feeder].through)
    least = arrivals.map(arrival => arrival.least).min() else continue
    most = arrivals.map(arrival => arrival.most).max() else panic("there's a least")
    (first, last) = (@lengths[stretches[at]], @lengths[@lasts[stretches[at]]])
    depths[at] = Depth {
      before: Lengths { least, most },
      through: Lengths {
        least: least + first.least - last.least + 1,
        most: most + first.most - last.most + 1,
      },
    }
  }

  depths
}

// Breaks ties between stretches that are equally near to the split. Where their shortest ways part,
// the one by the branch that was written first has the lower rank.
fn tie_ranks(network: Graph, depths: [Depth]) -> List<Size> {
  shortest_ways = network.filter_edges(
    (from, edge) => depths[from].through.least == depths[edge.target].before.least
  )
  var ranks = List.filled(depths.size, Size(0))

  // allow(slow-guard): there's only one start to check.
  for rank, at in shortest_ways.postorder([0]) { ranks[at] = rank }
  ranks
}

// Finds the nearest merge before the join where some of a split's branches meet unevenly. Only the
// flow from this split is kept, so that the merge is measured back to it and no further.
fn Routes.uneven_merge_after(
  self,
  survey: Survey,
  split: Size,
  max_imbalance: Percent,
) -> Imbalance? {
  Region { network, nodes } = try @stretches_after(survey, split, max_imbalance)
  feeders = network.reversed()
  depths = survey.depths(nodes, feeders)
  ranks = tie_ranks(network, depths)
  origins = network.dominators(0)
  merges = List
    .filled_by(nodes.size, at => at)
    .filter(at => feeders.successors(at).size > 1 and origins.immediate_dominator(at) == 0)
  for merge in merges.sorted_by(at => (depths[at].before.least, ranks[at])) {
    branches = feeders.successors(merge).sorted_by(at => (depths[at].through.least, ranks[at]))
    shortest =
      branches.map(at => Way { node: survey.lasts[nodes[at]], length: depths[at].through.least })
    longest =
      branches.map(at => Way { node: survey.lasts[nodes[at]], length: depths[at].through.most })
    (shorter, longer) = uneven_pair(shortest, longest, max_imbalance) else continue
    return @imbalance(split, nodes[merge], shorter.at_exit(), longer.at_exit())
  }

  none
}

// Finds at most one imbalance for each of these splits.
fn Routes.uneven_partial_merges(self, splits: [Int], max_imbalance: Percent) -> List<Imbalance> {
  if splits.is_empty() { return [] }

  survey = @survey()
  splits.filter_map(split => @uneven_merge_after(survey, split, max_imbalance))
}
