// A plain model of the flow, which lists every way through a coil, one by one.

import ./coil { Coil, End, Face }

// What the model finds. A path lists its tubes, from an inlet to an outlet.
pub data Model { paths: List<List<Int>> = [], has_loop: Bool = false }

fn Model.walk(edit self, design: Coil, before: [Int], tube: Int, entry: Face) {
  if before.has(tube) {
    @has_loop = true
    return
  }

  path = before + [tube]
  for connection in design.connections {
    if connection.face == entry { continue }
    if connection.stem == tube and connection.fitting is :outlet { @paths.push(path) }
    if connection.stem == tube and connection.fitting is :bend | :split {
      for branch in connection.branches { @walk(design, path, branch, connection.face) }
    }

    if connection.branches.has(tube) and connection.fitting is :bend | :merge {
      @walk(design, path, connection.stem, connection.face)
    }
  }
}

pub fn model_of(design: Coil) -> Model {
  var model = Model {}
  for connection in design.connections {
    if connection.fitting is :inlet { model.walk(design, [], connection.stem, connection.face) }
  }

  model
}

pub fn is_wired_soundly(design: Coil, model: Model) -> Bool {
  not model.has_loop and List.filled_by(design.grid.tube_count(), tube => tube).all(tube => {
    faces = design.connections.filter(c => c.stem == tube or c.branches.has(tube)).map(c => c.face)
    faces.size == 2 and faces[0] != faces[1] and model.paths.any(path => path.has(tube))
  })
}

// Whether two of these ways begin differently, and are too unequal by the first tube that all
// share.
fn part_unevenly(ways: [List<Int>], limit: Int) -> Bool {
  meeting = ways[0].first_where(tube => ways.all(way => way.has(tube)))
  lengths = ways.map(way => if meeting is some(tube) {
    way.find(tube) else panic("it's shared")
  } else {
    way.size
  })

  for i, a in ways {
    for j, b in ways {
      if a.first() != b.first() and lengths[i] * 100 > lengths[j] * (100 + limit) { return true }
    }
  }

  false
}

// The least limit that these paths keep. Any two ways from one place to another are compared,
// whatever else is joined to them. A place is a tube, or none for the inlets or the outlets.
pub fn least_limit(paths: [List<Int>]) -> Int {
  var lengths = Map<(Int?, Int?), List<Int>>()
  for path in paths {
    for from in -1..path.size {
      for to in from + 2..=path.size {
        lengths.get_or_insert((path.get(from), path.get(to)), []).push_unique(to - from - 1)
      }
    }
  }

  var limit = 0
  for _, found in lengths {
    for a in found {
      for b in found { limit = max(limit, (100 * (a - b)).ceil_div(b)) }
    }
  }

  limit
}

pub fn is_balanced(design: Coil, model: Model) -> Bool {
  least_limit(model.paths) <= design.max_imbalance
}

// The ends where flow enters its next tubes, after it has entered this one.
pub fn next_entries(design: Coil, entry: End) -> List<End> {
  var found = List<End>()
  for connection in design.connections {
    face = connection.face
    if face == entry.face { continue }
    if connection.stem == entry.tube and connection.fitting is :bend | :split {
      for tube in connection.branches { found.push(End { tube, face }) }
    }

    if connection.branches.has(entry.tube) and connection.fitting is :bend | :merge {
      found.push(End { tube: connection.stem, face })
    }
  }

  found
}

// These ends, and all the others where their flow goes on to enter a tube.
pub fn downstream(design: Coil, starts: [End]) -> List<End> {
  var found = Set.of(starts).keys(), at = 0
  while at < found.size {
    for next in next_entries(design, found[at]) { found.push_unique(next) }
    at += 1
  }

  found
}

pub fn fed_entries(design: Coil) -> List<End> {
  inlets = design.connections.filter(connection => connection.fitting is :inlet)
  downstream(design, inlets.map(inlet => End { tube: inlet.stem, face: inlet.face }))
}

pub fn leaves_by_outlet(design: Coil, entry: End) -> Bool {
  design.connections.any(
    c => c.fitting is :outlet and c.stem == entry.tube and c.face != entry.face
  )
}

pub fn live_entries(design: Coil) -> List<End> {
  fed_entries(design)
    .filter(entry => downstream(design, [entry]).any(last => leaves_by_outlet(design, last)))
}

pub fn comes_back(design: Coil, entry: End) -> Bool {
  downstream(design, next_entries(design, entry)).has(entry)
}

pub fn connections_at(design: Coil, end: End) -> Int {
  design.connections.count(
    c => c.face == end.face and (c.stem == end.tube or c.branches.has(end.tube))
  )
}

// Ways that part unevenly after the tube `start`, each cut off before the tube where they all meet.
// Where either is none, they run from the beginnings of their paths, or to the ends.
pub data Parting { start: Int?, meeting: Int?, ways: List<List<Int>> }

// The lengths of the ways that begin with this tube.
pub fn Parting.lengths_by(self, tube: Int) -> List<Int> {
  @ways.filter(way => way[0] == tube).map(way => way.size)
}

pub fn uneven_partings(paths: [List<Int>], limit: Int) -> List<Parting> {
  if paths.is_empty() { return [] }
  var partings: List<Parting> = [Parting { start: none, meeting: none, ways: copy paths }]
  for tube in Set.of(paths.flat_map(path => copy path)) {
    ways = paths.filter_map(path => copy path[(try path.find(tube)) + 1..])
    partings.push(Parting { start: tube, meeting: none, ways })
  }

  partings.filter(parting => part_unevenly(parting.ways, limit)).map(parting => {
    meeting = parting.ways[0].first_where(tube => parting.ways.all(way => way.has(tube)))
      else return copy parting
    ways = parting.ways.map(way => copy way[..way.find(meeting) else panic("it's shared")])
    Parting { start: parting.start, meeting, ways }
  })
}

// The merges where only some of the ways from a tube meet, and are too unequal since that tube.
// Each is seen from downstream, so it starts at its merge and its ways run backward.
pub fn uneven_merges_after(paths: [List<Int>], tube: Int, limit: Int) -> List<Parting> {
  ways = paths.filter_map(path => path[(try path.find(tube)) + 1..].reversed())
  uneven_partings(ways, limit)
    .filter(
      parting => parting.meeting is none
        and parting.start is some(merge)
        and not ways.all(way => way.has(merge))
    )
    .map(parting => Parting { ..parting, meeting: tube })
}
