// A plain model of the flow, which lists every way through a coil, one by one.

import ./coil { Coil, Face }

// What the model finds. A path lists its tubes, from an inlet to an outlet.
pub data Model { paths: List<List<Int>> = [], has_loop: Bool = false }

fn Model.walk(edit self, design: Coil, before: [Int], tube: Int, entry: Face) {
  if before.has(tube) {
    @has_loop = true
    return
  }

  path = before + [tube]
  for connection in design.connections {
    if connection.face == entry { continue }
    if connection.stem == tube and connection.fitting is :outlet { @paths.push(path) }
    if connection.stem == tube and connection.fitting is :bend | :split {
      for branch in connection.branches { @walk(design, path, branch, connection.face) }
    }

    if connection.branches.has(tube) and connection.fitting is :bend | :merge {
      @walk(design, path, connection.stem, connection.face)
    }
  }
}

pub fn model_of(design: Coil) -> Model {
  var model = Model {}
  for connection in design.connections {
    if connection.fitting is :inlet { model.walk(design, [], connection.stem, connection.face) }
  }

  model
}

pub fn is_wired_soundly(design: Coil, model: Model) -> Bool {
  not model.has_loop and List.filled_by(design.grid.tube_count(), tube => tube).all(tube => {
    faces = design.connections.filter(c => c.stem == tube or c.branches.has(tube)).map(c => c.face)
    faces.size == 2 and faces[0] != faces[1] and model.paths.any(path => path.has(tube))
  })
}

// Whether two of these ways begin differently, and are too unequal by the first tube that all
// share.
fn part_unevenly(ways: [List<Int>], limit: Int) -> Bool {
  meeting = ways[0].first_where(tube => ways.all(way => way.has(tube)))
  lengths = ways.map(way => if meeting is some(tube) {
    way.find(tube) else panic("it's shared")
  } else {
    way.size
  })

  for i, a in ways {
    for j, b in ways {
      if a.first() != b.first() and lengths[i] * 100 > lengths[j] * (100 + limit) { return true }
    }
  }

  false
}

fn has_uneven_fork(paths: [List<Int>], limit: Int) -> Bool {
  part_unevenly(paths, limit) or Set.of(paths.flat_map(path => copy path)).any(tube => {
    part_unevenly(paths.filter_map(path => copy path[(try path.find(tube)) + 1..]), limit)
  })
}

pub fn is_balanced(design: Coil, model: Model) -> Bool {
  not has_uneven_fork(model.paths, design.max_imbalance)
    and not has_uneven_fork(model.paths.map(path => path.reversed()), design.max_imbalance)
}
