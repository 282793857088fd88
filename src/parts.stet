// Lists the bends and legs that the factory needs for a coil that passes.

import ./coil { Coil, Connection, Face, Height, Piece }
import ./grid { Micrometers, Tube }
import ./stock

// Parts are listed in this order.
pub table Kind | height: Height {
  low          | :low
  leg          | :low
  tall         | :tall
}

// The tubes are in grid order.
pub data Part { face: Face, kind: Kind, size: Micrometers, first: Tube, second: Tube }

// Whether the part is the right one for this bend or leg.
spec fn is_part_for(design: Coil, tall: Set<Piece>, piece: Piece, item: Part) -> Bool {
  opaque
  height: Height = if item.kind is :tall { :tall } else { :low }
  item.face == piece.face
    and (item.first, item.second) == (min(piece.from, piece.to), max(piece.from, piece.to))
    and (item.kind is :leg) == (piece.fitting is not :bend)
    and (item.kind is :tall) == (piece.fitting is :bend and tall.has(piece))
    and stock.is_nearest(design, height, item.size, piece.from, piece.to)
}

fn part_for(design: Coil, tall: Set<Piece>, piece: Piece) -> Part {
  claim is_part_for(design, tall, piece, result)

  kind: Kind = if piece.fitting is not :bend {
    :leg
  } else if tall.has(piece) {
    :tall
  } else {
    :low
  }

  (first, second) = (min(piece.from, piece.to), max(piece.from, piece.to))
  size = stock.nearest_size(design, kind.height, piece.from, piece.to)
    else panic("a coil that passes has a size for each part")
  Part { face: piece.face, kind, size, first, second }
}

// Inlets and outlets have no branches, so they get no parts.
fn list(design: Coil, tall: Set<Piece>) -> List<Part> {
  claim result.size == design.connections.sum(connection => connection.branches.size)
  claim every connection in design.connections {
    every branch in connection.branches {
      any item in result { is_part_for(design, tall, connection.piece_to(branch), item) }
    }
  }

  claim every item in result {
    any connection in design.connections {
      any branch in connection.branches {
        is_part_for(design, tall, connection.piece_to(branch), item)
      }
    }
  }

  design.connections
    .flat_map(connection => connection.branches.map(branch => connection.piece_to(branch)))
    .map(piece => part_for(design, tall, piece))
    .sorted_by(item => (Int(item.kind), item.size, item.first, item.second))
}

fn Part.label(self) -> Text { "{@kind.name} {coil.millimeters(@size)}" }

fn counts(sorted: [Part]) -> Text {
  var text = "Parts\n"
  for alike in sorted.chunks_by(item => (item.kind, item.size)) {
    text.add("  {alike[0].label()}: {alike.size}\n")
  }

  text
}

fn face_list(design: Coil, sorted: [Part], face: Face) -> Text {
  var text = if face is :front { "Front face\n" } else { "Back face\n" }
  for item in sorted {
    if item.face == face {
      text.add("  {item.label()}: {design.grid.names([item.first, item.second])}\n")
    }
  }

  text
}

pub fn write(design: Coil, tall: Set<Piece>) -> Text {
  sorted = list(design, tall)
  [counts(sorted), face_list(design, sorted, :front), face_list(design, sorted, :back)].join("\n")
}
