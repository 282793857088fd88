// Draws a face as text, with each fault marked beside its tubes. It isn't to scale.

import ./canvas { Canvas, Cell }
import ./coil { Coil, End, Face, Fitting, Piece }
import ./faults { Fault }
import ./grid { Grid, Tube }

// These are equal, so that a bend to a neighbor in the next row is a clean diagonal.
const columns_per_half_pitch = 3
const lines_per_row = 3
const columns_per_tube = 2 * columns_per_half_pitch

// A long face is cut into bands, so that it fits in 80 columns.
const tubes_per_band = 12

// Room before a band's first tube, for a bend that comes from the band before.
const margin = 2

// Marks have to fit between two tubes, so two letters and their brackets are the most.
const mark_width = 4

pub const legend = "o tube   . unused   > inlet   < outlet   Y split or merge   [ ] faults"
pub const tall_legend = "T tall bend"

table stem_symbol(fitting: Fitting) -> u8 {
  :inlet           => '>'
  :outlet          => '<'
  :bend            => 'o'
  :split or :merge => 'Y'
}

// What to draw for each tube on a face.
fn symbols(design: Coil, tall: Set<Piece>, face: Face) -> List<u8> {
  var by_tube = List.filled(design.grid.tube_count(), u8('o'))
  for bend in tall {
    if bend.face == face {
      by_tube[bend.from] = 'T'
      by_tube[bend.to] = 'T'
    }
  }

  for tube in design.unused { by_tube[tube] = '.' }
  for connection in design.connections {
    if connection.face == face and connection.fitting is not :bend {
      by_tube[connection.stem] = stem_symbol(connection.fitting)
    }
  }

  by_tube
}

// A kind of fault, as it shows at a tube.
data Sign { rank: u8, letter: u8 }

fn signs_by_tube(found: [Fault], face: Face) -> Map<Tube, List<Sign>> {
  var by_tube = Map<Tube, List<Sign>>()
  for fault in found {
    for end in fault.places() {
      if end.face == face {
        by_tube.get_or_insert(end.tube, [])
          .push_unique(Sign { rank: fault.rank, letter: fault.letter })
      }
    }
  }

  by_tube
}

fn mark(signs: [Sign]) -> List<u8> {
  letters = signs.sorted_by(sign => sign.rank).map(sign => sign.letter)
  if letters.size <= 2 { concat(["[", letters, "]"]) } else { concat(["[", letters[..1], "+]"]) }
}

fn cell_of(layout: Grid, tube: Tube) -> Cell {
  Cell {
    column: margin + layout.half_pitches(tube) * columns_per_half_pitch,
    line: layout.row(tube) * lines_per_row,
  }
}

fn height(layout: Grid) -> Size { (layout.rows - 1) * lines_per_row + 1 }

fn draw_bends(design: Coil, face: Face) -> Canvas {
  layout = design.grid
  var bends = Canvas(margin + layout.tubes_per_row * columns_per_tube, height(layout))
  for connection in design.connections {
    if connection.face != face { continue }
    for branch in connection.branches {
      bends.join(cell_of(layout, connection.stem), cell_of(layout, branch))
    }
  }

  bends
}

// The positions from `first` up to, but not including, `end`.
data Band { first: Size, end: Size }

// The numbers of a band's tubes, lined up with those in the given row.
fn Band.ruler(self, layout: Grid, row: Int) -> Text {
  var ruler = " ".repeat(cell_of(layout, layout.tube_at(row, 0)).column)
  for position in @first..@end { ruler.add("{position + 1}".pad_end(columns_per_tube)) }
  ruler
}

type Picture { layout: Grid, bends: Canvas, symbols: List<u8>, signs: Map<Tube, List<Sign>> }

// The tubes are drawn after the band is cut out, so that no mark is cut in two.
fn Picture.draw_band(self, band: Band) -> Canvas {
  left = band.first * columns_per_tube
  right = band.end * columns_per_tube + margin
  var drawn = Canvas(right - left + mark_width, height(@layout))
  drawn.paste(@bends, left, right)
  for row in 0..@layout.rows {
    for position in band.first..band.end {
      tube = @layout.tube_at(row, position)
      center = cell_of(@layout, tube)
      label = if @signs.get(tube) is some(signs) { mark(signs) } else { [] }
      drawn.write(Cell { ..center, column: center.column - left }, concat([
        [@symbols[tube]],
        label,
      ]))
    }
  }

  drawn
}

// The numbers on top line up with row A, and those below with row B.
fn Picture.band_text(self, band: Band) -> Text {
  label_width = grid.row_name(@layout.rows - 1).size
  var text = ""
  add_line(edit text, "", label_width, band.ruler(@layout, 0))
  for line, bytes in @draw_band(band).lines {
    label = if line % lines_per_row == 0 { grid.row_name(line / lines_per_row) } else { "" }
    add_line(edit text, label, label_width, bytes.utf8() else panic("a drawing is ASCII"))
  }

  if @layout.rows > 1 { add_line(edit text, "", label_width, band.ruler(@layout, 1)) }
  text
}

fn add_line(edit text: Text, label: Str, label_width: Size, contents: Str) {
  line = "{label.pad_end(label_width)} {contents}"
  text.add(line.trim_end())
  text.push('\n')
}

// Both faces are drawn as seen from the front, so a tube is in the same place on each.
pub fn draw(design: Coil, tall: Set<Piece>, found: [Fault], face: Face) -> Text {
  layout = design.grid
  picture = Picture {
    layout,
    bends: draw_bends(design, face),
    symbols: symbols(design, tall, face),
    signs: signs_by_tube(found, face),
  }

  var bands = List<Text>()
  for first in 0..layout.tubes_per_row by tubes_per_band {
    bands.push(picture.band_text(Band {
      first,
      end: min(first + tubes_per_band, layout.tubes_per_row),
    }))
  }

  bands.join("\n")
}
