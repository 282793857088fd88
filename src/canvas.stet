// A rectangle of ASCII characters to draw lines on.

pub data Cell { column: Int, line: Int }

pub type Canvas { pub readonly lines: List<List<u8>> }

pub fn Canvas.new(width: Size, height: Size) -> Canvas {
  Canvas { lines: List.filled(height, List.filled(width, u8(' '))) }
}

pub fn Canvas.write(edit self, at: Cell, text: [u8]) {
  for offset, byte in text { @lines[at.line][at.column + offset] = byte }
}

// The nearest whole number to `distance * step / steps`.
fn share(distance: Int, step: Int, steps: Int) -> Int {
  (2 * distance * step + steps).floor_div(2 * steps)
}

// Draws between two cells, and leaves those two alone. A line is the same from either end.
pub fn Canvas.join(edit self, a: Cell, b: Cell) {
  (from, to) = if (a.line, a.column) <= (b.line, b.column) { (a, b) } else { (b, a) }
  (across, down) = (to.column - from.column, to.line - from.line)
  steps = max(across.abs(), down)
  var previous = from
  for step in 1..steps {
    cell = Cell {
      column: from.column + share(across, step, steps),
      line: from.line + share(down, step, steps),
    }

    @lines[cell.line][cell.column] =
      stroke((cell.column - previous.column).sign(), cell.line - previous.line)
    previous = cell
  }
}

table stroke(across: Int, down: Int) -> u8 {
  _ | 0 => '-'
  0 | _ => '|'
  1 | _ => '\\'
  _ | _ => '/'
}

// Copies some columns onto a canvas of the same height, starting at its first column.
pub fn Canvas.paste(edit self, source: Canvas, from_column: Size, to_column: Size) {
  for line, bytes in source.lines {
    @write(Cell { column: 0, line }, bytes[from_column..to_column])
  }
}
