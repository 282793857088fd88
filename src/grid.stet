// The block of tubes: what each is called, and where it sits on a face.

// The spec has no limits. These are far beyond any real coil, and keep the geometry exact in 128
// bits.
pub const max_count = 1000
pub const max_millimeters = 1000

pub type Count = Int where 1 <= it <= max_count
pub type Micrometers = Int where 0 <= it <= max_millimeters * 1000
pub type PositiveMicrometers = Int where 1 <= it <= max_millimeters * 1000

// Tubes are numbered from 0, along row A, then along row B, and so on.
pub type Tube = Int where 0 <= it < max_count * max_count

// The rows that are moved along by half a tube pitch. Row A is odd, and row B is even.
pub type ShiftedRows = odd | even

pub data Grid {
  rows: Count,
  tubes_per_row: Count,
  tube_pitch: PositiveMicrometers,  // between centers, along a row
  row_pitch: PositiveMicrometers,   // between the center lines of two rows
  diameter: PositiveMicrometers,    // of a tube, and so of a bend
  shifted: ShiftedRows = :even,
}

// Geometry counts in half micrometers, so that half a pitch is still a whole number.
pub const units_per_micrometer = 2
pub type Coordinate = Int where 0 <= it <= max_count * max_millimeters * 1000 * units_per_micrometer

// x runs along a row, and y across the rows.
pub data Point { x: Coordinate, y: Coordinate }

pub fn squared_distance(a: Point, b: Point) -> Int {
  (a.x - b.x) * (a.x - b.x) + (a.y - b.y) * (a.y - b.y)
}

pub fn Grid.tube_count(self) -> Int { @rows * @tubes_per_row }

// Rows and positions count from 0.
pub fn Grid.row(self, tube: Tube) -> Int { tube / @tubes_per_row }
pub fn Grid.position(self, tube: Tube) -> Int { tube % @tubes_per_row }
pub fn Grid.tube_at(self, row: Int, position: Int) -> Tube { row * @tubes_per_row + position }

pub fn Grid.is_shifted(self, row: Int) -> Bool {
  match @shifted {
    :odd => row % 2 == 0
    :even => row % 2 == 1
  }
}

// How far along its row a tube is, in half pitches.
pub fn Grid.half_pitches(self, tube: Tube) -> Int {
  2 * @position(tube) + if @is_shifted(@row(tube)) { 1 } else { 0 }
}

pub fn Grid.center(self, tube: Tube) -> Point {
  Point { x: @half_pitches(tube) * @tube_pitch, y: @row(tube) * @row_pitch * units_per_micrometer }
}

// The distance between two tubes to the nearest micrometer. It's for messages, and decides nothing.
pub fn Grid.rounded_distance(self, a: Tube, b: Tube) -> Int {
  (squared_distance(@center(a), @center(b)).isqrt() + 1) / units_per_micrometer
}

// Whether the tubes are too fat for their pitches. Tubes that only touch don't overlap.
pub fn Grid.tubes_overlap(self) -> Bool {
  width = @diameter * units_per_micrometer

  // The pattern repeats, so the closest two tubes are as close as A1 is to A2, B1 or C1.
  [(0, 1), (1, 0), (2, 0)].any(((row, position)) => {
    row < @rows
      and position < @tubes_per_row
      and squared_distance(@center(0), @center(@tube_at(row, position))) < width * width
  })
}

// Rows are lettered as a spreadsheet's columns are: A to Z, and then AA.
pub fn row_name(row: Int) -> Text {
  letter = "{Char(u8('A' + row % 26))}"
  if row < 26 { letter } else { row_name(row / 26 - 1) + letter }
}

pub fn Grid.name(self, tube: Tube) -> Text { "{row_name(@row(tube))}{@position(tube) + 1}" }

pub fn Grid.names(self, tubes: [Tube]) -> Text { tubes.map(tube => @name(tube)).join(" ") }

// Finds a tube by a name such as B12, in either case.
pub fn Grid.find(self, name: Str) -> Tube? {
  claim if result is some(tube) { tube < @tube_count() }

  digits_at = try name.bytes.find_where(byte => not byte.is_letter())
  var row_number = 0
  for letter in name.bytes[..digits_at] {
    row_number = row_number * 26 + Int(letter.lower_ascii() - 'a') + 1
    if row_number > @rows { return none }
  }

  number = try Count.of(try name.bytes[digits_at..].parse_digits(10))
  if row_number < 1 or number > @tubes_per_row { return none }
  @tube_at(row_number - 1, number - 1)
}
