// Reads a design file. README.md describes the format.

import decimal
import ./coil { Coil, Connection, Face, Fitting, Percent }
import ./grid { Count, Grid, Micrometers, ShiftedRows, Tube }

const default_tolerance: Micrometers = 100
const default_max_imbalance: Percent = 25

// The line is none if no single line is to blame.
pub data InvalidDesign { line: Int?, message: Text }

// A line that isn't blank, without its comment.
type Statement { line: Int, keyword: Str, values: List<Str> }

fn Statement.error(self, take message: Text) -> InvalidDesign {
  InvalidDesign { line: @line, message }
}

const keywords: List<Text> = [
  "rows", "tubes-per-row", "tube-pitch", "row-pitch", "diameter", "shifted", "stock", "tall-stock",
  "tolerance", "max-imbalance", "unused", "circuit", "front", "back",
]

fn read_statements(text: Str) -> List<Statement> {
  var statements = List<Statement>()
  for index, line in text.lines() {
    words = line.cut('#').0.words().list()
    keyword = words.first() else continue
    statement = Statement { line: index + 1, keyword, values: copy words[1..] }
    if not keywords.any(known => known == keyword) {
      fail statement.error("expected one of {keywords.join(", ")}, but found '{keyword}'")
    }

    statements.push(statement)
  }

  statements
}

// A word that has to be read as a number or a choice. `subject` is what a message calls it.
type Value { line: Int, subject: Str, word: Str }

// The single value of a statement that may only be given once.
fn find_setting(statements: [Statement], keyword: Str) -> Value? {
  var found: Value? = none
  for statement in statements {
    if statement.keyword != keyword { continue }
    if found is some(first) {
      fail statement.error("{keyword} was already set on line {first.line}")
    }

    [word] = statement.values else fail statement.error("{keyword} takes one value")
    found = Value { line: statement.line, subject: keyword, word }
  }

  found
}

fn required_setting(statements: [Statement], keyword: Str) -> Value {
  find_setting(statements, keyword)
    else fail InvalidDesign { line: none, message: "there's no '{keyword}' line" }
}

fn Value.expected(self, what: Str) -> InvalidDesign {
  InvalidDesign { line: @line, message: "{@subject} has to be {what}, not '{@word}'" }
}

fn Value.count(self) -> Count {
  if @word.parse_digits(10) is some(number) and Count.of(number) is some(count) { return count }
  fail @expected("a whole number from 1 to {grid.max_count}")
}

fn Value.length(self, least: Micrometers = 1) -> Micrometers {
  if decimal.read(@word, 3) is some(number)
      and number >= least
      and Micrometers.of(number) is some(length) {
    return length
  }

  range = "{coil.millimeters(least)} to {grid.max_millimeters} mm"
  fail @expected("a number with at most 3 decimals, from {range}")
}

fn Value.percent(self) -> Percent {
  if @word.trim_suffix("%").to_int() is some(number) and number >= 0 { return number }
  fail @expected("a whole percentage, such as 25%")
}

fn Value.shifted_rows(self) -> ShiftedRows {
  ShiftedRows.from_name(@word) else fail @expected("odd or even")
}

fn read_grid(statements: [Statement]) -> Grid {
  diameter = required_setting(statements, "diameter")
  layout = Grid {
    rows: required_setting(statements, "rows").count(),
    tubes_per_row: required_setting(statements, "tubes-per-row").count(),
    tube_pitch: required_setting(statements, "tube-pitch").length(),
    row_pitch: required_setting(statements, "row-pitch").length(),
    diameter: diameter.length(),
    shifted: if find_setting(statements, "shifted") is some(set) {
      set.shifted_rows()
    } else {
      :even
    },
  }

  if layout.tubes_overlap() {
    fail diameter.expected("small enough to keep the tubes apart")
  }

  layout
}

fn Statement.tubes(self, layout: Grid, names: [Str]) -> List<Tube> {
  var tubes = Set<Tube>()
  for name in names {
    tube = layout.find(name) else {
      last = layout.name(layout.tube_count() - 1)
      fail @error("there's no tube '{name}': the grid runs from A1 to {last}")
    }

    if tubes.has(tube) { fail @error("{layout.name(tube)} is named twice") }
    tubes.add(tube)
  }

  tubes.keys()
}

fn Statement.sizes(self) -> List<Micrometers> {
  @values.map(word => Value { line: @line, subject: "a stocked size", word }.length())
}

table usage(fitting: Fitting) -> Str {
  :inlet  => "an inlet has one tube, as in 'inlet A1'"
  :outlet => "an outlet has one tube, as in 'outlet A1'"
  :bend   => "a bend has two tubes, as in 'bend A1 A2'"
  :split  => "a split leads from one tube to several, as in 'split A2 to B1 B2'"
  :merge  => "a merge leads from several tubes to one, as in 'merge B1 B2 to A2'"
}

// Returns the names of a fitting's tubes with the stem first, or none if they don't suit it.
fn stem_first(fitting: Fitting, words: [Str]) -> List<Str>? {
  last = words.size - 1
  match fitting {
    :inlet | :outlet if words.size == 1 => copy words
    :bend if words.size == 2 => copy words
    :split if words.size >= 4 and words[1] == "to" => words[..1] + words[2..]
    :merge if words.size >= 4 and words[last - 1] == "to" => words[last..] + words[..last - 1]
    else => none
  }
}

fn Statement.connection(self, layout: Grid, face: Face) -> Connection {
  fitting = Fitting.from_name(@values.first() else "")
    else fail @error("expected inlet, outlet, bend, split or merge after '{face.name}'")
  names = stem_first(fitting, @values[1..]) else fail @error(usage(fitting))
  tubes = @tubes(layout, names)
  Connection { face, fitting, stem: tubes[0], branches: copy tubes[1..], line: @line }
}

fn Statement.circuit(self, layout: Grid) -> List<Connection> {
  if @values.size < 2 {
    fail @error("a circuit has two or more tubes, as in 'circuit A1 A2'")
  }

  tubes = @tubes(layout, @values)
  if tubes.size % 2 == 1 {
    reason = "the flow would leave {layout.name(tubes[tubes.size - 1])} at the back"
    fail @error("this circuit has {tubes.size} tubes, but needs an even number: {reason}")
  }

  coil.circuit(tubes, @line)
}

pub fn parse(text: Str) -> Coil {
  // The coil keeps all the connections of each circuit that was read.
  claim if succeeds {
    every coil.circuit(tubes, _) returned _ { coil.has_circuit(result.connections, tubes) }
  }

  // `lines` doesn't end a line at a lone CR, but an editor does.
  plain = text.replace("\r\n", "\n").replace("\r", "\n")
  statements = read_statements(plain)
  layout = read_grid(statements)
  var stock = List<Micrometers>(), tall_stock = List<Micrometers>()
  var unused = Set<Tube>(), connections = List<Connection>()
  for statement in statements {
    if Face.from_name(statement.keyword) is some(face) {
      connections.push(statement.connection(layout, face))
    } else if statement.keyword == "circuit" {
      connections.append(statement.circuit(layout))
    } else if statement.keyword == "unused" {
      unused.extend(statement.tubes(layout, statement.values))
    } else if statement.keyword == "stock" {
      stock.append(statement.sizes())
    } else if statement.keyword == "tall-stock" {
      tall_stock.append(statement.sizes())
    }
  }

  tolerance = find_setting(statements, "tolerance")
  max_imbalance = find_setting(statements, "max-imbalance")
  Coil {
    grid: layout,
    stock,
    tall_stock,
    tolerance: if tolerance is some(set) { set.length(least: 0) } else { default_tolerance },
    max_imbalance: if max_imbalance is some(set) { set.percent() } else { default_max_imbalance },
    unused,
    connections,
  }
}
