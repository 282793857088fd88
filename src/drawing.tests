import ./check
import ./heights
import ./samples { coil_of }

fn drawn(rows: Int, tubes_per_row: Int, lines: Str, face: Face, found: [Fault] = []) -> List<Text> {
  sample = coil_of(rows, tubes_per_row, lines)
  draw(sample, heights.choose(sample), found, face).lines().map(line => copy line)
}

test "each fitting has its symbol, on its own face" {
  lines = "front inlet A1; front split A2 to B1 B2; front bend A3 A4; front outlet B3; unused B4"
  expect drawn(2, 4, lines, :front) == [
    `    1     2     3     4`,
    `A   >     Y     o-----o`,
    `         / \`,
    `        /   \`,
    `B      o     o     <     .`,
    `       1     2     3     4`,
  ]
  expect drawn(2, 4, lines, :back)[1] == "A   o     o     o     o"
}

test "a tall bend's tubes are T on its own face, where they would have been o" {
  lines = "tall-stock 50.8; front bend A1 A3"
  expect drawn(1, 3, lines, :front)[1] == "A   T-----o-----T"
  expect drawn(1, 3, lines, :back)[1] == "A   o     o     o"
  expect drawn(1, 3, "{lines}; unused A1; front outlet A3", :front)[1] == "A   .-----o-----<"
}

test "long bends are drawn the same from either end" {
  lines = each("back bend A1 C1; back bend A2 B3", "back bend C1 A1; back bend B3 A2")
  expect drawn(3, 3, "shifted odd; {lines}", :back) == [
    `       1     2     3`,
    `A      o     o     o`,
    `       |      \`,
    `       |       \`,
    `B   o  |  o     o`,
    `       |`,
    `       |`,
    `C      o     o     o`,
    `    1     2     3`,
  ]
}

test "a shallow bend is drawn in steps" {
  expect drawn(2, 3, "back bend A1 B3", :back)[1..5]
    == [`A   o--   o     o`, `       \----`, `            \----`, `B      o     o   \-o`]
}

test "a tube shows up to two kinds of fault, and says if there are more" {
  end = End { tube: 0, face: :back }
  found: List<Fault> = [:unfed([0, 1]), :open_end(end), :open_end(end), :opposed_flow(end, 1)]
  expect drawn(1, 2, "", :back, found[..3])[1] == "A   o[ON] o[N]"
  expect drawn(1, 2, "", :back, found)[1] == "A   o[O+] o[N]"
  expect drawn(1, 2, "", :front, found)[1] == "A   o[N]  o[N]"
}

test "a long face is cut into bands, and a bend shows in both" {
  expect drawn(1, 13, "front bend A12 A13", :front) == [
    "    1     2     3     4     5     6     7     8     9     10    11    12",
    "A   o     o     o     o     o     o     o     o     o     o     o     o-----",
    "",
    "    13",
    "A --o",
  ]
}

test "every tube of a large face keeps its mark, within 80 columns" {
  sample = coil_of(30, 25, each("shifted odd", "shifted even"))
  picture = draw(sample, Set(), check.examine(sample).faults, each(Face.all))
  expect picture.count("o[F]") == 750 and picture.lines().all(line => line.size <= 80)
}
