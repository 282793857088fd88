import ./heights
import ./samples { coil_of }

fn listed(lines: Str) -> List<Text> {
  sample = coil_of(3, 12, lines)
  write(sample, heights.choose(sample)).lines().map(line => copy line)
}

test "inlets and outlets aren't listed, and empty sections keep their headings" {
  expect listed("front inlet A1; back outlet A1") == ["Parts", "", "Front face", "", "Back face"]
}

test "tubes and sizes are sorted as numbers, and not as text" {
  lines = "back bend A11 A10; back bend B5 B1; back bend A3 A2; back bend A9 B9; stock 101.6"
  expect listed(lines)[1..] == [
    "  low 25.4 mm: 3",
    "  low 101.6 mm: 1",
    "",
    "Front face",
    "",
    "Back face",
    "  low 25.4 mm: A2 A3",
    "  low 25.4 mm: A9 B9",
    "  low 25.4 mm: A10 A11",
    "  low 101.6 mm: B1 B5",
  ]
}

test "legs that share their first tube are in the order of their second" {
  expect listed("front split A2 to B2 A3 B1")[4..7]
    == ["  leg 25.4 mm: A2 A3", "  leg 25.4 mm: A2 B1", "  leg 25.4 mm: A2 B2"]
}
