import ./samples { coil_of }

// The ends where refrigerant enters a tube on its way from an inlet to an outlet.
fn live_entries(lines: Str) -> Text {
  sample = coil_of(1, 4, lines)
  traced = follow(sample)
  List
    .filled_by(8, pass => pass)
    .filter(pass => traced.is_live(pass))
    .map(pass => End.from_number(pass).describe(sample.grid))
    .join(", ")
}

test "flow changes face in each tube, whichever way its bends are written" {
  expect live_entries("front inlet A1; back bend A2 A1; front bend A2 A3; back outlet A3")
    == "front A1, back A2, front A3"
}

test "flow can't leave a tube on the face where it entered" {
  expect live_entries("front inlet A1; front outlet A1") == ""
  expect live_entries("front inlet A1; front bend A1 A2; back outlet A2") == ""
}

test "flow divides at a split and joins at a merge" {
  expect live_entries(
    "front inlet A1; back split A1 to A2 A3; front merge A2 A3 to A4; back outlet A4"
  ) == "front A1, back A2, back A3, front A4"
}

test "a split or a merge doesn't work backward, or from one branch to another" {
  expect live_entries("front inlet A2; back split A1 to A2 A3; front outlet {each("A1", "A3")}")
    == ""
  expect live_entries("front inlet A1; back merge A2 A3 to A1; front outlet A2") == ""
  expect live_entries("front inlet A2; back merge A2 A3 to A1; front outlet A3") == ""
}
