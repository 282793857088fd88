import ./samples { faults_in }

// The bends that lead along a row from its first tube, which is entered at the front.
fn run(row: Str, length: Int) -> Text {
  List
    .filled_by(
      length - 1,
      i => "{if i % 2 == 0 { "back" } else { "front" }} bend {row}{i + 1} {row}{i + 2}",
    )
    .join("; ")
}

// The length has to be even.
fn circuit(row: Str, length: Int) -> Text {
  "front inlet {row}1; {run(row, length)}; front outlet {row}{length}"
}

fn imbalances(lines: Str) -> List<Text> {
  faults_in(5, 40, lines, sample => find_faults(sample, flow.follow(sample)))
}

test "circuits may differ by the limit, and no more" {
  expect imbalances("{circuit("A", 8)}; {circuit("B", 10)}").is_empty()
  expect imbalances("max-imbalance 24; {circuit("A", 8)}; {circuit("B", 10)}; {circuit("C", 8)}")
    == ["imbalance: from the inlets to the outlets, it's 10 tubes by B1 but 8 by A1"]
  expect imbalances("max-imbalance 0; {circuit("A", 8)}; {circuit("B", 8)}").is_empty()
  expect imbalances("max-imbalance {Int.max_value()}; {circuit("A", 2)}; {circuit("B", 40)}")
    .is_empty()
}

test "a shared trunk doesn't hide uneven branches, which are reported once" {
  trunk = "front inlet A1; {run("A", 40)}; {circuit("D", 40).replace("front inlet D1; ", "")}"
  branches = "front split A40 to B1 C1; {run("B", 2)}; {run("C", 4)}; front merge B2 C4 to D1"
  expect imbalances("{trunk}; {branches}") == [
    "imbalance: from the split at front A40 to the merge at front D1, it's 4 tubes by C1 but 2 by B1",
  ]
}

test "branches that never meet are measured to their outlets" {
  branches = "{run("B", 2)}; front outlet B2; {run("C", 4)}; front outlet C4"
  expect imbalances("front inlet A1; {run("A", 40)}; front split A40 to B1 C1; {branches}")
    == ["imbalance: from the split at front A40 to the outlets, it's 4 tubes by C1 but 2 by B1"]
}

test "branches that merge are compared, even if whole circuits are even" {
  feeds = "front inlet A1; {run("A", 2)}; front inlet B1; {run("B", 4)}; front merge A2 B4 to C1"
  expect imbalances("{feeds}; {run("C", 30)}; front outlet C30; {circuit("D", 32)}")
    == ["imbalance: from the inlets to the merge at front C1, it's 4 tubes by B4 but 2 by A2"]
}

test "a broken circuit is left out, and the rest are still compared" {
  expect imbalances("front inlet A1; {circuit("B", 8)}").is_empty()
  expect imbalances("front inlet A1; {circuit("B", 8)}; {circuit("C", 2)}").size == 1
}

test "nothing is compared past a crowded end or a recirculation" {
  tangle = each(
    "front inlet A1; back outlet A1; back bend A1 A2; front outlet A2",
    "front inlet A1; back merge A1 A4 to A2; front split A2 to A4 A3; back outlet A3",
  )
  expect imbalances("{tangle}; {circuit("B", 8)}").is_empty()
}

// Forty diamonds in a row make a trillion ways through.
test "the ways through a coil aren't counted one by one" {
  diamonds = List.filled_by(
    40,
    i => "back split A{i + 1} to B{i + 1} C{i + 1}; front merge B{i + 1} C{i + 1} to A{i + 2}",
  )
  lines = "front inlet A1; {diamonds.join("; ")}; back outlet A41"
  expect faults_in(3, 41, lines, sample => find_faults(sample, flow.follow(sample))).is_empty()
}
