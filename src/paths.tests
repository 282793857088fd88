import ./samples { faults_in, hairpin }

fn path_faults(lines: Str) -> List<Text> {
  faults_in(2, 4, lines, sample => find_faults(sample, flow.follow(sample)))
}

expect path_faults(hairpin).is_empty()

test "each sealed loop is one fault" {
  small = "front bend A3 A4; back bend A3 A4"
  large = "front bend B1 B2; back bend B2 B3; front bend B3 B4; back bend B4 B1"
  expect path_faults("{hairpin}; {small}; {large}") == [
    "sealed loop: nothing leads into or out of A3 A4",
    "sealed loop: nothing leads into or out of B1 B2 B3 B4",
  ]
}

test "a sealed loop may have splits and merges" {
  expect path_faults("front split A2 to B1 B2; back merge B1 B2 to A2")
    == ["sealed loop: nothing leads into or out of A2 B1 B2"]
}

test "a missing bend strands the tubes on both sides of it" {
  expect path_faults("front inlet A1; back bend A1 A2; back bend A3 A4; front outlet A4")
    == ["dead end: no outlet can be reached from A1 A2", "no supply: no inlet feeds A3 A4"]
}

test "a loop with a gap isn't sealed" {
  expect path_faults("back bend A1 A2") == ["no supply: no inlet feeds A1 A2"]
}

test "only the broken branch of a split is stranded" {
  expect path_faults("front inlet A2; back split A2 to B1 B2; front outlet B1")
    == ["dead end: no outlet can be reached from B2"]
}

test "two inlets oppose each other, and two outlets get no supply" {
  expect path_faults("front inlet A1; back bend A1 A2; front inlet A2") == [
    "dead end: no outlet can be reached from A1 A2",
    "opposed flow: flow leaves front A1, but the connection there only leads in (line 1)",
    "opposed flow: flow leaves front A2, but the connection there only leads in (line 3)",
  ]
  expect path_faults("front outlet A1; back outlet A1") == ["no supply: no inlet feeds A1"]
}

test "a branch that leads back upstream recirculates" {
  circuit = "front inlet A1; back merge A1 B1 to A2; front split A2 to B1 A3; back outlet A3"
  expect path_faults(circuit) == ["recirculation: flow goes round and round through A2 B1"]
}
