import random
import ./coils_for_flow { Mistakes, random_wiring }
import ./model
import ./samples { coil_of }

fn listing(lines: Str) -> List<Text> {
  sample = coil_of(2, 4, lines)
  list(sample, flow.follow(sample)).lines().map(line => copy line)
}

expect listing("front outlet A1") == ["No circuits, since there's no inlet"]

test "circuits are numbered in the order of their inlets" {
  expect listing("back inlet B1; front outlet B1; front inlet A2; back bend A1 A2; front outlet A1")
    == [
      "Circuit 1",
      "  back inlet > B1 > front outlet (1 tube)",
      "Circuit 2",
      "  front inlet > A2 A1 > front outlet (2 tubes)",
    ]
}

test "a merge is listed after both of its branches" {
  branches = "back split A1 to A2 B1; front bend B1 B2; back bend B2 B3; front merge A2 B3 to A3"
  expect listing("front inlet A1; {branches}; back outlet A3") == [
    "Circuit 1",
    "  front inlet > A1 > splits to A2 B1 (1 tube)",
    "  A2 > into A3 (1 tube)",
    "  B1 B2 B3 > into A3 (3 tubes)",
    "  A3 > back outlet (1 tube)",
  ]
}

test "a broken circuit is followed as far as it goes" {
  expect listing("front inlet A1; back bend A1 A2")
    == ["Circuit 1", "  front inlet > A1 A2 > goes no further (2 tubes)"]
}

test "a loop is followed once" {
  expect listing("front inlet A1; back bend A1 A2; front bend A2 A1; back outlet A1") == [
    "Circuit 1",
    "  front inlet > A1 > back outlet, and into A2 (1 tube)",
    "  A2 > into A1 (1 tube)",
  ]
}

test "a bend that's written twice isn't a split" {
  expect listing("circuit A1 A2; back bend {each("A1 A2", "A2 A1")}")
    == ["Circuit 1", "  front inlet > A1 A2 > front outlet (2 tubes)"]
}

test "an inlet that's written twice keeps its first place" {
  expect listing("circuit A1 A2; circuit B1 B2; front inlet A1")
    == listing("circuit A1 A2; circuit B1 B2")
}

test "bends from one end to two tubes are listed as a split, in the order first given" {
  expect listing("front inlet A1; back bend A1 B1; back bend A1 A2; back bend A1 B1")[1]
    == "  front inlet > A1 > splits to B1 A2 (1 tube)"
}

test "the runs have each step of the model's flow just once" (seed: u64, mistakes: Mistakes) {
  design = random_wiring(seed, mistakes)
  var listed = List<(Tube, Tube)>(), tubes = List<Tube>()
  for run in runs(flow.follow(design)) {
    tubes.extend(run.tubes)
    for at in 1..run.tubes.size { listed.push((run.tubes[at - 1], run.tubes[at])) }
    for next in run.next { listed.push((run.tubes[run.tubes.size - 1], next)) }
  }

  fed = model.fed_entries(design)
  links = fed.flat_map(
    entry => Set.of(model.next_entries(design, entry)).map(next => (entry.tube, next.tube))
  )
  expect tubes.sorted() == fed.map(entry => entry.tube).sorted()
  expect listed.sorted() == links.sorted()
}

test "repeating connections further down never changes the list" (seed: u64, mistakes: Mistakes) {
  var rng = random.new(seed), design = random_wiring(seed, mistakes)
  before = list(design, flow.follow(design))
  for _ in 0..design.connections.size {
    at = rng.below(design.connections.size)
    design.connections.insert(rng.between(at + 1, design.connections.size), design.connections[at])
    expect list(design, flow.follow(design)) == before
  }
}
