import ./coils_for_flow { Collector, Mistakes, braided_coil, manifold, random_wiring, woven_coil }
import ./model { Parting }
import ./samples { faults_in }

// The bends that lead along a row from its first tube, which is entered at the front.
fn run(row: Str, length: Int) -> Text {
  List
    .filled_by(
      length - 1,
      i => "{if i % 2 == 0 { "back" } else { "front" }} bend {row}{i + 1} {row}{i + 2}",
    )
    .join("; ")
}

// The length has to be even.
fn circuit(row: Str, length: Int) -> Text {
  "front inlet {row}1; {run(row, length)}; front outlet {row}{length}"
}

fn imbalances(lines: Str) -> List<Text> {
  faults_in(6, 40, lines, sample => find_faults(sample, flow.follow(sample)))
}

test "circuits may differ by the limit, and no more" {
  expect imbalances("{circuit("A", 8)}; {circuit("B", 10)}").is_empty()
  expect imbalances("max-imbalance 24; {circuit("A", 8)}; {circuit("B", 10)}; {circuit("C", 8)}")
    == ["imbalance: from the inlets to the outlets, it's 10 tubes by B1 but 8 by A1"]
  expect imbalances("max-imbalance 0; {circuit("A", 8)}; {circuit("B", 8)}").is_empty()
  expect imbalances("max-imbalance {Int.max_value()}; {circuit("A", 2)}; {circuit("B", 40)}")
    .is_empty()
}

test "a shared trunk doesn't hide uneven branches, which are reported once" {
  trunk = "front inlet A1; {run("A", 40)}; {circuit("D", 40).replace("front inlet D1; ", "")}"
  branches = "front split A40 to B1 C1; {run("B", 2)}; {run("C", 4)}; front merge B2 C4 to D1"
  expect imbalances("{trunk}; {branches}") == [
    "imbalance: from the split at front A40 to the merge at front D1, it's 4 tubes by C1 but 2 by B1",
  ]
}

test "branches that never meet are measured to their outlets" {
  branches = "{run("B", 2)}; front outlet B2; {run("C", 4)}; front outlet C4"
  expect imbalances("front inlet A1; {run("A", 40)}; front split A40 to B1 C1; {branches}")
    == ["imbalance: from the split at front A40 to the outlets, it's 4 tubes by C1 but 2 by B1"]
}

test "branches that merge are compared, even if whole circuits are even" {
  feeds = "front inlet A1; {run("A", 2)}; front inlet B1; {run("B", 4)}; front merge A2 B4 to C1"
  expect imbalances("{feeds}; {run("C", 30)}; front outlet C30; {circuit("D", 32)}")
    == ["imbalance: from the inlets to the merge at front C1, it's 4 tubes by B4 but 2 by A2"]
}

// D leaves by an outlet of its own, and E comes from an inlet of its own.
test "other legs of the split and the merge don't hide two uneven branches" {
  trunks = "front inlet A1; {run("A", 40)}; {run("F", 40)}; front outlet F40"
  others = "{run("D", 40)}; front outlet D40; front inlet E1; {run("E", 40)}"
  fittings = "front split A40 to B1 C1 D1; front merge B2 C10 E40 to F1"
  expect imbalances("{trunks}; {others}; {fittings}; {run("B", 2)}; {run("C", 10)}") == [
    "imbalance: from the split at front A40 to the merge at front F1, it's 10 tubes by C10 but 2 by B2",
  ]
}

test "uneven branches aren't blamed on an even split above them" {
  outer = "back inlet A1; front split A1 to B1 C1; {run("B", 40)}; front outlet B40; {run("C", 2)}"
  inner = "front split C2 to D1 E1; {run("D", 2)}; {run("E", 4)}; front merge D2 E4 to F1"
  expect imbalances("{outer}; {inner}; {run("F", 36)}; front outlet F36") == [
    "imbalance: from the split at front C2 to the merge at front F1, it's 4 tubes by E1 but 2 by D1",
  ]
}

test "a broken circuit is left out, and the rest are still compared" {
  expect imbalances("front inlet A1; {circuit("B", 8)}").is_empty()
  expect imbalances("front inlet A1; {circuit("B", 8)}; {circuit("C", 2)}").size == 1
}

test "nothing is compared past a crowded end or a recirculation" {
  tangle = each(
    "front inlet A1; back outlet A1; back bend A1 A2; front outlet A2",
    "front inlet A1; back merge A1 A4 to A2; front split A2 to A4 A3; back outlet A3",
  )
  expect imbalances("{tangle}; {circuit("B", 8)}").is_empty()
}

// Forty diamonds in a row make a trillion ways through.
test "the ways through a coil aren't counted one by one" {
  diamonds = List.filled_by(
    40,
    i => "back split A{i + 1} to B{i + 1} C{i + 1}; front merge B{i + 1} C{i + 1} to A{i + 2}",
  )
  lines = "front inlet A1; {diamonds.join("; ")}; back outlet A41"
  expect faults_in(3, 41, lines, sample => find_faults(sample, flow.follow(sample))).is_empty()
}

// Whether it names two of the parting's branches, by the least length of one and the most of the
// other.
fn Imbalance.is_measured_in(self, parting: Parting) -> Bool {
  @shorter.end.tube != @longer.end.tube
    and parting.lengths_by(@shorter.end.tube).min() == @shorter.length
    and parting.lengths_by(@longer.end.tube).max() == @longer.length
}

// Whether no branch that comes earlier in this order has the length of one that it names.
fn Imbalance.names_first_of_equals(self, parting: Parting, order: [Int]) -> Bool {
  (shorter, longer) = (Int(@shorter.end.tube), Int(@longer.end.tube))
  as_short =
    order.first_where(tube => tube != longer and parting.lengths_by(tube).min() == @shorter.length)
  as_long =
    order.first_where(tube => tube != shorter and parting.lengths_by(tube).max() == @longer.length)
  as_short == shorter and as_long == longer
}

fn Imbalance.limits(self) -> (Int?, Int?) {
  (@split.map(end => Int(end.tube)), @merge.map(end => Int(end.tube)))
}

// Returns the imbalances.
fn compare_with_model(design: Coil) -> List<Imbalance> {
  found = find_faults(design, flow.follow(design)).map(fault => {
    :imbalance(imbalance) = fault else panic("it only looks for imbalances")
    imbalance
  })

  entries = model.live_entries(design)
  is_crowded = any number in 0..design.end_count() {
    model.connections_at(design, End.from_number(number)) > 1
  }

  if is_crowded or entries.any(entry => model.comes_back(design, entry)) {
    expect found.is_empty()
    return found
  }

  paths = model.model_of(design).paths
  splits = model.uneven_partings(paths, design.max_imbalance)
  var merges = model.uneven_partings(paths.map(path => path.reversed()), design.max_imbalance)
  var expected = Set.of(
    splits.map(parting => (parting.start, parting.meeting))
      + merges.map(parting => (parting.meeting, parting.start))
  )

  // A split that isn't named so far is named with its nearest uneven merge, if it has any.
  for tube in 0..design.grid.tube_count() {
    choices = model.uneven_merges_after(paths, tube, design.max_imbalance)
    if choices.is_empty() or expected.any(limits => limits.0 == tube) { continue }
    order = model.downstream(design, entries.filter(entry => entry.tube == tube))
      .map(entry => Int(entry.tube))
    chosen = choices.min_by(
      parting => order.find_where(other => parting.start == other) else panic("it's downstream")
    ) else panic("there are some")
    expect found.any(
      one => one.limits() == (chosen.meeting, chosen.start)
        and one.names_first_of_equals(chosen, order)
    )
    expected.add((chosen.meeting, chosen.start))
    merges.push(chosen)
  }

  expect Set.of(found.map(imbalance => imbalance.limits())) == expected
  expect found.size == expected.size

  exits = entries.map(entry => entry.opposite())
  for imbalance in found {
    Imbalance { split, merge, shorter, longer } = imbalance
    expect longer.length * 100 > shorter.length * (100 + design.max_imbalance)
    if split is some(end) { expect exits.has(end) }
    if merge is some(end) { expect entries.has(end) }
    if splits.first_where(parting => (parting.start, parting.meeting) == imbalance.limits())
        is some(parting) {
      expect imbalance.is_measured_in(parting)
        and entries.has(shorter.end)
        and entries.has(longer.end)
    } else {
      expect merges.any(
        parting => (parting.meeting, parting.start) == imbalance.limits()
          and imbalance.is_measured_in(parting)
      )
      expect exits.has(shorter.end) and exits.has(longer.end)
    }
  }

  found
}

test "imbalances have the model's places, branches and lengths" (seed: u64, mistakes: Mistakes) {
  _ = compare_with_model(random_wiring(seed, []))
  _ = compare_with_model(random_wiring(seed, mistakes))
  _ = compare_with_model(woven_coil(seed))
  _ = compare_with_model(braided_coil(seed))
}

test "the braided coils often have an uneven merge that only shows from a split" {
  var count = 0
  for seed in 0..300 {
    design = Coil { ..braided_coil(u64(seed)), max_imbalance: 45 }
    if compare_with_model(design).any(one => one.split is not none and one.merge is not none) {
      count += 1
    }
  }

  expect count >= 150
}

test "the random coils have imbalances with and without a split, and a merge" {
  var shapes = Map<(Bool, Bool), Int>()
  for seed in 0..1000 {
    for imbalance in compare_with_model(random_wiring(u64(seed), [])) {
      shapes.increment((imbalance.split is none, imbalance.merge is none))
    }
  }

  expect shapes.size == 4 and shapes.all((_, count) => count >= 20)
}

fn imbalance_count(design: Coil, max_imbalance: Percent) -> Int {
  find_faults(Coil { ..design, max_imbalance }, flow.follow(design)).size
}

test "a coil is even just when any two ways between the same places are" (seed: u64) {
  for design in [random_wiring(seed, []), woven_coil(seed), braided_coil(seed)] {
    limit = model.least_limit(model.model_of(design).paths)
    expect imbalance_count(design, limit) == 0
    if limit > 0 { expect imbalance_count(design, limit - 1) > 0 }
  }
}

test "the woven coils often have their worst branches where not all of them meet" {
  var hidden_count = 0
  for seed in 0..200 {
    paths = model.model_of(woven_coil(u64(seed))).paths
    limit = model.least_limit(paths) - 1
    if limit >= 0
        and model.uneven_partings(paths, limit).is_empty()
        and model.uneven_partings(paths.map(path => path.reversed()), limit).is_empty() {
      hidden_count += 1
    }
  }

  expect hidden_count >= 20
}

// This would run out of steps if each split cost as much as all that lies after it.
test "a manifold of many branches is quick, however they're shaped and collected" {
  design = manifold(List.filled(15_000, 2) + [4], each(0, 1), each(Collector.all))
  expect imbalance_count(design, 10_000_000) == 0
}
