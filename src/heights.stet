// Chooses which bends are tall. Of two pieces that overlap, one has to be tall and the other low.
// So one piece's height settles its whole group's, and a group has at most two plans.

part proofs/heights

import graph { UnionFind }
import ./coil { Coil, Connection, Face, Piece }
import ./collisions { Strip, clash, is_strip, overlap }
import ./ends
import ./faults { Fault }
import ./geometry { Gap, Segment }
import ./grid { units_per_micrometer }
import ./stock

// Whether the stock lets the piece be tall, or be low. A piece that no size spans is low.
pub spec fn may_be(design: Coil, piece: Piece, is_tall: Bool) -> Bool {
  opaque
  has_tall_size = piece.fitting is :bend and stock.is_stocked(design, :tall, piece.from, piece.to)
  if is_tall {
    has_tall_size
  } else {
    not has_tall_size or stock.is_stocked(design, :low, piece.from, piece.to)
  }
}

// Some strips, and the heights that someone might give them.
pub spec data Choice { group: List<Strip>, tall: List<Piece> }

spec fn with_heights(choice: Choice, tall: Set<Piece>) -> Choice {
  Choice { ..choice, tall: tall.keys() }
}

// If the first strip is in the group and overlaps the second, then the second is in the group too,
// and their heights allow the overlap.
spec fn allows(choice: Choice, a: Strip, b: Strip, width: Int) -> Bool {
  if not choice.group.has(a) or not overlap(a.path, b.path, width) { return true }
  choice.group.has(b)
    and collisions.may_overlap(a, choice.tall.has(a.piece), b, choice.tall.has(b.piece), width)
}

// Whether the choice covers whole groups, keeps to the stock and allows all of their overlaps.
pub spec fn works(design: Coil, face: Face, choice: Choice) -> Bool {
  opaque
  every a: Strip {
    if is_strip(design, face, a) and choice.group.has(a) {
      may_be(design, a.piece, choice.tall.has(a.piece)) and every b: Strip {
        if is_strip(design, face, b) { allows(choice, a, b, 2 * design.grid.diameter) }
      }
    }
  }
}

// Whether these heights work for every group that any heights work for.
pub spec fn misses_no_choice(design: Coil, face: Face, tall: Set<Piece>) -> Bool {
  opaque
  every choice: Choice {
    if works(design, face, choice) { works(design, face, with_heights(choice, tall)) }
  }
}

// Whether the fault is a collision that names a piece in one of the choice's groups.
pub spec fn blames(fault: Fault, design: Coil, face: Face, choice: Choice) -> Bool {
  opaque
  fault is :collision(a, b) and any strip in choice.group {
    is_strip(design, face, strip) and (strip.piece == a or strip.piece == b)
  }
}

// A bend that has to be tall is only left low on a face that has a collision.
pub spec fn keeps_to_stock(design: Coil, face: Face, tall: Set<Piece>) -> Bool {
  opaque
  every strip: Strip {
    if is_strip(design, face, strip) and collisions.has_no_collision(design, tall, face) {
      may_be(design, strip.piece, tall.has(strip.piece))
    }
  }
}

// Each piece has two options, which are numbered by its place in the list of strips.
fn as_low(at: Int) -> Int { 2 * at }
fn as_tall(at: Int) -> Int { 2 * at + 1 }

// A plan is a set of options that have to be taken together. It's known by the set's root.
type Plans { options: UnionFind, is_ruled_out: List<Bool> }

fn Plans.join(edit self, a: Size, b: Size, is_allowed: Bool) {
  proved require has_options(self, @is_ruled_out.size),
    a < @is_ruled_out.size,
    b < @is_ruled_out.size
  claim has_options(self, (old self).is_ruled_out.size)
    and is_joined(self, old self, a, b, is_allowed)

  (first, second) = (@options.find(a), @options.find(b))
  is_ruled_out = @is_ruled_out[first] or @is_ruled_out[second] or not is_allowed
  _ = @options.union(a, b)
  @is_ruled_out[@options.find(a)] = is_ruled_out
}

// Records that two pieces overlap. Returns true if that leaves their group with no plan.
fn Plans.add_overlap(edit self, placed: [Strip], i: Size, j: Size, width: Gap) -> Bool {
  proved require has_options(self, 2 * placed.size), i < placed.size, j < placed.size
  proved require overlap(placed[i].path, placed[j].path, width)
  claim follows(self, old self, placed, width) and records_pair(self, placed, i, j, width)
  claim if result { has_no_plan(self, i) and has_no_plan(self, j) }

  @join(as_tall(i), as_low(j), placed[i].can_cross_over(placed[j], width))
  spec one_way = self
  @join(as_tall(j), as_low(i), placed[j].can_cross_over(placed[i], width))
  spec both_ways = self
  (low, tall) = (@options.find(as_low(i)), @options.find(as_tall(i)))

  // An odd ring of overlaps would need a piece to be both low and tall.
  if low == tall { @is_ruled_out[low] = true }
  proof overlap_follows(old self, one_way, both_ways, self, placed, i, j, width)
  @is_ruled_out[low] and @is_ruled_out[tall]
}

// Each option starts as a plan of its own. A piece that no size spans is low.
fn plans_from_stock(design: Coil, placed: [Strip]) -> Plans {
  claim is_fresh(result, design, placed)

  var is_ruled_out = List.filled(2 * placed.size, false)
  for at, strip in placed {
    invariant every k in 0..at {
      is_ruled_out[2 * k] != may_be(design, placed[k].piece, false)
        and is_ruled_out[2 * k + 1] != may_be(design, placed[k].piece, true)
    }

    may_be_tall = stock.has_size_for(design, :tall, strip.piece)
    is_ruled_out[as_tall(at)] = not may_be_tall
    is_ruled_out[as_low(at)] = may_be_tall and not stock.has_size_for(design, :low, strip.piece)
  }

  Plans { options: UnionFind.new(), is_ruled_out }
}

// The overlaps aren't stored, since a tangle has far too many. A piece is stuck once it's known to
// have no plan, and an overlap of two such pieces can change nothing.
fn find_plans(design: Coil, placed: [Strip], width: Gap) -> Plans {
  proved require collisions.is_from_left(placed)
  claim is_finished(result, design, placed, width)

  var plans = plans_from_stock(design, placed), is_stuck = List.filled(placed.size, false)
  spec fresh = plans
  for i in 0..placed.size {
    // The plans record every overlap so far, and have ruled out no choice that works.
    invariant has_swept(plans, fresh, placed, is_stuck, i, 0, width)

    var last = i
    while collisions.next_overlap(placed, is_stuck, i, last, width) is some(j) {
      // The same holds partway through one piece's neighbors.
      invariant i <= last < placed.size
        and has_swept(plans, fresh, placed, is_stuck, i, last + 1, width)
      decreases placed.size - last

      proof pairs_are_skipped(plans, fresh, placed, is_stuck, i, last + 1, j, width)
      spec (before, was_stuck) = (plans, is_stuck)
      last = j
      if plans.add_overlap(placed, i, j, width) {
        is_stuck[i] = true
        is_stuck[j] = true
      }

      proof pair_is_added(plans, before, fresh, placed, is_stuck, was_stuck, i, j, width)
    }
  }

  proof all_are_swept(plans, fresh, design, placed, is_stuck, width)
  plans
}

// Of a group's two plans, the one with the lower rank is taken. `first_low` has the line and the
// step of the plan's first-written low piece.
data Rank { tall_count: Size = 0, first_low: (Int, Int) = (Int.max_value(), 0) }

fn rank_plans(placed: [Strip], roots: [Size]) -> List<Rank> {
  claim result.size == roots.size

  var ranks = List.filled(roots.size, Rank {})
  for at, strip in placed {
    ranks[roots[as_tall(at)]].tall_count += 1
    edit rank = ranks[roots[as_low(at)]]
    rank.first_low = min(rank.first_low, (strip.piece.line, strip.piece.step))
  }

  ranks
}

// The roots only break a tie between bends with the same line and step, which a file can't have.
fn is_taken(is_ruled_out: [Bool], ranks: [Rank], plan: Size, other: Size) -> Bool {
  claim result == beats(is_ruled_out, ranks, plan, other)

  (a, b) = (ranks[plan], ranks[other])
  ranks_first = (a.tall_count, a.first_low, plan) < (b.tall_count, b.first_low, other)
  not is_ruled_out[plan] and (is_ruled_out[other] or ranks_first)
}

fn choose_on(design: Coil, face: Face) -> List<Piece> {
  claim every piece in result { piece.face == face }
  claim every chosen: Set<Piece> {
    if agrees_on(face, chosen, result) {
      misses_no_choice(design, face, chosen) and keeps_to_stock(design, face, chosen)
    }
  }

  placed = collisions.strips_from_left(design, face)
  plans = find_plans(design, placed, design.grid.diameter * units_per_micrometer)
  roots = plans.options.labels(2 * placed.size)
  ranks = rank_plans(placed, roots)
  var tall = List<Piece>()
  for at, strip in placed {
    invariant lists_raised(tall, plans, ranks, placed, at)

    if is_taken(plans.is_ruled_out, ranks, roots[as_tall(at)], roots[as_low(at)]) {
      tall.push(strip.piece)
    }
  }

  proof listed_plans_work(design, face, placed, plans, ranks, tall)
  tall
}

// Returns the tall bends. A group with no plan has none, so all of its overlaps are collisions.
pub fn choose(design: Coil) -> Set<Piece> {
  claim every face: Face {
    misses_no_choice(design, face, result) and keeps_to_stock(design, face, result)
  }

  if design.tall_stock.is_empty() {
    proof low_is_the_only_choice(design, :front, Set())
    proof low_is_the_only_choice(design, :back, Set())  // The faces are alike in this.
    return Set()
  }

  Set.of(choose_on(design, :front) + choose_on(design, :back))
}
