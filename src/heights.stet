// Chooses which bends are tall. Of two pieces that overlap, one has to be tall and the other low.
// So one piece's height settles its whole group's, and a group has at most two plans.

import graph { UnionFind }
import ./coil { Coil, Face, Piece }
import ./collisions { Footprint }
import ./geometry { Gap }
import ./grid { units_per_micrometer }
import ./stock

// Each piece has two options, which are numbered by its place in the list of footprints.
fn as_low(at: Int) -> Int { 2 * at }
fn as_tall(at: Int) -> Int { 2 * at + 1 }

// A plan is a set of options that have to be taken together. It's known by the set's root.
type Plans { options: UnionFind, is_ruled_out: List<Bool> }

fn Plans.join(edit self, a: Size, b: Size, is_allowed: Bool) {
  (first, second) = (@options.find(a), @options.find(b))
  is_ruled_out = @is_ruled_out[first] or @is_ruled_out[second] or not is_allowed
  _ = @options.union(a, b)
  @is_ruled_out[@options.find(a)] = is_ruled_out
}

// Records that two pieces overlap. Returns true if that leaves their group with no plan.
fn Plans.add_overlap(edit self, placed: [Footprint], i: Size, j: Size, width: Gap) -> Bool {
  @join(as_tall(i), as_low(j), placed[i].can_cross_over(placed[j], width))
  @join(as_low(i), as_tall(j), placed[j].can_cross_over(placed[i], width))
  (low, tall) = (@options.find(as_low(i)), @options.find(as_tall(i)))

  // An odd ring of overlaps would need a piece to be both low and tall.
  if low == tall { @is_ruled_out[low] = true }
  @is_ruled_out[low] and @is_ruled_out[tall]
}

// Each option starts as a plan of its own. A piece that no size spans is low.
fn plans_from_stock(design: Coil, placed: [Footprint]) -> Plans {
  var is_ruled_out = List.filled(2 * placed.size, false)
  for at, footprint in placed {
    piece = footprint.piece
    may_be_tall = piece.fitting is :bend and stock.has_size_for(design, :tall, piece.from, piece.to)
    is_ruled_out[as_tall(at)] = not may_be_tall
    is_ruled_out[as_low(at)] =
      may_be_tall and not stock.has_size_for(design, :low, piece.from, piece.to)
  }

  Plans { options: UnionFind.new(), is_ruled_out }
}

// A tangle can have far too many overlaps to store, or even to test. So a pair is skipped if both
// of its pieces are known to have no plan.
fn find_plans(design: Coil, placed: [Footprint], width: Gap) -> Plans {
  var plans = plans_from_stock(design, placed), is_stuck = List.filled(placed.size, false)
  for i, first in placed {
    for j in i + 1..placed.size {
      second = placed[j]
      if second.path.left() - first.path.right() >= width { break }
      if (is_stuck[i] and is_stuck[j]) or first.path.is_far_from(second.path, width) { continue }
      if collisions.collide(first.path, second.path, width) {
        if plans.add_overlap(placed, i, j, width) {
          is_stuck[i] = true
          is_stuck[j] = true
        }
      }
    }
  }

  plans
}

// Of a group's two plans, the one with the lower rank is taken.
data Rank { tall_count: Size = 0, first_low_line: Int = Int.max_value() }

fn rank_plans(placed: [Footprint], roots: [Size]) -> List<Rank> {
  var ranks = List.filled(roots.size, Rank {})
  for at, footprint in placed {
    ranks[roots[as_tall(at)]].tall_count += 1
    edit rank = ranks[roots[as_low(at)]]
    rank.first_low_line = min(rank.first_low_line, footprint.piece.line)
  }

  ranks
}

// The roots only break a tie between bends on the same line, which a file can't have.
fn is_taken(is_ruled_out: [Bool], ranks: [Rank], plan: Size, other: Size) -> Bool {
  (a, b) = (ranks[plan], ranks[other])
  ranks_first = (a.tall_count, a.first_low_line, plan) < (b.tall_count, b.first_low_line, other)
  not is_ruled_out[plan] and (is_ruled_out[other] or ranks_first)
}

fn choose_on(design: Coil, face: Face) -> List<Piece> {
  placed = collisions.footprints_from_left(design, face)
  plans = find_plans(design, placed, design.grid.diameter * units_per_micrometer)
  roots = plans.options.labels(2 * placed.size)
  ranks = rank_plans(placed, roots)
  var tall = List<Piece>()
  for at, footprint in placed {
    if is_taken(plans.is_ruled_out, ranks, roots[as_tall(at)], roots[as_low(at)]) {
      tall.push(footprint.piece)
    }
  }

  tall
}

// Returns the tall bends. A group with no plan has none, so all of its overlaps are collisions.
pub fn choose(design: Coil) -> Set<Piece> {
  if design.tall_stock.is_empty() { return Set() }
  Set.of(choose_on(design, :front) + choose_on(design, :back))
}
