// Why the plans find a choice of heights for every group that has one.

part of heights

// ## What the plans record

spec fn plan_of(plans: Plans, option: Int) -> Int { plans.options.smallest_in_set(option) }

spec fn has_options(plans: Plans, count: Int) -> Bool {
  plans.is_ruled_out.size == count
    and every option in 0..count { 0 <= plan_of(plans, option) < count }
}

spec fn is_out(plans: Plans, option: Int) -> Bool {
  plans.is_ruled_out.get(plan_of(plans, option)) == true
}

spec fn has_no_plan(plans: Plans, at: Int) -> Bool {
  is_out(plans, 2 * at) and is_out(plans, 2 * at + 1)
}

// Plans are only ever joined or ruled out.
spec fn extends(plans: Plans, before: Plans) -> Bool {
  opaque
  count = before.is_ruled_out.size
  (every a in 0..count {
    if is_out(before, a) { is_out(plans, a) }
  })
    and every a in 0..count {
      every b in 0..count {
        if plan_of(before, a) == plan_of(before, b) { plan_of(plans, a) == plan_of(plans, b) }
      }
    }
}

spec fn records_stock(plans: Plans, design: Coil, placed: [Strip]) -> Bool {
  opaque
  every at in 0..placed.size {
    (may_be(design, placed[at].piece, false) or is_out(plans, 2 * at))
      and (may_be(design, placed[at].piece, true) or is_out(plans, 2 * at + 1))
  }
}

spec fn records_crossing(plans: Plans, placed: [Strip], over: Int, under: Int, width: Int) -> Bool {
  0 <= over < placed.size
    and 0 <= under < placed.size
    and plan_of(plans, 2 * over + 1) == plan_of(plans, 2 * under)
    and (collisions.has_room_under(placed[over], placed[under], width)
      or is_out(plans, 2 * over + 1))
}

spec fn records_pair(plans: Plans, placed: [Strip], i: Int, j: Int, width: Int) -> Bool {
  opaque
  0 <= i < placed.size
    and 0 <= j < placed.size
    and (not overlap(placed[i].path, placed[j].path, width)
      or (has_no_plan(plans, i) and has_no_plan(plans, j))
      or (records_crossing(plans, placed, i, j, width)
        and records_crossing(plans, placed, j, i, width)))
}

// ## A choice that works is never ruled out

spec fn allows_all(choice: Choice, placed: [Strip], width: Int) -> Bool {
  opaque
  every a in placed {
    every b in placed { allows(choice, a, b, width) }
  }
}

spec fn is_in_stock(choice: Choice, design: Coil, placed: [Strip]) -> Bool {
  opaque
  every a in placed {
    if choice.group.has(a) { may_be(design, a.piece, choice.tall.has(a.piece)) }
  }
}

spec fn takes(choice: Choice, placed: [Strip], option: Int) -> Bool {
  0 <= option < 2 * placed.size
    and choice.group.has(placed[option / 2])
    and choice.tall.has(placed[option / 2].piece) == (option % 2 == 1)
}

// The choice takes each plan whole or not at all, and takes none that's ruled out.
spec fn admits(plans: Plans, placed: [Strip], choice: Choice) -> Bool {
  opaque
  every option in 0..2 * placed.size {
    takes(choice, placed, option) == takes(choice, placed, plan_of(plans, option))
      and not (takes(choice, placed, option) and is_out(plans, option))
  }
}

spec fn loses_no_choice(plans: Plans, before: Plans, placed: [Strip], width: Int) -> Bool {
  opaque
  every choice: Choice {
    if allows_all(choice, placed, width) and admits(before, placed, choice) {
      admits(plans, placed, choice)
    }
  }
}

spec fn follows(plans: Plans, before: Plans, placed: [Strip], width: Int) -> Bool {
  has_options(plans, 2 * placed.size)
    and before.is_ruled_out.size == 2 * placed.size
    and extends(plans, before)
    and loses_no_choice(plans, before, placed, width)
}

proof fn follows_in_turn(last: Plans, middle: Plans, first: Plans, placed: [Strip], width: Int) {
  require follows(last, middle, placed, width), follows(middle, first, placed, width)
  claim follows(last, first, placed, width)
}

// ## One overlap

// Whether the plans are as they were before, but with those of these two options made one.
spec fn is_joined(plans: Plans, before: Plans, a: Int, b: Int, is_allowed: Bool) -> Bool {
  opaque
  (first, second) = (plan_of(before, a), plan_of(before, b))
  every option in 0..before.is_ruled_out.size {
    if plan_of(before, option) == first or plan_of(before, option) == second {
      plan_of(plans, option) == min(first, second)
        and is_out(plans, option) == (is_out(before, a) or is_out(before, b) or not is_allowed)
    } else {
      plan_of(plans, option) == plan_of(before, option)
        and is_out(plans, option) == is_out(before, option)
    }
  }
}

proof fn crossing_follows(
  plans: Plans,
  before: Plans,
  placed: [Strip],
  over: Int,
  under: Int,
  width: Gap,
) {
  require has_options(before, 2 * placed.size), has_options(plans, 2 * placed.size)
  require 0 <= over < placed.size,
    0 <= under < placed.size,
    overlap(placed[over].path, placed[under].path, width)

  spec has_room = collisions.has_room_under(placed[over], placed[under], width)

  require is_joined(plans, before, 2 * over + 1, 2 * under, has_room)

  claim follows(plans, before, placed, width)
    and records_crossing(plans, placed, over, under, width)

  collisions.order_is_ignored(placed[over].path, placed[under].path, width)
  prove every choice: Choice {
    if allows_all(choice, placed, width) and admits(before, placed, choice) {
      admits(plans, placed, choice)
    }
  }
}

// Ruling a plan out is the same as joining it to itself, where that isn't allowed.
spec fn rules_out_ring(plans: Plans, before: Plans, at: Int) -> Bool {
  is_joined(plans, before, 2 * at, 2 * at, plan_of(before, 2 * at) != plan_of(before, 2 * at + 1))
}

proof fn ring_follows(plans: Plans, before: Plans, placed: [Strip], at: Int, width: Gap) {
  require has_options(before, 2 * placed.size), has_options(plans, 2 * placed.size)
  require 0 <= at < placed.size, rules_out_ring(plans, before, at)
  claim follows(plans, before, placed, width)
}

proof fn overlap_follows(
  before: Plans,
  one_way: Plans,
  both_ways: Plans,
  plans: Plans,
  placed: [Strip],
  i: Int,
  j: Int,
  width: Gap,
) {
  require has_options(before, 2 * placed.size), has_options(one_way, 2 * placed.size)
  require has_options(both_ways, 2 * placed.size), has_options(plans, 2 * placed.size)
  require 0 <= i < placed.size, 0 <= j < placed.size, overlap(placed[i].path, placed[j].path, width)
  require is_joined(
    one_way,
    before,
    2 * i + 1,
    2 * j,
    collisions.has_room_under(placed[i], placed[j], width),
  )
  require is_joined(
    both_ways,
    one_way,
    2 * j + 1,
    2 * i,
    collisions.has_room_under(placed[j], placed[i], width),
  )
  require rules_out_ring(plans, both_ways, i)
  claim follows(plans, before, placed, width) and records_pair(plans, placed, i, j, width)
  claim has_no_plan(plans, i) == has_no_plan(plans, j)

  collisions.order_is_ignored(placed[i].path, placed[j].path, width)
  crossing_follows(one_way, before, placed, i, j, width)
  crossing_follows(both_ways, one_way, placed, j, i, width)
  ring_follows(plans, both_ways, placed, i, width)
  follows_in_turn(plans, both_ways, one_way, placed, width)
}

// ## The sweep

spec fn is_fresh(plans: Plans, design: Coil, placed: [Strip]) -> Bool {
  plans.is_ruled_out.size == 2 * placed.size
    and (every option in 0..2 * placed.size { plan_of(plans, option) == option })
    and every at in 0..placed.size {
      plans.is_ruled_out[2 * at] != may_be(design, placed[at].piece, false)
        and plans.is_ruled_out[2 * at + 1] != may_be(design, placed[at].piece, true)
    }
}

// Whether the plans have each pair that the sweep meets before it comes to this one.
spec fn has_swept(
  plans: Plans,
  fresh: Plans,
  placed: [Strip],
  is_stuck: [Bool],
  first: Int,
  second: Int,
  width: Int,
) -> Bool {
  follows(plans, fresh, placed, width)
    and is_stuck.size == placed.size
    and (every at in 0..placed.size {
      if is_stuck[at] { has_no_plan(plans, at) }
    })
    and every i in 0..placed.size {
      every j in i + 1..placed.size {
        if i < first or (i == first and j < second) { records_pair(plans, placed, i, j, width) }
      }
    }
}

proof fn pairs_are_skipped(
  plans: Plans,
  fresh: Plans,
  placed: [Strip],
  is_stuck: [Bool],
  i: Int,
  from: Int,
  to: Int,
  width: Gap,
) {
  require 0 <= i < from <= to <= placed.size,
    has_swept(plans, fresh, placed, is_stuck, i, from, width)
  require every j in from..to {
    (is_stuck[i] and is_stuck[j]) or not overlap(placed[i].path, placed[j].path, width)
  }

  claim has_swept(plans, fresh, placed, is_stuck, i, to, width)
}

proof fn pair_is_added(
  plans: Plans,
  before: Plans,
  fresh: Plans,
  placed: [Strip],
  is_stuck: [Bool],
  was_stuck: [Bool],
  i: Int,
  j: Int,
  width: Gap,
) {
  require 0 <= i < j < placed.size, has_swept(before, fresh, placed, was_stuck, i, j, width)
  require follows(plans, before, placed, width), records_pair(plans, placed, i, j, width)
  require is_stuck.size == placed.size,
    every at in 0..placed.size {
      if is_stuck[at] { was_stuck[at] or has_no_plan(plans, at) }
    }

  claim has_swept(plans, fresh, placed, is_stuck, i, j + 1, width)
}

spec fn is_finished(plans: Plans, design: Coil, placed: [Strip], width: Int) -> Bool {
  opaque
  has_options(plans, 2 * placed.size)
    and records_stock(plans, design, placed)
    and (every i in 0..placed.size {
      every j in 0..placed.size { records_pair(plans, placed, i, j, width) }
    })
    and every choice: Choice {
      if is_in_stock(choice, design, placed) and allows_all(choice, placed, width) {
        admits(plans, placed, choice)
      }
    }
}

proof fn all_are_swept(
  plans: Plans,
  fresh: Plans,
  design: Coil,
  placed: [Strip],
  is_stuck: [Bool],
  width: Gap,
) {
  require is_fresh(fresh, design, placed),
    has_swept(plans, fresh, placed, is_stuck, placed.size, 0, width)
  claim is_finished(plans, design, placed, width)

  prove every i in 0..placed.size {
    every j in 0..placed.size { records_pair(plans, placed, i, j, width) }
  } by {
    collisions.order_is_ignored(placed[i].path, placed[j].path, width)
  }
}

// ## The plans that are taken

spec fn beats(is_ruled_out: [Bool], ranks: [Rank], plan: Int, other: Int) -> Bool {
  a = ranks.get(plan) else return false
  b = ranks.get(other) else return false
  ranks_first = if a.tall_count != b.tall_count {
    a.tall_count < b.tall_count
  } else if a.first_low != b.first_low {
    a.first_low < b.first_low
  } else {
    plan < other
  }

  is_ruled_out.get(plan) != true and (is_ruled_out.get(other) == true or ranks_first)
}

spec fn is_raised(plans: Plans, ranks: [Rank], at: Int) -> Bool {
  opaque
  beats(plans.is_ruled_out, ranks, plan_of(plans, 2 * at + 1), plan_of(plans, 2 * at))
}

spec fn lists_raised(
  tall: [Piece],
  plans: Plans,
  ranks: [Rank],
  placed: [Strip],
  end: Int,
) -> Bool {
  every piece: Piece {
    tall.has(piece) == any at in 0..min(end, placed.size) {
      placed[at].piece == piece and is_raised(plans, ranks, at)
    }
  }
}

spec fn agrees_on(face: Face, chosen: Set<Piece>, tall: [Piece]) -> Bool {
  opaque
  every piece: Piece {
    if piece.face == face { chosen.has(piece) == tall.has(piece) }
  }
}

// A design can hold the same piece twice, so a piece is tall if any of its places is raised.
spec fn is_taken_from(tall: Set<Piece>, plans: Plans, ranks: [Rank], placed: [Strip]) -> Bool {
  opaque
  ranks.size == 2 * placed.size and every strip in placed {
    tall.has(strip.piece)
      == any at in 0..placed.size { placed[at] == strip and is_raised(plans, ranks, at) }
  }
}

// What's raised over something has room for it, and that something may be low, and is.
proof fn raised_has_room(
  plans: Plans,
  ranks: [Rank],
  design: Coil,
  placed: [Strip],
  over: Int,
  under: Int,
  width: Gap,
) {
  require is_finished(plans, design, placed, width),
    0 <= over < placed.size,
    0 <= under < placed.size
  require is_raised(plans, ranks, over), overlap(placed[over].path, placed[under].path, width)
  claim collisions.has_room_under(placed[over], placed[under], width)
  claim not is_raised(plans, ranks, under) and may_be(design, placed[under].piece, false)

  prove records_pair(plans, placed, over, under, width) and records_stock(plans, design, placed)
}

// Where a choice works, each piece has two different plans, and one of them is taken.
proof fn one_plan_is_taken(
  plans: Plans,
  ranks: [Rank],
  design: Coil,
  placed: [Strip],
  choice: Choice,
  i: Int,
  j: Int,
  width: Gap,
) {
  require is_finished(plans, design, placed, width), ranks.size == 2 * placed.size
  require 0 <= i < placed.size,
    0 <= j < placed.size,
    admits(plans, placed, choice),
    choice.group.has(placed[i])
  claim is_raised(plans, ranks, i) or may_be(design, placed[i].piece, false)
  claim if overlap(placed[i].path, placed[j].path, width) {
    is_raised(plans, ranks, i) or is_raised(plans, ranks, j)
  }

  prove plan_of(plans, 2 * i) != plan_of(plans, 2 * i + 1) and not has_no_plan(plans, i)
}

spec fn is_settled(
  tall: Set<Piece>,
  plans: Plans,
  ranks: [Rank],
  design: Coil,
  placed: [Strip],
  width: Int,
) -> Bool {
  is_finished(plans, design, placed, width) and is_taken_from(tall, plans, ranks, placed)
}

proof fn tall_has_room(
  tall: Set<Piece>,
  plans: Plans,
  ranks: [Rank],
  design: Coil,
  placed: [Strip],
  a: Strip,
  b: Strip,
  width: Gap,
) {
  require is_settled(tall, plans, ranks, design, placed, width), placed.has(a), placed.has(b)
  claim if tall.has(a.piece) { may_be(design, a.piece, true) }
  claim if tall.has(a.piece) and overlap(a.path, b.path, width) {
    collisions.has_room_under(a, b, width)
      and not tall.has(b.piece)
      and may_be(design, b.piece, false)
  }

  prove every over in 0..placed.size {
    every under in 0..placed.size {
      if placed[over] == a
          and placed[under] == b
          and is_raised(plans, ranks, over)
          and overlap(a.path, b.path, width) {
        collisions.has_room_under(a, b, width)
          and not is_raised(plans, ranks, under)
          and may_be(design, b.piece, false)
      }
    }
  } by {
    raised_has_room(plans, ranks, design, placed, over, under, width)
  }
}

proof fn pair_works(
  tall: Set<Piece>,
  plans: Plans,
  ranks: [Rank],
  design: Coil,
  placed: [Strip],
  choice: Choice,
  i: Int,
  j: Int,
  width: Gap,
) {
  require is_settled(tall, plans, ranks, design, placed, width),
    0 <= i < placed.size,
    0 <= j < placed.size
  require is_in_stock(choice, design, placed),
    allows_all(choice, placed, width),
    choice.group.has(placed[i])
  claim may_be(design, placed[i].piece, tall.has(placed[i].piece))
  claim not clash(tall, placed[i], placed[j], width)

  collisions.order_is_ignored(placed[i].path, placed[j].path, width)
  one_plan_is_taken(plans, ranks, design, placed, choice, i, j, width)
  tall_has_room(tall, plans, ranks, design, placed, placed[i], placed[j], width)
  tall_has_room(tall, plans, ranks, design, placed, placed[j], placed[i], width)
}

// A strip that overlaps nothing is a group by itself, and the stock always gives it a choice.
proof fn clear_strip_is_in_stock(
  tall: Set<Piece>,
  plans: Plans,
  ranks: [Rank],
  design: Coil,
  placed: [Strip],
  at: Int,
  width: Gap,
) {
  require is_settled(tall, plans, ranks, design, placed, width), 0 <= at < placed.size
  require every other in placed { not clash(tall, placed[at], other, width) }
  claim may_be(design, placed[at].piece, tall.has(placed[at].piece))

  strip = placed[at]
  tall_has_room(tall, plans, ranks, design, placed, strip, strip, width)
  if placed.first_where(other => overlap(strip.path, other.path, width)) is some(other) {
    collisions.order_is_ignored(strip.path, other.path, width)
    tall_has_room(tall, plans, ranks, design, placed, other, strip, width)
  } else if not may_be(design, strip.piece, false) {
    alone = Choice { group: [strip], tall: [strip.piece] }
    pair_works(tall, plans, ranks, design, placed, alone, at, at, width)
  }
}

// ## A face

spec fn lists_face(placed: [Strip], design: Coil, face: Face) -> Bool {
  every strip: Strip { placed.has(strip) == is_strip(design, face, strip) }
}

proof fn works_on_list(design: Coil, face: Face, placed: [Strip], choice: Choice) {
  require lists_face(placed, design, face)
  claim works(design, face, choice)
    == (is_in_stock(choice, design, placed)
      and allows_all(choice, placed, 2 * design.grid.diameter))
}

proof fn choice_is_matched(
  tall: Set<Piece>,
  plans: Plans,
  ranks: [Rank],
  design: Coil,
  placed: [Strip],
  choice: Choice,
  width: Gap,
) {
  require is_settled(tall, plans, ranks, design, placed, width)
  require is_in_stock(choice, design, placed), allows_all(choice, placed, width)
  claim is_in_stock(with_heights(choice, tall), design, placed)
  claim allows_all(with_heights(choice, tall), placed, width)

  prove every i in 0..placed.size {
    if choice.group.has(placed[i]) { may_be(design, placed[i].piece, tall.has(placed[i].piece)) }
  } by {
    pair_works(tall, plans, ranks, design, placed, choice, i, i, width)
  }

  prove every i in 0..placed.size {
    every j in 0..placed.size {
      if choice.group.has(placed[i]) { not clash(tall, placed[i], placed[j], width) }
    }
  } by {
    pair_works(tall, plans, ranks, design, placed, choice, i, j, width)
  }
}

proof fn settled_face_works(
  design: Coil,
  face: Face,
  placed: [Strip],
  plans: Plans,
  ranks: [Rank],
  tall: Set<Piece>,
) {
  require lists_face(placed, design, face),
    is_settled(tall, plans, ranks, design, placed, 2 * design.grid.diameter)
  claim misses_no_choice(design, face, tall) and keeps_to_stock(design, face, tall)

  width = 2 * design.grid.diameter
  prove every choice: Choice {
    if works(design, face, choice) { works(design, face, with_heights(choice, tall)) }
  } by {
    works_on_list(design, face, placed, choice)
    choice_is_matched(tall, plans, ranks, design, placed, choice, width)
  }

  prove every at in 0..placed.size {
    if collisions.has_no_collision(design, tall, face) {
      may_be(design, placed[at].piece, tall.has(placed[at].piece))
    }
  } by {
    clear_strip_is_in_stock(tall, plans, ranks, design, placed, at, width)
  }
}

proof fn listed_are_taken(
  design: Coil,
  face: Face,
  placed: [Strip],
  plans: Plans,
  ranks: [Rank],
  tall: [Piece],
  chosen: Set<Piece>,
) {
  require ranks.size == 2 * placed.size,
    lists_raised(tall, plans, ranks, placed, placed.size),
    agrees_on(face, chosen, tall)
  require lists_face(placed, design, face)
  claim is_taken_from(chosen, plans, ranks, placed)
}

proof fn listed_plans_work(
  design: Coil,
  face: Face,
  placed: [Strip],
  plans: Plans,
  ranks: [Rank],
  tall: [Piece],
) {
  require lists_face(placed, design, face),
    is_finished(plans, design, placed, 2 * design.grid.diameter)
  require ranks.size == 2 * placed.size, lists_raised(tall, plans, ranks, placed, placed.size)
  claim every piece in tall { piece.face == face }
  claim every chosen: Set<Piece> {
    if agrees_on(face, chosen, tall) {
      misses_no_choice(design, face, chosen) and keeps_to_stock(design, face, chosen)
    }
  } by {
    listed_are_taken(design, face, placed, plans, ranks, tall, chosen)
    settled_face_works(design, face, placed, plans, ranks, chosen)
  }
}

proof fn low_is_the_only_choice(design: Coil, face: Face, tall: Set<Piece>) {
  require design.tall_stock.is_empty(), tall.is_empty()
  claim misses_no_choice(design, face, tall) and keeps_to_stock(design, face, tall)
}

// ## What it means for the faults

pub proof fn working_group_is_not_blamed(
  design: Coil,
  tall: Set<Piece>,
  fault: Fault,
  face: Face,
  choice: Choice,
) {
  require misses_no_choice(design, face, tall), works(design, face, choice)
  require collisions.is_clash(fault, design, tall)
  claim not blames(fault, design, face, choice)

  width = 2 * design.grid.diameter
  ours = with_heights(choice, tall)
  prove works(design, face, ours)
  prove every a: Strip {
    every b: Strip {
      every strip in choice.group {
        if is_strip(design, a.piece.face, a)
            and is_strip(design, a.piece.face, b)
            and is_strip(design, face, strip)
            and (strip.piece == a.piece or strip.piece == b.piece) {
          not clash(tall, a, b, width)
        }
      }
    }
  } by {
    prove a.piece.face == face
    collisions.piece_has_one_strip(design, face, strip, a)
    collisions.piece_has_one_strip(design, face, strip, b)
    collisions.order_is_ignored(a.path, b.path, width)
    prove allows(ours, a, b, width) and allows(ours, b, a, width)
  }
}

pub proof fn clear_piece_keeps_to_stock(
  design: Coil,
  tall: Set<Piece>,
  connection: Connection,
  piece: Piece,
) {
  require design.connections.has(connection),
    coil.is_piece_of(connection, piece),
    ends.stays_in_grid(design)
  require keeps_to_stock(design, connection.face, tall),
    collisions.has_no_collision(design, tall, connection.face)
  claim may_be(design, piece, tall.has(piece))

  strip = Strip {
    piece,
    path: Segment { from: design.grid.center(piece.from), to: design.grid.center(piece.to) },
  }

  prove is_strip(design, connection.face, strip)
}
