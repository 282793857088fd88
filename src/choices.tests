// A plain model of the heights, which tries every choice in each group. It calls none of the code
// that it checks.

import ./coil { Coil }
import ./measures { Strip }

fn group_of(design: Coil, all: [Strip], first: Strip) -> List<Strip> {
  var group: List<Strip> = [first], at = 0
  while at < group.size {
    for other in all {
      if measures.overlap(design.grid, group[at], other) { group.push_unique(other) }
    }

    at += 1
  }

  group
}

// Every list of tall bends that the stock allows.
fn choices_for(design: Coil, group: [Strip]) -> List<List<Strip>> {
  var choices: List<List<Strip>> = [[]]
  for strip in group.filter(strip => measures.has_tall_size(design, strip)) {
    raised = choices.map(tall => tall + [strip])
    choices = if measures.is_spanned(design, strip, design.stock) {
      choices + raised
    } else {
      raised
    }
  }

  choices
}

// `options` counts the choices that allow every overlap in the group.
pub data Group { strips: List<Strip>, options: Int, is_tie: Bool, tall: List<Strip> }

fn settle(design: Coil, strips: [Strip]) -> Group {
  pairs =
    strips.flat_map(a => strips.filter(b => measures.overlap(design.grid, a, b)).map(b => (a, b)))
  working = choices_for(design, strips).filter(tall => {
    pairs.all(((a, b)) => measures.is_allowed(design.grid, tall, a, b))
  })

  first = strips.filter(strip => strip.fitting is :bend).min_by(strip => (strip.line, strip.step))
  best = working.min_by(tall => (tall.size, tall.any(strip => first == strip)))
  Group {
    strips: copy strips,
    options: working.size,
    is_tie: working.count(tall => tall.size == best?.size) > 1,
    tall: best else [],
  }
}

pub fn groups(design: Coil) -> List<Group> {
  all = measures.strips(design)
  var found = List<Group>()
  for strip in all {
    if not found.any(group => group.strips.has(strip)) {
      found.push(settle(design, group_of(design, all, strip)))
    }
  }

  found
}

pub fn tall_bends(design: Coil) -> List<Strip> { groups(design).flat_map(group => group.tall) }

// The strips that overlap another, in a group that no choice of heights suits.
pub fn colliding(design: Coil) -> List<Strip> {
  groups(design).filter(group => group.options == 0).flat_map(group => group.strips)
}
