# Notes

## Open questions about the spec
- **May one bend pass over another?** A factory can sometimes nest a low bend under a tall one, but
  the spec gives no heights. Bends are judged flat, as seen on the face, so any overlap collides.
- **How unequal is "very unequal"?** The longest branch may have 25% more tubes than the shortest,
  unless the design sets another limit. Bends add nothing to a length.
- **How exactly must a size span its tubes?** The distance between staggered tubes is rarely a round
  number, so a size may be off by 0.1 mm, unless the design sets another tolerance.
- **What are splits and merges made of?** Each leg, from the stem to a branch, is judged as a bend.
- **Does stock run out?** The spec speaks only of sizes, so there are as many of each as are needed.
- **Is an unused tube in the way?** It's taken to be absent or flush with the face, so a bend may pass
  straight over it. If its end stands out, the factory couldn't fit that bend.
- **How narrow may a split or a merge be?** Its legs may overlap each other, as long as each keeps a
  diameter from the others' tubes. There's no least angle.
- **Do all the inlets share one supply?** They're taken to, so separate circuits are compared. A coil
  with a small separate circuit, such as a subcooler, fails unless the limit is raised for all.
- **Should every uneven circuit be marked?** An imbalance names just one pair, so if three circuits are
  too short, it takes three runs to be told of each.

## Rules that must always hold
1. A coil never passes unless every used tube has exactly one connection at each end.
2. A coil never passes unless every used tube lies on a path from an inlet to an outlet.
3. Flow always leaves a tube on the face opposite to the one where it entered. In a coil that passes,
   it goes only one way in each tube, and never comes back to one.
4. A bend passes only if a stocked size spans its two tubes.
5. A coil never passes if two connections need the same space on a face.
6. A coil never passes if one way through it is much longer than another, or if one way from a split
   to a merge is, whatever else is joined to them.
7. A sound coil passes, and every fault at a tube is marked on the drawing.

## Other rules
- Every tube that isn't listed as `unused` is a used tube.
- Branches are measured from where they part to where they meet again, or to their outlets. Those
  that merge are measured back to where they parted, or to their inlets.
- A merge where only some of a split's branches meet may go unnamed until that split's other imbalance
  is mended.
- Only tubes that are on a path count toward a length. No lengths are compared while the coil has a
  crowded end or a recirculation on a path, since its branches aren't defined then.
- Recirculation is a fault even if each tube in the loop also lies on a path.
- Flow is followed through every connection as it's written, even at a crowded end or an unused tube.
- A bend is as wide as a tube. It may touch another connection.
- Every bend that collides is named, but a pair is left out if both of its bends have been named.
- A design is refused if it names a tube that isn't in the grid, names one twice in a line, repeats a
  setting, or has tubes so fat that they overlap. Only one mistake is given, not always the earliest.
- A length may also be written with a plus sign or an exponent, as in `+2.54e1`.
- A line ends with LF, CR LF or CR, and one file may mix them.
- Tube names may be in either case. Keywords are in lower case.
