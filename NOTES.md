# Notes

## Rules that must always hold
1. A coil never passes unless every used tube has exactly one connection at each end, and lies on a
   path from an inlet to an outlet. Every tube that isn't listed as `unused` is a used tube.
2. Flow always leaves a tube on the face opposite to the one where it entered. In a coil that passes,
   it goes only one way in each tube, never comes back to one, and goes through a circuit line's tubes
   in just the order that the line lists them.
3. A bend or a leg passes only if a stocked size of its height spans its two tubes. A leg is low.
4. A coil never passes if two connections need the same space on a face. The only overlap that's
   allowed is a tall bend over a low bend or leg that keeps a diameter from both of its tubes. A group
   is never given a collision if some choice of heights would allow all of its overlaps.
5. A coil never passes if one way through it is much longer than another, or if one way from a split
   to a merge is, whatever else is joined to them.
6. A sound coil passes, and every fault at a tube is marked on the drawing.
7. The parts list gives the heights that the coil passed with. It names every bend and leg exactly
   once, with a stocked size that spans it, and its counts agree with its faces.
8. A coil gets the same report and the same parts list whether its circuits are written on one line or
   the long way, apart from the line numbers that faults cite.
9. Repeating a connection's line further down a design never changes the list of circuits.
10. A "no stocked size" fault never gives a bare span that a size the part could use would fit.

## Other rules

### Reading a design
- A line ends with LF, CR LF or CR, and one file may mix them.
- Tube names may be in either case. Keywords are in lower case.
- A length may also be written with a plus sign or an exponent, as in `+2.54e1`.
- A design is refused if it names a tube that isn't in the grid, names one twice in a line, has a
  circuit line with no tubes, repeats a setting, or has tubes so fat that they overlap. A tube that's
  in two circuit lines isn't refused, but has crowded ends.
- Only one mistake is given, not always the earliest. A circuit line is only called odd if nothing
  else is wrong with it, and it has more than one tube.

### Flow
- Flow is followed through every connection as it's written, even at a crowded end or an unused tube.
- Recirculation is a fault even if each tube in the loop also lies on a path.
- In the list of circuits, an inlet or a step from one end to another counts once, where it's first
  given. An end that leads to two different tubes "splits to" them, even if it's by two bends.
- A fault at an end cites a line for each connection there.

### Balance
- A branch's length is the number of its tubes that are on a path. Bends add nothing.
- Branches are measured from where they part to where they meet again, or to their outlets. Those
  that merge are measured back to where they parted, or to their inlets. All the inlets share one
  supply, so separate circuits are compared, even a small one such as a subcooler.
- No lengths are compared while the coil has a crowded end or a recirculation on a path, since its
  branches aren't defined then.
- Several imbalances may take several runs to find. Each names just one pair of branches. Of the merges
  where only some of a split's branches meet unevenly, just the nearest is named, and it may go unnamed
  until that split's other imbalance is mended.

### Bends and parts
- Stock doesn't run out: there are as many of each size as are needed.
- A bend that only a tall size spans has no S fault, even if its group has collisions.
- There's no least angle between the legs of one fitting.
- Every bend that collides is named, but a pair is left out if both of its bends have been named.
- In the parts list, legs with the same size and first tube are in the order of their second tubes.
  Its counts are plain digits, with no commas.
