# Notes

## Open questions about the spec
None.

## Rules that must always hold
1. A coil never passes unless every used tube has exactly one connection at each end.
2. A coil never passes unless every used tube lies on a path from an inlet to an outlet.
3. Flow always leaves a tube on the face opposite to the one where it entered. In a coil that passes,
   it goes only one way in each tube, and never comes back to one.
4. A bend or a leg passes only if a stocked size of its height spans its two tubes. A leg is low.
5. A coil never passes if two connections need the same space on a face. The only overlap that's
   allowed is a tall bend over a low bend or leg that keeps a diameter from both of its tubes.
6. A coil never passes if one way through it is much longer than another, or if one way from a split
   to a merge is, whatever else is joined to them.
7. A sound coil passes, and every fault at a tube is marked on the drawing.
8. A group is never given a collision if some choice of heights would allow all of its overlaps.
9. The parts list gives the heights that the coil passed with. It names every bend and leg exactly
   once, with a stocked size that spans it, and its counts agree with its faces.
10. A coil gets the same report and the same parts list whether its circuits are written on one line or
    the long way, apart from the line numbers that faults cite.
11. In a coil that passes, refrigerant goes through a circuit line's tubes in just the order that it
    lists them.
12. Repeating a connection's line further down a design never changes the list of circuits.
13. A "no stocked size" fault never gives a bare span that a size the part could use would fit.

## Other rules
- The longest branch may have 25% more tubes than the shortest, unless the design sets another limit.
  Bends add nothing to a length.
- A size may be off by 0.1 mm, unless the design sets another tolerance.
- Each leg of a split or a merge, from the stem to a branch, is judged as a low bend.
- Stock doesn't run out: there are as many of each size as are needed.
- An unused tube isn't in the way, so a bend of either height may pass straight over it.
- The legs of one fitting may overlap each other, as long as each keeps a diameter from the others'
  tubes. There's no least angle.
- All the inlets share one supply, so separate circuits are compared, even a small one such as a
  subcooler.
- An imbalance names just one pair, so several short circuits may take several runs to find.
- Each group takes the choice of heights with the fewest tall bends. In a tie, its first-written bend
  stays low. If no choice works, none of its bends is tall, and all of its overlaps are collisions.
- A bend that only a tall size spans has no S fault, even if its group has collisions. One that no
  size spans is low, so a tall bend may cross it.
- A part gets the nearest size of its height that spans it, and in a tie the smaller.
- In the parts list, legs with the same size and first tube are in the order of their second tubes.
  Its counts are plain digits, with no commas.
- A circuit line's connections count as written at that line, in the order of flow. So in a tie between
  heights, the bend that comes earlier in the line stays low.
- A fault at an end cites a line for each connection there.
- Every tube that isn't listed as `unused` is a used tube.
- Branches are measured from where they part to where they meet again, or to their outlets. Those
  that merge are measured back to where they parted, or to their inlets.
- A merge where only some of a split's branches meet may go unnamed until that split's other imbalance
  is mended. A split is named with just one such merge, the nearest.
- Only tubes that are on a path count toward a length. No lengths are compared while the coil has a
  crowded end or a recirculation on a path, since its branches aren't defined then.
- Recirculation is a fault even if each tube in the loop also lies on a path.
- Flow is followed through every connection as it's written, even at a crowded end or an unused tube.
- In the list of circuits, an inlet or a step from one end to another counts once, where it's first
  given. An end that leads to two different tubes "splits to" them, even if it's by two bends.
- A bend is as wide as a tube. It may touch another connection.
- Every bend that collides is named, but a pair is left out if both of its bends have been named.
- A design is refused if it names a tube that isn't in the grid, names one twice in a line, has a
  circuit line with no tubes or an odd number, repeats a setting, or has tubes so fat that they
  overlap. Only one mistake is given, not always the earliest. A line is only called odd if nothing
  else is wrong with it, and it has more than one tube.
- A tube that's in two circuit lines isn't refused. It has crowded ends.
- A length may also be written with a plus sign or an exponent, as in `+2.54e1`.
- A line ends with LF, CR LF or CR, and one file may mix them.
- Tube names may be in either case. Keywords are in lower case.
