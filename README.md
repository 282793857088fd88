# coilcheck

coilcheck checks the design of a cooling coil before it goes to the factory. A coil is a block of
parallel tubes, which U-shaped bends join into circuits on its front and back faces. The program
follows the refrigerant through every tube, bend, split and merge. It finds forgotten tubes, unequal
branches and bends that couldn't be fitted, and marks them on a drawing of each face.

## A first example

This design is in examples/condenser.coil:

```
# A condenser with two circuits, which merge for the last two tubes.
rows 2
tubes-per-row 6
tube-pitch 25.4
row-pitch 22
diameter 9.52
stock 25.4 50.8
unused A6 B6

front inlet A1
back bend A1 A2
front bend A2 B1
back bend B1 B2

front inlet A5
back bend A5 B5
front bend B5 B4
back bend B4 A4

front merge B2 A4 to B3
back bend B3 A3
front outlet A3
```

Build the program with `stet build`, and then check the design:

```
tmp/main examples/condenser.coil
```

It prints this report:

```
Coil: 2 rows of 6 tubes, 2 unused

Circuit 1
  front inlet > A1 A2 B1 B2 > into B3 (4 tubes)
  front inlet > A5 B5 B4 A4 > into B3 (4 tubes)
  B3 A3 > front outlet (2 tubes)

Front face
    1     2     3     4     5     6
A   >     o     <     o     >     .
         /           /
        /           /
B      o     o-----Y     o-----o     .
       1     2     3     4     5     6

Back face, as seen through the coil from the front
    1     2     3     4     5     6
A   o-----o     o     o     o     .
                 \     \     \
                  \     \     \
B      o-----o     o     o     o     .
       1     2     3     4     5     6

o tube   . unused   > inlet   < outlet   Y split or merge   [ ] faults

PASS
```

Give `-` in place of a file to read standard input. The exit code is 0 if the coil passes, 1 if it has
faults, and 2 if the design can't be read or the report can't be written.

## Writing a design

A design gives the grid of tubes, the bends in stock and the connections on each face, one to a line.
Rows are lettered from A, and the tubes in each are numbered from 1. Lines may come in any order, and
`#` begins a comment. Lengths are in millimeters, with up to three decimals. A grid may have up to
1,000 rows of 1,000 tubes, and a length may be up to 1,000 mm.

| Line | Meaning |
|-|-|
| `rows N`, `tubes-per-row N` | These give the size of the grid, and are required. |
| `tube-pitch MM`, `row-pitch MM` | These give the distance between centers along a row, and between rows. They're required. |
| `diameter MM` | This is the outside diameter of the tubes and bends, and is required. |
| `shifted even` or `odd` | This says which rows sit half a pitch further along: B, D and so on (`even`, the default), or A, C and so on. |
| `stock MM ...` | These sizes of low bend are in stock, measured from center to center. The line may be repeated. |
| `tall-stock MM ...` | These sizes of tall bend are in stock. The line may be repeated. |
| `tolerance MM` | A size may be this far from the distance that it spans. The default is 0.1. |
| `max-imbalance N%` | One branch may be this much longer than another, in tubes. The default is 25%. |
| `unused TUBE ...` | These tubes are left out on purpose. The line may be repeated. |
| `FACE inlet TUBE`, `FACE outlet TUBE` | Refrigerant enters or leaves here. FACE is `front` or `back`. |
| `FACE bend TUBE TUBE` | A U-bend joins the two tubes, whose order doesn't matter. |
| `FACE split TUBE to TUBE TUBE ...` | Flow leaves one tube, and enters two or more. |
| `FACE merge TUBE TUBE ... to TUBE` | Flow leaves two or more tubes, and enters one. |
| `circuit TUBE TUBE ...` | These tubes make a whole circuit, in the order of flow. Their number has to be even. The line may be repeated. |

A circuit line gives an inlet at the front of its first tube, a bend from each tube to the next, and
an outlet at the front of its last. So `circuit A1 A2 B2 B1` is short for:

```
front inlet A1
back bend A1 A2
front bend A2 B2
back bend B2 B1
front outlet B1
```

These count as written at the circuit's line, in that order, and a fault cites that line. Circuit
lines may be mixed with the others, but a circuit with a split, a merge or a header at the back has to
be written the long way. A line with an odd number of tubes is refused, since the flow would leave the
last one at the back.

## Low and tall bends

A tall bend can cross over a low one, and the checker chooses each bend's height. A bend may be low if
a `stock` size spans it, and tall if a `tall-stock` size does. If neither does, it's low and has the S
fault. A split or a merge has a leg from its single tube to each of the others, and legs are always low.

Two things overlap if their center lines come closer than a diameter on a face. That's only allowed
where a tall bend crosses a low bend or leg, whose center line stays at least a diameter from the
centers of both of the tall one's tubes. Nothing passes over an inlet or an outlet, but a bend of
either height may pass over an unused tube.

Things that overlap, directly or through others, form a group. Each group gets the heights that allow
all of its overlaps with the fewest tall bends. In a tie, its first-written bend stays low. If no
heights work, its overlaps are collisions, and none of its bends is drawn as tall.

## Reading the report

The report lists the circuits and draws the two faces. If the coil has faults, each is marked at its
tubes with a letter in brackets, and the report ends with a list of them. For instance,
`tmp/main examples/faulty.coil` prints examples/faulty.out, which ends with this list:

```
Faults
  [F] forgotten tube: C6 has no connections, and isn't listed as unused
  [O] open end: front B4 has no connection
  [S] no stocked size: back bend A1 B2 (line 11) spans 43.996 mm
  [X] collision: back bend A1 B2 (line 11) runs into bend B1 A2 (line 15)
  [L] sealed loop: nothing leads into or out of A5 A6 B5 B6
  [D] dead end: no outlet can be reached from A4 B4
  [B] imbalance: from the inlets to the outlets, it's 6 tubes by A1 but 2 by A3

FAIL: 7 faults
```

The numbers above a drawing line up with row A, and those below with row B. A face is drawn twelve
tubes at a time. A mark such as `[O+]` stands for three or more kinds of fault at one tube. The
tubes of a tall bend are drawn as `T` on its face, and then the legend has a line that says so.

| Mark | Fault |
|-|-|
| F | A tube has no connections, and isn't listed as unused. |
| O | One end of a tube is open. |
| C | One end of a tube has several connections. |
| U | A tube is listed as unused, but is connected. |
| S | No stocked size spans a bend, or a leg of a split or a merge. |
| X | A bend or a leg crosses another connection, or comes too close to it, and no heights suit their group. |
| L | Tubes form a sealed loop. |
| R | Flow comes back to a tube that it has been through. |
| W | Flow runs the wrong way into an inlet, a split or a merge. |
| D | Flow enters these tubes, but reaches no outlet. |
| N | No inlet feeds these tubes. |
| B | Two circuits or branches are too unequal in length. |
| E | Every tube is listed as unused. This one isn't drawn. |

An S fault rounds its span to three decimals. If a size that the part could use would fit the rounded
span, it says which way the true one lies, as in "spans just under 25.403 mm" or "just over".

## Listing the parts

With `--parts`, a coil that passes gets a list of its bends and legs in place of the report. One with
faults gets the usual report. For the first example, `tmp/main --parts examples/condenser.coil` prints:

```
Parts
  low 25.4 mm: 7
  leg 25.4 mm: 2

Front face
  low 25.4 mm: A2 B1
  low 25.4 mm: B4 B5
  leg 25.4 mm: A4 B3
  leg 25.4 mm: B2 B3

Back face
  low 25.4 mm: A1 A2
  low 25.4 mm: A3 B3
  low 25.4 mm: A4 B4
  low 25.4 mm: A5 B5
  low 25.4 mm: B1 B2
```

A part is a `low` bend, a `leg` of a split or a merge, or a `tall` bend. Each gets the size of its
height that's nearest to the exact distance, and in a tie the smaller. Lines are sorted by kind, in
that order, then by size, and then by tube.

## What's proved, and what's tested

What's proved holds for every design, and what's tested has only been tried on some. `stet prove`
checks the proofs, and `stet test --scripts` runs the tests.

The proofs start once a design has been read, and stop before anything is printed. Reading the text,
circuit lines included, and printing the report and the parts list are only tested.

If a coil passes, these are proved:

- Each used tube has exactly one connection at each end, and each unused tube has none.
- Each used tube lies on a path from an inlet to an outlet, along which the flow always leaves a tube
  on the opposite face.
- Flow from an inlet never comes back to a tube, and goes only one way in each.
- A path goes through a circuit line's tubes in just the order that it lists them, and no other path
  has any of them.
- A stocked size of its height spans each bend and each leg, within the tolerance, with no rounding.
  Only bends are tall.
- On each face and at each height, the center lines of two connections are at least a diameter apart
  at every point. A tall bend also fills the low height at its two tubes, and an inlet or an outlet
  fills both.
- Legs of one split or merge may overlap, but each keeps a diameter from the others' branch tubes.
- No path from an inlet to an outlet has more tubes than another by more than `max-imbalance`. The
  stricter rule for branches, from where they part to where they meet again, is only tested.

These are proved too:

- When a design is checked, the exit code is 0 only if the coil passes.
- The checks of ends and of sizes find nothing in a coil that keeps their rules. The check of
  collisions finds nothing in a group if some choice of heights would allow all of its overlaps.
- Parts are listed only for a coil that passed, with the heights that it passed with. Each bend and
  leg gets one part of its kind, in the nearest size that spans it, and there are no other parts.

It isn't proved that every sound coil passes, that the faults of a failing coil are the right ones, or
that the fewest bends are tall. Those, and the rest, are tested by examples and on random designs:

- A design that's read has to match the coil that its text was written from, and a stray word has to be
  refused at its line.
- Circuit lines have to give the same report and parts list as the long way, apart from the lines that
  faults cite.
- Coils that are grown to keep every rule have to pass, with crossings and without.
- The fewest tall bends, ties, and groups with no choice are compared with a model that tries every
  choice of heights.
- The printed parts list is read back, and the coil is fitted from it. That checks its order and its
  counts too.
- The connections that a collision names are compared with a model that finds their closest points
  exactly, on random grids.
- Whether branches are even is compared with a model that measures every two ways between the same
  places. An imbalance's place, branches and lengths are compared with a model that lists every path.
- The printed report is read back, and each fault's kind, marks and tubes, and each `T`, are compared
  with those models.
- An S fault's span, with its "just under" or "just over", is read back and compared with a model's
  span and the stock, on coils whose sizes nearly fit.
- The tubes in the list of circuits, and their order, are compared with the model's flow. Repeating a
  connection further down mustn't change that list.

The rest of the wording, and the lines that are drawn for bends, are tested by examples alone.

The proofs cover the runs that finish. A few things are checked on every run instead: any index or
arithmetic that isn't proved safe, and two answers from the graph library, about where the flow loops
and where branches meet. If one of those checks failed, the program would stop with exit code 101, and
pass nothing.

## Speed

A sound coil of a million tubes takes a few seconds if its bends join nearby tubes, even on one
circuit line, with a manifold or with crossings all over it. These take longer:

| Design | Time |
|-|-|
| A sound coil of a million 0.5 mm tubes, with parallel bends that each span 30 pitches | About 26 s |
| One bend line repeated 100,000 times | About 65 s |
| A million tubes on one circuit line, in the order that their names sort as text | Over two minutes |
| A tangle of 100,000 long bends that overlap | About 10 s, or twice that with tall stock |
| A mesh of 10,000 tubes, whose unequal branches keep splitting and merging with their neighbors | About 1 s |
| A manifold of 5,000 branches that a chain of merges collects, where each way is longer than the last | About 5 s |

The times of the last three grow with the square of the number of bends or branches.
