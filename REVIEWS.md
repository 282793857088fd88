# Reviews

## 2027-01-09, at 69bc0bf
I found no wrong verdict, wrong parts list or panic. There's one bug, of speed, on very large coils.

### What I tried
- 30,000 random small coils against a separate model, with splits, merges, crossings, wiring mistakes
  and many limits. About 4,400 passed. They all agreed on the kinds of fault (counting L, D and N as
  one), the stranded and colliding parts, the tubes in the list of circuits, and the exact parts list.
- 5,000 random coils written with circuit lines and the long way. Only the cited lines differed.
- About 80 odd texts and command lines: byte order marks, other encodings, keywords in comments, a
  design given twice, odd numbers and tube names. Also a link, a pipe, and a report as the input.
- A million tubes as rows, columns, hairpins, manifolds and tangles.

### Bug: a large, sound coil with a manifold takes about a minute
This writes a million tubes with one inlet. A chain of splits down the first column feeds each row,
and each row has its own outlet. Nothing overlaps, and there are no merges.

```python
row = lambda r: (row(r // 26 - 1) if r > 25 else "") + chr(65 + r % 26)
face = ["front", "back"]
print("rows 1000\ntubes-per-row 1000\ntube-pitch 25.4\nrow-pitch 22\ndiameter 9.52")
print("stock 25.4\nmax-imbalance 100%\nfront inlet A1")
for r in range(1000):
    a, b = row(r), row(r + 1)
    print(face[(r + 1) % 2], f"split {a}1 to {a}2 {b}1" if r < 999 else f"bend {a}1 {a}2")
    for p in range(2, 1000): print(face[(r + p) % 2], f"bend {a}{p} {a}{p + 1}")
    print(face[r % 2], f"outlet {a}1000")
```

- Right answer: PASS in a few seconds. README.md promises that for a sound coil of a million tubes,
  and this is neither of its two exceptions, a tangle or a mesh.
- What it did: PASS after 54 s in one run, and 71 s in another. With a limit of 25%, the same coil
  fails in 4 s. Its first 500 rows, with a limit of 50%, pass in 12 s.
- The default limit is slow too. Collect the rows by a chain of merges down the last column, and the
  coil passes in 2 s. Then leave 190 tubes out of the last row, and it passes in 36 s.
- It only matters near the size limit: 100 such rows of 1,000 tubes take 0.2 s.

### Known gaps, for the owner to decide
1. **A circuit line in the wrong order can take minutes.** The ticket says that one line through a
   million tubes takes seconds, and README.md excepts tangles. With the names sorted as text (A1 A10
   A100 ...), it took 54 s to fail, and with them shuffled 185 s. Is that exception acceptable?
2. **An odd circuit line gets three faults, and none says that it's odd.** `circuit A1 A2 A3` gives an
   open end, a dead end, and "front A3 has 2 connections (lines 7, 7)". It's NOTES.md's open question.
3. **A fault can say that a size in stock is missing.** With the examples' pitches, `tolerance 0` and
   `stock 25.403`, the bend A1 B1 gets "no stocked size: ... spans 25.403 mm". The verdict is right,
   since the true span is 25.4025... mm, but no size that can be written would mend it.

I also tried a bend over an unused tube, a very narrow split, and several short circuits of which only
one is named. They do as NOTES.md says, and the owner settled them in the ticket on tall bends.

## 2027-01-09, a second look, at 204af2d
I found no new bug. The code hasn't changed since the review above, so its bug and its gaps still stand.

### What I tried
- 20,000 random networks of splits and merges against a separate model, nearly half with wiring
  mistakes, on grids of up to 55 rows and many bands. This time I compared what's printed: the exact
  text of each F, O, C, U, L, R, W, D, N and E fault, the place, branches and lengths of each imbalance,
  and each tube's symbol, mark and ruler on both drawings. They all agreed. Sizes, heights and which
  bends collide weren't modeled again.
- Both examples cut short at every byte. Only the whole condenser passes, with or without its last LF.
- A bend or a circuit given twice, broken UTF-8 at the end of a comment, Unicode line ends, and the
  largest limit and tolerance.
- Odd file names, `..` through a link, a folder, non-blocking pipes, and closed or full streams. A
  release build gave the same answers as `stet build` on seven command lines.
- About twenty layouts on the largest grid, among them a sealed loop, a recirculation, opposed inlets,
  shuffled lines, a circuit given twice, a million circuits, half a million merges in a chain, 1,940
  sizes in stock, and bends from corner to corner at the largest pitches. None took over 16 s.

### For the owner to decide
1. **A bend that's written twice is listed as a split.** With `circuit A1 A2` and `back bend A1 A2`, the
   list of circuits says "A1 > splits to A2 A2", though the design has no split. A circuit line that's
   pasted twice gets that at every bend. The verdict and the C faults are right, and NOTES.md says that
   flow follows every connection as it's written, so I don't count it as a bug. But it's an easy slip
   when moving a design to circuit lines. Should the list name such a tube just once?
2. **Two unlikely inputs are slower than README.md suggests.** A sound million-tube coil of 0.5 mm tubes,
   with parallel bends that each span 30 pitches, passes in 16 s. One bend line repeated 100,000 times
   fails in 49 s. Both were timed beside other runs, and I doubt that a designer would have either.
