Coil: 3 rows of 6 tubes, 3 unused

Circuit 1
  front inlet > A1 B2 C2 C1 B1 A2 > front outlet (6 tubes)
Circuit 2
  front inlet > A3 B3 > front outlet (2 tubes)
Circuit 3
  front inlet > A4 B4 > goes no further (2 tubes)

Front face
    1     2     3     4     5     6
A   >[B]  <     >[B]  >[D]  o[L]--o[L]


B      o     o     <     o[OD] o[L]--o[L]
      /     /
     /     /
C   o     o     .     .     .     o[F]
       1     2     3     4     5     6

Back face, as seen through the coil from the front
    1     2     3     4     5     6
A   o[SX] o[X]  o     o[D]  o[L]  o[L]
      \--/       \     \     \     \
        /\--      \     \     \     \
B      o[X] \o[SX] o     o[D]  o[L]  o[L]


C   o-----o     .     .     .     o[F]
       1     2     3     4     5     6

o tube   . unused   > inlet   < outlet   Y split or merge   [ ] faults

Faults
  [F] forgotten tube: C6 has no connections, and isn't listed as unused
  [O] open end: front B4 has no connection
  [S] no stocked size: back bend A1 B2 (line 11) spans 43.996 mm
  [X] collision: back bend A1 B2 (line 11) runs into bend B1 A2 (line 15)
  [L] sealed loop: nothing leads into or out of A5 A6 B5 B6
  [D] dead end: no outlet can be reached from A4 B4
  [B] imbalance: from the inlets to the outlets, it's 6 tubes by A1 but 2 by A3

FAIL: 7 faults
