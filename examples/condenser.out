Coil: 2 rows of 6 tubes, 2 unused

Circuit 1
  front inlet > A1 A2 B1 B2 > into B3 (4 tubes)
  front inlet > A5 B5 B4 A4 > into B3 (4 tubes)
  B3 A3 > front outlet (2 tubes)

Front face
    1     2     3     4     5     6
A   >     o     <     o     >     .
         /           /
        /           /
B      o     o-----Y     o-----o     .
       1     2     3     4     5     6

Back face, as seen through the coil from the front
    1     2     3     4     5     6
A   o-----o     o     o     o     .
                 \     \     \
                  \     \     \
B      o-----o     o     o     o     .
       1     2     3     4     5     6

o tube   . unused   > inlet   < outlet   Y split or merge   [ ] faults

PASS
