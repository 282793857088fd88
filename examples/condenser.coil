# A condenser with two circuits, which merge for the last two tubes.
rows 2
tubes-per-row 6
tube-pitch 25.4
row-pitch 22
diameter 9.52
stock 25.4 50.8
unused A6 B6

front inlet A1
back bend A1 A2
front bend A2 B1
back bend B1 B2

front inlet A5
back bend A5 B5
front bend B5 B4
back bend B4 A4

front merge B2 A4 to B3
back bend B3 A3
front outlet A3
