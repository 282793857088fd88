# An evaporator with several mistakes.
rows 3
tubes-per-row 6
tube-pitch 25.4
row-pitch 22
diameter 9.52
stock 25.4

# A long circuit
front inlet A1
back bend A1 B2
front bend B2 C2
back bend C2 C1
front bend C1 B1
back bend B1 A2
front outlet A2

# A short one
front inlet A3
back bend A3 B3
front outlet B3

# One that was never finished
front inlet A4
back bend A4 B4

# Four tubes that nothing feeds
front bend A5 A6
back bend A6 B6
front bend B6 B5
back bend B5 A5

unused C3 C4 C5
