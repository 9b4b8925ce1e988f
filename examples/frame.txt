# A frame with one fixed wall, which the mirror copies, and a crossing that has to stay.
symmetry: left-right
o o o|o o o o o o o

o o o o oxo o o o o

o o             o o

o o             o o

o o             o o

o o o o o o o o o o

o o o o o o o o o o
