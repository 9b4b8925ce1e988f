# A border with pointed ends. Its two marks are copied to every motif, and by the mirror.
symmetry: left-right
repeat: 4
  o o o o o o o o o o o o o o o
        x
o o o|o o o o o o o o o o o o o o

  o o o o o o o o o o o o o o o
