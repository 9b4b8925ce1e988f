# A cross with four equal arms.
symmetry: quarter-turn
      o o o

      o o o

      o o o

o o o o o o o o o

o o o o o o o o o

o o o o o o o o o

      o o o

      o o o

      o o o
