# KIND    OLD  NEW  COST    (the lower the likelier, and - is no letters)
spelling  th   t    1
spelling  ey   ei   1
spelling  uͤ    ü    1
spelling  c    k    2
spelling  c    z    3

ending    e    -    1
ending    en   -    2
ending    ste  -    2

link      s    -    1
link      n    -    1
link      -    e    3    # Kirchthurm
