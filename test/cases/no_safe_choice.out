Waits
task  wait  length  choice  why
a     1         12  spin    spinning improves the bounds
b     1          9  sleep   spinning wouldn't improve the bounds overall
b     2          6  sleep   spinning wouldn't improve the bounds overall

Response times
task  deadline  if all slept  as blocking  as jitter  bound  simulated  verdict
a           23            21           18         18     18         18  safe
b           53             -            -          -      -        105  late
c           10             -            -          -      -        133  late

Worst timeline found: c responds in 133, against a deadline of 10
The simulation reached its limit at tick 120, and stopped releasing jobs.
tick  0         20        40        60        80        100       120       140
a       ##~~~~~##    ##~~~~~##     ##~~~~~~##   ##~~~~~~##   ##~~~~~~##
b     ##-----....##---........#####-----....###---.......#####........##----##---###
c     .............##..............#..........###......................#####..##
      ^^^^^^^^^^^^^^^^^^^^^^^^^^^^^^^^^^^^^^^^^^^^^^^^^^^^^^^^^^^^^^^^^^^
# running   ~ spinning   - suspended   . ready   : mostly idle   ^ the worst job
Each column shows what took most of 2 ticks.

job    released  finished  response  = running  + spinning  + suspended  + ready
b 1           0        54        54         14           0           15       25
c 1 ^         0       133       133         11           0            0      122
a 1           4        22        18          6          12            0        0
a 2          30        48        18          6          12            0        0
b 2          53       109        56         14           0           15       27
a 3          59        77        18          6          12            0        0
c 2          60       148        88         11           0            0       77
a 4          85       103        18          6          12            0        0
b 3         106       156        50         14           0           15       21
a 5         111       129        18          6          12            0        0
