Waits
task  wait  length  choice  why
a     1         12  sleep   spinning would make b fail
b     1          9  spin    spinning improves the bounds
b     2          6  spin    spinning improves the bounds

Response times
task  deadline  if all slept  as blocking  as jitter  bound  simulated  verdict
a           23            21           21         21     21         21  safe
b           53             -           50         50     50         35  safe
c           10             -            -          -      -         52  late

Worst timeline found: c responds in 52, against a deadline of 10
tick  0         10        20        30        40        50
a      ###------------######       ###------------######
b     #...###~~~~~~~~~......#~~~~~~...###
c     ...................................#########......##
      ^^^^^^^^^^^^^^^^^^^^^^^^^^^^^^^^^^^^^^^^^^^^^^^^^^^^
# running   ~ spinning   - suspended   . ready   ^ the worst job

job    released  finished  response  = running  + spinning  + suspended  + ready
b 1           0        35        35          8          15            0       12
c 1 ^         0        52        52         11           0            0       41
a 1           1        22        21          9           0           12        0
a 2          29        50        21          9           0           12        0
