Waits
task  wait  length  choice  why
a     1         12  sleep   spinning would make b fail
b     1          9  sleep   spinning wouldn't improve the bounds overall
b     2          6  spin    spinning improves the bounds
log   1          4  spin    spinning improves the bounds
log   2          5  spin    spinning improves the bounds
log   3          6  spin    spinning improves the bounds
log   4          7  spin    spinning improves the bounds
log   5          8  spin    spinning improves the bounds
log   6          9  spin    spinning improves the bounds
log   7         10  spin    spinning improves the bounds
log   8         11  spin    spinning improves the bounds
log   9         12  spin    spinning improves the bounds
log   10         4  spin    spinning improves the bounds
log   11         5  spin    spinning improves the bounds
log   12         6  spin    spinning improves the bounds
log   13         7  spin    spinning improves the bounds
log   14         3  spin    it's no longer than a sleep costs
log   15        13  sleep   it can outlast the spin limit

Response times
task  deadline  if all slept  as blocking  as jitter  bound  simulated  verdict
a           23            21           21         21     21         21  safe
b           53             -            -         53     53         41  safe
log       2000             -          462        470    462        284  safe

Worst timeline found: a responds in 21, against a deadline of 23
tick  0         10        20
a     ###------------######
      ^^^^^^^^^^^^^^^^^^^^^
# running   ~ spinning   - suspended   . ready   ^ the worst job

job    released  finished  response  = running  + spinning  + suspended  + ready
a 1 ^         0        21        21          9           0           12        0
