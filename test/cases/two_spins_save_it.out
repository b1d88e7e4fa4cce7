Waits
task  wait  length  choice  why
a     1         12  sleep   spinning would make b fail
b     1          9  spin    spinning improves the bounds
b     2          6  spin    spinning improves the bounds

Response times
task  deadline  if all slept  as blocking  as jitter  bound  simulated  verdict
a           23            21           21         21     21         21  safe
b           53             -           50         50     50         35  safe

Worst timeline found: a responds in 21, against a deadline of 23
tick  0         10        20
a     ###------------######
      ^^^^^^^^^^^^^^^^^^^^^
# running   ~ spinning   - suspended   . ready   ^ the worst job

job    released  finished  response  = running  + spinning  + suspended  + ready
a 1 ^         0        21        21          9           0           12        0
