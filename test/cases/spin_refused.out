Waits
task  wait   length  choice  why
a     1 adc      10  sleep   spinning would make b fail

Response times
task  deadline  if all slept  as blocking  as jitter  bound  simulated  verdict
a          100            12           12         12     12         12  safe
b           10             4            6          4      4          3  safe

Worst timeline found: b responds in 3, against a deadline of 10
tick  0         10
a     #----------#
b     .##
      ^^^
# running   ~ spinning   - suspended   . ready   ^ the worst job

job    released  finished  response  = running  + spinning  + suspended  + ready
a 1           0        12        12          2           0           10        0
b 1 ^         0         3         3          2           0            0        1
