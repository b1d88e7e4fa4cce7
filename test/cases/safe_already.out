Waits
task  wait  length  choice  why
a     1         11  spin    spinning improves the bounds
a     2      8..10  sleep   spinning wouldn't improve the bounds overall
b     1          0  spin    it's no longer than a sleep costs

Response times
task  deadline  if all slept  as blocking  as jitter  bound  simulated  verdict
a           38            33           31         31     31         31  safe
b           43            33           38         28     28         21  safe

Worst timeline found: a responds in 31, against a deadline of 38
tick  0         10        20        30
a     ##~~~~~~~~~~~#----------#######
      ^^^^^^^^^^^^^^^^^^^^^^^^^^^^^^^
# running   ~ spinning   - suspended   . ready   ^ the worst job

job    released  finished  response  = running  + spinning  + suspended  + ready
a 1 ^         0        31        31         10          11           10        0
