Waits
task  wait  length  choice  why
a     1         24  sleep   spinning would make c fail
b     1          0  spin    it's no longer than a sleep costs
b     2      8..22  sleep   spinning would make c fail
b     3      3..22  spin    spinning improves the bounds
c     1       5..6  spin    spinning improves the bounds
c     2      0..29  spin    spinning improves the bounds

Response times
task  deadline  if all slept  as blocking  as jitter  bound  simulated  verdict
a           48            35           35         35     35         35  safe
b          242           141          131        120    120        117  safe
c          190             -            -        186    186        172  safe

Worst timeline found: c responds in 172, against a deadline of 190
tick  0         50        100       150
a     -----##  :-----##  -----##: :-----##
b        ##..#----###..~~~~~##..#
c       :.....~~##...............~~~~~~#..#
        ^^^^^^^^^^^^^^^^^^^^^^^^^^^^^^^^^^^
# running   ~ spinning   - suspended   . ready   : mostly idle   ^ the worst job
Each column shows what took most of 5 ticks.

job    released  finished  response  = running  + spinning  + suspended  + ready
a 1           0        35        35         11           0           24        0
c 1 ^        13       185       172         31          34            0      107
b 1          17       134       117         43          21           22       31
a 2          48        83        35         11           0           24        0
a 3          96       131        35         11           0           24        0
a 4         144       179        35         11           0           24        0
