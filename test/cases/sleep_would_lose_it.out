Waits
task   wait      length  choice  why
motor  1 adc          8  spin    sleeping would make motor fail
arm    1 camera       4  spin    spinning improves the bounds

Response times
task   deadline  if all slept  as blocking  as jitter  bound  simulated  verdict
motor        11            12           11         11     11         11  safe
arm          18            20           22         22     22         22  late

Worst timeline found: motor responds in 11, against a deadline of 11
tick   0         10
motor  #~~~~~~~~##
       ^^^^^^^^^^^
# running   ~ spinning   - suspended   . ready   ^ the worst job

job        released  finished  response  = running  + spinning  + suspended  + ready
motor 1 ^         0        11        11          3           8            0        0
