Waits
task   wait      length  choice  why
motor  1 adc       2..5  spin    the file asks for it
arm    1 camera   4..12  sleep   it can outlast the spin limit

Response times
task   deadline  if all slept  as blocking  as jitter  bound  simulated  verdict
motor        30             9            8          8      8          8  safe
arm          60            23           27         27     27         27  safe
log          40            16           27         20     20         20  safe

Worst timeline found: log responds in 20, against a deadline of 40
tick   0         10        20
motor  #~~~~~##
arm    ........##----#####
log    ..........####.....#
       ^^^^^^^^^^^^^^^^^^^^
# running   ~ spinning   - suspended   . ready   ^ the worst job

job      released  finished  response  = running  + spinning  + suspended  + ready
motor 1         0         8         8          3           5            0        0
arm 1           0        19        19          7           0            4        8
log 1 ^         0        20        20          5           0            0       15
