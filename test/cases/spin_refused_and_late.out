Waits
task   wait   length  choice  why
motor  1 adc      10  sleep   spinning would make gate fail
motor  2 adc       1  spin    the file asks for it
motor  3 adc      11  sleep   it can outlast the spin limit

Response times
task   deadline  if all slept  as blocking  as jitter  bound  simulated  verdict
motor       100            29           28         28     28         28  safe
gate         10             9           16          9      9          6  safe
log           5            15           22         15     15         12  late

Worst timeline found: log responds in 12, against a deadline of 5
tick   0         10        20
motor  #----------##~#-----------##
gate                     ##
log               ....###..###
                  ^^^^^^^^^^^^
# running   ~ spinning   - suspended   . ready   ^ the worst job

job      released  finished  response  = running  + spinning  + suspended  + ready
motor 1         0        28        28          6           1           21        0
log 1 ^        11        23        12          6           0            0        6
gate 1         18        20         2          2           0            0        0
