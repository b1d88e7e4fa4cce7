Waits
task    wait      length  choice  why
vacuum  1 gauge     1..2  spin    it's no longer than a sleep costs
arm     1 camera   2..12  sleep   it can outlast the spin limit
pulse   1 valve     3..4  spin    spinning improves the bounds
pulse   2 valve     5..8  sleep   spinning would make meter fail
meter   1 sensor      10  sleep   it can outlast the spin limit

Response times
task    deadline  if all slept  as blocking  as jitter  bound  simulated  verdict
vacuum        25             7            5          5      5          5  safe
arm           30            30           25         25     25         25  safe
pulse         45            46           57         44     44         42  safe
meter         90            81          106         85     85         65  safe

Worst timeline found: pulse responds in 42, against a deadline of 45
tick    0         10        20        30        40        50
vacuum               #~~##                    #~~##
arm     ##----------#.....#####                 ...##--######
pulse               ...........##~~~~#--------.......##......#
                    ^^^^^^^^^^^^^^^^^^^^^^^^^^^^^^^^^^^^^^^^^^
# running   ~ spinning   - suspended   . ready   ^ the worst job

job        released  finished  response  = running  + spinning  + suspended  + ready
arm 1             0        23        23          8           0           10        5
pulse 1 ^        12        54        42          6           4            8       24
vacuum 1         13        18         5          3           2            0        0
vacuum 2         38        43         5          3           2            0        0
arm 2            40        53        13          8           0            2        3
