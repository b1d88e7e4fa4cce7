Waits
task    wait     length  choice  why
vacuum  1 gauge       2  spin    the file asks for it
pulse   1 valve       6  spin    the file asks for it
pulse   2 valve    5..8  spin    the file asks for it
pulse   3 Valve       9  sleep   spinning wouldn't improve the bounds overall

Response times
task    deadline  if all slept  as blocking  as jitter  bound  simulated  verdict
vacuum        40             6            4          4      4          4  safe
pulse         80            38           34         34     34         34  safe
log           45            18           37         28     28         25  safe

Worst timeline found: log responds in 25, against a deadline of 45
tick    0         10        20        30
vacuum  #~~#
pulse   ....##~~~~~~#~~~~~~~~#---------###
log     ......................###
        ^^^^^^^^^^^^^^^^^^^^^^^^^
# running   ~ spinning   - suspended   . ready   ^ the worst job

job       released  finished  response  = running  + spinning  + suspended  + ready
vacuum 1         0         4         4          2           2            0        0
pulse 1          0        34        34          7          14            9        4
log 1 ^          0        25        25          3           0            0       22
