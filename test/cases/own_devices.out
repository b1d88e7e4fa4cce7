Waits
task   wait     length  choice  why
pulse  1 valve       5  sleep   spinning wouldn't improve the bounds overall
pulse  2 valve       5  sleep   spinning wouldn't improve the bounds overall
pulse  3             2  sleep   spinning wouldn't improve the bounds overall
rinse  1 Valve       8  sleep   spinning wouldn't improve the bounds overall
rinse  2             3  sleep   spinning wouldn't improve the bounds overall

Response times
task   deadline  if all slept  as blocking  as jitter  bound  simulated  verdict
pulse        60            16           16         16     16         16  safe
rinse        90            19           23         19     19         17  safe

Worst timeline found: pulse responds in 16, against a deadline of 60
tick   0         10
pulse  #-----#-----#--#
       ^^^^^^^^^^^^^^^^
# running   ~ spinning   - suspended   . ready   ^ the worst job

job        released  finished  response  = running  + spinning  + suspended  + ready
pulse 1 ^         0        16        16          4           0           12        0
