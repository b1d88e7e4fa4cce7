Waits
task   wait       length  choice  why
valve  1 seconds       5  sleep   spinning wouldn't improve the bounds overall

Response times
task   deadline  if all slept  as blocking  as jitter  bound  simulated  verdict
valve       100             9            9          9      9          9  safe

Worst timeline found: valve responds in 9, against a deadline of 100
tick   0
valve  ##-----##
       ^^^^^^^^^
# running   ~ spinning   - suspended   . ready   ^ the worst job

job        released  finished  response  = running  + spinning  + suspended  + ready
valve 1 ^         0         9         9          4           0            5        0
