Waits
task   wait         length  choice  why
arm    1 3d_camera       9  sleep   spinning wouldn't improve the bounds overall
arm    2 s1              4  sleep   spinning wouldn't improve the bounds overall
meter  1 mjölk           6  sleep   spinning wouldn't improve the bounds overall
meter  2 rms             2  sleep   spinning wouldn't improve the bounds overall

Response times
task   deadline  if all slept  as blocking  as jitter  bound  simulated  verdict
arm         200            18           18         18     18         18  safe
meter       300            18           23         18     18         17  safe

Worst timeline found: arm responds in 18, against a deadline of 200
tick  0         10
arm   ##---------##----#
      ^^^^^^^^^^^^^^^^^^
# running   ~ spinning   - suspended   . ready   ^ the worst job

job      released  finished  response  = running  + spinning  + suspended  + ready
arm 1 ^         0        18        18          5           0           13        0
