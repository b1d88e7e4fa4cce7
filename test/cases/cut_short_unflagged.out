Waits
No task waits.

Response times
task  deadline  if all slept  as blocking  as jitter  bound  simulated  verdict
fast         6             6            6          6      6          6  safe
slow       600           750          750        750    750        534  may be late

Worst timeline found: fast responds in 6, against a deadline of 6
tick  0
fast  ######
      ^^^^^^
# running   ~ spinning   - suspended   . ready   ^ the worst job

job       released  finished  response  = running  + spinning  + suspended  + ready
fast 1 ^         0         6         6          6           0            0        0
