Waits
task   wait   length  choice  why
motor  1 adc       6  spin    the file asks for it

Response times
task   deadline  if all slept  as blocking  as jitter  bound  simulated  verdict
motor        30            10            9          9      9          9  safe
gate          7             9           14         14     14         14  late

Worst timeline found: gate responds in 14, against a deadline of 7
tick   0         10
motor  #~~~~~~##
gate   .........#####
       ^^^^^^^^^^^^^^
# running   ~ spinning   - suspended   . ready   ^ the worst job

job       released  finished  response  = running  + spinning  + suspended  + ready
motor 1          0         9         9          3           6            0        0
gate 1 ^         0        14        14          5           0            0        9
