Waits
task  wait      length  choice  why
arm   1 camera   1..11  spin    the file asks for it
arm   2 brake        7  sleep   spinning wouldn't improve the bounds overall
arm   3 spi          2  spin    spinning improves the bounds

Response times
task  deadline  if all slept  as blocking  as jitter  bound  simulated  verdict
arm         39            39           37         37     37         37  safe
log         63            40           39         32     32         20  safe

Worst timeline found: arm responds in 37, against a deadline of 39
tick  0         10        20        30
arm   ##~~~~~~~~~~~#####-------######~~####
      ^^^^^^^^^^^^^^^^^^^^^^^^^^^^^^^^^^^^^
# running   ~ spinning   - suspended   . ready   ^ the worst job

job      released  finished  response  = running  + spinning  + suspended  + ready
arm 1 ^         0        37        37         17          13            7        0
