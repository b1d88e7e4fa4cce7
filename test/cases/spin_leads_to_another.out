Waits
task    wait     length  choice  why
motor   1 adc         4  spin    the file asks for it
vacuum  1 gauge       4  spin    spinning improves the bounds

Response times
task    deadline  if all slept  as blocking  as jitter  bound  simulated  verdict
motor         23            10            7          7      7          7  safe
vacuum        29            19           17         17     17         17  safe
log           49            19           21         21     21         21  safe

Worst timeline found: vacuum responds in 17, against a deadline of 29
tick    0         10
motor   #~~~~##
vacuum  .......###~~~~###
        ^^^^^^^^^^^^^^^^^
# running   ~ spinning   - suspended   . ready   ^ the worst job

job         released  finished  response  = running  + spinning  + suspended  + ready
motor 1            0         7         7          3           4            0        0
vacuum 1 ^         0        17        17          6           4            0        7
