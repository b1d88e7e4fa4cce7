Waits
task   wait      length  choice  why
motor  1 adc          2  spin    sleeping wouldn't improve the bounds overall
arm    1 camera       4  spin    spinning improves the bounds

Response times
task   deadline  if all slept  as blocking  as jitter  bound  simulated  verdict
motor        42             6            5          5      5          5  safe
arm          42            17           13         13     13         13  safe

Worst timeline found: arm responds in 13, against a deadline of 42
tick   0         10
motor  ##~~#
arm    .....#~~~~###
       ^^^^^^^^^^^^^
# running   ~ spinning   - suspended   . ready   ^ the worst job

job      released  finished  response  = running  + spinning  + suspended  + ready  lengths  intervals
motor 1         0         5         5          3           2            0        0  2,2,1    running 0..2, spinning 2..4, running 4..5
arm 1 ^         0        13        13          4           4            0        5  1,4,3    ready 0..5, running 5..6, spinning 6..10, running 10..13
