Waits
task   wait  length  choice  why
arm    1          9  sleep   spinning would make meter fail
arm    2          8  spin    spinning improves the bounds
pulse  1          3  spin    it's no longer than a sleep costs
pulse  2          8  spin    spinning improves the bounds
meter  1          9  spin    spinning improves the bounds
log    1          7  spin    spinning improves the bounds

Response times
task   deadline  if all slept  as blocking  as jitter  bound  simulated  verdict
arm          31            35           31         31     31         31  safe
pulse        65            65           52         43     43         43  safe
meter        95           110          133         81     81         79  safe
log         117           156          147        138    138        136  late

Worst timeline found: log responds in 136, against a deadline of 117
tick   0         50        100       150       200       250
arm                              :--##~#    #-##~~:     #--#~~#
pulse                               ....##~~:         #~#~~....
meter  #~~:                                   :...##~~
log                                 .........~.................:
                                    ^^^^^^^^^^^^^^^^^^^^^^^^^^^^
# running   ~ spinning   - suspended   . ready   : mostly idle   ^ the worst job
Each column shows what took most of 5 ticks.

job      released  finished  response  = running  + spinning  + suspended  + ready
meter 1         0        16        16          7           9            0        0
arm 1         134       165        31         14           8            9        0
log 1 ^       145       281       136          7           7            0      122
pulse 1       147       186        39         10          11            0       18
arm 2         186       217        31         14           8            9        0
meter 2       198       233        35          7           9            0       19
pulse 2       237       280        43         10          11            0       22
arm 3         247       278        31         14           8            9        0
