Waits
task  wait  length  choice  why
a     1         12  spin    spinning improves the bounds
b     1          9  sleep   spinning wouldn't improve the bounds overall
b     2          6  sleep   spinning wouldn't improve the bounds overall
log   1         50  sleep   spinning wouldn't improve the bounds overall
log   2         50  sleep   spinning wouldn't improve the bounds overall
log   3         50  sleep   spinning wouldn't improve the bounds overall
log   4         50  sleep   spinning wouldn't improve the bounds overall
log   5         50  sleep   spinning wouldn't improve the bounds overall
log   6         50  sleep   spinning wouldn't improve the bounds overall
log   7         50  sleep   spinning wouldn't improve the bounds overall
log   8         50  sleep   spinning wouldn't improve the bounds overall
log   9         50  sleep   spinning wouldn't improve the bounds overall
log   10        50  sleep   spinning wouldn't improve the bounds overall
log   11        50  sleep   spinning wouldn't improve the bounds overall
log   12        50  sleep   spinning wouldn't improve the bounds overall
log   13        50  sleep   spinning wouldn't improve the bounds overall
log   14        50  sleep   spinning wouldn't improve the bounds overall

Response times
task  deadline  if all slept  as blocking  as jitter  bound  simulated  verdict
a           23            21           18         18     18         18  safe
b           53             -            -          -      -       8625  late
log     100000             -            -          -      -       1298  may be late
Not every choice of waits was tried: 17 are open, and the limit is 16.

Worst timeline found: b responds in 8625, against a deadline of 53
tick  0         5000      10000     15000     20000     25000     30000
a     ~~~~~~~~~~~~~~~~~~~~~~~~~~~~~~~~~~~~~~~~~~~~~~~~~~~~~:::
b     ......................................................----------:
                                          ^^^^^^^^^^^^^^^^^^
# running   ~ spinning   - suspended   . ready   : mostly idle   ^ the worst job
Each column shows what took most of 500 ticks.

job      released  finished  response  = running  + spinning  + suspended  + ready
a 1             0        18        18          6          12            0        0
b 1             0        76        76         14           0           15       47
a 2            26        44        18          6          12            0        0
a 3            52        70        18          6          12            0        0
b 2            54       154       100         14           0           15       71
a 4            78        96        18          6          12            0        0
a 5           104       122        18          6          12            0        0
b 3           107       232       125         14           0           15       96
a 6           130       148        18          6          12            0        0
a 7           156       174        18          6          12            0        0
b 4           160       310       150         14           0           15      121
a 8           182       200        18          6          12            0        0
a 9           208       226        18          6          12            0        0
b 5           213       388       175         14           0           15      146
a 10          234       252        18          6          12            0        0
a 11          260       278        18          6          12            0        0
b 6           266       466       200         14           0           15      171
a 12          286       304        18          6          12            0        0
a 13          312       330        18          6          12            0        0
b 7           319       544       225         14           0           15      196
a 14          338       356        18          6          12            0        0
a 15          364       382        18          6          12            0        0
b 8           372       622       250         14           0           15      221
a 16          390       408        18          6          12            0        0
a 17          416       434        18          6          12            0        0
b 9           425       700       275         14           0           15      246
a 18          442       460        18          6          12            0        0
a 19          468       486        18          6          12            0        0
b 10          478       778       300         14           0           15      271
a 20          494       512        18          6          12            0        0
b 343 ^     18127     26752      8625         14           0           15     8596
Add --full to see 1,533 more jobs.
