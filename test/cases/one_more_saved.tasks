sleep_cost 4
task arm period 52 deadline 31: run 2, wait 9, run 5, wait 8, run 3
task pulse period 86 deadline 65: run 3, wait 3, run 5, wait 8, run 2
task meter period 198 deadline 95: run 6, wait 9, run 1
task log period 210 deadline 117: run 1, wait 7, run 6
