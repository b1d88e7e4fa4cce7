sleep_cost 3
spin_limit 12
task a period 26 deadline 23: run 3, wait 12, run 3
task b period 53: run 4, wait 9, run 1, wait 6, run 3
task log period 2000: run 1, wait 4, run 1, wait 5, run 1, wait 6, run 1, wait 7, run 1, wait 8, run 1, wait 9, run 1, wait 10, run 1, wait 11, run 1, wait 12, run 1, wait 4, run 1, wait 5, run 1, wait 6, run 1, wait 7, run 1, wait 3, run 1, wait 13, run 1
