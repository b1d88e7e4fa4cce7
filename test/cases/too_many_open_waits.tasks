sleep_cost 3
task a period 26 deadline 23: run 3, wait 12, run 3
task b period 53: run 4, wait 9, run 1, wait 6, run 3
task log period 100000: run 1, wait 50, run 1, wait 50, run 1, wait 50, run 1, wait 50, run 1, wait 50, run 1, wait 50, run 1, wait 50, run 1, wait 50, run 1, wait 50, run 1, wait 50, run 1, wait 50, run 1, wait 50, run 1, wait 50, run 1, wait 50, run 1
