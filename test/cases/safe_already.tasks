sleep_cost 2
task a period 38: run 2, wait 11, run 1, wait 8..10, run 3..5
task b period 50 deadline 43: run 2..5, wait 0, run 2
