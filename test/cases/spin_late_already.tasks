sleep_cost 1
task motor period 30: run 1, wait 6 adc, run 2
task gate period 50 deadline 7: run 5
spin adc
