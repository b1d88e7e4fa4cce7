sleep_cost 1
task motor period 23 deadline 11: run 1, wait 8 adc, run 2
task arm period 39 deadline 18: run 1, wait 4 camera, run 6
