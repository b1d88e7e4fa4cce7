sleep_cost 1
task motor period 14 deadline 42: run 2, wait 2 adc, run 1
task arm period 22 deadline 42: run 1, wait 4 camera, run 3
