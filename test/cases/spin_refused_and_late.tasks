sleep_cost 1
spin_limit 10
spin adc
task motor period 100: run 1, wait 10 adc, run 1, wait 1 adc, run 1, wait 11 adc, run 1
task gate period 100 deadline 10: run 2
task log period 100 deadline 5: run 6
