sleep_cost 1
spin_limit 8
task motor period 30: run 1, wait 2..5 adc, run 2
task arm period 60: run 2, wait 4..12 camera, run 4
task log period 90 deadline 40: run 5
spin adc
