task a period 100: run 1, wait 10 adc, run 1
task b period 100 deadline 10: run 2
spin adc
