sleep_cost 3
task motor period 23: run 1, wait 4 adc, run 2
task vacuum period 29: run 3, wait 4 gauge, run 3
task log period 49: run 4
spin adc
