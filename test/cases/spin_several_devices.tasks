spin valve  # no interrupt line
sleep_cost 2
task vacuum period 40: run 1, wait 2 gauge, run 1
task pulse period 80: run 2, wait 6 valve, run 1, wait 5..8 valve, run 1, wait 9 Valve, run 1
spin gauge
task log period 90 deadline 45: run 3
spin valve
