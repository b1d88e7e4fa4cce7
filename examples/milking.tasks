# A milking robot's controller. A tick is 100 microseconds.
sleep_cost 2
spin_limit 8

# The highest priority comes first.
task vacuum period 25:              run 1, wait 1..2 gauge, run 2
task arm    period 40 deadline 30:  run 2, wait 2..12 camera, run 4
task pulse  period 60 deadline 45:  run 2, wait 3..4 valve, run 1, wait 5..8 valve, run 1
task meter  period 120 deadline 90: run 4, wait 10 sensor, run 5
