sleep_cost 5
spin_limit 30
task a period 48: run 1, wait 24, run 5
task b period 242: run 1, wait 0, run 10, wait 8..22, run 12, wait 3..22, run 5..15
task c period 190: run 8, wait 5..6, run 13, wait 0..29, run 8..10
