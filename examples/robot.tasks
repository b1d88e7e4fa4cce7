# A milking robot, in microseconds. The shortest deadline comes first.
sleep_cost 12
spin_limit 100

task motor   period 1000 deadline 500: run 40, wait 8..20 adc, run 90..120, wait 10 pwm, run 15
task vacuum  period 5000: run 60, wait 40..90 gauge, run 200
# The slow ones.
task arm     period 25000: run 500, wait 4000..9000 camera, run 2500..3500, wait 50..80 spi, run 300
task pulse   period 50000 deadline 26000: run 200, wait 3000..5000 valve, run 300, wait 3000..5000 valve, run 200  # both sides
task log     period 1000000: run 20000, wait 1000..100000 flash, run 10000
keep motor above vacuum  # it's an interrupt
