sleep_cost 1
spin camera
task arm period 39: run 2, wait 1..11 camera, run 4..5, wait 7 brake, run 4..5, wait 2 spi, run 4
task log period 76 deadline 63: run 2
