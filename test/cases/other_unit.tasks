task valve period 100: run 2, wait 5 seconds, run 2
