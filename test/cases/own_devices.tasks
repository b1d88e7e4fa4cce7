task pulse period 60: run 1, wait 5 valve, run 1, wait 5 valve, run 1, wait 2, run 1
task rinse period 90: run 2, wait 8 Valve, run 1, wait 3, run 1
