task fast period 10 deadline 6: run 6
task slow period 1000 deadline 600: run 300
