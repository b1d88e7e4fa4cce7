#!/bin/sh
# Runs the built program on large and extreme inputs. Each takes a second or two at most.
set -eu

# Runs the program on the file in, and checks its exit code and that its output has a line.
expect_run() {
  expected_code=$1
  pattern=$2
  shift 2
  code=0
  timeout 50 "$PROGRAM" in "$@" > out || code=$?
  [ "$code" = "$expected_code" ] || { echo "expected exit code $expected_code, got $code"; exit 1; }
  grep -qE -- "$pattern" out || { echo "no line matches '$pattern'"; exit 1; }
}

# 200 tasks, with two waits each.
awk 'BEGIN {
  print "sleep_cost 5"
  print "spin_limit 200"
  for (i = 1; i <= 200; i++) {
    period = 20000 + 100 * i * i
    run = int(period / 1000)
    printf "task t%d period %d: run %d, wait 1..%d, run %d, wait 1..%d, run %d\n",
      i, period, run, 1 + i % 60, run, 1 + i * 7 % 300, run
  }
}' > in
expect_run 0 '^t200 .* safe$'

# One task with 10,000 waits.
awk 'BEGIN {
  printf "sleep_cost 2\ntask a period 1000000: run 1"
  for (i = 0; i < 10000; i++) printf ", wait 1..5, run 2"
  print ""
}' > in
expect_run 0 '^a +1000000 +90001 +70001 +70001 +70001 +70001  safe$'

# The processor is idle for less than one tick in a hundred billion.
for period in 2 3 7 43 1807 3263500 1000000000000; do
  echo "task t$period period $period: run 1"
done > in
expect_run 0 '^t1000000000000 .* 183627354456 +[0-9]+  safe$'
echo "task last period 1000000000000: run 1" >> in
expect_run 0 '^last .* 367251445470 +[0-9]+  safe$'

# The longest timeline that the limits allow.
cat > in <<END
task a period 1: run 1000000000000
task b period 1000000000000: run 1000000000000
END
expect_run 1 '^b .* 1000000000000000000  late$' --segments 3000000 --seed -9223372036854775808
