#!/bin/sh
# Runs the built program on large and extreme inputs. Each takes a second or two at most.
set -eu

# Runs the program on the file in, within a time limit, and checks its exit code and that its output
# has a line. Any further arguments are the program's.
expect_run() {
  time_limit=$1
  expected_code=$2
  pattern=$3
  shift 3
  code=0
  timeout "$time_limit" "$PROGRAM" in "$@" > out || code=$?
  [ "$code" = "$expected_code" ] || { echo "expected exit code $expected_code, got $code"; exit 1; }
  grep -qE -- "$pattern" out || { echo "no line matches '$pattern'"; exit 1; }
}

# 200 tasks, with two waits each.
awk 'BEGIN {
  print "sleep_cost 5"
  print "spin_limit 200"
  for (i = 1; i <= 200; i++) {
    period = 20000 + 100 * i * i
    run = int(period / 1000)
    printf "task t%d period %d: run %d, wait 1..%d, run %d, wait 1..%d, run %d\n",
      i, period, run, 1 + i % 60, run, 1 + i * 7 % 300, run
  }
}' > in
expect_run 50s 0 '^t200 .* safe$'

# One task with 10,000 waits.
awk 'BEGIN {
  printf "sleep_cost 2\ntask a period 1000000: run 1"
  for (i = 0; i < 10000; i++) printf ", wait 1..5, run 2"
  print ""
}' > in
expect_run 50s 0 '^a +1000000 +90001 +70001 +70001 +70001 +70001  safe$'

# The processor is idle for less than one tick in a hundred billion.
for period in 2 3 7 43 1807 3263500 1000000000000; do
  echo "task t$period period $period: run 1"
done > in
expect_run 50s 0 '^t1000000000000 .* 183627354456 +[0-9]+  safe$'
echo "task last period 1000000000000: run 1" >> in
expect_run 50s 0 '^last .* 367251445470 +[0-9]+  safe$'

# The longest timeline that the limits allow.
cat > in <<END
task a period 1: run 1000000000000
task b period 1000000000000: run 1000000000000
END
expect_run 50s 1 '^b .* 1000000000000000000  late$' --segments 3000000 --seed -9223372036854775808

# Thirty tasks that nearly fill the processor, the last of which has 16 open waits. No choice is
# safe, but the best misses by only a tick, so next to no combination can be ruled out.
{
  echo "sleep_cost 1"
  for period in 2 3 7 43 1807; do echo "task t$period period $period: run 1"; done
  for i in $(seq 24); do echo "task rare$i period 1000000000000: run 7"; done
  printf "task last period 1000000000000 deadline 4774415645: run 7"
  for i in $(seq 0 15); do printf ", wait %d, run 1" $((2 + i * i)); done
  echo
} > in
expect_run 15s 1 '^last +4774415645 .* 4774415646 +[0-9]+  (may be )?late$'

# The same waits miss by a tick at best, so they stay asleep. There are 24 tasks below them, the
# last of them hopeless, and analyzing those for each combination would take over ten seconds.
{
  echo "sleep_cost 1"
  for period in 2 3 7 43 1807; do echo "task t$period period $period: run 1"; done
  printf "task first period 1000000000000 deadline 4226157389: run 7"
  for i in $(seq 0 15); do printf ", wait %d, run 1" $((2 + i * i)); done
  echo
  for i in $(seq 23); do echo "task rare$i period 1000000000000: run 7"; done
  echo "task hopeless period 1000000000000 deadline 1: run 7"
} > in
expect_run 8s 1 '^first +4226157389 .* 4278372462 +[0-9]+  (may be )?late$'

# Thirty tasks, in which a has to spin for half of its 16 waits, and b can only bear the shortest.
{
  echo "sleep_cost 10"
  printf "task a period 100000 deadline 1817: run 1"
  for i in $(seq 0 15); do printf ", wait %d, run 1" $((115 - i)); done
  echo
  for i in $(seq 28); do echo "task t$i period 100000: run 1"; done
  echo "task b period 100000 deadline 954: run 1"
} > in
expect_run 15s 0 '^b +954 .* 954 +[0-9]+  safe$'

# Both are still saved if a task between them is hopeless.
sed 's/^task t28 period 100000/& deadline 1/' in > changed
mv changed in
expect_run 15s 1 '^b +954 .* 954 +[0-9]+  safe$'
grep -qE '^a +1817 .* safe$' out

# One task with 10,000 devices that are all asked to spin. The task below can only bear half.
awk 'BEGIN {
  printf "task a period 1000000: run 1"
  for (i = 1; i <= 10000; i++) printf ", wait 1..5 d%d, run 2", i
  print "\ntask b period 1000000 deadline 45002: run 1"
  for (i = 1; i <= 10000; i++) print "spin d" i
}' > in
expect_run 50s 4 '^a +5000 d5000 +1\.\.5 +spin +the file asks for it$' 2> err
grep -qE '^a +5001 d5001 +1\.\.5 +sleep +spinning would make b fail$' out
seq 5001 10000 | sed 's/.*/midway: task a, wait &: d& sleeps, since spinning would make b fail/' |
  cmp - err
