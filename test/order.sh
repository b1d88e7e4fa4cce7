#!/bin/sh
# Times --order on large and hard inputs. Each takes about a second at most.
set -eu

# Orders the file in, checks the exit code and the message, and runs the new file if there is one.
expect_order() {
  code=0
  timeout 10 "$PROGRAM" --order in > out 2> err || code=$?
  [ "$code" = "$1" ] || { echo "expected exit code $1, got $code"; exit 1; }
  [ "$(cat err)" = "${2:+midway: $2}" ] || { echo "unexpected message: $(cat err)"; exit 1; }
  if [ "$code" = 0 ]; then
    [ "$(sort in)" = "$(sort out)" ] || { echo "the lines have changed"; exit 1; }
    "$PROGRAM" --segments 10 out > report
  fi
}

not_found="no order found, but not every order was tried"

# Some tasks that share a period and 16 open waits, and a slow one. They're safe in any order that
# has the slow one last, so only its deadline rules those out.
write_frame() {
  awk -v n="$1" -v run="$2" -v deadline="$3" 'BEGIN {
    print "sleep_cost 12"
    for (i = 1; i < n; i++) {
      printf "task t%d period %d: run %d", i, 1000 * n, 600 + i * 37 % 200
      for (w = i; w <= 16; w += n - 1) printf ", wait %d, run 1", 20 + w * 29 % 80
      print ""
    }
    printf "task slow period %d deadline %d: run %d\n", 10000 * n, deadline, run
  }' > in
}

# In each pair, the first just works and the second misses by a tick.
write_frame 8 7500 23616
expect_order 0
write_frame 8 7500 23615
expect_order 1 "no order works"

write_frame 30 25000 87493
expect_order 0
write_frame 30 25000 87492
expect_order 1 "$not_found"

# The task a has to spin for half of its 16 waits, and b can't bear even the shortest.
{
  echo "sleep_cost 10"
  printf "task a period 100000 deadline 1817: run 1"
  for i in $(seq 0 15); do printf ", wait %d, run 1" $((115 - i)); done
  echo
  for i in $(seq 28); do echo "task t$i period 100000: run 1"; echo "keep t$i above b"; done
  echo "task b period 100000 deadline 953: run 1"
  echo "keep a above b"
} > in
expect_order 1 "$not_found"

# 300 tasks, of which the last has to move up by two places.
for i in $(seq 299); do echo "task t$i period 100000: run 1"; done > in
echo "task urgent period 100000 deadline 298: run 1" >> in
expect_order 0
[ "$(sed -n 298p out)" = "$(tail -n 1 in)" ] || { echo "urgent is in the wrong place"; exit 1; }
