import ./task_file

fn bounds_of(text: Str) -> List<(Int?, Int?)> {
  set = task_file.parse(text)
  analyze(set.tasks.map(task => load_of(task, task.waits.map(_ => Mode.sleep), set.sleep_cost)))
    .map(bounds => (bounds.as_blocking, bounds.as_jitter))
}

test "with no waits, both methods give the classic response times" {
  text = """
    task a period 7: run 3
    task b period 12: run 3
    task c period 20: run 5
    """
  expect bounds_of(text) == [(3, 3), (6, 6), (20, 20)]
}

test "gives the numbers of the paper's example" {
  text = """
    task a period 10: run 2, wait 5, run 2
    task b period 19: run 3, wait 1, run 3
    task c period 50: run 4
    """
  expect bounds_of(text) == [(9, 9), (19, 15), (37, 42)]
}

test "each sleep costs processor time, which lower tasks feel too" {
  text = """
    sleep_cost 3
    task a period 100: run 1, wait 2, run 1, wait 0..4, run 1
    task b period 100: run 1
    """
  expect bounds_of(text) == [(15, 15), (16, 10)]
}

test "a wait that spins counts as execution, and has no sleep cost" {
  task = task_file.parse("task a period 100: run 1..2, wait 3..10, run 1, wait 20, run 1").tasks[0]
  expect load_of(task, [:spin, :sleep], 3) == Load { period: 100, execution: 17, suspension: 20 }
}

test "a task that misses its deadline but keeps to its period leaves the others their bounds" {
  expect bounds_of("task a period 10 deadline 1: run 2\ntask b period 10: run 1")
    == [(2, 2), (3, 3)]
}

test "there's no bound for a task that may overrun its period, or for those below it" {
  text = """
    task a period 10: run 1
    task b period 10 deadline 99: run 1, wait 8, run 1
    task c period 1000: run 1
    """
  expect bounds_of(text) == [(1, 1), (none, none), (none, none)]
}

test "the smaller bound decides, and may equal the deadline" {
  expect Bounds { as_blocking: 7, as_jitter: 9 }.meets(7)
  expect Bounds { as_blocking: 9, as_jitter: 7 }.meets(7)
  expect Bounds { as_jitter: 7 }.meets(7) and Bounds { as_blocking: 7 }.meets(7)
  expect not Bounds { as_blocking: 8, as_jitter: 9 }.meets(7)
  expect not Bounds {}.meets(7)
}
