import random
import ./exhaustive { true_worst_responses }
import ./samples { sample_modes, sample_set }
import ./task_file
import ./task_set { TaskSet }

fn loads_with(set: TaskSet, modes: [List<Mode>]) -> List<Load> {
  List.filled_by(modes.size, at => load_of(set.tasks[at], modes[at], set.sleep_cost))
}

// Analyzes a choice of waits afresh, without a Plan.
pub fn bounds_with(set: TaskSet, modes: [List<Mode>]) -> List<Bounds> {
  analyze(loads_with(set, modes))
}

fn bounds_of(text: Str) -> List<(Int?, Int?)> {
  set = task_file.parse(text).set
  analyze(set.tasks.map(task => load_of(task, task.waits.map(_ => Mode.sleep), set.sleep_cost)))
    .map(bounds => (bounds.as_blocking, bounds.as_jitter))
}

test "with no waits, both methods give the classic response times" {
  text = """
    task a period 7: run 3
    task b period 12: run 3
    task c period 20: run 5
    """
  expect bounds_of(text) == [(3, 3), (6, 6), (20, 20)]
}

test "gives the numbers of the paper's example" {
  text = """
    task a period 10: run 2, wait 5, run 2
    task b period 19: run 3, wait 1, run 3
    task c period 50: run 4
    """
  expect bounds_of(text) == [(9, 9), (19, 15), (37, 42)]
}

test "each sleep costs processor time, which lower tasks feel too" {
  text = """
    sleep_cost 3
    task a period 100: run 1, wait 2, run 1, wait 0..4, run 1
    task b period 100: run 1
    """
  expect bounds_of(text) == [(15, 15), (16, 10)]
}

test "a wait that spins counts as execution, and has no sleep cost" {
  task =
    task_file.parse("task a period 100: run 1..2, wait 3..10, run 1, wait 20, run 1").set.tasks[0]
  expect load_of(task, [:spin, :sleep], 3) == Load { period: 100, execution: 17, suspension: 20 }
}

test "a task that misses its deadline but keeps to its period leaves the others their bounds" {
  expect bounds_of("task a period 10 deadline 1: run 2\ntask b period 10: run 1")
    == [(2, 2), (3, 3)]
}

test "there's no bound for a task that may overrun its period, or for those below it" {
  text = """
    task a period 10: run 1
    task b period 10 deadline 99: run 1, wait 8, run 1
    task c period 1000: run 1
    """
  expect bounds_of(text) == [(1, 1), (none, none), (none, none)]
}

test "the smaller bound decides, and may equal the deadline" {
  expect Bounds { as_blocking: 7, as_jitter: 9 }.meets(7)
  expect Bounds { as_blocking: 9, as_jitter: 7 }.meets(7)
  expect Bounds { as_jitter: 7 }.meets(7) and Bounds { as_blocking: 7 }.meets(7)
  expect not Bounds { as_blocking: 8, as_jitter: 9 }.meets(7)
  expect not Bounds {}.meets(7)
}

test "starting from the bounds of lighter loads gives the same bounds" (seed: Int) {
  set = sample_set(seed, 6, 8)
  loads = loads_with(set, sample_modes(seed, set))
  var rng = random.stream(seed, 2)
  lighter = loads.map(load => Load {
    ..load,
    execution: rng.between(load.execution.ceil_div(2), load.execution),
    suspension: rng.between(0, load.suspension),
  })

  expect analyze_heavier(loads, analyze(lighter), proof_only(lighter)) == analyze(loads)
  expect analyze_heavier(loads, analyze(loads), proof_only(loads)) == analyze(loads)
}

// Returns the true worst response of each task that has a bound.
fn expect_bounds_hold(set: TaskSet, modes: [List<Mode>]) -> List<Int> {
  all = bounds_with(set, modes)
  worst = true_worst_responses(set, modes, all.count(bounds => bounds.best() is not none))
    else panic("a task that has a bound overran its period")
  for task, response in worst {
    if all[task].as_blocking is some(bound) { expect response <= bound }
    if all[task].as_jitter is some(bound) { expect response <= bound }
  }

  worst
}

// This checks the proof from outside, since it doesn't use the same definition of a schedule.
test "no timeline at all exceeds a bound" (seed: Int) {
  set_time_limit(120s)
  set = sample_set(seed, 3, 2)
  _ = expect_bounds_hold(set, sample_modes(seed, set))
}

test "nor does one with longer runs, or with a fourth task" (seed: Int, has_long_runs: Bool) {
  set_time_limit(120s)
  set = if has_long_runs { sample_set(seed, 2, 8) } else { sample_set(seed, 4, 1) }
  _ = expect_bounds_hold(set, sample_modes(seed, set))
}

fn true_worst_asleep(text: Str) -> List<Int> {
  set = task_file.parse(text).set
  expect_bounds_hold(set, set.tasks.map(task => task.waits.map(_ => Mode.sleep)))
}

// Random sets seldom come this close to their bounds.
test "the bounds hold when second halves bunch up as tightly as they can" {
  wait = each(1..=4)
  second_half = each(1..=4)
  period = 1 + wait + second_half + each(0..=2)
  text = """
    task a period {period}: run 1, wait 0..{wait}, run {second_half}
    task b period 60: run {each(1..=4)}
    """
  expect true_worst_asleep(text).size == 2
}

// With b's suspension as its jitter, which early papers used, c's bound would be 8.
test "the jitter has to include the time that a sleeper is preempted" {
  text = """
    task a period 4: run 2
    task b period 9: run 1, wait 0..1, run 2
    task c period 60: run 1
    """
  expect true_worst_asleep(text) == [2, 8, 12]
}
