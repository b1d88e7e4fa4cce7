import runtime
import sim
import tasks
import ./chooser
import ./exhaustive { true_worst_responses }
import ./samples { sample_set }
import ./task_file

fn worst_found(text: Str, budget: Budget = 15_000) -> List<Int> {
  find_worst(Plan.all_sleeping(task_file.parse(text).set), budget, 0)
    .map(finding => finding.response)
}

test "finds second halves that bunch up, with no random search" {
  text = "task a period 12: run 1, wait 0..8, run 3\ntask b period 99: run 2"
  expect worst_found(text, budget: 5) == [12, 9]
}

test "finds a worst case that needs a sleeper to be preempted first" {
  text = """
    task a period 4: run 2
    task b period 9: run 1, wait 0..1, run 2
    task c period 60: run 1
    """
  expect worst_found(text) == [2, 8, 12]
}

test "finds the true worst responses where the bounds are loose" {
  text = """
    sleep_cost 1
    spin_limit 4
    task a period 10: run 2, wait 3..5, run 1
    task b period 19: run 3, wait 1, run 3
    task c period 40: run 4
    """
  plan = chooser.choose(task_file.parse(text).set).plan
  found = find_worst(plan, 15_000, 0).map(finding => finding.response)
  expect found == [9, 13, 32] and true_worst_responses(plan.set, plan.modes, 3) == found
}

test "ends on a processor that's overloaded" {
  text = "task a period 1: run 2\ntask b period 1000000000000: run 1"
  expect worst_found(text, budget: 100)[1] > 100
}

test "no response exceeds a bound, and each finding can be played again" (seed: Int) {
  plan = chooser.choose(sample_set(seed, 6, 20)).plan
  for task, finding in find_worst(plan, 1500, seed) {
    if plan.bounds[task].best() is some(bound) { expect finding.response <= bound }
    expect replay(plan, 1500, finding).worst[task] == finding.response
  }
}

test "the default budget finds the true worst responses of a hundred tiny sets" {
  set_time_limit(120s)
  for seed in 0..100 {
    plan = Plan.all_sleeping(sample_set(seed, 3, 3))
    count = plan.bounds.count(bounds => bounds.best() is not none)
    truth = true_worst_responses(plan.set, plan.modes, count)

    // A smaller budget makes the same first tries, and is nearly always enough.
    expect [6000, default_budget].any(budget => {
      truth == find_worst(plan, budget, 0)[..count].map(finding => finding.response)
    })
  }
}

// Plays slower tasks than the plan was made for, whose bounds are 3 and 7. Returns the panic.
fn panic_with_runs(a_run: Int, b_run: Int) -> Text? {
  plan = Plan.all_sleeping(task_file.parse("task a period 99: run 3\ntask b period 99: run 4").set)
  played = task_file.parse("task a period 99: run {a_run}\ntask b period 99: run {b_run}").set
  sim.allow_panics(1)
  _ = tasks.isolated(() => {
    var simulator = Simulator(played, plan.modes, 99)
    play_checked(edit simulator, [Script {}, Script {}], plan)
  }) catch _ {
    return runtime.last_stop()?.message
  }

  none
}

test "a response that's one tick over its bound stops the program, whichever task has it" {
  message = "a simulated response exceeds its bound, so the analysis can't be trusted"
  expect panic_with_runs(3, 4) is none
  expect panic_with_runs(3, 5) == message
  expect panic_with_runs(4, 1) == message
}
