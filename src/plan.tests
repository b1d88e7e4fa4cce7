import ./task_file

// If a spins, it gains a tick, and b loses five.
fn plan_with(b_deadline: Int, spin_limit: Int) -> Plan {
  text = """
    sleep_cost 1
    spin_limit {spin_limit}
    task a period 100: run 1, wait 2..6 adc, run 1
    task b period 100 deadline {b_deadline}: run 10
    spin adc
    """
  Plan.all_sleeping(task_file.parse(text).set)
}

fn best_bounds(plan: Plan) -> List<Int?> { plan.bounds.map(bounds => bounds.best()) }

test "a wait that spins saves the sleep cost, and holds up lower tasks" {
  var plan = plan_with(18, 6)
  expect best_bounds(plan) == [9, 13]
  expect plan.try_plan(plan.with_task_modes(0, [:spin]))
  expect plan.modes == [[:spin], []]
  expect best_bounds(plan) == [8, 18]
}

test "a task that already fails doesn't stand in the way" {
  var plan = plan_with(12, 6)
  expect plan.try_plan(plan.with_task_modes(0, [:spin]))
}

test "a change that would make a task fail leaves the plan as it was" {
  var plan = plan_with(17, 6)
  other = plan.with_task_modes(0, [:spin])
  expect plan.task_lost_by(other.bounds) == 1
  expect not plan.try_plan(other) and plan == plan_with(17, 6)
}

test "a long wait doesn't spin, even if it's asked to" {
  expect plan_with(18, 5).with_requested_spins() == plan_with(18, 5)
}

test "a plan with the requested spins is only taken if it loses no task" {
  b_deadline = each(12, 17, 18)
  var plan = plan_with(b_deadline, 6)
  trial = plan.with_requested_spins()
  expect trial.modes == [[:spin], []] and best_bounds(trial) == [8, 18]
  expect plan.try_plan(trial) == (b_deadline != 17)
  expect plan == if b_deadline == 17 { plan_with(17, 6) } else { trial }
}

test "the waits of several tasks can change at once" {
  text = """
    sleep_cost 3
    task a period 26 deadline 23: run 3, wait 12, run 3
    task b period 53: run 4, wait 9, run 1, wait 6, run 3
    """
  var plan = Plan.all_sleeping(task_file.parse(text).set)
  expect plan.try_plan(plan.with_task_modes(0, [:spin])) and best_bounds(plan) == [18, none]
  other = plan.with_modes([[:sleep], [:spin, :spin]])
  expect other.modes == [[:sleep], [:spin, :spin]] and best_bounds(other) == [21, 50]
}
