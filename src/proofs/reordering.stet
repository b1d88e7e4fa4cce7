// Proves what stays the same in every order: the open waits, and a job that's too long by itself.
part of priorities

spec fn shortest_job(task: Task, set: TaskSet) -> Int {
  task.runs.sum(run => run.longest)
    + task.waits.sum(wait => wait.length.longest)
    + task.waits.count(wait => wait.length.longest > set.spin_limit) * set.sleep_cost
}

proof fn reordering_keeps_open_waits(set: TaskSet, order: [Int]) {
  require is_order(order, set.tasks.size)
  claim every reordered: TaskSet {
    if reordered.is_reordering(set, order) { count_open_waits(reordered) == count_open_waits(set) }
  } by {
    as_filed = range_list(0, set.tasks.size)
    permutation_map(order, as_filed, task => set.tasks.get(task) else set.tasks[0])
    prove is_permutation(reordered.tasks, set.tasks)
  }
}

proof fn hopeless_task_fails_anywhere(set: TaskSet, keeps: [Keep], task: Int) {
  require 0 <= task < set.tasks.size
  require shortest_job(set.tasks[task], set) > min(set.tasks[task].deadline, set.tasks[task].period)
  claim no_order_works(set, keeps)

  prove every order: Order {
    if is_order(order, set.tasks.size) { cannot_be_safe(set, order) }
  } by {
    prove range_list(0, set.tasks.size)[task] == task
    if order.find_where(each => each == task) is some(place) {
      prove every reordered: TaskSet {
        if reordered.is_reordering(set, order) { not can_be_all_safe(reordered) }
      } by {
        safe_job_fits(reordered, place)
      }
    }
  }
}

proof fn safe_job_fits(set: TaskSet, place: Int) {
  require 0 <= place < set.tasks.size

  spec task = set.tasks[place]
  spec fits = shortest_job(task, set) <= min(task.deadline, task.period)
  claim if can_be_all_safe(set) { fits }

  prove every choice: Combination {
    if choice.is_safe_for(set) { fits }
  } by {
    loads = choice.analysis.loads
    all = choice.analysis.all
    bound = response_of(all[place], loads[place])
    long_waits_sleep(task, choice.modes[place], set, task.waits.size)
    work_is_not_negative(punctual_sources(loads[..place]), bound)
    work_is_not_negative(jittery_sources(loads[..place], all[..place]), bound)
  }
}

proof fn long_waits_sleep(task: Task, modes: [Mode], set: TaskSet, count: Int) {
  require modes.size == task.waits.size, 0 <= count <= modes.size
  require every wait, mode in modes {
    mode is :sleep or task.waits[wait].length.longest <= set.spin_limit
  }

  decreases count

  spec waits = range_list(0, count)
  claim task.waits[..count].count(wait => wait.length.longest > set.spin_limit)
    <= modes[..count].count(mode => mode is :sleep)
  claim task.waits[..count].sum(wait => wait.length.longest)
    == waits.sum(wait => if modes[wait] is :spin { task.waits[wait].length.longest } else { 0 })
      + waits.sum(wait => if modes[wait] is :sleep { task.waits[wait].length.longest } else { 0 })

  if count > 0 { long_waits_sleep(task, modes, set, count - 1) }
}
