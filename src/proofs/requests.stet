// Says what it is to grant the spins that the file asks for, and proves that the granting ends.
part of chooser

spec fn grants_what_it_can(plan: Plan) -> Bool {
  every task in 0..plan.modes.size { grants_what_it_can_of(plan, task) }
}

spec fn grants_what_it_can_of(plan: Plan, task: Int) -> Bool {
  require 0 <= task < plan.modes.size

  every wait in 0..plan.modes[task].size { is_granted_if_it_can_be(plan, task, wait) }
}

// A requested wait only sleeps if it's too long, or if spinning it would lose a task.
spec fn is_granted_if_it_can_be(plan: Plan, task: Int, wait: Int) -> Bool {
  require 0 <= task < plan.modes.size, 0 <= wait < plan.modes[task].size

  not is_refused(plan, task, wait)
    or plan.set.tasks[task].waits[wait].length.longest > plan.set.spin_limit
    or plan.would_lose_a_task(task, plan.modes[task].with_item_at(wait, :spin))
}

spec fn is_refused(plan: Plan, task: Int, wait: Int) -> Bool {
  0 <= task < plan.modes.size
    and 0 <= wait < plan.modes[task].size
    and plan.set.tasks[task].waits[wait].is_spin_requested
    and plan.modes[task][wait] is :sleep
}

spec fn keeps_requested_spins(plan: Plan, earlier: Plan) -> Bool {
  plan.set == earlier.set and every task, modes in plan.modes {
    every wait in 0..modes.size {
      if is_refused(plan, task, wait) { is_refused(earlier, task, wait) }
    }
  }
}

// Counts the refused waits of the first few tasks.
spec fn count_refused(plan: Plan, tasks: Int) -> Int {
  claim result >= 0

  if not 0 < tasks <= plan.modes.size { return 0 }
  last = tasks - 1
  count_refused(plan, last) + count_refused_of(plan, last, plan.modes[last].size)
}

spec fn count_refused_of(plan: Plan, task: Int, waits: Int) -> Int {
  claim result >= 0

  if waits <= 0 { return 0 }
  count_refused_of(plan, task, waits - 1) + Int(is_refused(plan, task, waits - 1))
}

proof fn fewer_are_refused(plan: Plan, earlier: Plan, tasks: Int) {
  require keeps_requested_spins(plan, earlier), 0 <= tasks <= plan.modes.size
  decreases tasks
  claim count_refused(plan, tasks) <= count_refused(earlier, tasks)
  claim if plan.only_adds_requested_spins(earlier)
      and plan.modes[..tasks] != earlier.modes[..tasks] {
    count_refused(plan, tasks) < count_refused(earlier, tasks)
  }

  if tasks > 0 {
    fewer_are_refused(plan, earlier, tasks - 1)
    fewer_are_refused_of(plan, earlier, tasks - 1, plan.modes[tasks - 1].size)
  }
}

proof fn fewer_are_refused_of(plan: Plan, earlier: Plan, task: Int, waits: Int) {
  require keeps_requested_spins(plan, earlier)
  require 0 <= task < plan.modes.size, 0 <= waits <= plan.modes[task].size
  decreases waits
  claim count_refused_of(plan, task, waits) <= count_refused_of(earlier, task, waits)
  claim if plan.only_adds_requested_spins(earlier)
      and plan.modes[task][..waits] != earlier.modes[task][..waits] {
    count_refused_of(plan, task, waits) < count_refused_of(earlier, task, waits)
  }

  if waits > 0 { fewer_are_refused_of(plan, earlier, task, waits - 1) }
}
