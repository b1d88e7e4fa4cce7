// Proves that a task with some waits still undecided is no heavier than with any modes for them.
part of combinations

// A long wait sleeps and a cheap one spins, so only an open one can be undecided.
spec fn are_lawful(picks: [Mode?], task: Task, set: TaskSet) -> Bool {
  picks.size == task.waits.size and every wait, pick in picks {
    longest = task.waits[wait].length.longest
    if longest > set.spin_limit {
      pick == :sleep
    } else {
      longest > set.sleep_cost or pick == :spin
    }
  }
}

// The modes agree with each pick that has been made, except that a cheap wait may sleep.
spec fn picks_cover(picks: [Mode?], modes: [Mode], task: Task, sleep_cost: Int) -> Bool {
  picks.size == task.waits.size and modes.size == picks.size and every wait, pick in picks {
    is_cheap = task.waits[wait].length.longest <= sleep_cost
    pick == modes[wait] or if is_cheap { pick == :spin } else { pick is none }
  }
}

spec fn is_least_load(load: Load, task: Task, picks: [Mode?], sleep_cost: Int) -> Bool {
  picks.size == task.waits.size
    and load.period == task.period
    and load.execution
      == task.runs.sum(run => run.longest) + least_execution(task, picks, sleep_cost, picks.size)
    and load.suspension == least_suspension(task, picks, picks.size)
}

// What the first `count` waits add to a job.
spec fn least_execution(task: Task, picks: [Mode?], sleep_cost: Int, count: Int) -> Int {
  if count <= 0 or count > picks.size or count > task.waits.size { return 0 }
  longest = task.waits[count - 1].length.longest
  least_execution(task, picks, sleep_cost, count - 1)
    + if picks[count - 1] == :spin { longest } else { sleep_cost }
}

spec fn least_suspension(task: Task, picks: [Mode?], count: Int) -> Int {
  if count <= 0 or count > picks.size or count > task.waits.size { return 0 }
  longest = task.waits[count - 1].length.longest
  least_suspension(task, picks, count - 1) + if picks[count - 1] == :sleep { longest } else { 0 }
}

proof fn pick_adds_to_load(task: Task, picks: [Mode?], wait: Int, mode: Mode, set: TaskSet) {
  require picks.size == task.waits.size, 0 <= wait < picks.size, picks[wait] is none

  spec sleep_cost = set.sleep_cost
  spec later = picks.with_item_at(wait, mode)
  spec longest = task.waits[wait].length.longest
  claim every count in 0..=picks.size {
    least_execution(task, later, sleep_cost, count)
      == least_execution(task, picks, sleep_cost, count)
        + if wait < count and mode is :spin { longest - sleep_cost } else { 0 }
  }

  claim every count in 0..=picks.size {
    least_suspension(task, later, count)
      == least_suspension(task, picks, count)
        + if wait < count and mode is :sleep { longest } else { 0 }
  }
}

proof fn picks_are_lighter(task: Task, picks: [Mode?], modes: [Mode], sleep_cost: Int, count: Int) {
  require picks_cover(picks, modes, task, sleep_cost), 0 <= count <= picks.size
  decreases count

  spec waits = range_list(0, count)
  spec execution = waits.sum(wait => if modes[wait] is :spin {
    task.waits[wait].length.longest
  } else {
    0
  }) + modes[..count].count(mode => mode is :sleep) * sleep_cost

  spec suspension =
    waits.sum(wait => if modes[wait] is :sleep { task.waits[wait].length.longest } else { 0 })
  claim least_execution(task, picks, sleep_cost, count) <= execution
  claim least_suspension(task, picks, count) <= suspension
  claim if every wait, pick in picks { pick == modes[wait] } {
    least_execution(task, picks, sleep_cost, count) == execution
      and least_suspension(task, picks, count) == suspension
  }

  if count > 0 { picks_are_lighter(task, picks, modes, sleep_cost, count - 1) }
}
