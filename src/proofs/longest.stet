// Proves that any choice of waits has a load on the shortlist that stands for it.
part of shortlist

// The first `count` waits add these to a job, if just those that are too long to spin sleep.
spec fn first_execution(task: Task, set: TaskSet, count: Int) -> Int {
  if count <= 0 or count > task.waits.size { return 0 }
  length = task.waits[count - 1].length.longest
  first_execution(task, set, count - 1)
    + if length > set.spin_limit { set.sleep_cost } else { length }
}

spec fn first_suspension(task: Task, set: TaskSet, count: Int) -> Int {
  if count <= 0 or count > task.waits.size { return 0 }
  length = task.waits[count - 1].length.longest
  first_suspension(task, set, count - 1) + if length > set.spin_limit { length } else { 0 }
}

// The lengths of the open waits among the first `count`, and of those of them that sleep.
spec fn open_lengths(task: Task, set: TaskSet, count: Int) -> [Int] {
  if count <= 0 or count > task.waits.size { return [] }
  length = task.waits[count - 1].length.longest
  earlier = open_lengths(task, set, count - 1)
  if set.sleep_cost < length <= set.spin_limit { earlier + [length] } else { earlier }
}

spec fn slept_lengths(task: Task, modes: [Mode], set: TaskSet, count: Int) -> [Int] {
  if count <= 0 or count > task.waits.size or count > modes.size { return [] }
  length = task.waits[count - 1].length.longest
  earlier = slept_lengths(task, modes, set, count - 1)
  is_slept = set.sleep_cost < length <= set.spin_limit and modes[count - 1] is :sleep
  if is_slept { earlier + [length] } else { earlier }
}

// The load in which this many of the longest open waits sleep.
spec fn has_sleeps(load: Load, sleeps: Int, sorted: [Int], task: Task, set: TaskSet) -> Bool {
  require 0 <= sleeps <= sorted.size

  slept = sorted[sorted.size - sleeps..].sum()
  running = task.runs.sum(run => run.longest) + first_execution(task, set, task.waits.size)
  load.period == task.period
    and load.execution == running - slept + sleeps * set.sleep_cost
    and load.suspension == first_suspension(task, set, task.waits.size) + slept
}

spec fn excess_over(lengths: [Int], cutoff: Int) -> Int {
  lengths.sum(length => max(length - cutoff, 0))
}

proof fn one_stands_for(
  loads: [Load],
  sorted: [Int],
  task: Task,
  set: TaskSet,
  choice: TaskChoice,
) {
  spec count = task.waits.size

  require choice.is_of(task, set), loads.size == sorted.size + 1
  require is_permutation(sorted, open_lengths(task, set, count))
  require every later in 0..sorted.size {
    every earlier in 0..later { sorted[earlier] <= sorted[later] }
  }

  require every sleeps, load in loads { has_sleeps(load, sleeps, sorted, task, set) }

  claim any load in loads { stands_for(load, choice.load) }

  // Each wait that sleeps is at most the cutoff and its excess over that, and the longest are so.
  slept = slept_lengths(task, choice.modes, set, count)
  sleeps_add_up(task, choice.modes, set, count)
  sleeps_are_open(task, choice.modes, set, 0, count)
  if slept.size > 0 {
    cutoff = sorted[sorted.size - slept.size]
    sleeps_are_open(task, choice.modes, set, cutoff, count)
    longest_have_the_excess(sorted, sorted.size - slept.size, cutoff)
  }

  prove stands_for(loads[slept.size], choice.load)
}

proof fn sleeps_add_up(task: Task, modes: [Mode], set: TaskSet, count: Int) {
  require keep_spin_limit(modes, task, set), 0 <= count <= modes.size
  decreases count

  spec waits = range_list(0, count)
  spec slept = slept_lengths(task, modes, set, count)
  claim first_execution(task, set, count) - slept.sum() + slept.size * set.sleep_cost
    <= waits.sum(wait => if modes[wait] is :spin { task.waits[wait].length.longest } else { 0 })
      + modes[..count].count(mode => mode is :sleep) * set.sleep_cost
  claim first_suspension(task, set, count) + slept.sum()
    <= waits.sum(wait => if modes[wait] is :sleep { task.waits[wait].length.longest } else { 0 })
  claim slept.sum() >= slept.size, first_suspension(task, set, count) >= 0

  if count > 0 { sleeps_add_up(task, modes, set, count - 1) }
}

proof fn sleeps_are_open(task: Task, modes: [Mode], set: TaskSet, cutoff: Int, count: Int) {
  require modes.size == task.waits.size, 0 <= count <= modes.size
  decreases count

  spec slept = slept_lengths(task, modes, set, count)
  spec open = open_lengths(task, set, count)
  claim slept.size <= open.size, slept.sum() <= slept.size * cutoff + excess_over(open, cutoff)

  if count > 0 { sleeps_are_open(task, modes, set, cutoff, count - 1) }
}

proof fn longest_have_the_excess(lengths: [Int], from: Int, cutoff: Int) {
  require 0 <= from <= lengths.size
  require every at, length in lengths {
    if at < from { length <= cutoff } else { length >= cutoff }
  }

  decreases lengths.size
  claim lengths[from..].sum() == (lengths.size - from) * cutoff + excess_over(lengths, cutoff)

  last = lengths.size - 1
  if last >= 0 {
    longest_have_the_excess(lengths[..last], min(from, last), cutoff)
  }
}
