// Rules out a task set that no choice of waits makes safe. That takes far less time than looking
// for the best choice does, since only a few of each task's choices have to be considered.
part proofs/longest

import ./analysis { Load, is_load_of }
import ./demands { Demand, may_meet_deadlines, meets_demands, stands_for }
import ./proofs/choices { can_be_all_safe }
import ./proofs/lighter { Analysis }
import ./task_set { Mode, Task, TaskSet, keep_spin_limit }

// Returns false only if no choice is safe. With too many open waits, it only takes a first look.
pub fn may_be_all_safe(set: TaskSet) -> Bool {
  claim if can_be_all_safe(set) { result }
  claim terminates

  demands = set.tasks.map(task => {
    Demand { period: task.period, deadline: task.deadline, loads: shortlist(task, set) }
  })

  if set.has_too_many_open_waits() { may_meet_deadlines(demands) } else { explore(demands) }
}

// The modes of one task's waits, with the load that follows from them.
spec data TaskChoice { modes: List<Mode>, load: Load }

spec fn TaskChoice.is_of(self, task: Task, set: TaskSet) -> Bool {
  keep_spin_limit(@modes, task, set) and is_load_of(@load, task, @modes, set.sleep_cost)
}

// Returns a load for each number of open waits that could sleep, from none to all. Any choice of
// that many makes a job equally long, and lower tasks are delayed least if the longest ones sleep.
fn shortlist(task: Task, set: TaskSet) -> List<Load> {
  claim every choice: TaskChoice {
    if choice.is_of(task, set) {
      any load in result { stands_for(load, choice.load) }
    }
  }

  var load = Load {
    period: task.period,
    execution: task.runs.sum(run => run.longest),
    suspension: 0,
  }

  var open = List<Int>()
  for at, wait in task.waits {
    invariant load.period == task.period and open == open_lengths(task, set, at)
    invariant load.execution == task.runs.sum(run => run.longest) + first_execution(task, set, at)
    invariant load.suspension == first_suspension(task, set, at)

    length = wait.length.longest
    kind = set.kind_of(wait)
    if kind is :long {
      load.execution += set.sleep_cost
      load.suspension += length
    } else {
      load.execution += length
      if kind is :open { open.push(length) }
    }
  }

  var loads: List<Load> = [load]
  open.sort()
  for at, length in reverse open {
    invariant loads.size == open.size - at + 1 and load == loads[loads.size - 1]

    load.execution -= length - set.sleep_cost
    load.suspension += length
    loads.push(load)
  }

  prove every choice: TaskChoice {
    if choice.is_of(task, set) {
      any each in loads { stands_for(each, choice.load) }
    }
  } by {
    one_stands_for(loads, open, task, set, choice)
  }

  loads
}

// Decides one task at a time, from the top.
fn explore(demands: [Demand]) -> Bool {
  claim every real: Analysis {
    if meets_demands(real, demands) { result }
  }

  claim terminates
  decreases demands.count(demand => demand.loads.size > 1)

  if not may_meet_deadlines(demands) { return false }

  task = demands.find_where(demand => demand.loads.size > 1) else return true
  var decided = copy demands
  for at, load in reverse demands[task].loads {
    invariant every real: Analysis {
      if meets_demands(real, demands) {
        every tried in demands[task].loads[at..] { not stands_for(tried, real.loads[task]) }
      }
    }

    decided[task].loads = [load]
    if explore(decided) { return true }
  }

  false
}
