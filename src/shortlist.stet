// Rules out a task set that no choice of waits makes safe. That takes far less time than looking
// for the best choice does, since only a few of each task's choices have to be considered.
import ./analysis { Load }
import ./combinations { max_open_waits }
import ./demands { Demand, may_meet_deadlines }
import ./task_set { Task, TaskSet }

// Returns false only if no choice is safe. With too many open waits, it only takes a first look.
pub fn may_be_all_safe(set: TaskSet) -> Bool {
  demands = set.tasks.map(task => {
    Demand { period: task.period, deadline: task.deadline, loads: shortlist(task, set) }
  })

  if set.open_wait_count() > max_open_waits {
    may_meet_deadlines(demands)
  } else {
    explore(demands)
  }
}

// Returns a load for each number of open waits that could sleep, from none to all. Any choice of
// that many makes a job equally long, and lower tasks are delayed least if the longest ones sleep.
fn shortlist(task: Task, set: TaskSet) -> List<Load> {
  var load = Load {
    period: task.period,
    execution: task.runs.sum(run => run.longest),
    suspension: 0,
  }

  var open = List<Int>()
  for wait in task.waits {
    length = wait.length.longest
    if length > set.spin_limit {
      load.execution += set.sleep_cost
      load.suspension += length
    } else {
      load.execution += length
      if length > set.sleep_cost { open.push(length) }
    }
  }

  var loads: List<Load> = [load]
  open.sort()
  for length in reverse open {
    load.execution -= length - set.sleep_cost
    load.suspension += length
    loads.push(load)
  }

  loads
}

// Decides one task at a time, from the top.
fn explore(demands: [Demand]) -> Bool {
  if not may_meet_deadlines(demands) { return false }

  task = demands.find_where(demand => demand.loads.size > 1) else return true
  var decided = copy demands
  for load in reverse demands[task].loads {
    decided[task].loads = [load]
    if explore(decided) { return true }
  }

  false
}
