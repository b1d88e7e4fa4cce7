// Bounds each task's response time in two ways. Both are from Chen, Nelissen and Huang, "A Unifying
// Response Time Analysis Framework for Dynamic Self-Suspending Tasks" (2016).
import ./interference { Interference, Source }
import ./task_set { Mode, PositiveTicks, Task, Ticks }

// All that the analysis needs to know about a task: the most time that a job spends on the
// processor, and the most that it spends asleep.
pub data Load { period: PositiveTicks, execution: PositiveTicks, suspension: Ticks }

pub fn load_of(task: Task, modes: [Mode], sleep_cost: Ticks) -> Load {
  require modes.size == task.waits.size

  var execution = task.runs.sum(run => run.longest), suspension = 0
  for index, wait in task.waits {
    match modes[index] {
      :spin => execution += wait.length.longest
      :sleep => {
        execution += sleep_cost
        suspension += wait.length.longest
      }
    }
  }

  Load { period: task.period, execution, suspension }
}

// Either method may find no bound. Each bound is safe by itself.
pub data Bounds { as_blocking: Ticks? = none, as_jitter: Ticks? = none }

pub fn Bounds.best(self) -> Ticks? {
  blocking = @as_blocking else return @as_jitter
  min(blocking, @as_jitter else blocking)
}

pub fn Bounds.meets(self, deadline: Ticks) -> Bool { @best() is some(bound) and bound <= deadline }

// Takes the loads with the highest priority first, and returns the bounds of each.
pub fn analyze(loads: [Load]) -> List<Bounds> {
  claim result.size == loads.size

  var all = List.filled(loads.size, Bounds {})
  var punctual = Interference.new(), jittery = Interference.new(), blocking = 0
  for index, load in loads {
    own = load.execution + load.suspension
    all[index] = Bounds {
      as_blocking: punctual.smallest_window(own + blocking, load.period),
      as_jitter: jittery.smallest_window(own, load.period),
    }

    // Both methods assume that each job of this task and the higher ones is done before its next
    // release. If this one's may not be, nothing can be said of the tasks below it either.
    response = all[index].best() else break

    blocking += min(load.execution, load.suspension)
    source = Source { period: load.period, execution: load.execution, jitter: 0 }
    punctual.add(source)
    jittery.add(Source { ..source, jitter: jitter_of(load, response) })
  }

  all
}

// The suspension alone would be too little. A job's work is also pushed back while it's preempted,
// and if it then sleeps, lower tasks see that delay too.
fn jitter_of(load: Load, response: Ticks) -> Ticks {
  if load.suspension == 0 { 0 } else { response - load.execution }
}
