// Finds the true worst response times of a tiny task set, by visiting every state that it can
// reach. It tries every release time and every length, and shares no code with the analysis or the
// simulator.
import ./task_set { Mode, Span, TaskSet }

const idle = -1

// The age counts from the last release. Even positions are runs, and odd ones are waits.
data TaskState { age: Int, position: Int = idle, progress: Int = 0 }

// Explores the first `count` tasks. Returns none if one of them can overrun its period.
pub fn true_worst_responses(set: TaskSet, modes: [List<Mode>], count: Int) -> List<Int>? {
  start = set.tasks[..count].map(task => TaskState { age: task.period })
  var worst = List.filled(count, 0)
  var seen = Set.of([start])
  var unvisited: List<List<TaskState>> = [start]
  while unvisited.pop() is some(state) {
    var successors: List<List<TaskState>> = [[]]
    for task, after in after_one_tick(set, modes, state) {
      if after.position != idle {
        if after.age > set.tasks[task].period { return none }
        worst[task] = max(worst[task], after.age)
      }

      options = choices(set, modes[task], task, after)
      successors = successors.flat_map(partial => options.map(option => partial + [option]))
    }

    for next in successors {
      if seen.add(next) { unvisited.push(next) }
    }
  }

  worst
}

fn after_one_tick(set: TaskSet, modes: [List<Mode>], state: [TaskState]) -> List<TaskState> {
  var next = copy state, is_processor_taken = false
  for task, edit each in next {
    if each.position == idle {
      each.age = min(each.age + 1, set.tasks[task].period)
      continue
    }

    is_waiting = each.position % 2 == 1
    each.age += 1
    if is_waiting or not is_processor_taken { each.progress += 1 }
    if not is_waiting or modes[task][each.position / 2] is :spin { is_processor_taken = true }
  }

  next
}

// Lists what a task can do between two ticks: carry on, end its segment, or release a job.
fn choices(set: TaskSet, modes: [Mode], index: Int, state: TaskState) -> List<TaskState> {
  task = set.tasks[index]
  if state.position == idle {
    return if state.age == task.period {
      [state, TaskState { age: 0, position: 0 }]
    } else {
      [state]
    }
  }

  at = state.position / 2
  is_run = state.position % 2 == 0
  span: Span = if is_run { task.runs[at] } else { task.waits[at].length }
  cost = if is_run and at > 0 and modes[at - 1] is :sleep { set.sleep_cost } else { 0 }

  var options = List<TaskState>()
  if state.progress < span.longest + cost { options.push(state) }
  if state.progress >= span.shortest + cost {
    position = if is_run and at == task.waits.size { idle } else { state.position + 1 }
    options.append(choices(set, modes, index, TaskState { age: state.age, position }))
  }

  options
}
