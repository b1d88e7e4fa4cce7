// Says what can happen on the processor, a tick at a time. The bounds are proved safe against this
// definition, so it has to allow all that real tasks can do. It knows nothing of the formulas.
//
// It allows a little more than a task file does, since any segment may end early or be skipped.
import ./task_set { Mode, Task, TaskSet }

// What a task is doing during one tick. If it has several unfinished jobs, this is the oldest.
pub data State {
  age: Int,  // the ticks since the job's release, which go on counting once it's done
  // Even ones are runs, and odd ones are waits. It's none if the job is done.
  segment: Int? = none,
  progress: Int = 0,  // the ticks of that segment that are behind it
}

// There's a list for each tick, with a state for each task. It starts with no work left over, and
// may stop anywhere.
pub spec fn is_possible(schedule: [List<State>], set: TaskSet, modes: [List<Mode>]) -> Bool {
  modes.size == set.tasks.size
    and (every task in 0..modes.size { modes[task].size == set.tasks[task].waits.size })
    and (every states in schedule { states.size == modes.size })
    and every tick in 0..schedule.size {
      every task in 0..modes.size {
        state = schedule[tick][task]
        is_allowed(state, set.tasks[task], modes[task], set.sleep_cost)
          and if tick == 0 {
            state.segment is none or state.age == 0
          } else {
            before = schedule[tick - 1]
            can_follow(state, before[task], set.tasks[task], is_preempted(before, modes, task))
          }
      }
    }
}

// Whether each of a task's jobs has a response time of at most `limit`.
pub spec fn is_done_within(schedule: [List<State>], task: Int, limit: Int) -> Bool {
  require every states in schedule { 0 <= task < states.size }

  every states in schedule { states[task].segment is none or states[task].age < limit }
}

// No segment outlasts its longest length.
pub spec fn is_allowed(state: State, task: Task, modes: [Mode], sleep_cost: Int) -> Bool {
  state.age >= 0
    and if state.segment is some(segment) {
      0 <= state.progress < longest(task, modes, sleep_cost, segment)
    } else {
      true
    }
}

// The run after a sleep includes its cost. A segment that the task doesn't have takes no time.
pub spec fn longest(task: Task, modes: [Mode], sleep_cost: Int, segment: Int) -> Int {
  if segment < 0 or segment > 2 * task.waits.size { return 0 }
  if segment % 2 == 1 { return task.waits[segment / 2].length.longest }
  task.runs[segment / 2].longest + if is_sleep(modes, segment - 1) { sleep_cost } else { 0 }
}

pub spec fn is_sleep(modes: [Mode], segment: Int) -> Bool {
  0 <= segment < 2 * modes.size and segment % 2 == 1 and modes[segment / 2] is :sleep
}

// A task can't have the processor while a higher one is running or spinning.
pub spec fn is_preempted(states: [State], modes: [List<Mode>], task: Int) -> Bool {
  require task <= states.size, task <= modes.size

  any higher in 0..task {
    states[higher].segment is some(segment) and not is_sleep(modes[higher], segment)
  }
}

// From one tick to the next, a task either stays with the same job or takes up a new one.
pub spec fn can_follow(state: State, before: State, task: Task, was_preempted: Bool) -> Bool {
  if state.age == before.age + 1 { return can_carry_on(state, before, was_preempted) }

  // Releases are at least a period apart. A job is only taken up late if it had to queue.
  state.age <= before.age + 1 - task.period and (state.age == 0 or before.segment is not none)
}

// A run only advances while it has the processor, but a device works on regardless.
pub spec fn can_carry_on(state: State, before: State, was_preempted: Bool) -> Bool {
  segment = state.segment else return true
  earlier = before.segment else return false
  step = if earlier % 2 == 1 or not was_preempted { 1 } else { 0 }
  segment > earlier or (segment == earlier and state.progress == before.progress + step)
}
