// Proves that in any possible schedule, each task keeps to its load. That carries the safety of the
// formulas over to tasks with runs, waits and sleep costs.
import ../analysis { Bounds, Load, has_bound, is_analysis_of, is_load_of, response_of }
import ../schedule { State, can_follow, is_allowed, is_possible, is_preempted, is_sleep, longest }
import ../task_set { Mode, Task, TaskSet }
import ./safety { bounds_are_safe }
import ./trace { Job, Trace }

pub proof fn jobs_are_within_bounds(
  schedule: [List<State>],
  set: TaskSet,
  modes: [List<Mode>],
  loads: [Load],
  all: [Bounds],
  task: Int,
) {
  require is_possible(schedule, set, modes), is_analysis_of(all, loads), loads.size == modes.size
  require every each, load in loads {
    is_load_of(load, set.tasks[each], modes[each], set.sleep_cost)
  }

  require 0 <= task < loads.size, has_bound(all[task])
  claim every states in schedule {
    states[task].segment is none or states[task].age < response_of(all[task], loads[task])
  }

  trace = Trace {
    length: schedule.size,
    jobs: range_list(0, modes.size).map(each => schedule.map(states => {
      job_of(states[each], set.tasks[each], modes[each], set.sleep_cost)
    })),
  }

  prove is_trace_of(trace, schedule, set, modes)
  prove every each in 0..loads.size { trace.keeps_to(each, loads[each]) } by {
    prove every tick in 0..trace.length { trace.keeps_to_at(each, loads[each], tick) } by {
      keeps_to_load(trace, schedule, set, modes, each, loads[each], tick)
    }
  }

  bounds_are_safe(trace, loads, all, task)
}

spec fn is_trace_of(
  trace: Trace,
  schedule: [List<State>],
  set: TaskSet,
  modes: [List<Mode>],
) -> Bool {
  require is_possible(schedule, set, modes)

  every tick in 0..schedule.size {
    every task in 0..modes.size {
      trace.job(task, tick)
        == job_of(schedule[tick][task], set.tasks[task], modes[task], set.sleep_cost)
    }
  }
}

// A segment that's over counts at its longest length, however long it took.
spec fn job_of(state: State, task: Task, modes: [Mode], sleep_cost: Int) -> Job {
  segment = state.segment else return Job { age: state.age }
  is_asleep = is_sleep(modes, segment)
  Job {
    age: state.age,
    is_pending: true,
    is_asleep,
    executed: time_before(task, modes, sleep_cost, segment, false)
      + if is_asleep { 0 } else { state.progress },
    slept: time_before(task, modes, sleep_cost, segment, true)
      + if is_asleep { state.progress } else { 0 },
  }
}

// Adds up the segments before `end` that are sleeps, or else those that aren't.
spec fn time_before(task: Task, modes: [Mode], sleep_cost: Int, end: Int, is_asleep: Bool) -> Int {
  if end <= 0 { return 0 }
  time_before(task, modes, sleep_cost, end - 1, is_asleep)
    + if is_sleep(modes, end - 1) == is_asleep {
      longest(task, modes, sleep_cost, end - 1)
    } else {
      0
    }
}

proof fn time_grows(task: Task, modes: [Mode], sleep_cost: Int, earlier: Int, later: Int) {
  require sleep_cost >= 0, earlier <= later
  decreases later - earlier
  claim every is_asleep: Bool {
    time_before(task, modes, sleep_cost, earlier, is_asleep)
      <= time_before(task, modes, sleep_cost, later, is_asleep)
  }

  if earlier < later { time_grows(task, modes, sleep_cost, earlier, later - 1) }
}

// The totals of `is_load_of`, for the first few waits and the runs around them.
proof fn time_adds_up(task: Task, modes: [Mode], sleep_cost: Int, count: Int) {
  require modes.size == task.waits.size, 0 <= count <= modes.size
  decreases count

  spec waits = range_list(0, count)
  claim time_before(task, modes, sleep_cost, 2 * count + 1, false)
    == task.runs[..count + 1].sum(run => run.longest)
      + waits.sum(wait => if modes[wait] is :spin { task.waits[wait].length.longest } else { 0 })
      + modes[..count].count(mode => mode is :sleep) * sleep_cost
  claim time_before(task, modes, sleep_cost, 2 * count + 1, true)
    == waits.sum(wait => if modes[wait] is :sleep { task.waits[wait].length.longest } else { 0 })

  unfold time_before(task, modes, sleep_cost, 2 * count + 1, false) 2
  if count > 0 { time_adds_up(task, modes, sleep_cost, count - 1) }
}

proof fn job_fits(state: State, task: Task, modes: [Mode], sleep_cost: Int, load: Load) {
  require sleep_cost >= 0, is_load_of(load, task, modes, sleep_cost)
  require is_allowed(state, task, modes, sleep_cost)
  claim job_of(state, task, modes, sleep_cost).fits(load)

  time_adds_up(task, modes, sleep_cost, modes.size)
  if state.segment is some(segment) {
    time_grows(task, modes, sleep_cost, segment + 1, 2 * modes.size + 1)
  }
}

proof fn job_follows(
  state: State,
  before: State,
  task: Task,
  modes: [Mode],
  sleep_cost: Int,
  was_preempted: Bool,
) {
  require sleep_cost >= 0, can_follow(state, before, task, was_preempted)
  require is_allowed(state, task, modes, sleep_cost), is_allowed(before, task, modes, sleep_cost)
  claim job_of(state, task, modes, sleep_cost)
    .follows(job_of(before, task, modes, sleep_cost), task.period, not was_preempted)
}

proof fn spare_unless_preempted(
  trace: Trace,
  states: [State],
  modes: [List<Mode>],
  task: Int,
  tick: Int,
) {
  require 0 <= task <= states.size, task <= modes.size
  require every higher in 0..task {
    trace.job(higher, tick).wants_processor()
      == (states[higher].segment is some(segment) and not is_sleep(modes[higher], segment))
  }

  decreases task
  claim trace.is_spare(task, tick) == not is_preempted(states, modes, task)

  if task > 0 { spare_unless_preempted(trace, states, modes, task - 1, tick) }
}

proof fn keeps_to_load(
  trace: Trace,
  schedule: [List<State>],
  set: TaskSet,
  modes: [List<Mode>],
  task: Int,
  load: Load,
  tick: Int,
) {
  require is_possible(schedule, set, modes), is_trace_of(trace, schedule, set, modes)
  require 0 <= task < modes.size, 0 <= tick < schedule.size
  require is_load_of(load, set.tasks[task], modes[task], set.sleep_cost)
  claim trace.keeps_to_at(task, load, tick)

  state = schedule[tick][task]
  job_fits(state, set.tasks[task], modes[task], set.sleep_cost, load)
  if tick > 0 {
    before = schedule[tick - 1]
    was_preempted = is_preempted(before, modes, task)
    spare_unless_preempted(trace, before, modes, task, tick - 1)
    job_follows(state, before[task], set.tasks[task], modes[task], set.sleep_cost, was_preempted)
  }
}
