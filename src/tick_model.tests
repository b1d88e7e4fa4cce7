// A slow, plain processor to check the simulator against. It takes one tick at a time.
import ./account { Activity }
import ./schedule { State }
import ./task_set { Mode, Span, Task, TaskSet }

// The lengths alternate between runs and waits. `ticks` says what the job did in each tick, and
// `states` how far it had got.
pub data ModelJob {
  task: Int,
  released: Int,
  lengths: List<Int>,
  position: Int = 0,
  progress: Int = 0,
  ticks: List<Activity> = [],
  states: List<State> = [],
}

fn ModelJob.is_done(self) -> Bool { @position == @lengths.size }
fn ModelJob.is_waiting(self) -> Bool { @position % 2 == 1 }

pub fn play_by_ticks(edit jobs: List<ModelJob>, modes: [List<Mode>]) {
  var now = 0
  while jobs.any(job => not job.is_done()) {
    var is_processor_taken = false
    for task in 0..modes.size {
      var is_task_busy = false
      for edit job in jobs {
        if job.task != task or job.released > now or job.is_done() { continue }
        age = now - job.released
        job.states.push(State { age, segment: job.position, progress: job.progress })
        if is_task_busy {
          job.ticks.push(:ready)
        } else {
          is_task_busy = true
          spend_tick(edit job, modes[task], edit is_processor_taken)
        }
      }
    }

    now += 1
  }
}

fn spend_tick(edit job: ModelJob, modes: [Mode], edit is_processor_taken: Bool) {
  activity: Activity = if job.is_waiting() and modes[job.position / 2] is :sleep {
    :suspended
  } else if is_processor_taken {
    :ready
  } else {
    is_processor_taken = true
    if job.is_waiting() { :spinning } else { :running }
  }

  job.ticks.push(activity)
  if job.is_waiting() or activity is :running { job.progress += 1 }
  while not job.is_done() and job.progress == job.lengths[job.position] {
    job.position += 1
    job.progress = 0
  }
}

// Lists each task's state in each tick, for jobs that have been played.
pub fn schedule_of(jobs: [ModelJob], tasks: [Task]) -> List<List<State>> {
  end = jobs.map(job => job.released + job.ticks.size).max() else 0
  List.filled_by(end, tick => List.filled_by(tasks.size, task => {
    var state = State { age: tasks[task].period + tick }
    for job in jobs {
      if job.task != task or job.released > tick { continue }
      if job.states.get(tick - job.released) is some(unfinished) { return unfinished }
      state = State { age: tick - job.released }
    }

    state
  }))
}

// Checks the periods and the lengths. Each task's jobs have to be in order.
pub fn expect_allowed_by_file(set: TaskSet, modes: [List<Mode>], jobs: [ModelJob]) {
  var last_release = Map<Int, Int>()
  for job in jobs {
    task = set.tasks[job.task]
    if last_release.get(job.task) is some(last) { expect job.released - last >= task.period }

    last_release[job.task] = job.released
    expect job.lengths.size == task.runs.size + task.waits.size
    for at, length in job.lengths {
      span: Span = if at % 2 == 0 { task.runs[at / 2] } else { task.waits[at / 2].length }
      follows_sleep = at > 0 and at % 2 == 0 and modes[job.task][at / 2 - 1] is :sleep
      expect span.shortest
        <= length - (if follows_sleep { set.sleep_cost } else { 0 })
        <= span.longest
    }
  }
}
