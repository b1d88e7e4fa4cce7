// Plays a scenario on one processor. It jumps from each event to the next, so its cost depends on
// the number of segments, and not on how long they are.
//
// Releases stop when the target has no job left, or at a limit. The jobs that are under way then
// run to their ends, so every job has a response time.
import bitset { BitSet }
import random
import ./account { Account, Activity }
import ./scenario { Scenario, Script }
import ./task_set { Mode, Span, Task, TaskSet }

// This bounds the size of a timeline. Each job takes at most max_ticks, so it also keeps the clock
// from overflowing.
pub const max_segments_per_run = 1_000_000

pub type SegmentLimit = Int where 1 <= it <= max_segments_per_run

pub data Interval { activity: Activity, from: Int, to: Int }

pub data Job {
  task: Int,
  account: Account,
  lengths: List<Int>,  // of each segment, with the sleep cost in the run that follows a sleep
  intervals: List<Interval>,
}

pub data Outcome {
  worst: List<Int>,  // each task's longest response, or 0 if it had no job
  segment_count: Int = 0,
  cut_off_at: Int? = none,  // when a limit stopped the releases, if one did
  jobs: List<Job> = [],     // in the order that they finished, if they were recorded
}

// A segment is a run if it has no mode.
type Segment { span: Span, mode: Mode? }

// A task, and the oldest of its unfinished jobs.
type Runner {
  period: Int,
  horizon: Int,  // how long releases may go on when this is the target
  segments: List<Segment>,
  script: Script = Script {},
  rng: random.Rng = random.new(0),
  jobs_released: Int = 0,
  releases: Deque<Int> = Deque(),  // of the unfinished jobs
  position: Int = 0,
  remaining: Int = 0,  // of the current run
  account: Account = Account(0),
  lengths: List<Int> = [],
  intervals: List<Interval> = [],
}

type Timer { time: Int, task: u32, is_release: Bool }

fn is_sooner(a: Timer, b: Timer) -> Bool { a.time < b.time }

// One simulator plays many scenarios, and keeps its buffers between them.
pub type Simulator {
  runners: List<Runner>,
  segment_limit: SegmentLimit,
  is_recording: Bool,
  timers: Heap<Timer> = Heap(),
  runnable: BitSet = BitSet(),
  now: Int = 0,
  target: Int = 0,
  target_released_at: Int = 0,
  target_ready_at: Int = 0,  // when it next wants the processor, or last began to
  is_releasing: Bool = true,
  outcome: Outcome = Outcome { worst: [] },
}

pub fn Simulator.new(
  set: TaskSet,
  modes: [List<Mode>],
  segment_limit: SegmentLimit,
  is_recording: Bool = false,
) -> Simulator {
  runners = List.filled_by(set.tasks.size, index => {
    task = set.tasks[index]
    Runner {
      period: task.period,
      horizon: 2 * max(task.period, task.deadline),
      segments: segments_of(task, modes[index], set.sleep_cost),
    }
  })

  Simulator { runners, segment_limit, is_recording }
}

fn segments_of(task: Task, modes: [Mode], sleep_cost: Int) -> List<Segment> {
  var segments: List<Segment> = [Segment { span: task.runs[0], mode: none }]
  for index, wait in task.waits {
    run = task.runs[index + 1]
    cost = if modes[index] is :sleep { sleep_cost } else { 0 }
    segments.push(Segment { span: wait.length, mode: modes[index] })
    segments.push(Segment {
      span: Span { shortest: run.shortest + cost, longest: run.longest + cost },
      mode: none,
    })
  }

  segments
}

pub fn Simulator.play(edit self, scenario: Scenario) -> Outcome {
  @start(scenario)
  loop {
    while @timers.peek() is some(timer) and timer.time == @now { @fire(timer) }
    next_timer = @timers.peek()?.time
    if @runnable.first_from(0) is some(task) {
      @give_processor(task, next_timer else Int.max_value())
    } else {
      @now = next_timer else break
    }
  }

  replace(edit @outcome, Outcome { worst: [] })
}

fn Simulator.start(edit self, scenario: Scenario) {
  @now = 0
  @target = scenario.size - 1
  @target_released_at = 0
  for script in scenario { @target_released_at = max(@target_released_at, script.lead) }
  @target_ready_at = @target_released_at
  @is_releasing = true
  @outcome = Outcome { worst: List.filled(scenario.size, 0) }
  for task, script in scenario {
    @runners[task].script = script
    @runners[task].jobs_released = 0
    if script.lengths is :drawn(seed) { @runners[task].rng = random.new(seed) }
    time = @target_released_at - script.lead
    @timers.push(Timer { time, task: u32(task), is_release: true }, is_sooner)
  }
}

// Lets a task run or spin, until its run is over or the next timer is due.
fn Simulator.give_processor(edit self, task: Int, next_timer: Int) {
  @charge(task, :ready)
  edit runner = @runners[task]
  if runner.segments[runner.position].mode is :spin {
    @now = next_timer
    @charge(task, :spinning)
    return
  }

  ticks = min(runner.remaining, next_timer - @now)
  runner.remaining -= ticks
  is_over = runner.remaining == 0
  @now += ticks
  @charge(task, :running)
  if is_over { @end_segment(task) }
}

// Handles the first timer, and takes it off the heap.
fn Simulator.fire(edit self, timer: Timer) {
  task = Int(timer.task)
  if timer.is_release {
    if @try_release(task) is some(time) {
      @timers.replace_first(Timer { ..timer, time }, is_sooner)
    } else {
      @timers.pop(is_sooner)
    }
  } else {
    @timers.pop(is_sooner)
    if @runnable.add(task) { @charge(task, :suspended) }
    @end_segment(task)
  }
}

// Releases a job if the scenario calls for one now. Returns when to try again.
fn Simulator.try_release(edit self, task: Int) -> Int? {
  is_past_limit = @outcome.segment_count >= @segment_limit
    or @now - @target_released_at >= @runners[@target].horizon
  if @is_releasing and is_past_limit {
    @is_releasing = false
    @outcome.cut_off_at = @now
  }

  is_targets_first = task == @target and @now == @target_released_at
  if not @is_releasing and not is_targets_first { return none }

  if @runners[task].script.hold is some(hold)
      and @target_released_at < @now < @target_ready_at - hold {
    return @target_ready_at - hold
  }

  edit runner = @runners[task]
  @outcome.segment_count += runner.segments.size
  slip = runner.script.slip
  next = @now + runner.period + if runner.jobs_released == slip.after_job { slip.ticks } else { 0 }
  runner.jobs_released += 1
  runner.releases.push_back(@now)
  if runner.releases.size == 1 { @start_job(task) }
  next
}

fn Simulator.start_job(edit self, task: Int) {
  edit runner = @runners[task]
  runner.account = Account(runner.releases[0])
  runner.position = 0
  @runnable.add(task)
  @start_segment(task)
}

fn Simulator.start_segment(edit self, task: Int) {
  edit runner = @runners[task]
  segment = runner.segments[runner.position]
  aim: Int? = if segment.mode is none { none } else { @target_ready_at - @now }
  length = runner.script.lengths.pick(edit runner.rng, segment.span, aim)
  if @is_recording { runner.lengths.push(length) }
  mode = segment.mode else {
    runner.remaining = length
    return
  }

  @timers.push(Timer { time: @now + length, task: u32(task), is_release: false }, is_sooner)
  if mode is :sleep { @runnable.remove(task) }
  if task == @target { @target_ready_at = @now + length }
}

fn Simulator.end_segment(edit self, task: Int) {
  edit runner = @runners[task]
  runner.position += 1
  if runner.position < runner.segments.size { @start_segment(task) } else { @finish_job(task) }
}

fn Simulator.finish_job(edit self, task: Int) {
  edit runner = @runners[task]
  @outcome.worst[task] = max(@outcome.worst[task], runner.account.response())
  if @is_recording {
    @outcome.jobs.push(Job {
      task,
      account: runner.account,
      lengths: replace(edit runner.lengths, []),
      intervals: replace(edit runner.intervals, []),
    })
  }

  runner.releases.pop_front()
  if runner.releases.is_empty() {
    @runnable.remove(task)
    if task == @target { @is_releasing = false }
  } else {
    @start_job(task)
  }
}

// Brings the account of the task's job up to now.
inline fn Simulator.charge(edit self, task: Int, activity: Activity) {
  edit runner = @runners[task]
  if @is_recording {
    add_interval(edit runner.intervals, Interval { activity, from: runner.account.until, to: @now })
  }

  runner.account.charge(activity, @now)
}

fn add_interval(edit intervals: List<Interval>, next: Interval) {
  if next.from == next.to { return }
  if edit intervals.last() is some(last) and last.activity == next.activity {
    last.to = next.to
  } else {
    intervals.push(next)
  }
}
