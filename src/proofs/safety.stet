// Proves that both formulas are safe. Each says how many ticks the higher tasks have to leave spare
// in any window, which is shown by adding those tasks one at a time. A job that's pending uses each
// spare tick to execute or to sleep, so it's done once there have been enough for its whole load.
import ../analysis {
  Bounds, Load, has_bound, is_analysis_of, jittery_sources, punctual_sources, response_of,
  total_blocking,
}
import ../interference { Source, total_work, work_of }
import ./trace { Trace, spare_adds_up, takes_its_work }

pub proof fn bounds_are_safe(trace: Trace, loads: [Load], all: [Bounds], task: Int) {
  require is_analysis_of(all, loads), 0 <= task < loads.size, has_bound(all[task])
  require every each in 0..loads.size { trace.keeps_to(each, loads[each]) }
  decreases task
  claim keep_bounds(trace, loads[..task + 1], all[..task + 1])

  higher = loads[..task]
  theirs = all[..task]
  load = loads[task]
  bound = response_of(all[task], load)
  own = load.execution + load.suspension
  if task > 0 { bounds_are_safe(trace, loads, all, task - 1) }
  work_is_not_negative(punctual_sources(higher), bound)
  prove every from in 0..=trace.length - bound { trace.spare(task, from, from + bound) >= own } by {
    spare_as_blocking(trace, higher, theirs, from, bound)
    spare_as_jitter(trace, higher, theirs, from, bound)
  }

  finishes_in_time(trace, task, load, bound, trace.length)
}

pub spec fn keep_bounds(trace: Trace, loads: [Load], all: [Bounds]) -> Bool {
  all.size == loads.size and every task in 0..loads.size {
    trace.is_bounded(task, loads[task], response_of(all[task], loads[task]))
  }
}

pub proof fn work_is_not_negative(sources: [Source], window: Int) {
  require window >= 0
  claim total_work(sources, window) >= 0
}

proof fn spare_as_blocking(trace: Trace, higher: [Load], theirs: [Bounds], from: Int, window: Int) {
  require keep_bounds(trace, higher, theirs), from >= 0, window >= 1, from + window <= trace.length
  decreases higher.size
  claim trace.spare(higher.size, from, from + window)
    >= window - total_blocking(higher) - total_work(punctual_sources(higher), window)

  if higher.size == 0 {
    all_are_spare(trace, from, from + window)
    return
  }

  last = higher.size - 1
  load = higher[last]
  bound = response_of(theirs[last], load)
  source = Source { period: load.period, execution: load.execution, jitter: 0 }
  if load.suspension <= load.execution {
    moves_back(trace, last, load, bound, from, window, source)
    spare_as_blocking(trace, higher[..last], theirs[..last], busy_since(trace, last, from), window)
  } else {
    takes_its_work(trace, last, load, bound, from, window, source)
    spare_as_blocking(trace, higher[..last], theirs[..last], from, window)
  }
}

proof fn spare_as_jitter(trace: Trace, higher: [Load], theirs: [Bounds], from: Int, window: Int) {
  require keep_bounds(trace, higher, theirs), from >= 0, window >= 1, from + window <= trace.length
  decreases higher.size
  claim trace.spare(higher.size, from, from + window)
    >= window - total_work(jittery_sources(higher, theirs), window)

  if higher.size == 0 {
    all_are_spare(trace, from, from + window)
    return
  }

  last = higher.size - 1
  load = higher[last]
  bound = response_of(theirs[last], load)
  jitter = if load.suspension > 0 { bound - load.execution } else { 0 }
  source = Source { period: load.period, execution: load.execution, jitter }
  if load.suspension == 0 {
    moves_back(trace, last, load, bound, from, window, source)
    spare_as_jitter(trace, higher[..last], theirs[..last], busy_since(trace, last, from), window)
  } else {
    takes_its_work(trace, last, load, bound, from, window, source)
    spare_as_jitter(trace, higher[..last], theirs[..last], from, window)
  }
}

proof fn all_are_spare(trace: Trace, from: Int, to: Int) {
  require from <= to
  decreases to - from
  claim trace.spare(0, from, to) == to - from

  if from < to { all_are_spare(trace, from + 1, to) }
}

// When the task's pending job was released, or this tick if it has none.
spec fn busy_since(trace: Trace, task: Int, tick: Int) -> Int {
  if trace.job(task, tick).is_pending { tick - trace.job(task, tick).age } else { tick }
}

// Moving a window back to the pending job's release does away with that task's jitter. The only
// spare ticks that it gains are those in which that job slept.
proof fn moves_back(
  trace: Trace,
  task: Int,
  load: Load,
  bound: Int,
  from: Int,
  window: Int,
  source: Source,
) {
  require trace.is_bounded(task, load, bound), from >= 0, window >= 1, from + window <= trace.length
  require source.period == load.period, source.execution == load.execution

  spec start = busy_since(trace, task, from)
  claim 0 <= start <= from
  claim trace.spare(task + 1, from, from + window)
    >= trace.spare(task, start, start + window) - work_of(source, window) - load.suspension

  unfold trace.keeps_to_at(task, load, from)
  uses_spare_ticks(trace, task, load, from)
  takes_its_work(trace, task, load, bound, start, window, source)
  spare_adds_up(trace, task + 1, start, from, from + window)
  spare_adds_up(trace, task + 1, start, start + window, from + window)
}

// Since its release, a pending job has executed or slept in every spare tick. No earlier job has
// overrun its period, so it never had to queue.
proof fn uses_spare_ticks(trace: Trace, task: Int, load: Load, tick: Int) {
  require task >= 0, trace.keeps_to(task, load), 0 <= tick < trace.length
  require every earlier in 0..tick {
    not trace.job(task, earlier).is_pending or trace.job(task, earlier).age < load.period
  }

  decreases tick

  spec job = trace.job(task, tick)
  spec release = tick - job.age
  claim if job.is_pending {
    release >= 0
      and trace.job(task, release).age == 0
      and trace.spare(task, release, tick) <= job.executed + job.slept
      and trace.spare(task + 1, release, tick) <= job.slept
  }

  if job.is_pending and job.age > 0 { uses_spare_ticks(trace, task, load, tick - 1) }
}

proof fn finishes_in_time(trace: Trace, task: Int, load: Load, bound: Int, end: Int) {
  require task >= 0, trace.keeps_to(task, load), 1 <= bound <= load.period, end <= trace.length
  require every from in 0..=trace.length - bound {
    trace.spare(task, from, from + bound) >= load.execution + load.suspension
  }

  decreases max(end, 0)
  claim every tick in 0..end {
    not trace.job(task, tick).is_pending or trace.job(task, tick).age < bound
  }

  if end > 0 {
    tick = end - 1
    finishes_in_time(trace, task, load, bound, tick)
    uses_spare_ticks(trace, task, load, tick)

    // A job as old as the bound would have had enough spare ticks to use up its whole load.
    job = trace.job(task, tick)
    if job.is_pending and job.age >= bound {
      release = tick - job.age
      spare_adds_up(trace, task, release, release + bound, tick)
    }
  }
}
