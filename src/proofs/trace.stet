// A schedule as the analysis sees it. The segments are forgotten, and all that's known of a job is
// how much of its load it has used up. This file limits what one task can take from those below it.
import ../analysis { Load }
import ../interference { Source, work_of }

// A task's oldest unfinished job, at the start of a tick.
pub spec data Job {
  age: Int = 0,
  is_pending: Bool = false,
  is_asleep: Bool = false,
  executed: Int = 0,
  slept: Int = 0,
}

// The jobs go by task, and then by tick.
pub spec data Trace { length: Int, jobs: List<List<Job>> }

pub spec fn Trace.job(self, task: Int, tick: Int) -> Job {
  opaque
  row = @jobs.get(task) else return Job {}
  row.get(tick) else Job {}
}

pub spec fn Job.wants_processor(self) -> Bool { @is_pending and not @is_asleep }

// Whether the tasks above this one leave it a tick.
pub spec fn Trace.is_spare(self, task: Int, tick: Int) -> Bool {
  task <= 0 or (@is_spare(task - 1, tick) and not @job(task - 1, tick).wants_processor())
}

// Counts the ticks from `from` up to `to` that they leave it.
pub spec fn Trace.spare(self, task: Int, from: Int, to: Int) -> Int {
  decreases max(to - from, 0)
  claim 0 <= result <= max(to - from, 0)

  if from >= to { 0 } else { Int(@is_spare(task, from)) + @spare(task, from + 1, to) }
}

pub proof fn spare_adds_up(trace: Trace, task: Int, from: Int, middle: Int, to: Int) {
  require from <= middle <= to
  decreases middle - from
  claim trace.spare(task, from, to)
    == trace.spare(task, from, middle) + trace.spare(task, middle, to)

  if from < middle { spare_adds_up(trace, task, from + 1, middle, to) }
}

// The ticks in which this task has the processor.
pub spec fn Trace.taken(self, task: Int, from: Int, to: Int) -> Int {
  @spare(task, from, to) - @spare(task + 1, from, to)
}

pub spec fn Trace.keeps_to(self, task: Int, load: Load) -> Bool {
  every tick in 0..@length { @keeps_to_at(task, load, tick) }
}

pub spec fn Trace.keeps_to_at(self, task: Int, load: Load, tick: Int) -> Bool {
  opaque
  job = @job(task, tick)
  job.fits(load)
    and if tick == 0 {
      not job.is_pending or job.age == 0
    } else {
      job.follows(@job(task, tick - 1), load.period, @is_spare(task, tick - 1))
    }
}

pub spec fn Job.fits(self, load: Load) -> Bool {
  @age >= 0
    and if @is_pending {
      0 <= @executed <= load.execution - Int(not @is_asleep)
        and 0 <= @slept <= load.suspension - Int(@is_asleep)
    } else {
      true
    }
}

pub spec fn Job.follows(self, before: Job, period: Int, was_spare: Bool) -> Bool {
  if @age != before.age + 1 {
    return @age <= before.age + 1 - period and (@age == 0 or before.is_pending)
  }

  not @is_pending
    or (before.is_pending
      and @executed >= before.executed + Int(was_spare and not before.is_asleep)
      and @slept >= before.slept + Int(before.is_asleep))
}

// No job is still pending once it's as old as the bound.
pub spec fn Trace.responds_within(self, task: Int, bound: Int) -> Bool {
  every tick in 0..@length {
    not @job(task, tick).is_pending or @job(task, tick).age < bound
  }
}

// What has to be known of a higher task.
pub spec fn Trace.is_bounded(self, task: Int, load: Load, bound: Int) -> Bool {
  task >= 0
    and load.execution <= bound <= load.period
    and @keeps_to(task, load)
    and @responds_within(task, bound)
}

// A task takes no more than what its pending job has left, then `jobs` whole jobs, and then every
// tick after the earliest time that it could release another.
pub proof fn takes_at_most(
  trace: Trace,
  task: Int,
  load: Load,
  bound: Int,
  from: Int,
  to: Int,
  jobs: Int,
) {
  require trace.is_bounded(task, load, bound), 0 <= from < to <= trace.length, jobs >= 0
  decreases to - from

  spec job = trace.job(task, from)
  spec left = if job.is_pending { min(load.execution - job.executed, bound - job.age) } else { 0 }
  spec later_release = from + max(load.period - job.age, 1) + jobs * load.period
  claim trace.taken(task, from, to) <= left + jobs * load.execution + max(to - later_release, 0)

  if from + 1 < to {
    if trace.job(task, from + 1).age == job.age + 1 {
      takes_at_most(trace, task, load, bound, from + 1, to, jobs)
    } else {
      if jobs > 0 {
        takes_at_most(trace, task, load, bound, from + 1, to, jobs - 1)
      }
    }
  }
}

// This is the formulas' term for a higher task. It needs no jitter if no earlier job reaches into
// the window.
pub proof fn takes_its_work(
  trace: Trace,
  task: Int,
  load: Load,
  bound: Int,
  from: Int,
  window: Int,
  source: Source,
) {
  require trace.is_bounded(task, load, bound), from >= 0, window >= 1, from + window <= trace.length
  require source.period == load.period, source.execution == load.execution

  spec job = trace.job(task, from)
  spec taken = trace.taken(task, from, from + window)
  claim taken <= work_of(source, window) + load.execution
  claim if not job.is_pending or job.age == 0 or source.jitter >= bound - load.execution {
    taken <= work_of(source, window)
  }

  jobs = (window + source.jitter).ceil_div(source.period)
  takes_at_most(trace, task, load, bound, from, from + window, jobs)
  takes_at_most(trace, task, load, bound, from, from + window, jobs - 1)
}
