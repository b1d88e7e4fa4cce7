// Bounds each task's response time in two ways. Both are from Chen, Nelissen and Huang, "A Unifying
// Response Time Analysis Framework for Dynamic Self-Suspending Tasks" (2016).
import ./interference { Interference, Source, is_smallest_window }
import ./proofs/lighter { earlier_bounds_are_floors, is_lighter }
import ./task_set { Mode, PositiveTicks, Task, Ticks }

// All that the analysis needs to know about a task: the most time that a job spends on the
// processor, and the most that it spends asleep.
pub data Load { period: PositiveTicks, execution: PositiveTicks, suspension: Ticks }

pub fn load_of(task: Task, modes: [Mode], sleep_cost: Ticks) -> Load {
  require modes.size == task.waits.size

  // None of a job's time is left out.
  claim result.execution + result.suspension
    == task.runs.sum(run => run.longest)
      + task.waits.sum(wait => wait.length.longest)
      + modes.count(mode => mode is :sleep) * sleep_cost
  claim is_load_of(result, task, modes, sleep_cost)

  var execution = task.runs.sum(run => run.longest), suspension = 0
  for index, wait in task.waits {
    match modes[index] {
      :spin => execution += wait.length.longest
      :sleep => {
        execution += sleep_cost
        suspension += wait.length.longest
      }
    }
  }

  Load { period: task.period, execution, suspension }
}

// Only the length of a sleep is suspension. Lower tasks can't run during a spin or a sleep's cost,
// so those are execution.
pub spec fn is_load_of(load: Load, task: Task, modes: [Mode], sleep_cost: Int) -> Bool {
  if modes.size != task.waits.size { return false }
  waits = range_list(0, modes.size)
  spinning =
    waits.sum(wait => if modes[wait] is :spin { task.waits[wait].length.longest } else { 0 })
  sleeping =
    waits.sum(wait => if modes[wait] is :sleep { task.waits[wait].length.longest } else { 0 })
  waking = modes.count(mode => mode is :sleep) * sleep_cost
  load.period == task.period
    and load.execution == task.runs.sum(run => run.longest) + spinning + waking
    and load.suspension == sleeping
}

// Either method may find no bound. Each bound is safe by itself.
pub data Bounds { as_blocking: Ticks? = none, as_jitter: Ticks? = none }

pub fn Bounds.best(self) -> Ticks? {
  // It's one of the two, and neither is smaller.
  claim result == @as_blocking or result == @as_jitter
  claim if @as_blocking is some(bound) { result is some(best) and best <= bound }
  claim if @as_jitter is some(bound) { result is some(best) and best <= bound }

  blocking = @as_blocking else return @as_jitter
  min(blocking, @as_jitter else blocking)
}

pub fn Bounds.meets(self, deadline: Ticks) -> Bool { @best() is some(bound) and bound <= deadline }

// Takes the loads with the highest priority first, and returns the bounds of each.
pub fn analyze(loads: [Load]) -> List<Bounds> {
  claim is_analysis_of(result, loads)

  analyze_heavier(loads, [], proof_only([]))
}

// The same, given the bounds of some loads that are no heavier. Each iteration starts from the
// earlier bound, so it takes few steps if the loads have grown by little.
pub fn analyze_heavier(
  loads: [Load],
  earlier: [Bounds],
  lighter: ProofOnly<List<Load>>,
) -> List<Bounds> {
  proved require is_analysis_of(earlier, lighter), lighter.size <= loads.size
  proved require every task, load in lighter { is_lighter(load, loads[task]) }
  claim is_analysis_of(result, loads)

  var all = List<Bounds>()
  var punctual = Interference.new(), jittery = Interference.new(), blocking = 0
  for index, load in loads {
    invariant all.size == index and are_bounded(all)
    invariant is_analysis_of(all, loads[..index])  // No task's bounds depend on a lower one.
    invariant blocking == total_blocking(loads[..index])
    invariant punctual.sources == punctual_sources(loads[..index])
    invariant jittery.sources == jittery_sources(loads[..index], all)

    proof if index < earlier.size { earlier_bounds_are_floors(lighter, earlier, loads, all) }
    least = earlier.get(index) else Bounds { as_blocking: 0, as_jitter: 0 }
    own = load.execution + load.suspension
    limit = load.period
    bounds = Bounds {
      as_blocking: punctual.smallest_window(
        own + blocking,
        limit,
        least.as_blocking else limit + 1,
      ),
      as_jitter: jittery.smallest_window(own, limit, least.as_jitter else limit + 1),
    }

    all.push(bounds)

    // Both methods assume that each job of this task and the higher ones is done before its next
    // release. If this one's may not be, nothing can be said of the tasks below it either.
    response = bounds.best() else break

    blocking += min(load.execution, load.suspension)
    source = Source { period: load.period, execution: load.execution, jitter: 0 }
    punctual.add(source)
    jittery.add(Source { ..source, jitter: jitter_of(load, response) })
  }

  all.grow_to(loads.size, Bounds {})
  all
}

// The suspension alone would be too little. A job's work is also pushed back while it's preempted,
// and if it then sleeps, lower tasks see that delay too.
fn jitter_of(load: Load, response: Ticks) -> Ticks {
  if load.suspension == 0 { 0 } else { response - load.execution }
}

pub spec fn is_analysis_of(all: [Bounds], loads: [Load]) -> Bool {
  all.size == loads.size and every task in 0..loads.size {
    if are_bounded(all[..task]) {
      follows_formulas(all[task], loads[task], loads[..task], all[..task])
    } else {
      all[task] == Bounds {}
    }
  }
}

// The two formulas, as the paper gives them. As blocking, each higher task's suspension delays a
// job once, by no more than that task's execution. As jitter, a higher task that suspends may do
// its work as late as its own bound allows.
pub spec fn follows_formulas(bounds: Bounds, load: Load, higher: [Load], theirs: [Bounds]) -> Bool {
  own = load.execution + load.suspension
  blocked = own + total_blocking(higher)
  is_smallest_window(bounds.as_blocking, blocked, punctual_sources(higher), load.period)
    and is_smallest_window(bounds.as_jitter, own, jittery_sources(higher, theirs), load.period)
}

pub spec fn are_bounded(all: [Bounds]) -> Bool {
  every bounds in all { has_bound(bounds) }
}

pub spec fn has_bound(bounds: Bounds) -> Bool {
  bounds.as_blocking is not none or bounds.as_jitter is not none
}

// The smaller bound, for a task that has one.
pub spec fn response_of(bounds: Bounds, load: Load) -> Int {
  min(bounds.as_blocking else load.period, bounds.as_jitter else load.period)
}

pub spec fn total_blocking(higher: [Load]) -> Int {
  higher.sum(load => min(load.execution, load.suspension))
}

pub spec fn punctual_sources(higher: [Load]) -> [Source] {
  higher.map(load => Source { period: load.period, execution: load.execution, jitter: 0 })
}

pub spec fn jittery_sources(higher: [Load], theirs: [Bounds]) -> [Source] {
  load = higher.last() else return []
  bounds = theirs.last() else return []
  jittery_sources(higher[..higher.size - 1], theirs[..theirs.size - 1])
    + [jittery_source(load, bounds)]
}

pub spec fn jittery_source(load: Load, bounds: Bounds) -> Source {
  jitter = if load.suspension > 0 { max(response_of(bounds, load) - load.execution, 0) } else { 0 }
  Source { period: load.period, execution: load.execution, jitter }
}
