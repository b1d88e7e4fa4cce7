// Proves that less execution or suspension never raises a bound, and that a wait that's no longer
// than a sleep costs has less of both if it spins.
import ../analysis {
  Bounds, Load, are_bounded, has_bound, is_analysis_of, is_load_of, jittery_source, jittery_sources,
  punctual_sources, response_of, total_blocking,
}
import ../interference { Source, has_no_room_below, total_work, work_of }
import ../task_set { Mode, Task }
import ./safety { work_is_not_negative }

pub spec fn is_lighter(load: Load, heavy: Load) -> Bool {
  load.period == heavy.period
    and load.execution <= heavy.execution
    and load.suspension <= heavy.suspension
}

// The only difference is that some waits spin instead of paying a sleep cost that's at least as
// long.
pub spec fn adds_cheap_spins(modes: [Mode], earlier: [Mode], task: Task, sleep_cost: Int) -> Bool {
  modes.size == task.waits.size and earlier.size == modes.size and every wait in 0..modes.size {
    modes[wait] == earlier[wait]
      or (modes[wait] is :spin and task.waits[wait].length.longest <= sleep_cost)
  }
}

pub proof fn cheap_spins_are_lighter(
  load: Load,
  heavy: Load,
  modes: [Mode],
  earlier: [Mode],
  task: Task,
  sleep_cost: Int,
) {
  require is_load_of(load, task, modes, sleep_cost), is_load_of(heavy, task, earlier, sleep_cost)
  require adds_cheap_spins(modes, earlier, task, sleep_cost)
  claim is_lighter(load, heavy)

  waits_are_lighter(modes, earlier, task, sleep_cost, modes.size)
}

proof fn waits_are_lighter(
  modes: [Mode],
  earlier: [Mode],
  task: Task,
  sleep_cost: Int,
  count: Int,
) {
  require adds_cheap_spins(modes, earlier, task, sleep_cost), 0 <= count <= modes.size
  decreases count

  spec waits = range_list(0, count)
  claim waits.sum(wait => if modes[wait] is :spin { task.waits[wait].length.longest } else { 0 })
      + modes[..count].count(mode => mode is :sleep) * sleep_cost
    <= waits.sum(wait => if earlier[wait] is :spin { task.waits[wait].length.longest } else { 0 })
      + earlier[..count].count(mode => mode is :sleep) * sleep_cost
  claim waits.sum(wait => if modes[wait] is :sleep { task.waits[wait].length.longest } else { 0 })
    <= waits.sum(wait => if earlier[wait] is :sleep { task.waits[wait].length.longest } else { 0 })

  if count > 0 {
    waits_are_lighter(modes, earlier, task, sleep_cost, count - 1)
  }
}

// Some loads, with the bounds that the formulas give them.
pub spec data Analysis { loads: List<Load>, all: List<Bounds> }

pub spec fn Analysis.is_lighter_than(self, heavy: Analysis) -> Bool {
  is_analysis_of(@all, @loads)
    and is_analysis_of(heavy.all, heavy.loads)
    and @loads.size == heavy.loads.size
    and every task, load in @loads { is_lighter(load, heavy.loads[task]) }
}

// A task's jitter is its bound less its execution, so for the sake of lower tasks the bound has to
// fall by at least as much as the execution does.
pub spec fn Analysis.is_no_worse(self, heavy: Analysis, task: Int) -> Bool {
  require @is_lighter_than(heavy), 0 <= task < @loads.size

  has_bound(@all[task])
    and response_of(@all[task], @loads[task]) - @loads[task].execution
      <= response_of(heavy.all[task], heavy.loads[task]) - heavy.loads[task].execution
}

pub proof fn bounds_are_no_worse(light: Analysis, heavy: Analysis, task: Int) {
  require light.is_lighter_than(heavy), 0 <= task < heavy.loads.size, has_bound(heavy.all[task])
  decreases task
  claim every each in 0..=task { light.is_no_worse(heavy, each) }

  if task > 0 { bounds_are_no_worse(light, heavy, task - 1) }
  bound = response_of(heavy.all[task], heavy.loads[task])
  window = bound - heavy.loads[task].execution + light.loads[task].execution
  work_is_not_negative(punctual_sources(heavy.loads[..task]), bound)
  delays_are_no_longer(light, heavy, task, window, bound)
}

// The next task of a heavier analysis has no room in a window that had none in a lighter one.
pub proof fn earlier_bounds_are_floors(
  lighter: [Load],
  earlier: [Bounds],
  loads: [Load],
  higher: [Bounds],
) {
  spec task = higher.size

  require is_analysis_of(earlier, lighter), task < lighter.size <= loads.size
  require every each, load in lighter { is_lighter(load, loads[each]) }
  require is_analysis_of(higher, loads[..task]), are_bounded(higher)

  spec own = loads[task].execution + loads[task].suspension
  claim has_no_room_below(
    earlier[task].as_blocking else loads[task].period + 1,
    own + total_blocking(loads[..task]),
    punctual_sources(loads[..task]),
  )
  claim has_no_room_below(
    earlier[task].as_jitter else loads[task].period + 1,
    own,
    jittery_sources(loads[..task], higher),
  )

  light = Analysis { loads: lighter[..task], all: earlier[..task] }
  heavy = Analysis { loads: loads[..task], all: higher }
  if task > 0 { bounds_are_no_worse(light, heavy, task - 1) }
  prove every window in 0..=loads[task].period {
    total_work(punctual_sources(lighter[..task]), window)
        <= total_work(punctual_sources(loads[..task]), window)
      and total_work(jittery_sources(lighter[..task], earlier[..task]), window)
        <= total_work(jittery_sources(loads[..task], higher), window)
  } by {
    delays_are_no_longer(light, heavy, task, window, window)
  }
}

proof fn delays_are_no_longer(
  light: Analysis,
  heavy: Analysis,
  task: Int,
  window: Int,
  longer: Int,
) {
  require light.is_lighter_than(heavy), 0 <= task <= heavy.loads.size, 0 <= window <= longer
  require every each in 0..task { light.is_no_worse(heavy, each) }
  decreases task
  claim total_blocking(light.loads[..task]) <= total_blocking(heavy.loads[..task])
  claim total_work(punctual_sources(light.loads[..task]), window)
    <= total_work(punctual_sources(heavy.loads[..task]), longer)
  claim total_work(jittery_sources(light.loads[..task], light.all[..task]), window)
    <= total_work(jittery_sources(heavy.loads[..task], heavy.all[..task]), longer)

  if task > 0 {
    last = task - 1
    delays_are_no_longer(light, heavy, last, window, longer)
    adds_one_task(light.loads, light.all, last, window)
    adds_one_task(heavy.loads, heavy.all, last, longer)
    source = jittery_source(light.loads[last], light.all[last])
    heavier = jittery_source(heavy.loads[last], heavy.all[last])
    work_grows(source, heavier, window, longer)
    work_grows(Source { ..source, jitter: 0 }, Source { ..heavier, jitter: 0 }, window, longer)
  }
}

pub proof fn work_grows(source: Source, heavier: Source, window: Int, longer: Int) {
  require source.period == heavier.period, source.execution <= heavier.execution
  require source.jitter <= heavier.jitter, 0 <= window <= longer
  claim work_of(source, window) <= work_of(heavier, longer)
}

proof fn adds_one_task(loads: [Load], all: [Bounds], task: Int, window: Int) {
  require 0 <= task < loads.size, all.size == loads.size

  spec source = jittery_source(loads[task], all[task])
  claim total_work(punctual_sources(loads[..task + 1]), window)
    == total_work(punctual_sources(loads[..task]), window)
      + work_of(Source { ..source, jitter: 0 }, window)
  claim total_work(jittery_sources(loads[..task + 1], all[..task + 1]), window)
    == total_work(jittery_sources(loads[..task], all[..task]), window) + work_of(source, window)
}
