// Proves that the floors are below the bounds of any loads that the demands stand for.
part of demands

// Each of the real higher tasks has a way that undercuts it, by either formula.
spec fn are_undercut(real: Analysis, blocking: [List<Delay>], jittery: [List<Delay>]) -> Bool {
  blocking.size == jittery.size
    and blocking.size <= real.loads.size
    and real.all.size == real.loads.size
    and every task in 0..blocking.size {
      is_undercut(real_blocking(real, task), blocking[task])
        and is_undercut(real_jitter(real, task), jittery[task])
    }
}

spec fn real_blocking(real: Analysis, task: Int) -> Delay {
  require 0 <= task < real.loads.size

  load = real.loads[task]
  source = Source { period: load.period, execution: load.execution, jitter: 0 }
  Delay { blocking: min(load.execution, load.suspension), source }
}

spec fn real_jitter(real: Analysis, task: Int) -> Delay {
  require 0 <= task < real.loads.size, task < real.all.size

  Delay { blocking: 0, source: jittery_source(real.loads[task], real.all[task]) }
}

spec fn is_undercut(real: Delay, ways: [Delay]) -> Bool {
  any way in ways { undercuts(way, real) }
}

// A way may have more blocking or more jitter than the real task, by as much as it has less
// execution. Moving a window's end back by that much jitter then leaves it no more jobs.
spec fn undercuts(way: Delay, real: Delay) -> Bool {
  way.source.period == real.source.period
    and way.source.execution <= real.source.execution
    and way.blocking + way.source.execution + extra_jitter(way, real)
      <= real.blocking + real.source.execution
}

spec fn extra_jitter(way: Delay, real: Delay) -> Int {
  max(way.source.jitter - real.source.jitter, 0)
}

// The next real task is held up for at least as long as its floor says.
proof fn floor_is_below_bound(
  real: Analysis,
  blocking: [List<Delay>],
  jittery: [List<Delay>],
  own: Int,
  floor: Int,
) {
  spec task = blocking.size

  require is_analysis_of(real.all, real.loads), are_undercut(real, blocking, jittery)
  require task < real.loads.size, has_bound(real.all[task])

  spec real_own = real.loads[task].execution + real.loads[task].suspension
  spec bound = response_of(real.all[task], real.loads[task])

  require 1 <= own <= real_own, is_floor(floor, own, blocking), is_floor(floor, own, jittery)

  claim floor - own <= bound - real_own

  work_is_not_negative(punctual_sources(real.loads[..task]), bound)
  if floor - own > bound - real_own {
    floor_moves_with_own(blocking, floor, own, real_own - own)
    floor_moves_with_own(jittery, floor, own, real_own - own)
    no_room_as_blocking(real, blocking, jittery, real_own, bound)
    no_room_as_jitter(real, blocking, jittery, real_own, bound)
  }
}

proof fn floor_moves_with_own(all: [List<Delay>], floor: Int, own: Int, more: Int) {
  require is_floor(floor, own, all), own >= 1, more >= 0
  claim is_floor(floor + more, own + more, all)

  prove every window in 0..floor + more { own + more + least_total(all, window) > window } by {
    total_grows(all, max(window - more, 0), window)
  }
}

proof fn no_room_as_blocking(
  real: Analysis,
  blocking: [List<Delay>],
  jittery: [List<Delay>],
  own: Int,
  window: Int,
) {
  require are_undercut(real, blocking, jittery), own >= 1, window >= 1
  require is_floor(window + 1, own, blocking)
  decreases blocking.size

  spec higher = real.loads[..blocking.size]
  claim own + total_blocking(higher) + total_work(punctual_sources(higher), window) > window

  if blocking.size > 0 {
    last = blocking.size - 1
    delay = real_blocking(real, last)
    takes_last_as_own(blocking, delay, own, window)
    no_room_as_blocking(real, blocking[..last], jittery[..last], own + delay.at(window), window)
  }
}

proof fn no_room_as_jitter(
  real: Analysis,
  blocking: [List<Delay>],
  jittery: [List<Delay>],
  own: Int,
  window: Int,
) {
  require are_undercut(real, blocking, jittery), own >= 1, window >= 1
  require is_floor(window + 1, own, jittery)
  decreases jittery.size

  spec sources = jittery_sources(real.loads[..jittery.size], real.all[..jittery.size])
  claim own + total_work(sources, window) > window

  if jittery.size > 0 {
    last = jittery.size - 1
    delay = real_jitter(real, last)
    takes_last_as_own(jittery, delay, own, window)
    no_room_as_jitter(real, blocking[..last], jittery[..last], own + delay.at(window), window)
  }
}

// There's still no room if the last rival's real delay is counted as the job's own time.
proof fn takes_last_as_own(all: [List<Delay>], real: Delay, own: Int, window: Int) {
  require all.size > 0, own >= 1, window >= 1, is_floor(window + 1, own, all)

  spec last = all.size - 1

  require is_undercut(real, all[last])

  claim real.at(window) >= 0, is_floor(window + 1, own + real.at(window), all[..last])

  if all[last].first_where(way => undercuts(way, real)) is some(way) {
    extra = extra_jitter(way, real)
    prove every shorter in 0..window + 1 {
      own + real.at(window) + least_total(all[..last], shorter) > shorter
    } by {
      moved = max(shorter - extra, 0)
      total_grows(all[..last], moved, shorter)
      delays_less(way, real, moved, window)
    }
  }
}

proof fn delays_less(way: Delay, real: Delay, moved: Int, window: Int) {
  require undercuts(way, real), window >= 1, moved >= 0

  spec extra = extra_jitter(way, real)
  claim extra <= real.at(window)
  claim if moved + extra <= window { way.at(moved) + extra <= real.at(window) }

  jobs = (window + real.source.jitter).ceil_div(real.source.period)
  saved = real.source.execution - way.source.execution
  prove jobs * way.source.execution + saved <= jobs * real.source.execution
}
