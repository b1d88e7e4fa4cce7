// Finds a floor for a job's window, when each higher task may delay it in one of several ways.
import ./interference { Interference, Source, total_work, work_of }
import ./proofs/lighter { work_grows }
import ./task_set { Ticks }

// A floor is still a floor if its iteration is cut short, which keeps a full processor quick.
const max_steps = 32

// One way in which a higher task may delay a job: once by `blocking`, and by the source's work.
pub data Delay { blocking: Ticks, source: Source }

pub type Rivals {
  pub readonly ways: List<List<Delay>> = [],  // by task
  // These take the least of each number, which no one way may have together.
  least: Interference = Interference.new(),
  least_blocking: Int = 0,
}
  claim @least_blocking >= 0
  claim every ways in @ways { not ways.is_empty() }
  claim every window: Int {
    if window >= 0 {
      @least_blocking + total_work(@least.sources, window) <= least_total(@ways, window)
    }
  }

pub spec fn Delay.at(self, window: Int) -> Int { @blocking + work_of(@source, window) }

pub spec fn least_delay(ways: [Delay], window: Int) -> Int {
  claim every way in ways { result <= way.at(window) }
  claim ways.is_empty() or any way in ways { result == way.at(window) }

  last = ways.last() else return 0
  if ways.size == 1 { return last.at(window) }
  min(least_delay(ways[..ways.size - 1], window), last.at(window))
}

pub spec fn least_total(all: [List<Delay>], window: Int) -> Int {
  all.sum(ways => least_delay(ways, window))
}

// No window that's shorter than `end` has room, whichever ways are taken.
pub spec fn is_floor(end: Int, own: Int, all: [List<Delay>]) -> Bool {
  every window in 0..end { own + least_total(all, window) > window }
}

pub fn Rivals.new() -> Rivals {
  claim result.ways.is_empty()

  Rivals {}
}

pub fn Rivals.add(edit self, take ways: List<Delay>) {
  require not ways.is_empty(), every way in ways { way.source.period == ways[0].source.period }
  claim @ways == old @ways + [old ways]

  var least = copy ways[0]
  for index, way in ways {
    invariant least.source.period == ways[0].source.period
    invariant every done in ways[..index] { is_no_more(least, done) }

    least.blocking = min(least.blocking, way.blocking)
    least.source.execution = min(least.source.execution, way.source.execution)
    least.source.jitter = min(least.source.jitter, way.source.jitter)
  }

  prove every window: Int {
    if window >= 0 { least.at(window) <= least_delay(ways, window) }
  } by {
    prove every way in ways { least.at(window) <= way.at(window) } by {
      work_grows(least.source, way.source, window, window)
    }
  }

  @least.add(least.source)
  @least_blocking += least.blocking
  @ways.push(ways)
}

// No shorter window has room, whichever ways are taken. Returns none if none up to the limit has.
// If each task has only one way, this is the smallest window that has room.
pub fn Rivals.floor(self, own: Int, limit: Ticks) -> Ticks? {
  require own >= 1
  claim is_floor(result else limit + 1, own, @ways)
  claim if result is some(window) { window <= limit }

  var window = try @least.smallest_window(own + @least_blocking, limit)
  for _ in 0..max_steps {
    invariant window <= limit and is_floor(window, own, @ways)

    var needed = own
    for ways in @ways { needed += least_within(ways, window) }
    prove needed == own + least_total(@ways, window)
    prove every longer in window..needed { own + least_total(@ways, longer) >= needed } by {
      total_grows(@ways, window, longer)
    }

    if needed <= window { break }
    if needed > limit { return none }
    window = needed
  }

  window
}

fn least_within(ways: [Delay], window: Ticks) -> Int {
  require not ways.is_empty()
  claim result == least_delay(ways, window)

  var least = ways[0].within(window)
  for index in 1..ways.size {
    invariant least == least_delay(ways[..index], window)

    least = min(least, ways[index].within(window))
  }

  least
}

fn Delay.within(self, window: Ticks) -> Int { @blocking + @source.work_within(window) }

spec fn is_no_more(way: Delay, other: Delay) -> Bool {
  way.blocking <= other.blocking
    and way.source.execution <= other.source.execution
    and way.source.jitter <= other.source.jitter
}

pub proof fn total_grows(all: [List<Delay>], window: Int, longer: Int) {
  require 0 <= window <= longer
  decreases all.size
  claim 0 <= least_total(all, window) <= least_total(all, longer)

  if all.last() is some(ways) {
    total_grows(all[..all.size - 1], window, longer)
    prove every way in ways { 0 <= way.at(window) <= way.at(longer) }
  }
}
