// Finds a floor for a job's window, when each higher task may delay it in one of several ways.
import ./interference { Interference, Source }
import ./task_set { Ticks }

// A floor is still a floor if its iteration is cut short, which keeps a full processor quick.
const max_steps = 32

// One way in which a higher task may delay a job: once by `blocking`, and by the source's work.
pub data Delay { blocking: Ticks, source: Source }

pub type Rivals {
  pub readonly ways: List<List<Delay>> = [],  // by task
  // These take the least of each number, which no one way may have together.
  least: Interference = Interference.new(),
  least_blocking: Int = 0,
}

pub fn Rivals.new() -> Rivals { Rivals {} }

// The ways all have the same period.
pub fn Rivals.add(edit self, take ways: List<Delay>) {
  var least = copy ways[0]
  for way in ways {
    least.blocking = min(least.blocking, way.blocking)
    least.source.execution = min(least.source.execution, way.source.execution)
    least.source.jitter = min(least.source.jitter, way.source.jitter)
  }

  @least.add(least.source)
  @least_blocking += least.blocking
  @ways.push(ways)
}

// No shorter window has room, whichever ways are taken. Returns none if none up to the limit has.
// If each task has only one way, this is the smallest window that has room.
pub fn Rivals.floor(self, own: Int, limit: Ticks) -> Ticks? {
  var window = try @least.smallest_window(own + @least_blocking, limit)
  for _ in 0..max_steps {
    var needed = own
    for ways in @ways { needed += least_within(ways, window) }
    if needed <= window { break }
    if needed > limit { return none }
    window = needed
  }

  window
}

fn least_within(ways: [Delay], window: Ticks) -> Int {
  var least = ways[0].within(window)
  for way in ways[1..] { least = min(least, way.within(window)) }
  least
}

fn Delay.within(self, window: Ticks) -> Int { @blocking + @source.work_within(window) }
