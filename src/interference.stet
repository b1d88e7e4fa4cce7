// Solves the response-time recurrence, in integers. A job that needs `own` ticks for itself is done
// within the smallest window that has room for them and for all of the higher tasks' work:
//
//   own + sum of ceil((window + jitter) / period) * execution <= window
import ./task_set { PositiveTicks, Ticks }

// Utilization is a fixed-point number, in which this is the whole processor.
const whole = 1 << 62

// A task of higher priority. Each of its jobs may turn up as much as `jitter` late.
pub data Source { period: PositiveTicks, execution: Ticks, jitter: Ticks }

// The sources' work in a window is never less than carry_in + utilization * window. That straight
// line tells the iteration where to start, so both numbers are rounded down.
pub type Interference {
  pub readonly sources: List<Source> = [],
  utilization: i128 = 0,
  carry_in: i128 = 0,
}

pub fn Interference.new() -> Interference { Interference {} }

pub fn Interference.add(edit self, source: Source) {
  @sources.push(source)
  @utilization += i128(source.execution) * whole / source.period
  @carry_in += i128(source.execution) * source.jitter / source.period
}

// Returns the smallest window that has room, or none if that's longer than the limit.
pub fn Interference.smallest_window(self, own: Int, limit: Ticks) -> Ticks? {
  require own >= 1

  // Starting from `own` would give the same answer, but on a processor that's nearly full it could
  // take one step for every tick up to the limit.
  if @utilization >= whole { return none }
  start = (own + @carry_in) * whole / (whole - @utilization)
  if start > limit { return none }

  var window: Ticks = Int(start)
  loop {
    needed = own + work_within(@sources, window)
    if needed <= window { return window }
    if needed > limit { return none }
    window = needed
  }
}

fn work_within(sources: [Source], window: Ticks) -> Int {
  var total = 0
  for source in sources {
    total += (window + source.jitter + source.period - 1) / source.period * source.execution
  }

  total
}
