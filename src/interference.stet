// Solves the response-time recurrence, in integers. A job that needs `own` ticks for itself is done
// within the smallest window that has room for them and for all of the higher tasks' work:
//
//   own + sum of ceil((window + jitter) / period) * execution <= window
import ./task_set { PositiveTicks, Ticks }

// Utilization is a fixed-point number, in which this is the whole processor.
const whole = 1 << 62

// A task of higher priority. Each of its jobs may turn up as much as `jitter` late.
pub data Source { period: PositiveTicks, execution: Ticks, jitter: Ticks }

pub spec fn work_of(source: Source, window: Int) -> Int {
  (window + source.jitter).ceil_div(source.period) * source.execution
}

pub spec fn total_work(sources: [Source], window: Int) -> Int {
  sources.sum(source => work_of(source, window))
}

// A window that was found has room, and no shorter one does. If none was, none up to the limit has.
pub spec fn is_smallest_window(found: Ticks?, own: Int, sources: [Source], limit: Int) -> Bool {
  match found {
    some(window) => window <= limit
      and own + total_work(sources, window) <= window
      and has_no_room_below(window, own, sources)
    none => has_no_room_below(limit + 1, own, sources)
  }
}

spec fn has_no_room_below(end: Int, own: Int, sources: [Source]) -> Bool {
  every window in 0..end { own + total_work(sources, window) > window }
}

// The sources' work in a window is never less than carry_in + utilization * window. That straight
// line tells the iteration where to start, so both numbers are rounded down.
pub type Interference {
  pub readonly sources: List<Source> = [],
  utilization: i128 = 0,
  carry_in: i128 = 0,
}
  claim @utilization >= 0, @carry_in >= 0
  claim every window: Int {
    if window >= 0 {
      @carry_in * whole + @utilization * window <= total_work(@sources, window) * whole
    }
  }

pub fn Interference.new() -> Interference {
  claim result.sources.is_empty()

  Interference {}
}

pub fn Interference.add(edit self, source: Source) {
  claim @sources == old @sources + [source]

  utilization = i128(source.execution) * whole / source.period
  carry_in = i128(source.execution) * source.jitter / source.period
  prove every window: Int {
    if window >= 0 {
      carry_in * whole + utilization * window <= work_of(source, window) * whole
    }
  } by {
    line_is_below_work(source, utilization, carry_in, window)
  }

  @sources.push(source)
  @utilization += utilization
  @carry_in += carry_in
}

proof fn line_is_below_work(source: Source, utilization: Int, carry_in: Int, window: Int) {
  require utilization * source.period <= source.execution * whole
  require carry_in * source.period <= source.execution * source.jitter
  claim if window >= 0 {
    carry_in * whole + utilization * window <= work_of(source, window) * whole
  }

  if window >= 0 {
    jobs = (window + source.jitter).ceil_div(source.period)
    prove utilization * source.period * window <= source.execution * whole * window
    prove (carry_in * whole + utilization * window) * source.period
      <= jobs * source.execution * whole * source.period
  }
}

// Returns the smallest window that has room, or none if that's longer than the limit.
pub fn Interference.smallest_window(self, own: Int, limit: Ticks) -> Ticks? {
  require own >= 1
  claim is_smallest_window(result, own, @sources, limit)
  claim terminates

  // Starting from `own` would give the same answer, but on a processor that's nearly full it could
  // take one step for every tick up to the limit.
  if @utilization >= whole { return none }
  start = (own + @carry_in) * whole / (whole - @utilization)
  if start > limit { return none }

  var window: Ticks = Int(start)
  loop {
    invariant window <= limit
    invariant has_no_room_below(window, own, @sources)
    decreases limit - window

    needed = own + work_within(@sources, window)
    if needed <= window { return window }
    if needed > limit { return none }
    window = needed
  }
}

fn work_within(sources: [Source], window: Ticks) -> Int {
  claim result == total_work(sources, window)

  var total = 0
  for source in sources {
    total += (window + source.jitter + source.period - 1) / source.period * source.execution
  }

  total
}
