// Solves the response-time recurrence, in integers. A job that needs `own` ticks for itself is done
// within the smallest window that has room for them and for all of the higher tasks' work:
//
//   own + sum of ceil((window + jitter) / period) * execution <= window
import ./task_set { PositiveTicks, Ticks }

// Utilization is a fixed-point number, in which this is the whole processor.
const whole = 1 << 62

// Most iterations are over within this many steps. The rest go on by leaps, which cost more.
const plain_steps = 32

// A task of higher priority. Each of its jobs may turn up as much as `jitter` late.
pub data Source { period: PositiveTicks, execution: Ticks, jitter: Ticks }

pub spec fn work_of(source: Source, window: Int) -> Int {
  (window + source.jitter).ceil_div(source.period) * source.execution
}

pub spec fn total_work(sources: [Source], window: Int) -> Int {
  sources.sum(source => work_of(source, window))
}

// A window that was found has room, and no shorter one does. If none was, none up to the limit has.
pub spec fn is_smallest_window(found: Ticks?, own: Int, sources: [Source], limit: Int) -> Bool {
  match found {
    some(window) => window <= limit
      and own + total_work(sources, window) <= window
      and has_no_room_below(window, own, sources)
    none => has_no_room_below(limit + 1, own, sources)
  }
}

pub spec fn has_no_room_below(end: Int, own: Int, sources: [Source]) -> Bool {
  every window in 0..end { own + total_work(sources, window) > window }
}

// The sources' work in a window is never less than carry_in + utilization * window. That straight
// line tells the iteration where to start, so both numbers are rounded down.
pub type Interference {
  pub readonly sources: List<Source> = [],
  utilization: i128 = 0,
  carry_in: i128 = 0,
}
  claim @utilization >= 0, @carry_in >= 0
  claim every window: Int {
    if window >= 0 {
      @carry_in * whole + @utilization * window <= total_work(@sources, window) * whole
    }
  }

pub fn Interference.new() -> Interference {
  claim result.sources.is_empty()

  Interference {}
}

pub fn Interference.add(edit self, source: Source) {
  claim @sources == old @sources + [source]

  utilization = i128(source.execution) * whole / source.period
  carry_in = i128(source.execution) * source.jitter / source.period
  prove every window: Int {
    if window >= 0 {
      carry_in * whole + utilization * window <= work_of(source, window) * whole
    }
  } by {
    line_is_below_work(source, utilization, carry_in, window)
  }

  @sources.push(source)
  @utilization += utilization
  @carry_in += carry_in
}

proof fn line_is_below_work(source: Source, utilization: Int, carry_in: Int, window: Int) {
  require utilization * source.period <= source.execution * whole
  require carry_in * source.period <= source.execution * source.jitter
  claim if window >= 0 {
    carry_in * whole + utilization * window <= work_of(source, window) * whole
  }

  if window >= 0 {
    jobs = (window + source.jitter).ceil_div(source.period)
    prove utilization * source.period * window <= source.execution * whole * window
    prove (carry_in * whole + utilization * window) * source.period
      <= jobs * source.execution * whole * source.period
  }
}

// Returns the smallest window that has room, or none if that's longer than the limit. A caller that
// knows a floor for the answer saves the steps up to it.
pub fn Interference.smallest_window(self, own: Int, limit: Ticks, floor: Int = 0) -> Ticks? {
  require own >= 1
  proved require has_no_room_below(floor, own, @sources)
  claim is_smallest_window(result, own, @sources, limit)
  claim terminates

  // Starting from `own` would give the same answer, but on a processor that's nearly full it could
  // take one step for every tick up to the limit.
  if @utilization >= whole { return none }
  start = max((own + @carry_in) * whole / (whole - @utilization), i128(floor))
  if start > limit { return none }

  var window: Ticks = Int(start), steps_left = plain_steps
  loop {
    invariant has_no_room_below(window, own, @sources)
    decreases limit - window

    needed = own + work_within(@sources, window)
    if needed <= window { return window }
    if needed > limit { return none }
    if steps_left > 0 {
      steps_left -= 1
      window = needed
    } else {
      window = try leap(@sources, own, window, needed, limit)
    }
  }
}

// Skips past `needed`, for as long as straight lines show that there's still no room. Returns none
// if that goes past the limit.
fn leap(sources: [Source], own: Int, window: Ticks, needed: Ticks, limit: Ticks) -> Ticks? {
  require own >= 1, window < needed <= limit
  proved require has_no_room_below(needed, own, sources)
  claim match result {
    some(end) => needed <= end <= limit and has_no_room_below(end, own, sources)
    none => has_no_room_below(limit + 1, own, sources)
  }

  claim terminates

  var end = needed
  loop {
    invariant needed <= end <= limit
    invariant has_no_room_below(end, own, sources)
    decreases limit - end

    line = line_below_work(sources, window, end)
    if line.slope >= whole { return none }
    further = (i128(own) * whole + line.base) / (whole - line.slope)
    if further <= end { return end }
    if further > limit { return none }
    end = Int(further)
  }
}

// Both numbers are fixed-point.
data Line { base: i128 = 0, slope: i128 = 0 }

spec fn Line.is_below(self, sources: [Source], from: Int) -> Bool {
  @base >= 0 and @slope >= 0 and every window: Int {
    if window >= from {
      @base + @slope * window <= total_work(sources, window) * whole
    }
  }
}

// Returns a line that the work never falls below, in windows of at least `from`. It's closest to
// the work at `to`: a source that has no new job by then counts in full, and any other by its
// utilization.
fn line_below_work(sources: [Source], from: Ticks, to: Ticks) -> Line {
  claim result.is_below(sources, from)

  var total = Line {}
  for source in sources {
    line = line_below_source(source, from, to)
    total = Line { base: total.base + line.base, slope: total.slope + line.slope }
  }

  total
}

fn line_below_source(source: Source, from: Ticks, to: Ticks) -> Line {
  claim result.base >= 0, result.slope >= 0
  claim every window: Int {
    if window >= from {
      result.base + result.slope * window <= work_of(source, window) * whole
    }
  } by {
    line_is_below_work(Source { ..source, jitter: 0 }, result.slope, 0, window + source.jitter)
  }

  jobs = (from + source.jitter).ceil_div(source.period)
  if jobs * source.period >= to + source.jitter {
    return Line { base: i128(jobs) * source.execution * whole }
  }

  utilization = i128(source.execution) * whole / source.period
  Line { base: utilization * source.jitter, slope: utilization }
}

fn work_within(sources: [Source], window: Ticks) -> Int {
  claim result == total_work(sources, window)

  var total = 0
  for source in sources { total += source.work_within(window) }
  total
}

pub fn Source.work_within(self, window: Ticks) -> Int {
  claim result == work_of(self, window)

  (window + @jitter + @period - 1) / @period * @execution
}
