import ./task_set { max_ticks }

fn interference_of(sources: [Source]) -> Interference {
  var interference = Interference.new()
  for source in sources { interference.add(source) }
  interference
}

fn punctual(execution: Ticks, period: PositiveTicks) -> Source {
  Source { period, execution, jitter: 0 }
}

// Tries every window in turn, and counts the jobs in it one by one.
fn plain_smallest_window(sources: [Source], own: Int, limit: Int) -> Int? {
  for window in 1..=limit {
    var needed = own
    for source in sources {
      var release = -source.jitter
      while release < window {
        needed += source.execution
        release += source.period
      }
    }

    if needed <= window { return window }
  }

  none
}

test "solves a textbook example" {
  higher = interference_of([punctual(3, 7), punctual(3, 12)])
  expect higher.smallest_window(5, 20) == 20
  expect higher.smallest_window(5, 19) is none
}

test "jitter can let one more job into the window" {
  expect interference_of([Source { period: 10, execution: 4, jitter: 0 }]).smallest_window(6, 99)
    == 10
  expect interference_of([Source { period: 10, execution: 4, jitter: 1 }]).smallest_window(6, 99)
    == 14
}

test "a full processor is noticed at once, even if its shares were rounded down" {
  expect interference_of([punctual(1, 1)]).smallest_window(1, max_ticks) is none
  expect interference_of([punctual(1, 3), punctual(2, 3)]).smallest_window(1, max_ticks) is none
}

test "a processor that's nearly full doesn't take a step for each job" {
  higher = interference_of([punctual(999_999, 1_000_000)])
  expect higher.smallest_window(1_000_000, max_ticks) == max_ticks
  expect higher.smallest_window(1_000_001, max_ticks) is none
}

test "nor does it when a rare task's job takes far more than its share of the window" {
  periods: List<PositiveTicks> = [2, 3, 7, 43, 1807, 3_263_500, max_ticks]
  higher = interference_of(periods.map(period => punctual(1, period)))
  expect higher.smallest_window(1, max_ticks) == 367_251_445_470
}

type Few = Int where 1 <= it <= 6
type Several = Int where 0 <= it <= 40
type SmallSources = List<(Few, Several, Several)> where it.size <= 4

test "agrees with trying every window" (drawn: SmallSources, own: Few, limit: u8) {
  sources = drawn.map(((execution, idle, jitter)) => {
    Source { period: execution + idle, execution, jitter }
  })

  expect interference_of(sources).smallest_window(own, Int(limit))
    == plain_smallest_window(sources, own, Int(limit))
}

type Executions = List<Few> where it.size <= 6

// Each frequent source takes all but one of the ticks that those before it leave in a cycle, so
// only a cycle's last tick is idle. A rare source has one job in any window.
test "finds the answer in good time, however full the processor is" (
  frequent: Executions,
  rare: List<u8>,
  jitter: Several,
  own: Few,
) {
  var sources = List<Source>(), cycle = 1
  for execution in frequent {
    period = execution * cycle + 1
    if period > max_ticks / cycle { break }
    sources.push(Source { period, execution, jitter })
    cycle *= period
  }

  for execution in rare { sources.push(punctual(Int(execution), max_ticks)) }

  idle_ticks_needed = own + rare.sum(execution => Int(execution)) + jitter
  expect interference_of(sources).smallest_window(own, max_ticks)
    == Ticks.of(idle_ticks_needed * cycle - jitter)
}
