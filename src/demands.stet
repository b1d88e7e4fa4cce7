// Finds out if some task is sure to miss its deadline, when each could still have one of several
// loads. It follows the analysis, but takes each higher task in the way that delays a job least.
import ./analysis { Load }
import ./interference { Source }
import ./rivals { Delay, Rivals }
import ./task_set { PositiveTicks, Ticks }

// A task, with the loads that it could have.
pub data Demand { period: PositiveTicks, deadline: PositiveTicks, loads: List<Load> }

// Takes the demands with the highest priority first. If each has one load, this agrees with the
// analysis.
pub fn may_meet_deadlines(demands: [Demand]) -> Bool {
  var blocking = Rivals.new(), jittery = Rivals.new()
  for demand in demands {
    shortest = demand.loads.min_by(load => length_of(load)) else return false
    own = length_of(shortest)
    limit = min(demand.period, demand.deadline)
    as_blocking = blocking.floor(own, limit)
    response = jittery.floor(own, as_blocking else limit) else as_blocking else return false

    // Higher tasks hold a job up for at least this long, whichever load it has.
    held_up = response - own
    in_time = demand.loads.filter(load => held_up + length_of(load) <= limit)
    blocking.add(in_time.map(load => as_blocking_delay(load)))
    jittery.add(in_time.map(load => as_jitter_delay(load, held_up)))
  }

  true
}

fn length_of(load: Load) -> Int { load.execution + load.suspension }

fn as_blocking_delay(load: Load) -> Delay {
  source = Source { period: load.period, execution: load.execution, jitter: 0 }
  Delay { blocking: min(load.execution, load.suspension), source }
}

fn as_jitter_delay(load: Load, held_up: Ticks) -> Delay {
  jitter = if load.suspension == 0 { 0 } else { held_up + load.suspension }
  Delay { blocking: 0, source: Source { period: load.period, execution: load.execution, jitter } }
}
