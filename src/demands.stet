// Finds out if some task is sure to miss its deadline, when each could still have one of several
// loads. It follows the analysis, but takes each higher task in the way that delays a job least.
part proofs/floors

import ./analysis {
  Load, has_bound, is_analysis_of, jittery_source, jittery_sources, punctual_sources, response_of,
  total_blocking,
}
import ./interference { Source, total_work, work_of }
import ./proofs/lighter { Analysis }
import ./proofs/safety { work_is_not_negative }
import ./rivals { Delay, Rivals, is_floor, least_total, total_grows }
import ./task_set { PositiveTicks, Ticks }

// A task, with the loads that it could have.
pub data Demand { period: PositiveTicks, deadline: PositiveTicks, loads: List<Load> }

// A load stands for any that's at least as long, with at least as much of it on the processor. One
// that sleeps can't stand for one that doesn't, which has no jitter.
pub spec fn stands_for(load: Load, real: Load) -> Bool {
  load.period == real.period
    and load.execution <= real.execution
    and load.execution + load.suspension <= real.execution + real.suspension
    and (load.suspension == 0 or real.suspension > 0)
}

pub spec fn Demand.allows(self, real: Load) -> Bool {
  real.period == @period and any load in @loads { stands_for(load, real) }
}

pub spec fn meets_demands(real: Analysis, demands: [Demand]) -> Bool {
  is_analysis_of(real.all, real.loads)
    and real.loads.size == demands.size
    and every task, demand in demands {
      demand.allows(real.loads[task]) and real.all[task].meets(demand.deadline)
    }
}

// Takes the demands with the highest priority first. If each has one load, this agrees with the
// analysis.
pub fn may_meet_deadlines(demands: [Demand]) -> Bool {
  claim every real: Analysis {
    if meets_demands(real, demands) { result }
  }

  var blocking = Rivals.new(), jittery = Rivals.new()
  for task, demand in demands {
    invariant blocking.ways.size == task
    invariant every real: Analysis {
      if meets_demands(real, demands) { are_undercut(real, blocking.ways, jittery.ways) }
    }

    shortest = demand.loads.min_by(load => length_of(load)) else return false
    own = length_of(shortest)
    limit = min(demand.period, demand.deadline)
    as_blocking = blocking.floor(own, limit)
    floor = jittery.floor(own, as_blocking else limit) else as_blocking
    spec least = floor else limit + 1
    prove every real: Analysis {
      if meets_demands(real, demands) {
        least - own <= response_of(real.all[task], real.loads[task]) - length_of(real.loads[task])
      }
    } by {
      floor_is_below_bound(real, blocking.ways, jittery.ways, own, least)
    }

    response = floor else return false

    // Higher tasks hold a job up for at least this long, whichever load it has.
    held_up = response - own
    in_time = demand.loads.filter(load => held_up + length_of(load) <= limit)
    blocking_ways = in_time.map(load => as_blocking_delay(load))
    jitter_ways = in_time.map(load => as_jitter_delay(load, held_up))
    prove every real: Analysis {
      if meets_demands(real, demands) {
        is_undercut(real_blocking(real, task), blocking_ways)
          and is_undercut(real_jitter(real, task), jitter_ways)
      }
    } by {
      if demand.loads.first_where(load => stands_for(load, real.loads[task])) is some(load) {
        prove undercuts(as_blocking_delay(load), real_blocking(real, task))
        prove undercuts(as_jitter_delay(load, held_up), real_jitter(real, task))
      }
    }

    blocking.add(blocking_ways)
    jittery.add(jitter_ways)
  }

  true
}

fn length_of(load: Load) -> Int { load.execution + load.suspension }

fn as_blocking_delay(load: Load) -> Delay {
  source = Source { period: load.period, execution: load.execution, jitter: 0 }
  Delay { blocking: min(load.execution, load.suspension), source }
}

fn as_jitter_delay(load: Load, held_up: Ticks) -> Delay {
  jitter = if load.suspension == 0 { 0 } else { held_up + load.suspension }
  Delay { blocking: 0, source: Source { period: load.period, execution: load.execution, jitter } }
}
