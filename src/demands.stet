// Finds out if some task is sure to miss its deadline, when each could still have one of several
// loads. It follows the analysis, but takes each higher task in the way that delays a job least.
import ./analysis { Load }
import ./interference { Interference, Source }
import ./task_set { PositiveTicks, Ticks }

// A floor is still a floor if its iteration is cut short, which keeps a full processor quick.
const max_steps = 32

// A task, with the loads that it could have.
pub data Demand { period: PositiveTicks, deadline: PositiveTicks, loads: List<Load> }

// The two ways in which a higher task may delay a job least. One that has to sleep only has the
// first. Spinning through just some waits is no better, since that lengthens the job's window by at
// least as much as it takes off the jitter.
data Rival { asleep: Source, spinning: Source? }

// Takes the demands with the highest priority first. If each has one load, this agrees with the
// analysis.
pub fn may_meet_deadlines(demands: [Demand]) -> Bool {
  var rivals = List<Rival>()
  var punctual = Interference.new(), jittery = Interference.new(), blocking = 0
  for demand in demands {
    shortest = demand.loads.min_by(load => length_of(load)) else return false
    own = length_of(shortest)
    limit = min(demand.period, demand.deadline)
    as_blocking = punctual.smallest_window(own + blocking, limit)
    as_jitter = jitter_floor(jittery, rivals, own, as_blocking else limit)
    response = as_jitter else as_blocking else return false

    // A load that's longer than the shortest makes the response longer by at least as much.
    var execution = shortest.execution
    for load in demand.loads {
      if response - own + length_of(load) <= limit { execution = min(execution, load.execution) }
    }

    blocking += min(execution, own - execution)
    source = Source { period: demand.period, execution, jitter: 0 }
    rival = Rival {
      asleep: Source { ..source, jitter: response - execution },
      spinning: if demand.loads.any(load => load.suspension == 0) {
        Source { ..source, execution: own }
      } else {
        none
      },
    }

    punctual.add(source)
    jittery.add(rival.below_both())
    rivals.push(rival)
  }

  true
}

fn length_of(load: Load) -> Int { load.execution + load.suspension }

fn Rival.below_both(self) -> Source {
  if @spinning is none { @asleep } else { Source { ..@asleep, jitter: 0 } }
}

// Returns a floor for the bound as jitter, or none if that's sure to be over the limit. It starts
// from the answer for `below`, whose sources do no more work than the rivals.
fn jitter_floor(below: Interference, rivals: [Rival], own: Int, limit: Ticks) -> Ticks? {
  var window = try below.smallest_window(own, limit)
  for _ in 0..max_steps {
    var needed = own
    for rival in rivals { needed += rival.least_work(window) }
    if needed <= window { break }
    if needed > limit { return none }
    window = needed
  }

  window
}

fn Rival.least_work(self, window: Ticks) -> Int {
  work = @asleep.work_within(window)
  if @spinning is some(source) { min(work, source.work_within(window)) } else { work }
}
