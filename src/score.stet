// Says which of two choices of waits has the better bounds.
import ./analysis { Bounds }
import ./task_set { PositiveTicks }

// Lower is better, and earlier fields come first. The pressure adds up the share of its deadline
// that each bound takes, in enough bits that a single tick shows.
pub data Score { failing: Int = 0, unbounded: Int = 0, pressure: i128 = 0 }

// Each task's share was rounded down, so a gain of less than one for each may really be a tie.
pub fn Score.beats(self, other: Score, task_count: Int) -> Bool {
  (@failing, @unbounded, @pressure + task_count) <= (other.failing, other.unbounded, other.pressure)
}

pub type Comparison = better | tied | worse

pub fn Score.compared_to(self, other: Score, task_count: Int) -> Comparison {
  if @beats(other, task_count) { return :better }
  if other.beats(self, task_count) { :worse } else { :tied }
}

pub fn Score.is_below(self, other: Score) -> Bool {
  (@failing, @unbounded, @pressure) < (other.failing, other.unbounded, other.pressure)
}

pub fn Score.of(all_bounds: [Bounds], deadlines: [PositiveTicks]) -> Score {
  claim result.is_at(rank_of(all_bounds, deadlines))
  claim (result.failing == 0) == every task, bounds in all_bounds { bounds.meets(deadlines[task]) }

  var score = Score {}
  for task, bounds in all_bounds {
    if not bounds.meets(deadlines[task]) { score.failing += 1 }
    match bounds.best() {
      some(bound) => score.pressure += (i128(bound) << 60) / deadlines[task]
      none => score.unbounded += 1
    }
  }

  score
}

// A score for claims to use. Each change lowers it, which is why the choice ends.
pub spec data Rank { failing: Int = 0, unbounded: Int = 0, pressure: Int = 0 }

pub spec fn Score.is_at(self, rank: Rank) -> Bool {
  @failing == rank.failing and @unbounded == rank.unbounded and @pressure == rank.pressure
}

pub spec fn rank_of(all_bounds: [Bounds], deadlines: [PositiveTicks]) -> Rank {
  claim result.failing >= 0, result.unbounded >= 0, result.pressure >= 0

  bounds = all_bounds.last() else return Rank {}
  deadline = deadlines.get(all_bounds.size - 1) else return Rank {}
  higher = rank_of(all_bounds[..all_bounds.size - 1], deadlines)
  bound = bounds.best()
    else return Rank { ..higher, failing: higher.failing + 1, unbounded: higher.unbounded + 1 }
  Rank {
    ..higher,
    failing: higher.failing + Int(bound > deadline),
    pressure: higher.pressure + bound * (1 << 60) / deadline,
  }
}
