// A scenario settles all that a task file leaves open: when jobs are released, and how long each
// segment takes. It's aimed at one task, the target, and leaves out the tasks below that, since
// they can't affect it.
import random
import ./task_set { Span, Ticks }

pub type Lengths =
  | longest
  | aimed       // Runs take longest, and waits end as near as they can to when the target is ready.
  | drawn(u64)  // Lengths are drawn at random, from this seed.

// An extra gap after one of a task's jobs, which are counted from 0.
pub data Slip { after_job: Int = 0, ticks: Ticks = 0 }

// How one task behaves. Its jobs come a period apart, unless a hold or the slip delays one.
pub data Script {
  lead: Int = 0,        // how long before the target's first job this task's is released
  hold: Ticks? = none,  // while the target waits, put off a release until this long before it wakes
  slip: Slip = Slip {},
  lengths: Lengths = :longest,
}

// There's a script for each task, from the highest down to the target.
pub type Scenario = List<Script> where it.size >= 1 and it[it.size - 1].lead == 0

// Picks the length of a segment. `aim` is the length that a wait would ideally have.
pub inline fn Lengths.pick(self, edit rng: random.Rng, span: Span, aim: Int?) -> Int {
  claim span.shortest <= result <= span.longest

  match self {
    :longest => span.longest
    :aimed => (aim else span.longest).clamp(span.shortest, span.longest)
    // The worst cases are mostly at the ends of the range.
    :drawn(_) => match rng.next() & 3 {
      0 => span.shortest
      1 => rng.between(span.shortest, span.longest)
      else => span.longest
    }
  }
}
