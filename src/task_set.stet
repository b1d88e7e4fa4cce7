// The tasks that share the processor. Time is counted in ticks, of whatever size the user likes.

// This is 16 minutes in nanoseconds. It leaves room in an Int for a timeline of millions of jobs.
pub const max_ticks = 1_000_000_000_000

pub type Ticks = Int where 0 <= it <= max_ticks
pub type PositiveTicks = Int where 1 <= it <= max_ticks

// How long a segment may take. Each job can take any length in the range.
pub data Span { shortest: Ticks, longest: Ticks } where shortest <= longest

pub type RunSpan = Span where it.shortest >= 1

pub data Wait {
  length: Span,
  device: Text? = none,
  is_spin_requested: Bool = false,  // whether a `spin` line names its device
}

// A job that sleeps leaves the processor to lower tasks. One that spins keeps it from them, though
// higher tasks still preempt it. The device takes the same time either way.
pub type Mode = sleep | spin

// Each job computes for runs[0], waits for waits[0], computes for runs[1], and so on. The period is
// the least time between two releases, and the deadline counts from a job's release.
pub data Task {
  name: Text,
  period: PositiveTicks,
  deadline: PositiveTicks,
  runs: List<RunSpan>,
  waits: List<Wait>,
} where runs.size == waits.size + 1

pub data TaskSet {
  tasks: List<Task>,              // The highest priority comes first.
  sleep_cost: Ticks = 0,          // the processor time that a job pays for each sleep, as it wakes
  spin_limit: Ticks = max_ticks,  // the longest wait that may spin
}

// Where a wait is: its task's position in the set, and its own among that task's waits.
pub data Place { task: Int, wait: Int }

// An order lists the tasks' present positions, from its highest priority to its lowest.
pub fn TaskSet.reordered(self, order: [Int]) -> TaskSet {
  claim result.is_reordering(self, order)

  TaskSet { ..self, tasks: order.map(task => @tasks[task]) }
}

pub spec fn TaskSet.is_reordering(self, set: TaskSet, order: [Int]) -> Bool {
  @sleep_cost == set.sleep_cost
    and @spin_limit == set.spin_limit
    and @tasks.size == order.size
    and every place, task in order { set.tasks.get(task) == @tasks[place] }
}

pub fn TaskSet.requests_spins(self) -> Bool {
  @tasks.any(task => task.waits.any(wait => wait.is_spin_requested))
}

pub fn TaskSet.requested_waits(self) -> Set<Place> {
  claim every index, task in @tasks {
    every at, wait in task.waits {
      if wait.is_spin_requested { result.has(Place { task: index, wait: at }) }
    }
  }

  var places = Set<Place>()
  for index, task in @tasks {
    for at, wait in task.waits {
      if wait.is_spin_requested { places.add(Place { task: index, wait: at }) }
    }
  }

  places
}

// One task has to have a higher priority than another. Both are positions in the file's order.
pub data Keep { higher: Int, lower: Int }

// The bounds and the simulation both take it that no wait queues behind another task's.
pub spec fn shares_no_device(tasks: [Task]) -> Bool {
  every later, task in tasks {
    every wait in task.waits {
      every earlier in 0..later {
        every other in tasks[earlier].waits { wait.device is none or wait.device != other.device }
      }
    }
  }
}

// A long wait can outlast the spin limit, so it has to sleep. A cheap one is no longer than a sleep
// costs, so it always spins. Only an open one leaves a choice.
pub type WaitKind = long | cheap | open

pub fn TaskSet.kind_of(self, wait: Wait) -> WaitKind {
  longest = wait.length.longest
  if longest > @spin_limit { :long } else if longest <= @sleep_cost { :cheap } else { :open }
}

// Specs spell out the comparisons, so that a slip in `kind_of` can't change them too.
pub spec fn keep_spin_limit(modes: [Mode], task: Task, set: TaskSet) -> Bool {
  modes.size == task.waits.size and every wait, mode in modes {
    mode is :sleep or task.waits[wait].length.longest <= set.spin_limit
  }
}

pub spec fn count_open_waits(set: TaskSet) -> Int {
  set.tasks.sum(task => {
    task.waits.count(wait => set.sleep_cost < wait.length.longest <= set.spin_limit)
  })
}

pub fn TaskSet.open_wait_count(self) -> Int {
  claim result == count_open_waits(self)

  @tasks.sum(task => task.waits.count(wait => @kind_of(wait) is :open))
}

// Each one more can double the time that it takes to try every combination of them.
pub const max_open_waits = 16

pub fn TaskSet.has_too_many_open_waits(self) -> Bool {
  claim result == (count_open_waits(self) > max_open_waits)

  @open_wait_count() > max_open_waits
}
