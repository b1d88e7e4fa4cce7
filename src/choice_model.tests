// A slow model of what makes one choice of waits better than another. It tries every choice, in
// exact fractions, and shares only the analysis with the code that it checks.
import ./analysis { Bounds, bounds_with }
import ./plan { Plan }
import ./task_set { Mode, PositiveTicks, TaskSet }

// The order of improvement, in exact fractions. Higher is better.
pub fn merit(bounds: [Bounds], deadlines: [PositiveTicks]) -> (Int, Int, i128) {
  var denominator: i128 = 1, passing = 0, bounded = 0, shares: i128 = 0
  for deadline in deadlines { denominator *= deadline }
  for task, deadline in deadlines {
    bound = bounds[task].best() else continue
    if bound <= deadline { passing += 1 }
    bounded += 1
    shares += denominator / deadline * bound
  }

  (passing, bounded, -shares)
}

pub fn merit_with(set: TaskSet, modes: [List<Mode>]) -> (Int, Int, i128) {
  merit(bounds_with(set, modes), set.tasks.map(task => task.deadline))
}

pub fn passing_with(set: TaskSet, modes: [List<Mode>]) -> List<Bool> {
  bounds = bounds_with(set, modes)
  List.filled_by(modes.size, at => bounds[at].meets(set.tasks[at].deadline))
}

pub fn loses_no_task(set: TaskSet, modes: [List<Mode>], earlier: [List<Mode>]) -> Bool {
  passing = passing_with(set, modes)
  every task, passed in passing_with(set, earlier) { passing[task] or not passed }
}

pub fn gains_a_task(set: TaskSet, modes: [List<Mode>], earlier: [List<Mode>]) -> Bool {
  loses_no_task(set, modes, earlier) and passing_with(set, modes) != passing_with(set, earlier)
}

// Every combination of the short waits. Of any two, the earlier one sleeps where they first differ.
pub fn all_choices(set: TaskSet) -> List<List<List<Mode>>> {
  var choices = copy [set.tasks.map(task => task.waits.map(_ => Mode.sleep))][..]
  for index, task in set.tasks {
    for position, wait in task.waits {
      if wait.length.longest > set.spin_limit { continue }
      choices = choices.flat_map(asleep => {
        var spinning = copy asleep
        spinning[index][position] = :spin
        [asleep, spinning]
      })
    }
  }

  choices
}

pub fn safe_choices(set: TaskSet) -> List<List<List<Mode>>> {
  all_choices(set).filter(modes => not passing_with(set, modes).has(false))
}

// Compares in exact fractions. Returns none if there are no choices.
pub fn best_of(choices: [List<List<Mode>>], set: TaskSet) -> List<List<Mode>>? {
  var best: List<List<Mode>>? = none
  for modes in choices {
    has_cheap_sleep = not every task, each in set.tasks {
      every at, wait in each.waits {
        modes[task][at] is :spin or wait.length.longest > min(set.sleep_cost, set.spin_limit)
      }
    }

    if has_cheap_sleep { continue }
    if best is some(earlier) and merit_with(set, earlier) >= merit_with(set, modes) { continue }
    best = modes
  }

  best
}

pub fn best_gaining_choice(plan: Plan) -> List<List<Mode>>? {
  best_of(
    all_choices(plan.set).filter(modes => gains_a_task(plan.set, modes, plan.modes)),
    plan.set,
  )
}
