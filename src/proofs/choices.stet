// Says what it is for a choice of waits to make every task safe, or to do no worse than another.
import ../analysis { Bounds, is_analysis_of, is_load_of }
import ../score { rank_of }
import ../task_set { Mode, PositiveTicks, TaskSet }
import ./lighter { Analysis, bounds_are_no_worse }

// A mode for each wait, with the loads and the bounds that follow from them.
pub spec data Combination { modes: List<List<Mode>>, analysis: Analysis }

// Any modes will do that keep to the spin limit, even if a cheap wait sleeps.
pub spec fn Combination.is_of(self, set: TaskSet) -> Bool {
  @modes.size == set.tasks.size
    and @analysis.loads.size == set.tasks.size
    and is_analysis_of(@analysis.all, @analysis.loads)
    and every index, task in set.tasks {
      is_load_of(@analysis.loads[index], task, @modes[index], set.sleep_cost)
        and every wait, mode in @modes[index] {
          mode is :sleep or task.waits[wait].length.longest <= set.spin_limit
        }
    }
}

pub spec fn Combination.is_safe_for(self, set: TaskSet) -> Bool {
  @is_of(set) and meets_deadlines(@analysis.all, set)
}

pub spec fn meets_deadlines(all: [Bounds], set: TaskSet) -> Bool {
  all.size == set.tasks.size and every index, task in set.tasks { all[index].meets(task.deadline) }
}

pub spec fn can_be_all_safe(set: TaskSet) -> Bool {
  any combination: Combination { combination.is_safe_for(set) }
}

// Each task that passes with the earlier bounds passes with these too.
pub spec fn keeps_passing(all: [Bounds], earlier: [Bounds], set: TaskSet) -> Bool {
  all.size == set.tasks.size and earlier.size == set.tasks.size and every index, task in set.tasks {
    if earlier[index].meets(task.deadline) { all[index].meets(task.deadline) }
  }
}

pub spec fn deadlines_of(set: TaskSet) -> [PositiveTicks] { set.tasks.map(task => task.deadline) }

pub spec fn count_failing(all: [Bounds], set: TaskSet) -> Int {
  rank_of(all, deadlines_of(set)).failing
}

pub proof fn lighter_loads_keep_passing(light: Analysis, heavy: Analysis, set: TaskSet) {
  require light.is_lighter_than(heavy), heavy.all.size == set.tasks.size
  claim keeps_passing(light.all, heavy.all, set)

  prove every index, task in set.tasks {
    if heavy.all[index].meets(task.deadline) { light.all[index].meets(task.deadline) }
  } by {
    if heavy.all[index].meets(task.deadline) { bounds_are_no_worse(light, heavy, index) }
  }
}

// Compares how many of the first few tasks fail.
pub proof fn fewer_fail(all: [Bounds], earlier: [Bounds], set: TaskSet, tasks: Int) {
  require keeps_passing(all, earlier, set), 0 <= tasks <= all.size
  decreases tasks
  claim count_failing(all[..tasks], set) <= count_failing(earlier[..tasks], set)
  claim every index, task in set.tasks[..tasks] {
    if all[index].meets(task.deadline) and not earlier[index].meets(task.deadline) {
      count_failing(all[..tasks], set) < count_failing(earlier[..tasks], set)
    }
  }

  if tasks > 0 { fewer_fail(all, earlier, set, tasks - 1) }
}
