// Says what it is for a choice of waits to make every task safe.
import ../analysis { Bounds, is_analysis_of, is_load_of }
import ../task_set { Mode, TaskSet }
import ./lighter { Analysis, bounds_are_no_worse }

// A mode for each wait, with the loads and the bounds that follow from them.
pub spec data Combination { modes: List<List<Mode>>, analysis: Analysis }

// Any modes will do that keep to the spin limit, even if a cheap wait sleeps.
pub spec fn Combination.is_of(self, set: TaskSet) -> Bool {
  @modes.size == set.tasks.size
    and @analysis.loads.size == set.tasks.size
    and is_analysis_of(@analysis.all, @analysis.loads)
    and every index, task in set.tasks {
      is_load_of(@analysis.loads[index], task, @modes[index], set.sleep_cost)
        and every wait, mode in @modes[index] {
          mode is :sleep or task.waits[wait].length.longest <= set.spin_limit
        }
    }
}

pub spec fn Combination.is_safe_for(self, set: TaskSet) -> Bool {
  @is_of(set) and meets_deadlines(@analysis.all, set)
}

pub spec fn meets_deadlines(all: [Bounds], set: TaskSet) -> Bool {
  all.size == set.tasks.size and every index, task in set.tasks { all[index].meets(task.deadline) }
}

pub spec fn can_be_all_safe(set: TaskSet) -> Bool {
  any combination: Combination { combination.is_safe_for(set) }
}

pub spec fn is_safe_choice(modes: [List<Mode>], set: TaskSet) -> Bool {
  any combination: Combination { combination.modes == modes and combination.is_safe_for(set) }
}

pub proof fn lighter_loads_meet_deadlines(light: Analysis, heavy: Analysis, set: TaskSet) {
  require light.is_lighter_than(heavy), meets_deadlines(heavy.all, set)
  claim meets_deadlines(light.all, set)

  if set.tasks.size > 0 { bounds_are_no_worse(light, heavy, set.tasks.size - 1) }
}

pub proof fn same_modes_are_safe(combination: Combination, set: TaskSet) {
  require combination.is_of(set), is_safe_choice(combination.modes, set)
  claim combination.is_safe_for(set)

  prove every known: Combination {
    if known.modes == combination.modes and known.is_safe_for(set) { combination.is_safe_for(set) }
  } by {
    lighter_loads_meet_deadlines(combination.analysis, known.analysis, set)
  }
}
