// Proves that `explore` only drops a choice that loses a task, or leaves no fewer failing than one
// that it has found.
part of combinations

spec fn Branch.is_of(self, set: TaskSet) -> Bool {
  @picks.size == set.tasks.size
    and @loads.size == set.tasks.size
    and is_analysis_of(@bounds, @loads)
    and every index, task in set.tasks {
      are_lawful(@picks[index], task, set)
        and is_least_load(@loads[index], task, @picks[index], set.sleep_cost)
    }
}

spec fn Branch.covers(self, modes: [List<Mode>], set: TaskSet) -> Bool {
  @picks.size == set.tasks.size
    and modes.size == set.tasks.size
    and every index, task in set.tasks {
      picks_cover(@picks[index], modes[index], task, set.sleep_cost)
    }
}

// At least this many tasks fail with each of the branch's choices that loses none of the plan's.
spec fn Branch.must_fail(self, count: Int, plan: Plan) -> Bool {
  every choice: Combination {
    if choice.is_of(plan.set)
        and @covers(choice.modes, plan.set)
        and plan.is_kept_by(choice.analysis.all) {
      count <= count_failing(choice.analysis.all, plan.set)
    }
  }
}

spec fn Branch.decides(self, parent: Branch, place: Place, mode: Mode) -> Bool {
  require is_undecided(place, parent.picks)

  row = parent.picks[place.task].with_item_at(place.wait, mode)
  @picks == parent.picks.with_item_at(place.task, row)
}

spec fn is_undecided(place: Place, picks: [List<Mode?>]) -> Bool {
  0 <= place.task < picks.size
    and 0 <= place.wait < picks[place.task].size
    and picks[place.task][place.wait] is none
}

// The places are those of the undecided waits, each once.
spec fn are_undecided(places: [Place], picks: [List<Mode?>]) -> Bool {
  are_undecided_before(picks.size, 0, places, picks)
}

spec fn are_undecided_before(
  end_task: Int,
  end_wait: Int,
  places: [Place],
  picks: [List<Mode?>],
) -> Bool {
  has_no_others = every at, place in places {
    is_undecided(place, picks)
      and (place.task, place.wait) < (end_task, end_wait)
      and every earlier in 0..at { places[earlier] != place }
  }

  has_no_others and every task, modes in picks {
    every wait, mode in modes {
      if mode is none and (task, wait) < (end_task, end_wait) {
        any place in places { place.task == task and place.wait == wait }
      }
    }
  }
}

spec fn fewest_failing(leaders: [Leader], goal: Goal) -> Int {
  if leaders.last() is some(lowest) { lowest.score.failing } else { goal.too_many }
}

spec fn are_leaders(leaders: [Leader], goal: Goal) -> Bool {
  every leader in leaders {
    leader.branch.is_of(goal.plan.set)
      and are_undecided([], leader.branch.picks)
      and goal.plan.is_kept_by(leader.branch.bounds)
      and leader.score.failing == count_failing(leader.branch.bounds, goal.plan.set)
      and leader.score.failing == fewest_failing(leaders, goal) < goal.too_many
  }
}

proof fn branch_does_no_worse(branch: Branch, set: TaskSet) {
  require branch.is_of(set)
  claim every choice: Combination {
    if choice.is_of(set) and branch.covers(choice.modes, set) {
      keeps_passing(branch.bounds, choice.analysis.all, set)
        and count_failing(branch.bounds, set) <= count_failing(choice.analysis.all, set)
    }
  } by {
    branch_is_lighter(branch, choice, set)
    light = Analysis { loads: branch.loads, all: branch.bounds }
    lighter_loads_keep_passing(light, choice.analysis, set)
    fewer_fail(branch.bounds, choice.analysis.all, set, set.tasks.size)
  }
}

proof fn branch_is_lighter(branch: Branch, choice: Combination, set: TaskSet) {
  require branch.is_of(set), choice.is_of(set), branch.covers(choice.modes, set)
  claim every index, task in set.tasks {
    is_lighter(branch.loads[index], choice.analysis.loads[index])
  } by {
    picks_are_lighter(
      task,
      branch.picks[index],
      choice.modes[index],
      set.sleep_cost,
      task.waits.size,
    )
  }
}

proof fn leader_is_choice(branch: Branch, modes: [List<Mode>], set: TaskSet) {
  require branch.is_of(set), modes.size == branch.picks.size
  require every task, picks in branch.picks {
    modes[task].size == picks.size and every wait, pick in picks { pick == modes[task][wait] }
  }

  spec analysis = Analysis { loads: branch.loads, all: branch.bounds }
  claim Combination { modes, analysis }.is_of(set)

  prove every index, task in set.tasks {
    is_load_of(branch.loads[index], task, modes[index], set.sleep_cost)
  } by {
    picks_are_lighter(task, branch.picks[index], modes[index], set.sleep_cost, task.waits.size)
  }
}
