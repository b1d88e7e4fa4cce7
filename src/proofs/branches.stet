// Proves that the search never drops a branch that has a safe choice, unless it has found another.
part of combinations

spec fn Branch.is_of(self, set: TaskSet) -> Bool {
  @picks.size == set.tasks.size
    and @loads.size == set.tasks.size
    and is_analysis_of(@bounds, @loads)
    and every index, task in set.tasks {
      are_lawful(@picks[index], task, set)
        and is_least_load(@loads[index], task, @picks[index], set.sleep_cost)
    }
}

spec fn Branch.covers(self, modes: [List<Mode>], set: TaskSet) -> Bool {
  @picks.size == set.tasks.size
    and modes.size == set.tasks.size
    and every index, task in set.tasks {
      picks_cover(@picks[index], modes[index], task, set.sleep_cost)
    }
}

spec fn Branch.has_safe_choice(self, set: TaskSet) -> Bool {
  any choice: Combination { choice.is_safe_for(set) and @covers(choice.modes, set) }
}

spec fn Branch.decides(self, parent: Branch, place: Place, mode: Mode) -> Bool {
  require is_undecided(place, parent.picks)

  row = parent.picks[place.task].with_item_at(place.wait, mode)
  @picks == parent.picks.with_item_at(place.task, row)
}

spec fn is_undecided(place: Place, picks: [List<Mode?>]) -> Bool {
  0 <= place.task < picks.size
    and 0 <= place.wait < picks[place.task].size
    and picks[place.task][place.wait] is none
}

// The places are those of the undecided waits, each once.
spec fn are_undecided(places: [Place], picks: [List<Mode?>]) -> Bool {
  are_undecided_before(picks.size, 0, places, picks)
}

spec fn are_undecided_before(
  end_task: Int,
  end_wait: Int,
  places: [Place],
  picks: [List<Mode?>],
) -> Bool {
  has_no_others = every at, place in places {
    is_undecided(place, picks)
      and (place.task, place.wait) < (end_task, end_wait)
      and every earlier in 0..at { places[earlier] != place }
  }

  has_no_others and every task, modes in picks {
    every wait, mode in modes {
      if mode is none and (task, wait) < (end_task, end_wait) {
        any place in places { place.task == task and place.wait == wait }
      }
    }
  }
}

spec fn are_safe(leaders: [Leader], set: TaskSet) -> Bool {
  every leader in leaders {
    leader.branch.is_of(set)
      and are_undecided([], leader.branch.picks)
      and meets_deadlines(leader.branch.bounds, set)
  }
}

proof fn root_may_be_safe(root: Branch, set: TaskSet) {
  require root.picks == set.tasks.map(task => task.waits.map(wait => settled_mode(wait, set)))
  claim if can_be_all_safe(set) { root.has_safe_choice(set) }
}

proof fn safe_branch_meets_deadlines(branch: Branch, set: TaskSet) {
  require branch.is_of(set)
  claim if branch.has_safe_choice(set) { meets_deadlines(branch.bounds, set) }

  prove every choice: Combination {
    if choice.is_safe_for(set) and branch.covers(choice.modes, set) {
      meets_deadlines(branch.bounds, set)
    }
  } by {
    branch_is_lighter(branch, choice, set)
    lighter_loads_meet_deadlines(
      Analysis { loads: branch.loads, all: branch.bounds },
      choice.analysis,
      set,
    )
  }
}

proof fn branch_is_lighter(branch: Branch, choice: Combination, set: TaskSet) {
  require branch.is_of(set), choice.is_of(set), branch.covers(choice.modes, set)
  claim every index, task in set.tasks {
    is_lighter(branch.loads[index], choice.analysis.loads[index])
  } by {
    picks_are_lighter(
      task,
      branch.picks[index],
      choice.modes[index],
      set.sleep_cost,
      task.waits.size,
    )
  }
}

proof fn leader_is_choice(branch: Branch, modes: [List<Mode>], set: TaskSet) {
  require branch.is_of(set), meets_deadlines(branch.bounds, set), modes.size == branch.picks.size
  require every task, picks in branch.picks {
    modes[task].size == picks.size and every wait, pick in picks { pick == modes[task][wait] }
  }

  claim is_safe_choice(modes, set)

  prove every index, task in set.tasks {
    is_load_of(branch.loads[index], task, modes[index], set.sleep_cost)
  } by {
    picks_are_lighter(task, branch.picks[index], modes[index], set.sleep_cost, task.waits.size)
  }

  analysis = Analysis { loads: branch.loads, all: branch.bounds }
  prove Combination { modes, analysis }.is_safe_for(set)
}
