// Proves that no task is left to gain once the fewest fail, or once each has been ruled out.
part of combinations

// At least this many tasks fail with each choice that loses none of the plan's.
spec fn must_fail(count: Int, plan: Plan) -> Bool {
  every choice: Combination {
    if choice.is_of(plan.set) and plan.is_kept_by(choice.analysis.all) {
      count <= count_failing(choice.analysis.all, plan.set)
    }
  }
}

proof fn gains_leave_fewer_failing(plan: Plan) {
  claim every choice: Combination {
    if choice.is_of(plan.set) and plan.gains_a_task_by(choice.analysis.all) {
      count_failing(choice.analysis.all, plan.set) < count_failing(plan.bounds, plan.set)
    }
  } by {
    fewer_fail(choice.analysis.all, plan.bounds, plan.set, plan.set.tasks.size)
  }
}

proof fn fewest_failing_gains_none(best: Plan, found: [Bounds], plan: Plan) {
  require best.set == plan.set, keeps_passing(best.bounds, found, plan.set)
  require plan.is_kept_by(found), must_fail(count_failing(found, plan.set), plan)
  claim best.keeps_safe(plan), not best.can_gain_a_task()

  fewer_fail(best.bounds, found, plan.set, plan.set.tasks.size)
  gains_leave_fewer_failing(best)
}

spec fn can_gain(plan: Plan, task: Int) -> Bool {
  any choice: Combination { gains(choice, plan, task) }
}

spec fn gains(choice: Combination, plan: Plan, task: Int) -> Bool {
  choice.is_of(plan.set)
    and plan.is_kept_by(choice.analysis.all)
    and 0 <= task < plan.set.tasks.size
    and choice.analysis.all[task].meets(plan.set.tasks[task].deadline)
}

// The set is the first few of the plan's tasks, and ends with one that has to pass.
spec fn is_needed_to_gain(needed: TaskSet, plan: Plan, gained: Int) -> Bool {
  last = needed.tasks.size - 1
  needed.sleep_cost == plan.set.sleep_cost
    and needed.spin_limit == plan.set.spin_limit
    and 0 <= last < plan.set.tasks.size
    and (last == gained or plan.is_safe(last))
    and every index, task in needed.tasks {
      real = plan.set.tasks[index]
      has_to_pass = index == gained or plan.is_safe(index)
      task == if has_to_pass { real } else { Task { ..real, deadline: real.period } }
    }
}

proof fn gain_makes_needed_safe(plan: Plan, gained: Int, needed: TaskSet) {
  require is_needed_to_gain(needed, plan, gained)
  claim if can_gain(plan, gained) { can_be_all_safe(needed) }

  prove every choice: Combination {
    if gains(choice, plan, gained) { can_be_all_safe(needed) }
  } by {
    end = needed.tasks.size
    analysis = Analysis { loads: choice.analysis.loads[..end], all: choice.analysis.all[..end] }
    prove is_analysis_of(analysis.all, analysis.loads)
    prove Combination { modes: choice.modes[..end], analysis }.is_safe_for(needed)
  }
}
