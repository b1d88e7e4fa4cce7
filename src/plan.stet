// Which waits sleep and which spin, with the bounds that follow from that.
//
// The `with_` methods each return a separate plan, in which any task may fail. Only `try_plan`
// edits a plan, and it loses no task. Nothing here stops a caller from replacing a plan outright,
// so it's the claims in chooser.stet that say that the choice as a whole loses none.
import ./analysis { Bounds, Load, analyze, has_bound, is_analysis_of, is_load_of, load_of }
import ./proofs/choices { Combination, can_be_all_safe, keeps_passing, lighter_loads_keep_passing }
import ./proofs/lighter { Analysis, adds_cheap_spins, cheap_spins_are_lighter, is_lighter }
import ./proofs/segments { jobs_are_within_bounds }
import ./schedule { State, is_done_within, is_possible }
import ./score { Score }
import ./task_set { Mode, TaskSet, WaitKind, keep_spin_limit }

pub type Plan {
  pub readonly set: Frozen<TaskSet>,     // shared, since each change that's tried makes a plan
  pub readonly modes: List<List<Mode>>,  // by task, and then by wait
  pub readonly bounds: List<Bounds>,
  loads: List<Load>,
}
  claim @modes.size == @set.tasks.size, @loads.size == @set.tasks.size
  claim every task, modes in @modes { modes.size == @set.tasks[task].waits.size }
  // The bounds are never out of date.
  claim every task, load in @loads {
    load == load_of(@set.tasks[task], @modes[task], @set.sleep_cost)
  }
  claim @bounds == analyze(@loads)
  // The same in terms of the specs, which is all that a lemma can use.
  claim every task, load in @loads {
    is_load_of(load, @set.tasks[task], @modes[task], @set.sleep_cost)
  }
  claim is_analysis_of(@bounds, @loads)
  // No long wait spins.
  claim every task, modes in @modes {
    every wait, mode in modes {
      mode is :sleep or @set.tasks[task].waits[wait].length.longest <= @set.spin_limit
    }
  }
  // No change makes a task fail, whichever method makes it.
  claim every method { @keeps_safe(old self) }

// The spec's word for a task that has a bound within its deadline.
pub spec fn Plan.is_safe(self, task: Int) -> Bool {
  0 <= task < @set.tasks.size
    and task < @bounds.size
    and (is_within(@bounds[task].as_blocking, @set.tasks[task].deadline)
      or is_within(@bounds[task].as_jitter, @set.tasks[task].deadline))
}

pub spec fn Plan.is_all_safe(self) -> Bool {
  every task in 0..@set.tasks.size { @is_safe(task) }
}

pub spec fn Plan.spins_as_asked(self) -> Bool {
  every task, modes in @modes {
    every wait, mode in modes {
      if @set.tasks[task].waits[wait].is_spin_requested { mode is :spin }
    }
  }
}

spec fn is_within(bound: Int?, deadline: Int) -> Bool { bound is some(ticks) and ticks <= deadline }

// Whether a response exceeds neither of a task's bounds.
pub spec fn Plan.allows(self, task: Int, response: Int) -> Bool {
  bounds = @bounds.get(task) else return false
  response <= (bounds.as_blocking else response) and response <= (bounds.as_jitter else response)
}

pub spec fn Plan.keeps_safe(self, earlier: Plan) -> Bool {
  @set == earlier.set and every task in 0..@set.tasks.size {
    if earlier.is_safe(task) { @is_safe(task) }
  }
}

pub spec fn Plan.only_adds_requested_spins(self, earlier: Plan) -> Bool {
  @set == earlier.set and every task, modes in @modes {
    every wait, mode in modes {
      mode == earlier.modes[task][wait]
        or (mode is :spin and @set.tasks[task].waits[wait].is_spin_requested)
    }
  }
}

// Whether a task that's safe now wouldn't be, if one task's waits had these modes.
pub spec fn Plan.would_lose_a_task(self, task: Int, modes: [Mode]) -> Bool {
  0 <= task < @modes.size and any other: Combination {
    other.modes == @modes.with_item_at(task, modes)
      and other.is_of(@set)
      and any lost, bounds in other.analysis.all {
        @is_safe(lost) and not bounds.meets(@set.tasks[lost].deadline)
      }
  }
}

// Whether each task that's safe now would be with these bounds too.
pub spec fn Plan.is_kept_by(self, all: [Bounds]) -> Bool {
  all.size == @set.tasks.size and every task, bounds in all {
    if @is_safe(task) { bounds.meets(@set.tasks[task].deadline) }
  }
}

// Whether some choice that keeps to the spin limit makes another task safe, and loses none.
pub spec fn Plan.can_gain_a_task(self) -> Bool {
  any other: Combination { other.is_of(@set) and @gains_a_task_by(other.analysis.all) }
}

pub spec fn Plan.gains_a_task_by(self, all: [Bounds]) -> Bool {
  @is_kept_by(all) and any task, bounds in all {
    not @is_safe(task) and bounds.meets(@set.tasks[task].deadline)
  }
}

pub spec fn Plan.differs_by_cheap_spins(self, modes: [List<Mode>]) -> Bool {
  modes.size == @modes.size and every task, row in modes {
    adds_cheap_spins(row, @modes[task], @set.tasks[task], @set.sleep_cost)
  }
}

pub spec fn spins_cheap_waits(plan: Plan) -> Bool {
  every task in 0..plan.modes.size { spins_cheap_waits_of(plan, task) }
}

spec fn spins_cheap_waits_of(plan: Plan, task: Int) -> Bool {
  require 0 <= task < plan.modes.size

  every wait, mode in plan.modes[task] {
    longest = plan.set.tasks[task].waits[wait].length.longest
    if longest <= plan.set.sleep_cost and longest <= plan.set.spin_limit { mode is :spin }
  }
}

// In any schedule at all, a job is done by the time that it's as old as either of its task's
// bounds. So a task that's safe meets every deadline.
pub proof fn no_job_outlasts_its_bound(plan: Plan, schedule: [List<State>], task: Int) {
  require is_possible(schedule, plan.set, plan.modes), 0 <= task < plan.set.tasks.size
  claim if plan.bounds[task].as_blocking is some(bound) { is_done_within(schedule, task, bound) }
  claim if plan.bounds[task].as_jitter is some(bound) { is_done_within(schedule, task, bound) }
  claim if plan.is_safe(task) {
    is_done_within(schedule, task, plan.set.tasks[task].deadline)
  }

  if has_bound(plan.bounds[task]) {
    jobs_are_within_bounds(schedule, plan.set, plan.modes, plan.loads, plan.bounds, task)
  }
}

spec fn all_keep_spin_limit(modes: [List<Mode>], set: TaskSet) -> Bool {
  modes.size == set.tasks.size
    and every index, task in set.tasks { keep_spin_limit(modes[index], task, set) }
}

fn Plan.of(take set: Frozen<TaskSet>, take modes: List<List<Mode>>) -> Plan {
  proved require all_keep_spin_limit(modes, set)
  claim result.set == old set, result.modes == old modes

  loads = List.filled_by(modes.size, at => load_of(set.tasks[at], modes[at], set.sleep_cost))
  Plan { set, modes, bounds: analyze(loads), loads }
}

pub fn Plan.all_sleeping(take set: TaskSet) -> Plan {
  claim result.set == old set
  claim every modes in result.modes {
    every mode in modes { mode is :sleep }
  }

  modes = set.tasks.map(task => List.filled(task.waits.size, Mode.sleep))
  Plan.of(Frozen.of(set), modes)
}

pub fn Plan.passes(self, task: Int) -> Bool {
  claim result == @is_safe(task)

  @bounds[task].meets(@set.tasks[task].deadline)
}

pub fn Plan.all_pass(self) -> Bool {
  claim result == @is_all_safe()

  for task in 0..@set.tasks.size {
    if not @passes(task) { return false }
  }

  true
}

pub fn Plan.score(self) -> Score { Score.of(@bounds, @set.tasks.map(task => task.deadline)) }

// Returns the first task that passes now, and wouldn't with these bounds.
pub fn Plan.task_lost_by(self, all: [Bounds]) -> Int? {
  require all.size == @set.tasks.size
  claim (result is none) == @is_kept_by(all)

  for task, bounds in all {
    if @passes(task) and not bounds.meets(@set.tasks[task].deadline) { return task }
  }

  none
}

pub fn Plan.kind_of(self, task: Int, wait: Int) -> WaitKind {
  @set.kind_of(@set.tasks[task].waits[wait])
}

pub fn Plan.is_requested(self, task: Int, wait: Int) -> Bool {
  @set.tasks[task].waits[wait].is_spin_requested
}

// Returns a task's modes, with a spin for each wait that the file asks for, unless it's long.
pub fn Plan.requested_modes(self, task: Int) -> List<Mode> {
  List.filled_by(@modes[task].size, wait => {
    spins = @is_requested(task, wait) and @kind_of(task, wait) is not :long
    if spins { Mode.spin } else { @modes[task][wait] }
  })
}

pub fn Plan.with_requested_spins(self) -> Plan {
  claim result.only_adds_requested_spins(self)
  claim every task, modes in result.modes {
    every wait, mode in modes {
      filed = @set.tasks[task].waits[wait]
      if filed.is_spin_requested and filed.length.longest <= @set.spin_limit { mode is :spin }
    }
  }

  @with_modes(List.filled_by(@modes.size, task => @requested_modes(task)))
}

pub fn Plan.with_modes(self, take modes: List<List<Mode>>) -> Plan {
  proved require all_keep_spin_limit(modes, @set)
  claim result.set == @set, result.modes == old modes
  claim if @differs_by_cheap_spins(old modes) { result.keeps_safe(self) } by {
    cheap_spins_fail_nobody(result, self)
  }

  claim every choice: Combination {
    if choice.modes == old modes and choice.is_of(@set) {
      keeps_passing(result.bounds, choice.analysis.all, @set)
    }
  } by {
    analysis = Analysis { loads: result.loads, all: result.bounds }
    lighter_loads_keep_passing(analysis, choice.analysis, @set)
  }

  Plan.of(@set, modes)
}

// Changes one task's modes. That's quicker than `with_modes`, since the other loads stay.
pub fn Plan.with_task_modes(self, task: Int, take modes: List<Mode>) -> Plan {
  require 0 <= task < @modes.size
  proved require keep_spin_limit(modes, @set.tasks[task], @set)
  claim result.set == @set, result.modes == @modes.with_item_at(task, old modes)
  claim if not result.keeps_safe(self) { @would_lose_a_task(task, old modes) } by {
    analysis = Analysis { loads: result.loads, all: result.bounds }
    prove Combination { modes: @modes.with_item_at(task, old modes), analysis }.is_of(@set)
  }

  var all_modes = copy @modes, loads = copy @loads
  loads[task] = load_of(@set.tasks[task], modes, @set.sleep_cost)
  all_modes[task] = modes
  Plan { set: @set, modes: all_modes, bounds: analyze(loads), loads }
}

// Takes all of another plan's modes, unless that would make a task fail. Returns whether it did.
pub fn Plan.try_plan(edit self, take other: Plan) -> Bool {
  proved require other.set == @set
  claim result == (old other).keeps_safe(old self)
  claim self == if result { old other } else { old self }

  if @task_lost_by(other.bounds) is not none { return false }
  self = other
  true
}

// So if no choice is safe, no plan is either.
pub proof fn safe_plan_is_safe_choice(plan: Plan) {
  require plan.is_all_safe()
  claim can_be_all_safe(plan.set)

  analysis = Analysis { loads: plan.loads, all: plan.bounds }
  prove Combination { modes: plan.modes, analysis }.is_safe_for(plan.set)
}

pub proof fn safe_choice_is_a_gain(plan: Plan) {
  claim if can_be_all_safe(plan.set) { plan.is_all_safe() or plan.can_gain_a_task() }
}

proof fn cheap_spins_fail_nobody(plan: Plan, earlier: Plan) {
  require plan.set == earlier.set, earlier.differs_by_cheap_spins(plan.modes)
  claim plan.keeps_safe(earlier)

  prove every task, load in plan.loads { is_lighter(load, earlier.loads[task]) } by {
    cheap_spins_are_lighter(
      load,
      earlier.loads[task],
      plan.modes[task],
      earlier.modes[task],
      plan.set.tasks[task],
      plan.set.sleep_cost,
    )
  }

  heavy = Analysis { loads: earlier.loads, all: earlier.bounds }
  lighter_loads_keep_passing(Analysis { loads: plan.loads, all: plan.bounds }, heavy, plan.set)
}
