// Decides which waits spin. It makes one improvement at a time, until none is left, which is quick
// but may miss the best combination. If that leaves a task that isn't safe, it tries them all.
// The spins that the file asks for come last.
part proofs/requests

import ./choice { Choice, is_same_or_better, rank }
import ./combinations { best_gain }
import ./plan { Plan, safe_choice_is_a_gain, spins_cheap_waits }
import ./proofs/choices { can_be_all_safe }
import ./task_set { Mode, Place, TaskSet, WaitKind, count_open_waits }

pub fn choose(take set: TaskSet) -> Choice {
  claim result.plan.keeps_safe(Plan.all_sleeping(old set))
  claim result.plan.keeps_safe(first_choice(old set).plan)
  claim spins_cheap_waits(result.plan)
  claim grants_what_it_can(result.plan)
  claim if count_open_waits(old set) <= 16 { not result.plan.can_gain_a_task() }
  claim if count_open_waits(old set) <= 16 and can_be_all_safe(old set) {
    result.plan.is_all_safe()
  }

  claim terminates

  var choice = first_choice(set)
  if choice.plan.set.requests_spins() { grant_requests(edit choice) }

  // If a task still failed, a choice that makes them all safe would gain it.
  proof safe_choice_is_a_gain(choice.plan)
  choice
}

// Chooses as if the file had no `spin` lines.
fn first_choice(take set: TaskSet) -> Choice {
  claim result.plan.keeps_safe(Plan.all_sleeping(old set))
  claim spins_cheap_waits(result.plan)
  claim if count_open_waits(old set) <= 16 { not result.plan.can_gain_a_task() }
  claim terminates

  var choice = Choice(with_cheap_spins(set))
  improve(edit choice, pinned: Set())
  if best_gain(choice.plan) is some(best) { _ = choice.try_plan(best) }
  choice
}

// Improving the other waits may win back a task that the requested spins would lose by themselves.
// So both are done on trial, and are then taken or dropped as one change.
fn grant_requests(edit choice: Choice) {
  claim choice.plan.keeps_safe(old choice.plan), grants_what_it_can(choice.plan)
  claim if spins_cheap_waits(old choice.plan) { spins_cheap_waits(choice.plan) }

  var trial = Choice(choice.plan.with_requested_spins())
  improve(edit trial, pinned: trial.plan.set.requested_waits())
  if not choice.try_choice(trial) { grant_some_requests(edit choice) }
}

// Grants each request that loses no task. Improving the other waits may make room for more.
fn grant_some_requests(edit choice: Choice) {
  claim choice.plan.keeps_safe(old choice.plan), grants_what_it_can(choice.plan)
  claim if spins_cheap_waits(old choice.plan) { spins_cheap_waits(choice.plan) }

  _ = choice.try_plan(with_more_granted(choice.plan))
  loop {
    invariant if spins_cheap_waits(old choice.plan) { spins_cheap_waits(choice.plan) }
    decreases count_refused(choice.plan, choice.plan.modes.size)

    spec earlier = choice.plan
    improve(edit choice, pinned: choice.plan.set.requested_waits())
    spec improved = choice.plan
    granted = with_more_granted(choice.plan)
    if granted.modes == choice.plan.modes { return }
    _ = choice.try_plan(granted)
    proof fewer_are_refused(improved, earlier, choice.plan.modes.size)
    proof fewer_are_refused(choice.plan, improved, choice.plan.modes.size)
  }
}

fn with_more_granted(take plan: Plan) -> Plan {
  claim result.keeps_safe(old plan), result.only_adds_requested_spins(old plan)
  claim if result.modes == old plan.modes { grants_what_it_can(old plan) }

  for task in 0..plan.set.tasks.size {
    invariant plan.keeps_safe(old plan), plan.only_adds_requested_spins(old plan)
    invariant if plan.modes == old plan.modes {
      plan == old plan and every done in 0..task { grants_what_it_can_of(plan, done) }
    }

    try_task_requests(edit plan, task)
  }

  plan
}

fn try_task_requests(edit plan: Plan, task: Int) {
  require 0 <= task < plan.modes.size
  claim plan.keeps_safe(old plan), plan.only_adds_requested_spins(old plan)
  claim if plan.modes == old plan.modes { plan == old plan and grants_what_it_can_of(plan, task) }

  // A task's jitter only goes away with its last sleep, so its spins may only fit together.
  together = plan.requested_modes(task)
  if together == plan.modes[task] { return }
  _ = plan.try_plan(plan.with_task_modes(task, together))

  for wait, mode in together {
    invariant plan.keeps_safe(old plan), plan.only_adds_requested_spins(old plan)
    invariant if plan.modes == old plan.modes {
      plan == old plan and every done in 0..wait { is_granted_if_it_can_be(plan, task, done) }
    }

    if mode is :sleep or plan.modes[task][wait] is :spin { continue }
    var modes = copy plan.modes[task]
    modes[wait] = :spin
    _ = plan.try_plan(plan.with_task_modes(task, modes))
  }
}

// Makes one improvement after another, until none is left. A pinned wait that spins goes on
// spinning.
fn improve(edit choice: Choice, pinned: Set<Place>) {
  claim choice.plan.keeps_safe(old choice.plan)
  claim if spins_cheap_waits(old choice.plan) { spins_cheap_waits(choice.plan) }
  claim keeps_spins(pinned, choice.plan, old choice.plan)

  loop {
    invariant if spins_cheap_waits(old choice.plan) { spins_cheap_waits(choice.plan) }
    invariant keeps_spins(pinned, choice.plan, old choice.plan)
    decreases (rank(choice.plan).failing, rank(choice.plan).unbounded, rank(choice.plan).pressure)

    spec earlier = choice.plan
    before = copy choice.plan.modes
    for task in 0..choice.plan.set.tasks.size {
      invariant is_same_or_better(choice.plan, earlier)
      invariant choice.plan.keeps_safe(old choice.plan)
      invariant if spins_cheap_waits(old choice.plan) { spins_cheap_waits(choice.plan) }

      improve_task(edit choice, task, pinned)
    }

    if choice.plan.modes == before { return }
  }
}

// Spinning through a cheap wait can't raise any bound, so it loses no task. It's done even where
// it doesn't lower one yet, since it can take several changes before a task has a bound at all.
fn with_cheap_spins(take set: TaskSet) -> Plan {
  claim result.set == old set, result.keeps_safe(Plan.all_sleeping(old set))
  claim spins_cheap_waits(result)

  var plan = Plan.all_sleeping(set)
  modes = List.filled_by(plan.modes.size, task => {
    modes_spinning(plan.set, task, kind => kind is :cheap)
  })

  prove plan.differs_by_cheap_spins(modes)
  if modes != plan.modes { _ = plan.try_plan(plan.with_modes(modes)) }
  plan
}

fn modes_spinning(set: TaskSet, task: Int, spins: fn(WaitKind) -> Bool) -> List<Mode> {
  set.tasks[task].waits.map(wait => if spins(set.kind_of(wait)) { Mode.spin } else { Mode.sleep })
}

fn improve_task(edit choice: Choice, task: Int, pinned: Set<Place>) {
  claim is_same_or_better(choice.plan, old choice.plan)
  claim choice.plan.keeps_safe(old choice.plan)
  claim if spins_cheap_waits(old choice.plan) { spins_cheap_waits(choice.plan) }
  claim keeps_spins(pinned, choice.plan, old choice.plan)

  // A spin is tried again as a sleep, as later changes may have made it a bad bargain.
  for wait in 0..choice.plan.modes[task].size {
    invariant if spins_cheap_waits(old choice.plan) { spins_cheap_waits(choice.plan) }

    place = Place { task, wait }
    if choice.plan.modes[task][wait] is :spin and pinned.has(place) { continue }
    if choice.plan.kind_of(task, wait) is :open { choice.try_switching(place) }
  }

  // A task's jitter only goes away with its last sleep, which single changes may never reach.
  modes = modes_spinning(choice.plan.set, task, kind => kind is not :long)
  if count_spins(modes) >= count_spins(choice.plan.modes[task]) + 2 {
    choice.try_improving(choice.plan.with_task_modes(task, modes))
  }
}

fn count_spins(modes: [Mode]) -> Int { modes.count(mode => mode is :spin) }

// Each of these waits that spun in the earlier plan spins in this one.
spec fn keeps_spins(waits: Set<Place>, plan: Plan, earlier: Plan) -> Bool {
  plan.set == earlier.set and every task, modes in plan.modes {
    every wait, mode in modes {
      if waits.has(Place { task, wait }) and earlier.modes[task][wait] is :spin { mode is :spin }
    }
  }
}
