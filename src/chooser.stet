// Decides which waits spin. It makes one improvement at a time, until none is left, which is quick
// but may miss the best combination. If that leaves a task that isn't safe, it tries them all.
// The spins that the file asks for come last.
part proofs/requests

import ./combinations { best_gain }
import ./plan {
  Plan, are_allowed_modes, earlier_could_gain_too, safe_choice_is_a_gain, spins_cheap_waits,
  spins_cheap_waits_of,
}
import ./proofs/choices { can_be_all_safe }
import ./proofs/lighter { adds_cheap_spins }
import ./score { Rank, rank_of }
import ./task_set { Mode, TaskSet, WaitKind, count_open_waits }

// Why a change wasn't made. `would_fail` names a task that passes now, and then wouldn't.
pub type Refusal = too_long | would_fail(Int) | not_wanted

// A wait is `cheap` if it's no longer than a sleep costs. It `still_spins` if later changes took
// away its gain, but it can't be changed back.
pub type Decision = requested | cheap | helps | still_spins(Refusal) | sleeps(Refusal)

// The decisions go by task, and then by wait.
pub data Choice { plan: Plan, decisions: List<List<Decision>> }

pub fn choose(take set: TaskSet) -> Choice {
  claim result.plan.keeps_safe(Plan.all_sleeping(old set))
  claim result.plan.keeps_safe(first_choice(old set).plan)
  claim spins_cheap_waits(result.plan)
  claim grants_what_it_can(result.plan)
  claim if count_open_waits(old set) <= 16 { not result.plan.can_gain_a_task() }
  claim if count_open_waits(old set) <= 16 and can_be_all_safe(old set) {
    result.plan.is_all_safe()
  }

  claim terminates

  var choice = first_choice(set)
  if choice.plan.set.requests_spins() { choice.decisions = grant_requests(edit choice.plan) }
  proof safe_choice_is_a_gain(choice.plan)
  choice
}

// Chooses as if the file had no `spin` lines.
fn first_choice(take set: TaskSet) -> Choice {
  claim result.plan.keeps_safe(Plan.all_sleeping(old set))
  claim spins_cheap_waits(result.plan)
  claim if count_open_waits(old set) <= 16 { not result.plan.can_gain_a_task() }
  claim terminates

  var plan = with_cheap_spins(set)
  var decisions = improve(edit plan)
  if best_gain(plan) is some(best) {
    _ = plan.try_plan(best)
    spec found = plan
    decisions = improve(edit plan)  // Nothing improves on the best, so this just gives the reasons.
    proof earlier_could_gain_too(plan, found)  // This keeps the proof quick.
  }

  Choice { plan, decisions }
}

// Improving the other waits may win back a task that the requested spins would lose by themselves.
// So both are done on trial, and are then taken or refused as one change.
fn grant_requests(edit plan: Plan) -> List<List<Decision>> {
  claim plan.keeps_safe(old plan), grants_what_it_can(plan)
  claim if spins_cheap_waits(old plan) { spins_cheap_waits(plan) }

  var trial = plan.with_requested_spins()
  decisions = improve(edit trial, keeps_requests: true)
  if plan.try_plan(trial) { decisions } else { grant_some_requests(edit plan) }
}

// Grants each request that loses no task. Improving the other waits may make room for more.
fn grant_some_requests(edit plan: Plan) -> List<List<Decision>> {
  claim plan.keeps_safe(old plan), grants_what_it_can(plan)
  claim if spins_cheap_waits(old plan) { spins_cheap_waits(plan) }

  try_requests(edit plan)
  loop {
    decreases count_refused(plan, plan.modes.size)

    spec earlier = plan
    decisions = improve(edit plan, keeps_requests: true)
    spec improved = plan
    before = copy plan.modes
    try_requests(edit plan)
    if plan.modes == before { return decisions }
    proof fewer_are_refused(improved, earlier, plan.modes.size)
    proof fewer_are_refused(plan, improved, plan.modes.size)
  }
}

fn try_requests(edit plan: Plan) {
  claim plan.keeps_safe(old plan), plan.only_adds_requested_spins(old plan)
  claim if plan.modes == old plan.modes { grants_what_it_can(plan) }

  for task in 0..plan.set.tasks.size {
    invariant plan.keeps_safe(old plan), plan.only_adds_requested_spins(old plan)
    invariant if plan.modes == old plan.modes {
      plan == old plan and every done in 0..task { grants_what_it_can_of(plan, done) }
    }

    try_task_requests(edit plan, task)
  }
}

fn try_task_requests(edit plan: Plan, task: Int) {
  require 0 <= task < plan.modes.size
  claim plan.keeps_safe(old plan), plan.only_adds_requested_spins(old plan)
  claim if plan.modes == old plan.modes { plan == old plan and grants_what_it_can_of(plan, task) }

  // A task's jitter only goes away with its last sleep, so its spins may only fit together.
  together = plan.requested_modes(task)
  if together == plan.modes[task] { return }
  _ = plan.try_plan(plan.with_task_modes(task, together))

  for wait, mode in together {
    invariant plan.keeps_safe(old plan), plan.only_adds_requested_spins(old plan)
    invariant if plan.modes == old plan.modes {
      plan == old plan and every done in 0..wait { is_granted_if_it_can_be(plan, task, done) }
    }

    if mode is :sleep or plan.modes[task][wait] is :spin { continue }
    var modes = copy plan.modes[task]
    modes[wait] = :spin
    _ = plan.try_plan(plan.with_task_modes(task, modes))
  }
}

// With `keeps_requests`, a spin that the file asks for isn't tried as a sleep.
fn improve(edit plan: Plan, keeps_requests: Bool = false) -> List<List<Decision>> {
  claim plan.keeps_safe(old plan)
  claim if spins_cheap_waits(old plan) { spins_cheap_waits(plan) }
  claim if keeps_requests { keeps_requested_spins(plan, old plan) }

  // The last round changes nothing, so its reasons hold for the final plan.
  loop {
    invariant if spins_cheap_waits(old plan) { spins_cheap_waits(plan) }
    invariant if keeps_requests { keeps_requested_spins(plan, old plan) }
    decreases (rank(plan).failing, rank(plan).unbounded, rank(plan).pressure)

    spec earlier = plan
    before = copy plan.modes
    var decisions = List<List<Decision>>()
    for task in 0..plan.set.tasks.size {
      invariant is_same_or_better(plan, earlier)
      invariant plan.keeps_safe(old plan)
      invariant if spins_cheap_waits(old plan) { spins_cheap_waits(plan) }

      decisions.push(improve_task(edit plan, task, keeps_requests))
    }

    if plan.modes == before { return decisions }
  }
}

// Spinning through a cheap wait can't raise any bound, so it's never refused. It's done even where
// it doesn't lower one yet, since it can take several changes before a task has a bound at all.
fn with_cheap_spins(take set: TaskSet) -> Plan {
  claim result.keeps_safe(Plan.all_sleeping(old set))
  claim spins_cheap_waits(result)

  var plan = Plan.all_sleeping(set)
  for task in 0..plan.set.tasks.size {
    // The higher tasks' cheap waits spin already, and the rest haven't been touched.
    invariant every done in 0..task { spins_cheap_waits_of(plan, done) }
    invariant every later in task..plan.modes.size {
      every mode in plan.modes[later] { mode is :sleep }
    }

    modes = modes_spinning(plan.set, task, kind => kind is :cheap)
    prove adds_cheap_spins(modes, plan.modes[task], plan.set.tasks[task], plan.set.sleep_cost)
    if modes.has(:spin) { _ = plan.try_plan(plan.with_task_modes(task, modes)) }
    prove spins_cheap_waits_of(plan, task)
  }

  plan
}

fn modes_spinning(set: TaskSet, task: Int, spins: fn(WaitKind) -> Bool) -> List<Mode> {
  set.tasks[task].waits.map(wait => if spins(set.kind_of(wait)) { Mode.spin } else { Mode.sleep })
}

fn improve_task(edit plan: Plan, task: Int, keeps_requests: Bool) -> List<Decision> {
  claim is_same_or_better(plan, old plan)
  claim plan.keeps_safe(old plan)
  claim if keeps_requests { keeps_requested_spins(plan, old plan) }

  var decisions = List<Decision>()
  for wait in 0..plan.modes[task].size {
    is_kept = keeps_requests and plan.is_requested(task, wait) and plan.modes[task][wait] is :spin
    decisions.push(if is_kept { :requested } else { improve_wait(edit plan, task, wait) })
  }

  // A task's jitter only goes away with its last sleep, which single changes may never reach.
  modes = modes_spinning(plan.set, task, kind => kind is not :long)
  if modes.count(mode => mode is :spin) >= plan.modes[task].count(mode => mode is :spin) + 2 {
    _ = try_improving(edit plan, task, modes)
  }

  decisions
}

// Tries the wait's other mode. A spin is tried again as a sleep, as later changes may have made it
// a bad bargain.
fn improve_wait(edit plan: Plan, task: Int, wait: Int) -> Decision {
  claim is_same_or_better(plan, old plan)

  if plan.kind_of(task, wait) is :cheap { return :cheap }
  if plan.kind_of(task, wait) is :long { return :sleeps(:too_long) }

  var modes = copy plan.modes[task]
  modes[wait] = if modes[wait] is :spin { :sleep } else { :spin }
  attempt = try_improving(edit plan, task, modes)
  reason = attempt.refusal else :not_wanted
  if plan.modes[task][wait] is :sleep { return :sleeps(reason) }
  if attempt.refusal is none or attempt.is_worse { :helps } else { :still_spins(reason) }
}

type Attempt { refusal: Refusal?, is_worse: Bool }

fn try_improving(edit plan: Plan, task: Int, take modes: List<Mode>) -> Attempt {
  proved require 0 <= task < plan.modes.size
  proved require are_allowed_modes(modes, plan.set.tasks[task], plan.set.spin_limit)
  claim is_same_or_better(plan, old plan)

  other = plan.with_task_modes(task, modes)
  (current, score) = (plan.score(), other.score())
  is_worse = current.beats(score, plan.modes.size)
  if plan.task_lost_by(other.bounds) is some(lost) {
    return Attempt { refusal: :would_fail(lost), is_worse }
  }

  if not score.beats(current, plan.modes.size) { return Attempt { refusal: :not_wanted, is_worse } }
  _ = plan.try_plan(other)
  Attempt { refusal: none, is_worse }
}

spec fn rank(plan: Plan) -> Rank {
  rank_of(plan.bounds, plan.set.tasks.map(task => task.deadline))
}

spec fn is_same_or_better(plan: Plan, earlier: Plan) -> Bool {
  (now, then) = (rank(plan), rank(earlier))
  plan == earlier
    or (now.failing, now.unbounded, now.pressure) < (then.failing, then.unbounded, then.pressure)
}
