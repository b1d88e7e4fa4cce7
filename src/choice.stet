// A plan that's being chosen, and what would come of switching one of its waits to the other mode.
//
// Weighing a switch takes a whole analysis. The chooser ends by weighing every switch, and the
// reasons need the same answers, so they're remembered until the plan changes.
import ./plan { Plan }
import ./score { Comparison, Rank, Score, rank_of }
import ./task_set { Place }

// How another plan differs from this one. `lost_task` is the first that only passes in this one.
pub data Effect { lost_task: Int?, score: Comparison }

pub type Choice { pub readonly plan: Plan, score: Score, weighed: Map<Place, Effect> }
  // What's remembered is never out of date.
  claim @score.is_at(rank(@plan))
  claim every place, effect in @weighed {
    is_switchable(@plan, place) and effect == effect_of(switched(@plan, place), @plan, @score)
  }
  claim every method { @plan.keeps_safe(old @plan) }

pub fn Choice.new(take plan: Plan) -> Choice {
  claim result.plan == old plan

  Choice { score: plan.score(), plan, weighed: Map() }
}

pub spec fn is_switchable(plan: Plan, place: Place) -> Bool {
  0 <= place.task < plan.modes.size
    and 0 <= place.wait < plan.modes[place.task].size
    and plan.set.tasks[place.task].waits[place.wait].length.longest <= plan.set.spin_limit
}

pub fn Choice.effect_of_switching(self, place: Place) -> Effect {
  proved require is_switchable(@plan, place)
  claim result == effect_of(switched(@plan, place), @plan, @score)

  @weighed.get(place) else effect_of(switched(@plan, place), @plan, @score)
}

// Switches the wait, if that improves the bounds and loses no task.
pub fn Choice.try_switching(edit self, place: Place) {
  proved require is_switchable(@plan, place)
  claim is_same_or_better(@plan, old @plan)

  if @weighed.has(place) { return }
  other = switched(@plan, place)
  effect = effect_of(other, @plan, @score)
  is_taken = effect.score is :better and @try_plan(other)
  if not is_taken { @weighed[place] = effect }
}

// Takes the other plan, if that improves the bounds and loses no task.
pub fn Choice.try_improving(edit self, take other: Plan) {
  proved require other.set == @plan.set
  claim is_same_or_better(@plan, old @plan)
  claim @plan == old @plan or @plan == old other

  if effect_of(other, @plan, @score).score is :better { _ = @try_plan(other) }
}

// Takes the other plan, unless that would make a task fail. Returns whether it did.
pub fn Choice.try_plan(edit self, take other: Plan) -> Bool {
  proved require other.set == @plan.set
  claim result == (old other).keeps_safe(old @plan)
  claim @plan == if result { old other } else { old @plan }

  @try_choice(Choice(other))
}

// The same, for a plan whose switches may have been weighed already.
pub fn Choice.try_choice(edit self, take other: Choice) -> Bool {
  proved require other.plan.set == @plan.set
  claim result == (old other.plan).keeps_safe(old @plan)
  claim @plan == if result { old other.plan } else { old @plan }

  if not @plan.try_plan(take other.plan) { return false }
  @score = other.score
  @weighed = take other.weighed
  true
}

fn switched(plan: Plan, place: Place) -> Plan {
  proved require is_switchable(plan, place)

  var modes = copy plan.modes[place.task]
  modes[place.wait] = if modes[place.wait] is :spin { :sleep } else { :spin }
  plan.with_task_modes(place.task, modes)
}

// `score` is that of `plan`.
fn effect_of(other: Plan, plan: Plan, score: Score) -> Effect {
  Effect {
    lost_task: plan.task_lost_by(other.bounds),
    score: other.score().compared_to(score, plan.modes.size),
  }
}

pub spec fn rank(plan: Plan) -> Rank {
  rank_of(plan.bounds, plan.set.tasks.map(task => task.deadline))
}

pub spec fn is_same_or_better(plan: Plan, earlier: Plan) -> Bool {
  (now, then) = (rank(plan), rank(earlier))
  plan == earlier
    or (now.failing, now.unbounded, now.pressure) < (then.failing, then.unbounded, then.pressure)
}
