// Finds the best combination of the open waits that makes more tasks pass, and loses none. It
// decides one wait at a time, and drops a branch once even the least that its tasks could need is
// too much.
part proofs/branches, proofs/gains, proofs/picks

import ./analysis { Bounds, Load, analyze, analyze_heavier, is_analysis_of, is_load_of }
import ./plan { Plan, spins_cheap_waits }
import ./proofs/choices {
  Combination, can_be_all_safe, count_failing, deadlines_of, fewer_fail, keeps_passing,
  lighter_loads_keep_passing,
}
import ./proofs/lighter { Analysis, is_lighter }
import ./score { Score }
import ./shortlist { may_be_all_safe }
import ./task_set {
  Mode, Place, PositiveTicks, Task, TaskSet, WaitKind, count_open_waits, max_open_waits,
}

// The combinations that start with some picks. A wait that's still undecided is none, and counts as
// a sleep of no length. That's lighter than either mode, so none of them has a lower bound than
// these.
type Branch { picks: List<List<Mode?>>, loads: List<Load>, bounds: List<Bounds> }

// A combination that's the best so far, or ties with it.
type Leader { branch: Branch, score: Score }

// A combination has to lose none of the plan's tasks, and leave fewer than `too_many` failing.
type Goal { plan: read Plan, too_many: Int, deadlines: List<PositiveTicks> }

// Returns none if no combination gains a task without losing one, or if there are too many open
// waits.
pub fn best_gain(plan: Plan) -> Plan? {
  claim if result is some(best) { best.keeps_safe(plan) and spins_cheap_waits(best) }
  claim if result is some(best) { not best.can_gain_a_task() }
  claim if result is none and count_open_waits(plan.set) <= max_open_waits {
    not plan.can_gain_a_task()
  }

  claim terminates

  if plan.all_pass() or plan.set.has_too_many_open_waits() { return none }

  // The second call would find the same, but this one drops a branch as soon as any task fails.
  if may_be_all_safe(plan.set) and best_combination(plan, too_many: 1) is some(best) { return best }
  if not may_gain_a_task(plan) { return none }
  proof gains_leave_fewer_failing(plan)
  best_combination(plan, too_many: plan.score().failing)
}

// If the best combination just misses, next to no branch can be dropped. So it's far quicker to ask
// this first.
fn may_gain_a_task(plan: Plan) -> Bool {
  claim if plan.can_gain_a_task() { result }
  claim terminates

  root = Branch.root(plan.set)
  for task, bounds in root.bounds {
    invariant every done in 0..task { plan.is_safe(done) or not can_gain(plan, done) }

    proof branch_does_no_worse(root, plan.set)
    if plan.passes(task) or not bounds.meets(plan.set.tasks[task].deadline) { continue }
    needed = needed_to_gain(plan, task)
    proof gain_makes_needed_safe(plan, task, needed)
    if may_be_all_safe(needed) { return true }
  }

  false
}

// Returns tasks that are all safe if this one is gained and none is lost. A task that may go on
// failing only needs a bound, and not even that if it's below all that have to pass.
fn needed_to_gain(plan: Plan, gained: Int) -> TaskSet {
  require 0 <= gained < plan.set.tasks.size
  claim is_needed_to_gain(result, plan, gained)

  var tasks = copy plan.set.tasks, end = gained + 1
  for index, task in plan.set.tasks {
    if plan.passes(index) {
      end = max(end, index + 1)
    } else if index != gained {
      tasks[index].deadline = task.period
    }
  }

  tasks.truncate(end)
  TaskSet { ..plan.set, tasks }
}

// Returns the best combination that meets the goal. It doesn't limit the open waits.
fn best_combination(plan: Plan, too_many: Int) -> Plan? {
  claim if result is some(best) { best.keeps_safe(plan) and spins_cheap_waits(best) }
  claim if result is some(best) { not best.can_gain_a_task() }
  claim if result is none { must_fail(too_many, plan) }
  claim terminates

  goal = Goal { plan, too_many, deadlines: plan.set.tasks.map(task => task.deadline) }
  root = Branch.root(plan.set)
  var leaders = List<Leader>()
  explore(goal, root, undecided_places(root.picks), edit leaders)

  leader = try leaders.first()
  modes =
    leader.branch.picks.map(row => row.map(mode => mode else panic("a leader decides every wait")))
  proof leader_is_choice(leader.branch, modes, plan.set)
  best = plan.with_modes(modes)
  proof fewest_failing_gains_none(best, leader.branch.bounds, plan)
  best
}

fn Branch.root(set: TaskSet) -> Branch {
  claim result.is_of(set)
  claim every choice: Combination {
    if choice.is_of(set) { result.covers(choice.modes, set) }
  }

  picks = set.tasks.map(task => task.waits.map(wait => settled_mode(set.kind_of(wait))))
  loads = List.filled_by(picks.size, at => least_load(set.tasks[at], picks[at], set.sleep_cost))
  Branch { picks, bounds: analyze(loads), loads }
}

table settled_mode(kind: WaitKind) -> Mode? {
  :long  => :sleep
  :cheap => :spin
  :open  => none
}

fn undecided_places(picks: [List<Mode?>]) -> List<Place> {
  claim are_undecided(result, picks)

  var places = List<Place>()
  for task, modes in picks {
    for wait, mode in modes {
      invariant are_undecided_before(task, wait, places, picks)

      if mode is none { places.push(Place { task, wait }) }
    }
  }

  places
}

fn least_load(task: Task, picks: [Mode?], sleep_cost: Int) -> Load {
  require picks.size == task.waits.size
  claim is_least_load(result, task, picks, sleep_cost)

  var execution = task.runs.sum(run => run.longest), suspension = 0
  for index, wait in task.waits {
    execution += if picks[index] == :spin { wait.length.longest } else { sleep_cost }
    if picks[index] == :sleep { suspension += wait.length.longest }
  }

  Load { period: task.period, execution, suspension }
}

// The waits are in the file's order, and each tries sleeping first. So the leaders are in the order
// that breaks ties, and a later combination can only win with a lower score than all before it.
fn explore(goal: Goal, branch: Branch, undecided: [Place], edit leaders: List<Leader>) {
  proved require branch.is_of(goal.plan.set), are_undecided(undecided, branch.picks)
  proved require goal.deadlines == deadlines_of(goal.plan.set), are_leaders(leaders, goal)
  claim are_leaders(leaders, goal),
    fewest_failing(leaders, goal) <= fewest_failing(old leaders, goal)
  claim branch.must_fail(fewest_failing(leaders, goal), goal.plan)
  claim terminates
  decreases undecided.size

  set = goal.plan.set
  score = Score.of(branch.bounds, goal.deadlines)
  proof branch_does_no_worse(branch, set)
  if score.failing >= goal.too_many or goal.plan.task_lost_by(branch.bounds) is not none { return }
  if leaders.last() is some(lowest) and not score.is_below(lowest.score) { return }

  if undecided.first() is some(place) {
    asleep = branch.deciding(set, place, :sleep)
    spinning = branch.deciding(set, place, :spin)
    explore(goal, asleep, undecided[1..], edit leaders)
    explore(goal, spinning, undecided[1..], edit leaders)
  } else {
    leaders.retain(leader => not score.beats(leader.score, set.tasks.size))
    leaders.push(Leader { branch, score })
  }
}

fn Branch.deciding(self, set: TaskSet, place: Place, mode: Mode) -> Branch {
  proved require @is_of(set), is_undecided(place, @picks)
  claim result.is_of(set), result.decides(self, place, mode)

  var picks = copy @picks, loads = copy @loads
  picks[place.task][place.wait] = mode
  longest = set.tasks[place.task].waits[place.wait].length.longest
  match mode {
    :sleep => loads[place.task].suspension += longest
    :spin => loads[place.task].execution += longest - set.sleep_cost
  }

  proof pick_adds_to_load(set.tasks[place.task], @picks[place.task], place.wait, mode, set)
  Branch { picks, bounds: analyze_heavier(loads, @bounds, proof_only(@loads)), loads }
}
