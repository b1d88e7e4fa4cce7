// Finds the best combination of the open waits that makes every task safe. It decides one wait at a
// time, and drops a branch once even the least that its tasks could need is too much.
part proofs/branches, proofs/picks

import ./analysis { Bounds, Load, analyze, analyze_heavier, is_analysis_of, is_load_of }
import ./proofs/choices {
  Combination, can_be_all_safe, is_safe_choice, lighter_loads_meet_deadlines, meets_deadlines,
}
import ./proofs/lighter { Analysis, is_lighter }
import ./score { Score }
import ./task_set { Mode, PositiveTicks, Task, TaskSet, Wait, count_open_waits }

// Each one more can double the time that the search takes.
pub const max_open_waits = 16

// The combinations that start with some picks. A wait that's still undecided is none, and counts as
// a sleep of no length. That's lighter than either mode, so none of them has a lower bound than
// these.
type Branch { picks: List<List<Mode?>>, loads: List<Load>, bounds: List<Bounds> }

type Place { task: Int, wait: Int }

// A safe combination that's the best so far, or ties with it.
type Leader { branch: Branch, score: Score }

// Returns none if no combination is safe, or if there are too many open waits to search.
pub fn best_safe_modes(set: TaskSet) -> List<List<Mode>>? {
  claim if result is some(modes) { is_safe_choice(modes, set) }

  // The cheap waits spin.
  claim if result is some(modes) {
    modes.size == set.tasks.size and every index, task in set.tasks {
      modes[index].size == task.waits.size and every at, wait in task.waits {
        if wait.length.longest <= min(set.sleep_cost, set.spin_limit) { modes[index][at] is :spin }
      }
    }
  }

  claim if count_open_waits(set) <= max_open_waits and can_be_all_safe(set) { result is not none }
  claim terminates

  picks = set.tasks.map(task => task.waits.map(wait => settled_mode(wait, set)))
  open = undecided_places(picks)
  prove every index, task in set.tasks { are_lawful(picks[index], task, set) }
  prove open.size == count_open_waits(set)
  if open.size > max_open_waits { return none }

  loads = List.filled_by(picks.size, at => least_load(set.tasks[at], picks[at], set.sleep_cost))
  deadlines = set.tasks.map(task => task.deadline)
  var leaders = List<Leader>()
  root = Branch { picks, bounds: analyze(loads), loads }
  proof root_may_be_safe(root, set)
  explore(set, deadlines, root, open, edit leaders)

  best = try leaders.first()
  modes =
    best.branch.picks.map(row => row.map(mode => mode else panic("a leader decides every wait")))
  proof leader_is_choice(best.branch, modes, set)
  modes
}

// Returns none for an open wait.
fn settled_mode(wait: Wait, set: TaskSet) -> Mode? {
  if wait.length.longest > set.spin_limit { return :sleep }
  if wait.length.longest <= set.sleep_cost { :spin } else { none }
}

fn undecided_places(picks: [List<Mode?>]) -> List<Place> {
  claim are_undecided(result, picks)
  claim result.size == picks.sum(modes => modes.count(mode => mode is none))

  var places = List<Place>()
  for task, modes in picks {
    invariant are_undecided_before(task, 0, places, picks)

    for wait, mode in modes {
      invariant are_undecided_before(task, wait, places, picks)

      if mode is none { places.push(Place { task, wait }) }
    }
  }

  places
}

fn least_load(task: Task, picks: [Mode?], sleep_cost: Int) -> Load {
  require picks.size == task.waits.size
  claim is_least_load(result, task, picks, sleep_cost)

  var execution = task.runs.sum(run => run.longest), suspension = 0
  for index, wait in task.waits {
    execution += if picks[index] == :spin { wait.length.longest } else { sleep_cost }
    if picks[index] == :sleep { suspension += wait.length.longest }
  }

  Load { period: task.period, execution, suspension }
}

// The waits are in the file's order, and each tries sleeping first. So the leaders are in the order
// that breaks ties, and a later combination can only win with a lower score than all before it.
fn explore(
  set: TaskSet,
  deadlines: [PositiveTicks],
  branch: Branch,
  undecided: [Place],
  edit leaders: List<Leader>,
) {
  proved require branch.is_of(set), are_undecided(undecided, branch.picks), are_safe(leaders, set)
  proved require deadlines == set.tasks.map(task => task.deadline)
  claim are_safe(leaders, set)
  claim if branch.has_safe_choice(set) or not (old leaders).is_empty() { not leaders.is_empty() }
  claim terminates
  decreases undecided.size

  score = Score.of(branch.bounds, deadlines)
  proof safe_branch_meets_deadlines(branch, set)
  if score.failing > 0 { return }
  if leaders.last() is some(lowest) and score.pressure >= lowest.score.pressure { return }

  if undecided.first() is some(place) {
    asleep = branch.deciding(set, place, :sleep)
    spinning = branch.deciding(set, place, :spin)
    explore(set, deadlines, asleep, undecided[1..], edit leaders)
    explore(set, deadlines, spinning, undecided[1..], edit leaders)
  } else {
    leaders.retain(leader => not score.beats(leader.score, deadlines.size))
    leaders.push(Leader { branch, score })
  }
}

fn Branch.deciding(self, set: TaskSet, place: Place, mode: Mode) -> Branch {
  proved require @is_of(set), is_undecided(place, @picks)
  claim result.is_of(set), result.decides(self, place, mode)

  var picks = copy @picks, loads = copy @loads
  picks[place.task][place.wait] = mode
  longest = set.tasks[place.task].waits[place.wait].length.longest
  match mode {
    :sleep => loads[place.task].suspension += longest
    :spin => loads[place.task].execution += longest - set.sleep_cost
  }

  proof pick_adds_to_load(set.tasks[place.task], @picks[place.task], place.wait, mode, set)
  Branch { picks, bounds: analyze_heavier(loads, @bounds, proof_only(@loads)), loads }
}
