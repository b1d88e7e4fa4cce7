// Finds the best combination of the open waits that makes every task safe. It decides one wait at a
// time, and drops a branch once even the least that its tasks could need is too much.
import ./analysis { Bounds, Load, analyze, analyze_heavier }
import ./score { Score }
import ./task_set { Mode, PositiveTicks, Task, TaskSet, Wait }

// Each one more can double the time that the search takes.
const max_open_waits = 16

// Some of the choices, in which an open wait that's still undecided is none. Such a wait counts as
// a sleep of no length, which is lighter than either of its modes, so no bound here is too high.
type Branch { picks: List<List<Mode?>>, loads: List<Load>, bounds: List<Bounds> }

type Place { task: Int, wait: Int }

// A safe combination that's as good as any found so far, or ties with the best.
type Leader { branch: Branch, score: Score }

// Returns none if no combination is safe, or if there are too many open waits to search.
pub fn best_safe_modes(set: TaskSet) -> List<List<Mode>>? {
  picks = set.tasks.map(task => task.waits.map(wait => settled_mode(wait, set)))
  open = undecided_places(picks)
  if open.size > max_open_waits { return none }

  loads = List.filled_by(picks.size, at => least_load(set.tasks[at], picks[at], set.sleep_cost))
  deadlines = set.tasks.map(task => task.deadline)
  var leaders = List<Leader>()
  explore(set, deadlines, Branch { picks, bounds: analyze(loads), loads }, open, edit leaders)

  best = try leaders.first()
  best.branch.picks.map(modes => modes.map(mode => mode else panic("a leader decides every wait")))
}

// Returns none for an open wait.
fn settled_mode(wait: Wait, set: TaskSet) -> Mode? {
  if wait.length.longest > set.spin_limit { return :sleep }
  if wait.length.longest <= set.sleep_cost { :spin } else { none }
}

fn undecided_places(picks: [List<Mode?>]) -> List<Place> {
  var places = List<Place>()
  for task, modes in picks {
    for wait, mode in modes {
      if mode is none { places.push(Place { task, wait }) }
    }
  }

  places
}

fn least_load(task: Task, picks: [Mode?], sleep_cost: Int) -> Load {
  var execution = task.runs.sum(run => run.longest), suspension = 0
  for index, wait in task.waits {
    execution += if picks[index] == :spin { wait.length.longest } else { sleep_cost }
    if picks[index] == :sleep { suspension += wait.length.longest }
  }

  Load { period: task.period, execution, suspension }
}

// The waits are in the file's order, and each tries sleeping first. So the leaders are in the order
// that breaks ties, and a later combination can only win with a lower score than all before it.
fn explore(
  set: TaskSet,
  deadlines: [PositiveTicks],
  branch: Branch,
  undecided: [Place],
  edit leaders: List<Leader>,
) {
  score = Score.of(branch.bounds, deadlines)
  if score.failing > 0 { return }
  if leaders.last() is some(lowest) and score.pressure >= lowest.score.pressure { return }

  if undecided.first() is some(place) {
    explore(set, deadlines, branch.deciding(set, place, :sleep), undecided[1..], edit leaders)
    explore(set, deadlines, branch.deciding(set, place, :spin), undecided[1..], edit leaders)
  } else {
    leaders.retain(leader => not score.beats(leader.score, deadlines.size))
    leaders.push(Leader { branch, score })
  }
}

fn Branch.deciding(self, set: TaskSet, place: Place, mode: Mode) -> Branch {
  var picks = copy @picks, loads = copy @loads
  picks[place.task][place.wait] = mode
  longest = set.tasks[place.task].waits[place.wait].length.longest
  match mode {
    :sleep => loads[place.task].suspension += longest
    :spin => loads[place.task].execution += longest - set.sleep_cost
  }

  Branch { picks, bounds: analyze_heavier(loads, @bounds, proof_only(@loads)), loads }
}
