import random
import ./plan { Plan }
import ./samples { sample_set }
import ./task_file
import ./task_set { Mode }

type Outcome = found(List<Int>) | failed(Failure)

fn outcome_of(set: TaskSet, keeps: [Keep]) -> Outcome {
  :found(find_order(set, keeps).order catch failure { return :failed(failure) })
}

fn outcome_for(text: Str) -> Outcome {
  file = task_file.parse(text)
  outcome_of(file.set, file.keeps())
}

// README.md's rules for `--order`, as plainly as they can be put. It shares only `choose` with
// `find_order`.
fn model_outcome(set: TaskSet, keeps: [Keep]) -> Outcome {
  as_filed = List.filled_by(set.tasks.size, task => task)
  lengths = set.tasks.flat_map(task => task.waits.map(wait => wait.length.longest))
  open_waits = lengths.count(length => length > set.sleep_cost and length <= set.spin_limit)
  considers_all = set.tasks.size <= 8 and open_waits <= 16
  considered = if considers_all {
    permutations(as_filed)
  } else {
    with_one_moved(as_filed) + with_one_moved(by_slack(set, keeps))
  }

  var best: (Int, List<Int>)? = none
  for order in considered {
    place_of = List.filled_by(order.size, task => order.find(task) else panic("a task is lost"))
    if keeps.any(keep => place_of[keep.higher] > place_of[keep.lower]) { continue }
    var reversed = 0
    for later in 0..order.size {
      for earlier in 0..later { reversed += Int(place_of[earlier] > place_of[later]) }
    }

    if best is some(leader) and leader <= (reversed, order) { continue }
    tasks = order.map(task => set.tasks[task])
    if choose(TaskSet { ..set, tasks }).plan.all_pass() { best = (reversed, order) }
  }

  if best is some((_, order)) { return :found(order) }
  for index, task in set.tasks {
    var alone = Plan.all_sleeping(TaskSet { ..set, tasks: [task] })
    modes = task.waits.map(wait => {
      if wait.length.longest <= set.spin_limit { Mode.spin } else { Mode.sleep }
    })

    expect alone.try_plan(alone.with_task_modes(0, modes))
    if not alone.all_pass() { return :failed(:hopeless(index)) }
  }

  :failed(if considers_all { :impossible } else { :not_found })
}

fn permutations(items: [Int]) -> List<List<Int>> {
  if items.is_empty() { return [[]] }
  items.flat_map(first => {
    permutations(items.filter(item => item != first)).map(rest => [first] + rest)
  })
}

fn with_one_moved(order: [Int]) -> List<List<Int>> {
  order.flat_map(moved => {
    others = order.filter(task => task != moved)
    List.filled_by(order.size, place => others[..place] + [moved] + others[place..])
  })
}

fn by_slack(set: TaskSet, keeps: [Keep]) -> List<Int> {
  var order = List<Int>()
  for _ in set.tasks {
    var least: (Int, Int)? = none
    for index, task in set.tasks {
      is_held_back = keeps.any(keep => keep.lower == index and not order.has(keep.higher))
      if order.has(index) or is_held_back { continue }
      var slack = Int(task.deadline)
      for wait in task.waits { slack -= wait.length.longest }
      if least is some(earlier) and earlier.0 <= slack { continue }
      least = (slack, index)
    }

    order.push((least else panic("the keeps hold in the file")).1)
  }

  order
}

// Shuffles a sample, cuts one deadline now and then, and draws a few keeps that hold.
fn shuffled_sample(seed: Int, most_tasks: Int) -> (TaskSet, List<Keep>) {
  var set = sample_set(seed, most_tasks, 8), rng = random.stream(seed, 2), keeps = List<Keep>()
  rng.shuffle(edit set.tasks)
  if rng.below(4) == 0 {
    edit task = set.tasks[rng.below(set.tasks.size)]
    task.deadline = rng.between(1, task.deadline)
  }

  for _ in 0..rng.below(3) {
    lower = rng.between(1, set.tasks.size - 1)
    keeps.push(Keep { higher: rng.below(lower), lower })
  }

  (set, keeps)
}

test "agrees with trying every order" (seed: Int) {
  (set, keeps) = shuffled_sample(seed, 5)
  expect outcome_of(set, keeps) == model_outcome(set, keeps)
}

test "agrees with trying every single move, if there are too many open waits" (seed: Int) {
  var (set, keeps) = shuffled_sample(seed, 5)
  set.spin_limit = max(set.spin_limit, set.sleep_cost + 1)
  waits = ", wait {set.sleep_cost + 1}, run 1".repeat(17)
  set.tasks.extend(task_file.parse("task idle period 99999: run 1{waits}").set.tasks)
  expect outcome_of(set, keeps) == model_outcome(set, keeps)
}

test "agrees with trying every single move, if there are too many tasks" (seed: Int) {
  var (set, keeps) = shuffled_sample(seed, 5)
  while set.tasks.size < 9 {
    set.tasks.extend(task_file.parse("task idle period 99999: run 1").set.tasks)
  }

  expect outcome_of(set, keeps) == model_outcome(set, keeps)
}

test "every order is considered for up to 8 tasks and 16 open waits, and the others don't count" {
  (task_count, open_waits) = each((8, 0), (9, 0), (4, 16), (4, 17), (2, 16), (2, 17), (3, 17))
  var text = """
    sleep_cost 1
    spin_limit 2
    task a period 999: run 1, wait 1, run 1, wait 3, run 1{", wait 2, run 1".repeat(open_waits)}
    task b period 999 deadline 1: run 1
    keep a above b

    """
  for index in 2..task_count {
    text.add("task t{index} period 999: run 1\nkeep b above t{index}\n")
  }

  considers_all = task_count <= 8 and open_waits <= 16
  expect outcome_for(text) == :failed(if considers_all { :impossible } else { :not_found })
}

test "of two orders that tie, it takes the one that follows the file for longer" {
  text = """
    spin_limit 0
    task a period 35: run 6
    task b period 35: run 3, wait 9, run 4
    task c period 30: run 1, wait 8, run 2
    """
  expect outcome_for(text) == :found([0, 2, 1])
  expect outcome_for("{text}\nkeep b above c") == :found([1, 0, 2])
}

test "the first task that isn't safe by itself is named" {
  // The job of b takes 2 + 5 + 1 + 6 + 3 + 1 ticks, since only its long wait pays for a sleep.
  limits = each("period 99 deadline 17", "period 17 deadline 99", "period 18")
  text = """
    sleep_cost 3
    spin_limit 5
    task a period 99: run 1
    task b {limits}: run 1..2, wait 5, run 1, wait 2..6, run 1
    task c period 99 deadline 1: run 2
    """
  expect outcome_for(text) == :failed(:hopeless(if limits == "period 18" { 2 } else { 1 }))
}
