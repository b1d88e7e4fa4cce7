import random
import ./plan { Plan }
import ./samples { sample_set }
import ./task_file
import ./task_set { Mode }

type Outcome = found(List<Int>) | failed(Failure)

fn outcome_of(set: TaskSet, keeps: [Keep]) -> Outcome {
  :found(find_order(set, keeps) catch failure { return :failed(failure) })
}

fn outcome_for(text: Str) -> Outcome {
  file = task_file.parse(text)
  outcome_of(file.set, file.keeps())
}

// The ticket's rules, as plainly as they can be put. It shares only `choose` with the search.
fn model_outcome(set: TaskSet, keeps: [Keep]) -> Outcome {
  var best: (Int, List<Int>)? = none
  for order in permutations(List.filled_by(set.tasks.size, task => task)) {
    place_of = List.filled_by(order.size, task => order.find(task) else panic("a task is lost"))
    if keeps.any(keep => place_of[keep.higher] > place_of[keep.lower]) { continue }
    var reversed = 0
    for later in 0..order.size {
      for earlier in 0..later { reversed += Int(place_of[earlier] > place_of[later]) }
    }

    if best is some(leader) and leader <= (reversed, order) { continue }
    tasks = order.map(task => set.tasks[task])
    if choose(TaskSet { ..set, tasks }).plan.all_pass() { best = (reversed, order) }
  }

  if best is some((_, order)) { return :found(order) }
  for index, task in set.tasks {
    var alone = Plan.all_sleeping(TaskSet { ..set, tasks: [task] })
    modes = task.waits.map(wait => {
      if wait.length.longest <= set.spin_limit { Mode.spin } else { Mode.sleep }
    })

    expect alone.try_modes(0, modes, _ => true) is none
    if not alone.all_pass() { return :failed(:hopeless(index)) }
  }

  :failed(:impossible)
}

fn permutations(items: [Int]) -> List<List<Int>> {
  if items.is_empty() { return [[]] }
  items.flat_map(first => {
    permutations(items.filter(item => item != first)).map(rest => [first] + rest)
  })
}

// Shuffles a sample, cuts one deadline now and then, and draws a few keeps that hold.
fn shuffled_sample(seed: Int, most_tasks: Int) -> (TaskSet, List<Keep>) {
  var set = sample_set(seed, most_tasks, 8), rng = random.stream(seed, 2), keeps = List<Keep>()
  rng.shuffle(edit set.tasks)
  if rng.below(4) == 0 {
    edit task = set.tasks[rng.below(set.tasks.size)]
    task.deadline = rng.between(1, task.deadline)
  }

  for _ in 0..rng.below(3) {
    lower = rng.between(1, set.tasks.size - 1)
    keeps.push(Keep { higher: rng.below(lower), lower })
  }

  (set, keeps)
}

test "agrees with trying every order" (seed: Int) {
  (set, keeps) = shuffled_sample(seed, 5)
  expect outcome_of(set, keeps) == model_outcome(set, keeps)
}

test "of two orders that tie, it takes the one that follows the file for longer" {
  text = """
    spin_limit 0
    task a period 35: run 6
    task b period 35: run 3, wait 9, run 4
    task c period 30: run 1, wait 8, run 2
    """
  expect outcome_for(text) == :found([0, 2, 1])
  expect outcome_for("{text}\nkeep b above c") == :found([1, 0, 2])
}

test "the first task that isn't safe by itself is named" {
  // The job of b takes 2 + 5 + 1 + 6 + 3 + 1 ticks, since only its long wait pays for a sleep.
  limits = each("period 99 deadline 17", "period 17 deadline 99", "period 18")
  text = """
    sleep_cost 3
    spin_limit 5
    task a period 99: run 1
    task b {limits}: run 1..2, wait 5, run 1, wait 2..6, run 1
    task c period 99 deadline 1: run 2
    """
  expect outcome_for(text) == :failed(:hopeless(if limits == "period 18" { 2 } else { 1 }))
}
