// Makes up small task sets for tests. They're tight enough that some tasks pass and some don't.
import random
import ./analysis { bounds_with }
import ./task_file
import ./task_set { Mode, TaskSet }

// `scale` is the longest run. Waits are up to twice as long. `crowding` divides the periods, to
// overload the processor.
pub fn sample_text(seed: Int, max_tasks: Int, scale: Int, crowding: Int = 1) -> Text {
  var rng = random.new(seed), higher_work = 0
  sleep_cost = rng.between(0, scale / 2)
  var text = "sleep_cost {sleep_cost}\nspin_limit {rng.between(0, 3 * scale)}\n"
  for index in 0..rng.between(2, max_tasks) {
    var work = rng.between(1, scale), waiting = 0
    var segments = "run {span_text(edit rng, 1, work)}"
    for _ in 0..rng.below(3) {
      wait = rng.between(0, 2 * scale)
      run = rng.between(1, scale)
      segments.add(", wait {span_text(edit rng, 0, wait)}, run {span_text(edit rng, 1, run)}")
      work += run + sleep_cost
      waiting += wait
    }

    needed = work + waiting + higher_work
    period = rng.between(needed, 5 * needed / 2)
    deadline = if rng.below(2) == 0 { period } else { rng.between(needed, period) }
    text.add("task t{index} period {period.ceil_div(crowding)} deadline {deadline}: {segments}\n")
    higher_work += 3 * work / 2
  }

  text
}

// Gives each task of a sample a device, and asks for about half of them to spin.
pub fn with_spin_lines(sample: Str, seed: Int) -> Text {
  var rng = random.stream(seed, 4), text = ""
  for index, line in sample.lines() {
    text.add("{line.replace(", run", " device{index}, run")}\n")
    if line.contains("wait") and rng.below(2) == 0 { text.add("spin device{index}\n") }
  }

  text
}

pub fn sample_set(seed: Int, max_tasks: Int, scale: Int) -> TaskSet {
  task_file.parse(sample_text(seed, max_tasks, scale)).set catch _ {
    panic("a sample is always valid")
  }
}

pub fn sample_modes(seed: Int, set: TaskSet) -> List<List<Mode>> {
  var rng = random.stream(seed, 1)
  set.tasks.map(task => task.waits.map(_ => if rng.below(3) == 0 { Mode.spin } else { Mode.sleep }))
}

fn span_text(edit rng: random.Rng, least: Int, longest: Int) -> Text {
  if rng.below(2) == 0 { "{longest}" } else { "{rng.between(least, longest)}..{longest}" }
}

// Equal deadlines make ties, and tight ones make a task pass only at another's expense.
pub type Deadlines = as_drawn | equal | tight

pub fn set_with_deadlines(seed: Int, max_tasks: Int, kind: Deadlines) -> TaskSet {
  var set = sample_set(seed, max_tasks, 8)
  shared = 3 * set.tasks[0].period
  for edit task in set.tasks {
    task.deadline = match kind {
      :as_drawn => task.deadline
      :equal => shared
      :tight => task.deadline.ceil_div(2)
    }
  }

  set
}

// Fits the deadlines to the bounds of a drawn choice, so that it's one of few that are safe.
pub fn set_with_safe_choice(seed: Int) -> TaskSet {
  var set = sample_set(seed, 5, 8)
  set.spin_limit = max(set.spin_limit, 16)
  for index, bounds in bounds_with(set, sample_modes(seed, set)) {
    bound = bounds.best() else {
      set.tasks.truncate(index)
      break
    }

    set.tasks[index].deadline = bound + seed.floor_mod(3)
  }

  set
}

// Some of its tasks can't pass, wherever they are, and the others only just can.
pub fn set_with_hopeless_tasks(seed: Int) -> TaskSet {
  var set = set_with_safe_choice(seed), rng = random.stream(seed, 5)
  for edit task in set.tasks {
    if rng.below(4) == 0 { task.deadline = rng.between(1, task.deadline) }
  }

  if rng.below(2) == 0 {
    set.tasks.extend(
      task_file.parse("task last period {rng.between(9, 500)} deadline 1: run 2").set.tasks
    )
  }

  set
}

pub fn with_drawn_requests(take set: TaskSet, seed: Int) -> TaskSet {
  var rng = random.stream(seed, 3)
  for edit task in set.tasks {
    for edit wait in task.waits { wait.is_spin_requested = rng.below(2) == 0 }
  }

  set
}
