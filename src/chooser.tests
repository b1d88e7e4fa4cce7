import ./choice_model {
  all_choices, best_gaining_choice, gains_a_task, loses_no_task, merit_with, passing_with,
  safe_choices,
}
import ./reasons { Reason, expect_true_reason, reasons_of }
import ./samples {
  Deadlines, sample_set, set_with_deadlines, set_with_hopeless_tasks, set_with_safe_choice,
  with_drawn_requests,
}
import ./task_file

fn reasons_for(text: Str) -> List<List<Reason>> { reasons_of(choose(task_file.parse(text).set)) }

test "gives the reason for each wait" {
  text = """
    sleep_cost 2
    spin_limit 20
    task a period 100: run 1, wait 2, run 1, wait 21, run 1, wait 20, run 1, wait 9, run 1
    task b period 100 deadline 40: run 15, wait 3, run 1
    """
  expect reasons_for(text)
    == [[:cheap, :long, :spin_would_lose(1), :spin_would_not_help], [:spin_helps]]
}

test "a wait spins to save its own task, but not at the price of another" {
  urgent = "sleep_cost 1\ntask a period 50 deadline 12: run 1, wait 10, run 1\n"
  expect reasons_for(urgent + "task b period 50 deadline 13: run 1") == [[:spin_helps], []]
  expect reasons_for(urgent + "task b period 50 deadline 12: run 1") == [[:spin_would_lose(1)], []]
}

test "waits spin together if neither would help alone" {
  expect reasons_for("sleep_cost 1\ntask a period 9: run 1, wait 3, run 1, wait 3, run 1")
    == [[:spin_helps, :spin_helps]]
}

test "even a cheap wait keeps to the spin limit" {
  expect reasons_for("sleep_cost 9\nspin_limit 2\ntask a period 50: run 1, wait 3, run 1")
    == [[:long]]
}

test "a wait sleeps if spinning gains nothing" {
  expect reasons_for("task a period 50: run 1, wait 3, run 1") == [[:spin_would_not_help]]
}

test "a wait sleeps if its task would gain exactly the share that another would lose" {
  period = each(20..40)
  text = "sleep_cost 1\ntask a period {period}: run 1, wait 2, run 1\ntask b period {period}: run 3"
  expect reasons_for(text) == [[:spin_would_not_help], []]
}

test "a single tick counts, even against the longest deadline" {
  expect reasons_for("sleep_cost 1\ntask a period 1000000000000: run 1, wait 3, run 1")
    == [[:spin_helps]]
}

fn expect_sound_choice(set: TaskSet) -> Choice {
  choice = choose(set)
  asleep = passing_with(set, set.tasks.map(task => task.waits.map(_ => Mode.sleep)))
  chosen = passing_with(set, choice.plan.modes)
  for index, task in set.tasks {
    expect chosen[index] or not asleep[index]
    for wait in 0..task.waits.size { expect_true_reason(choice, index, wait) }
  }

  // Any change beyond the cheap waits is an improvement.
  only_cheap = reasons_of(choice).map(reasons => {
    reasons.map(reason => if reason is :cheap { Mode.spin } else { Mode.sleep })
  })

  expect choice.plan.modes == only_cheap
    or merit_with(set, choice.plan.modes) > merit_with(set, only_cheap)
  choice
}

test "no task is lost, and each reason is true of the final plan" (seed: Int, kind: Deadlines) {
  _ = expect_sound_choice(set_with_deadlines(seed, 6, kind))
}

test "a spin isn't said to help once later changes have made it a tie" {
  text = """
    sleep_cost 1
    task a period 14 deadline 42: run 2, wait 2, run 1
    task b period 22 deadline 42: run 1, wait 4, run 3
    """
  expect reasons_of(expect_sound_choice(task_file.parse(text).set))
    == [[:sleep_would_not_help], [:spin_helps]]
}

test "nor if sleeping would be better overall, but would make a task fail" {
  text = """
    sleep_cost 1
    task a period 23 deadline 11: run 1, wait 8, run 2
    task b period 39 deadline 18: run 1, wait 4, run 6
    """
  expect reasons_of(expect_sound_choice(task_file.parse(text).set))
    == [[:sleep_would_lose(0)], [:spin_helps]]
}

test "saves all of the task sets that spinning can save" {
  var savable = 0, saved = 0
  for seed in 0..1000 {
    set = sample_set(seed, 5, 8)
    if not passing_with(set, Plan.all_sleeping(set).modes).has(false) { continue }
    if not safe_choices(set).is_empty() { savable += 1 }
    if not passing_with(set, choose(set).plan.modes).has(false) { saved += 1 }
  }

  expect savable >= 40 and saved == savable
}

test "every task is safe if some choice makes it so" (seed: Int) {
  // Single improvements are enough for most sets, so each run draws many.
  for offset in 0..50 {
    expect choose(set_with_safe_choice(seed +% offset)).plan.all_pass()
  }
}

test "no choice makes another task pass without losing one" (seed: Int) {
  for offset in 0..20 {
    set = set_with_hopeless_tasks(seed +% offset)
    chosen = choose(set).plan.modes
    expect not all_choices(set).any(modes => gains_a_task(set, modes, chosen))
  }
}

fn improved_singly(set: TaskSet) -> Choice {
  var choice = Choice(with_cheap_spins(set))
  improve(edit choice, pinned: Set())
  choice
}

test "a combination only decides when single changes leave a task that it can save" (seed: Int) {
  for offset in 0..20 {
    drawn = seed +% offset
    plain = if offset % 10 == 0 { sample_set(drawn, 5, 8) } else { set_with_safe_choice(drawn) }
    for set in [plain, set_with_hopeless_tasks(drawn)] {
      singly = improved_singly(set)
      if not singly.plan.all_pass() and best_gaining_choice(singly.plan) is some(modes) {
        expect expect_sound_choice(set).plan.modes == modes
      } else {
        expect choose(set) == singly
      }
    }
  }
}

test "up to 16 open waits are combined, and the other waits don't count" {
  open_waits = each(16, 17)
  text = """
    sleep_cost 3
    spin_limit 12
    task a period 26 deadline 23: run 3, wait 12, run 3
    task b period 53: run 4, wait 9, run 1, wait 6, run 3
    task c period 9999: run 1, wait 3, run 1, wait 13, run 1{", wait 4, run 1".repeat(open_waits - 3)}
    """
  set = task_file.parse(text).set
  expect choose(set).plan.all_pass() == (open_waits == 16)
  expect (choose(set) == improved_singly(set)) == (open_waits == 17)
}

test "a requested wait spins though it gains nothing, and says so even if it's cheap or it helps" {
  cost = each(0, 1, 3)
  text = "spin adc\nsleep_cost {cost}\ntask a period 50: run 1, wait 3 adc, run 1"
  expect reasons_for(text) == [[:requested]]
}

test "a request doesn't lift the spin limit, but its device's short waits still spin" {
  text = "spin_limit 3\nspin adc\ntask a period 50: run 1, wait 1..4 adc, run 1, wait 3 adc, run 1"
  expect reasons_for(text) == [[:long, :requested]]
}

test "a request is refused just for the waits that would make a task fail" {
  tasks = """
    spin adc
    task a period 50: run 1, wait 6 adc, run 1, wait 2 adc, run 1
    task b period 50 deadline
    """
  expect reasons_for("{tasks} 12: run 1") == [[:requested, :requested], []]
  expect reasons_for("{tasks} 11: run 1") == [[:requested, :spin_would_lose(1)], []]
  expect reasons_for("{tasks} 6: run 1") == [[:spin_would_lose(1), :requested], []]
  expect reasons_for("{tasks} 4: run 1") == [[:spin_would_lose(1), :spin_would_lose(1)], []]
}

test "a request doesn't lose a task that only passes because of the first choice" {
  text = """
    sleep_cost 3
    spin camera
    task a period 26 deadline 23: run 3, wait 12 camera, run 3
    task b period 53: run 4, wait 9, run 1, wait 6, run 3
    """
  expect reasons_for(text) == [[:spin_would_lose(1)], [:spin_helps, :spin_helps]]
}

test "a task's requests are granted together if neither fits alone, though another is refused" {
  text = """
    task a period 24: run 2, wait 8 camera, run 4
    task b period 44: run 3, wait 3 valve, run 3, wait 8 valve, run 3
    task c period 40 deadline 33: run 1
    spin camera
    spin valve
    """
  expect reasons_for(text) == [[:spin_would_lose(1)], [:requested, :requested], []]
}

test "a request that was refused is granted once a later one has made room" {
  text = """
    task a period 23: run 4, wait 8 adc, run 1, wait 3 adc, run 1
    task b period 31: run 2, wait 1 gauge, run 2
    task c period 29: run 4
    spin adc
    spin gauge
    """
  expect reasons_for(text) == [[:spin_would_lose(2), :requested], [:requested], []]
}

// Only one of a's waits can spin if b is to pass, and the first choice is the shorter one.
test "a request is granted if improving the other waits wins back the task that it would lose" {
  tasks = """
    sleep_cost 1
    task a period 19: run 3, wait 3 gauge, run 2, wait 5 adc, run 2
    task b period 16: run 3
    """
  expect reasons_for(tasks) == [[:spin_helps, :spin_would_lose(1)], []]
  expect reasons_for("{tasks}\nspin adc") == [[:spin_would_lose(1), :requested], []]
}

test "requests lose no task, and each reason is true of the final plan" (
  seed: Int,
  kind: Deadlines,
) {
  for set in [set_with_deadlines(seed, 6, kind), set_with_safe_choice(seed)] {
    choice = choose(with_drawn_requests(set, seed))
    before = passing_with(set, choose(set).plan.modes)
    after = passing_with(set, choice.plan.modes)
    for index, task in set.tasks {
      expect after[index] or not before[index]
      for wait in 0..task.waits.size { expect_true_reason(choice, index, wait) }
    }
  }
}

// Spins each requested wait that keeps to the spin limit, and then improves the others in exact
// fractions. It starts from the modes that were chosen without the `spin` lines.
fn model_of_requests(set: TaskSet, take modes: List<List<Mode>>) -> List<List<Mode>> {
  for index, task in set.tasks {
    for at, wait in task.waits {
      if wait.is_spin_requested and wait.length.longest <= set.spin_limit {
        modes[index][at] = :spin
      }
    }
  }

  loop {
    before = copy modes
    for index, task in set.tasks {
      for at, wait in task.waits {
        is_open = set.sleep_cost < wait.length.longest <= set.spin_limit
        if wait.is_spin_requested or not is_open { continue }
        var other = copy modes
        other[index][at] = if modes[index][at] is :spin { :sleep } else { :spin }
        if is_improvement(set, other, modes) { modes = other }
      }

      var all_short = copy modes, changes = 0
      for at, wait in task.waits {
        if modes[index][at] is :spin or wait.length.longest > set.spin_limit { continue }
        all_short[index][at] = :spin
        changes += 1
      }

      if changes >= 2 and is_improvement(set, all_short, modes) { modes = all_short }
    }

    if modes == before { return modes }
  }
}

fn is_improvement(set: TaskSet, modes: [List<Mode>], earlier: [List<Mode>]) -> Bool {
  loses_no_task(set, modes, earlier) and merit_with(set, modes) > merit_with(set, earlier)
}

test "the requests spin and the other waits are improved, whenever that loses no task" {
  var followed = 0, clashes = 0
  for seed in 0..1000 {
    plain = if seed % 2 == 0 { sample_set(seed, 5, 8) } else { set_with_safe_choice(seed) }
    set = with_drawn_requests(plain, seed)
    first = choose(plain).plan.modes
    expected = model_of_requests(set, first)
    if loses_no_task(set, expected, first) {
      expect choose(set).plan.modes == expected
      followed += Int(expected != first)
    } else {
      clashes += 1
    }
  }

  expect followed >= 100 and clashes >= 100
}
