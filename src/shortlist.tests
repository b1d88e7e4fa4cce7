import ./combinations { best_safe_combination }
import ./samples { set_with_safe_choice }
import ./task_file

test "the longest open waits sleep first, and the others are settled" {
  text = """
    sleep_cost 2
    spin_limit 9
    task a period 99: run 1, wait 3, run 1, wait 2, run 1, wait 9, run 1, wait 10, run 1
    """
  set = task_file.parse(text).set
  expect shortlist(set.tasks[0], set).map(load => (load.execution, load.suspension))
    == [(21, 10), (14, 19), (13, 22)]
}

test "rules out just the sets that have no safe choice" (seed: Int) {
  for offset in 0..10 {
    var set = set_with_safe_choice(seed +% offset)
    expect may_be_all_safe(set)

    // A tick less leaves a safe choice in some sets, and none in others.
    for edit task in set.tasks { task.deadline = max(task.deadline - 1, 1) }
    expect may_be_all_safe(set) == (best_safe_combination(set) is not none)
  }
}
