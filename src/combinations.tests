import ./choice_model { best_gaining_choice, best_of, safe_choices }
import ./samples { Deadlines, set_with_deadlines, set_with_hopeless_tasks }
import ./task_file

// Returns the best combination that makes every task safe, even if single changes would find one.
pub fn best_safe_combination(set: TaskSet) -> List<List<Mode>>? {
  best_combination(Plan.all_sleeping(set), too_many: 1)?.modes
}

test "finds the best safe choice, and the first of any that tie" (seed: Int, kind: Deadlines) {
  set = set_with_deadlines(seed, 4, kind)
  expect best_safe_combination(set) == best_of(safe_choices(set), set)
}

// With every wait asleep there's most often a task to gain.
test "finds the best choice that gains a task, and the first of any that tie" (
  seed: Int,
  kind: Deadlines,
) {
  for set in [set_with_deadlines(seed, 4, kind), set_with_hopeless_tasks(seed)] {
    plan = Plan.all_sleeping(set)
    expect best_gain(plan)?.modes == best_gaining_choice(plan)
  }
}

// Spinning takes a's bound from 5 to 4, and b's from 7 to 8.
test "shares that tie exactly still tie once they're rounded" {
  period = each(20..40)
  text = "sleep_cost 1\ntask a period {period}: run 1, wait 2, run 1\ntask b period {period}: run 4"
  expect best_safe_combination(task_file.parse(text).set) == [[:sleep], []]
}

// Spinning takes a's bound from 9 to 8, and b's from 11 to 12.
test "and so they do if a task is gained while another goes on failing" {
  period = each(20..40)
  text = """
    sleep_cost 1
    task gained period 99 deadline 4: run 1, wait 2, run 1
    task a period {period}: run 1, wait 2, run 1
    task b period {period}: run 4
    task hopeless period 5: run 6
    """
  expect best_gain(Plan.all_sleeping(task_file.parse(text).set))?.modes
    == [[:spin], [:sleep], [], []]
}
