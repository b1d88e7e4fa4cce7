import ./choice_model { merit_with, passing_with }
import ./chooser { choose }
import ./samples { Deadlines, set_with_deadlines, with_drawn_requests }

// The reasons go by task, and then by wait.
pub fn reasons_of(choice: Choice) -> List<List<Reason>> {
  List.filled_by(choice.plan.modes.size, task => {
    List.filled_by(choice.plan.modes[task].size, wait => reason_for(choice, Place { task, wait }))
  })
}

// Compares the final plan with one in which just this wait has its other mode.
pub fn expect_true_reason(choice: Choice, task: Int, wait: Int) {
  set = choice.plan.set
  chosen = choice.plan.modes
  var other = copy chosen
  other[task][wait] = if chosen[task][wait] is :spin { :sleep } else { :spin }
  (passing, other_passing) = (passing_with(set, chosen), passing_with(set, other))
  victims = List.filled_by(chosen.size, at => passing[at] and not other_passing[at])
  longest = set.tasks[task].waits[wait].length.longest
  reason = reason_for(choice, Place { task, wait })

  expect (chosen[task][wait] is :sleep)
    == (reason is :long | :spin_would_not_help | :spin_would_lose(_))
  expect (reason is :long) == (longest > set.spin_limit)
  if set.tasks[task].waits[wait].is_spin_requested {
    expect reason is :requested | :long | :spin_would_lose(_)
  } else {
    expect reason is not :requested
    expect (reason is :cheap) == (longest <= set.sleep_cost and longest <= set.spin_limit)
  }

  if reason is :spin_helps | :sleep_would_not_help | :sleep_would_lose(_) {
    expect (reason is :spin_helps) == (merit_with(set, chosen) > merit_with(set, other))
  }

  if reason is :spin_would_lose(victim) | :sleep_would_lose(victim) { expect victims[victim] }
  if reason is :spin_would_not_help | :sleep_would_not_help {
    expect not victims.has(true) and merit_with(set, other) <= merit_with(set, chosen)
  }
}

test "the reasons follow from the final plan, however it was reached" (seed: Int, kind: Deadlines) {
  plain = set_with_deadlines(seed, 6, kind)
  for set in [plain, with_drawn_requests(plain, seed)] {
    choice = choose(set)
    expect reasons_of(Choice(choice.plan)) == reasons_of(choice)
  }
}
