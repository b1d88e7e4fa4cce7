import ./task_file

const first_wait = Place { task: 0, wait: 0 }

// If a spins, its bound goes from 9 to 8, and b's from 13 to 18.
fn choice_with(a_deadline: Int, b_deadline: Int) -> Choice {
  text = """
    sleep_cost 1
    task a period 100 deadline {a_deadline}: run 1, wait 2..6, run 1
    task b period 100 deadline {b_deadline}: run 10
    """
  Choice(Plan.all_sleeping(task_file.parse(text).set))
}

test "a wait is only switched if that's an improvement" {
  (a_deadline, b_deadline, effect) = each(
    (100, 100, Effect { lost_task: none, score: :worse }),
    (20, 100, Effect { lost_task: none, score: :tied }),
    (8, 17, Effect { lost_task: 1, score: :worse }),
    (8, 18, Effect { lost_task: none, score: :better }),
  )
  before = choice_with(a_deadline, b_deadline)
  var choice = copy before
  expect choice.effect_of_switching(first_wait) == effect
  choice.try_switching(first_wait)
  expect (choice.plan == before.plan) == (effect.score is not :better)
}

test "what was weighed is forgotten when the plan changes" {
  var choice = choice_with(100, 100)
  choice.try_switching(first_wait)
  expect choice.try_plan(choice.plan.with_task_modes(0, [:spin]))
  expect choice.effect_of_switching(first_wait) == Effect { lost_task: none, score: :better }
}
