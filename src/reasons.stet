// Says why each wait sleeps or spins, by comparing the final choice with switching just that wait.
import ./choice { Choice }
import ./score { Comparison }
import ./task_set { Mode, Place }

// The first five are reasons to spin, and the rest are reasons to sleep. A number is that of a task
// that passes now, and would fail.
pub type Reason =
  | requested
  | cheap
  | spin_helps
  | sleep_would_not_help
  | sleep_would_lose(Int)
  | long
  | spin_would_not_help
  | spin_would_lose(Int)

// The choice has to be one that no single switch improves, as the chooser's is.
pub fn reason_for(choice: Choice, place: Place) -> Reason {
  plan = choice.plan
  mode = plan.modes[place.task][place.wait]
  if mode is :spin and plan.is_requested(place.task, place.wait) { return :requested }

  match plan.kind_of(place.task, place.wait) {
    :long => :long
    :cheap => :cheap
    :open => {
      effect = choice.effect_of_switching(place)
      reason_to_stay(mode, effect.score, effect.lost_task)
    }
  }
}

// A spin may have lost its gain to later changes, and still be no worse than a sleep.
table reason_to_stay(mode: Mode, if_switched: Comparison, lost_task: Int?) -> Reason {
  :spin  | :worse | _          => :spin_helps
  :spin  | _      | some(task) => :sleep_would_lose(task)
  :spin  | _      | none       => :sleep_would_not_help
  :sleep | _      | some(task) => :spin_would_lose(task)
  :sleep | _      | none       => :spin_would_not_help
}
