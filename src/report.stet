// Lays out the results as text.
import unicode
import ./choice { Choice }
import ./plan { Plan }
import ./reasons { Reason, reason_for }
import ./search { Finding }
import ./task_set { Place, Span, TaskSet, max_open_waits }

pub fn render(choice: Choice, findings: [Finding]) -> Text {
  "Waits\n{waits_table(choice)}\nResponse times\n{bounds_table(choice.plan, findings)}"
    + untried_note(choice.plan)
}

fn waits_table(choice: Choice) -> Text {
  set = choice.plan.set
  if set.tasks.all(task => task.waits.is_empty()) { return "No task waits.\n" }

  var rows: List<List<Text>> = [["task", "wait", "length", "choice", "why"]]
  for index, task in set.tasks {
    for position, wait in task.waits {
      rows.push([
        task.name,
        "{position + 1} {wait.device else ""}",
        span_cell(wait.length),
        choice.plan.modes[index][position].name,
        wording(set, reason_for(choice, Place { task: index, wait: position })),
      ])
    }
  }

  unicode.format_table(rows, [:left, :left, :right])
}

// Returns a message for each wait that sleeps although the file asks for a spin.
pub fn refusals(choice: Choice) -> List<Text> {
  claim result.is_empty() == choice.plan.spins_as_asked()

  set = choice.plan.set
  var messages = List<Text>()
  for index, task in set.tasks {
    for position, wait in task.waits {
      if not wait.is_spin_requested or choice.plan.modes[index][position] is :spin { continue }
      device = wait.device else panic("a request names a device")
      why = wording(set, reason_for(choice, Place { task: index, wait: position }))
      messages.push("task {task.name}, wait {position + 1}: {device} sleeps, since {why}")
    }
  }

  messages
}

fn wording(set: TaskSet, reason: Reason) -> Text {
  match reason {
    :requested => "the file asks for it"
    :cheap => "it's no longer than a sleep costs"
    :spin_helps => "spinning improves the bounds"
    :sleep_would_not_help => "sleeping wouldn't improve the bounds overall"
    :sleep_would_lose(task) => "sleeping would make {set.tasks[task].name} fail"
    :long => "it can outlast the spin limit"
    :spin_would_not_help => "spinning wouldn't improve the bounds overall"
    :spin_would_lose(task) => "spinning would make {set.tasks[task].name} fail"
  }
}

fn bounds_table(plan: Plan, findings: [Finding]) -> Text {
  asleep = Plan.all_sleeping(plan.set)
  var rows: List<List<Text>> = [
    [
      "task", "deadline", "if all slept", "as blocking", "as jitter", "bound", "simulated",
      "verdict",
    ],
  ]
  for index, task in plan.set.tasks {
    bounds = plan.bounds[index]
    rows.push([
      task.name,
      "{task.deadline}",
      bound_cell(asleep.bounds[index].best()),
      bound_cell(bounds.as_blocking),
      bound_cell(bounds.as_jitter),
      bound_cell(bounds.best()),
      "{findings[index].response}",
      verdict(plan.passes(index), findings[index].response, task.deadline),
    ])
  }

  unicode.format_table(rows, [:left, :right, :right, :right, :right, :right, :right])
}

// With too many open waits to try every combination, a task may fail that one of them would save.
fn untried_note(plan: Plan) -> Text {
  if plan.all_pass() or not plan.set.has_too_many_open_waits() { return "" }
  open = plan.set.open_wait_count()
  "Not every choice of waits was tried: {open} are open, and the limit is {max_open_waits}.\n"
}

// A simulation can show that a task is late, but only the analysis can show that it's safe.
fn verdict(passes: Bool, simulated: Int, deadline: Int) -> Str {
  if simulated > deadline { "late" } else if passes { "safe" } else { "may be late" }
}

fn span_cell(span: Span) -> Text {
  if span.shortest == span.longest { "{span.longest}" } else { "{span.shortest}..{span.longest}" }
}

fn bound_cell(bound: Int?) -> Text {
  if bound is some(ticks) { "{ticks}" } else { "-" }
}
