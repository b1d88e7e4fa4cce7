// Lays out the results as text.
import unicode
import ./plan { Plan }

pub fn bounds_table(plan: Plan) -> Text {
  var rows: List<List<Text>> = [
    ["task", "deadline", "as blocking", "as jitter", "bound", "verdict"],
  ]
  for index, task in plan.set.tasks {
    bounds = plan.bounds[index]
    rows.push([
      task.name,
      "{task.deadline}",
      bound_cell(bounds.as_blocking),
      bound_cell(bounds.as_jitter),
      bound_cell(bounds.best()),
      if plan.passes(index) { "safe" } else { "may be late" },
    ])
  }

  unicode.format_table(rows, [:left, :right, :right, :right, :right])
}

fn bound_cell(bound: Int?) -> Text {
  if bound is some(ticks) { "{ticks}" } else { "-" }
}
