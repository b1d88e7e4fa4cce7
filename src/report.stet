// Lays out the results as text.
import unicode
import ./analysis { Bounds }
import ./task_set { TaskSet }

pub fn bounds_table(set: TaskSet, all_bounds: [Bounds]) -> Text {
  var rows: List<List<Text>> = [
    ["task", "deadline", "as blocking", "as jitter", "bound", "verdict"],
  ]
  for index, task in set.tasks {
    bounds = all_bounds[index]
    rows.push([
      task.name,
      "{task.deadline}",
      bound_cell(bounds.as_blocking),
      bound_cell(bounds.as_jitter),
      bound_cell(bounds.best()),
      if bounds.meets(task.deadline) { "safe" } else { "may be late" },
    ])
  }

  unicode.format_table(rows, [:left, :right, :right, :right, :right])
}

fn bound_cell(bound: Int?) -> Text {
  if bound is some(ticks) { "{ticks}" } else { "-" }
}
