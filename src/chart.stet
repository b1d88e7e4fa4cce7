// Draws a timeline as text, with a row for each task.
import unicode
import ./account { Activity }
import ./simulator { Job }

const max_columns = 80
const columns_per_label = 10

table symbol_of(activity: Activity) -> Str {
  :running   => "#"
  :spinning  => "~"
  :suspended => "-"
  :ready     => "."
}

// The ticks that a task spends on each activity in one column.
type Column = [Int; 4]

// Each task's jobs have to be in order. The marked one is underlined.
pub fn draw(names: [Text], jobs: [Job], marked: Job) -> Text {
  var end = marked.account.until
  for job in jobs { end = max(end, job.account.until) }
  scale = ticks_per_column(end)

  var rows: List<List<Text>> = [["tick", axis(end, scale)]]
  for task, columns in tally(names.size, jobs, end, scale) {
    rows.push([names[task], columns.map(column => symbol_for(column, scale)).join("").trim_end()])
  }

  first = marked.account.released / scale
  last = marked.account.until.ceil_div(scale)
  rows.push(["", " ".repeat(first) + "^".repeat(last - first)])
  unicode.format_table(rows, []) + legend(scale)
}

// Returns the least of 1, 2, 5, 10, 20 and so on that makes the chart fit.
fn ticks_per_column(end: Int) -> Int {
  var power = 1
  loop {
    for factor in [1, 2, 5] {
      if end.ceil_div(factor * power) <= max_columns { return factor * power }
    }

    power *= 10
  }
}

// A label that would run into the one before it is left out.
fn axis(end: Int, scale: Int) -> Text {
  var line = "0"
  for column in 0..=end / scale by columns_per_label {
    if column > line.size { line = "{line.pad_end(column)}{column * scale}" }
  }

  line
}

fn tally(task_count: Int, jobs: [Job], end: Int, scale: Int) -> List<List<Column>> {
  var rows = List.filled(task_count, List.filled(end.ceil_div(scale), [0; 4]))

  // A job that's queued behind another of its task is only drawn once that one is done.
  var drawn_until = List.filled(task_count, 0)
  for job in jobs {
    edit at = drawn_until[job.task]
    for interval in job.intervals {
      at = max(at, interval.from)
      while at < interval.to {
        column = at / scale
        next = min(interval.to, (column + 1) * scale)
        rows[job.task][column][Int(interval.activity)] += next - at
        at = next
      }
    }
  }

  rows
}

fn symbol_for(column: Column, scale: Int) -> Str {
  busy = column.sum()
  if busy == 0 { return " " }
  if 2 * busy < scale { return ":" }
  symbol_of(Activity.all.max_by(activity => column[Int(activity)]) else panic("there are four"))
}

fn legend(scale: Int) -> Text {
  symbols = Activity.all.map(activity => "{symbol_of(activity)} {activity.name}").join("   ")
  if scale == 1 { return "{symbols}   ^ the worst job\n" }
  "{symbols}   : mostly idle   ^ the worst job\nEach column shows what took most of {scale} ticks.\n"
}
