// Checks what the tool printed against the task file, using nothing else that the tool worked out.
import ./account { Activity }
import ./analysis { bounds_with }
import ./task_set { Mode, TaskSet }
import ./tick_model { ModelJob, expect_allowed_by_file, play_by_ticks }

// Returns the words of each row of the table whose header ends as given.
pub fn rows_of(output: Str, header_end: Str) -> List<List<Str>> {
  rest = output.cut_text("{header_end}\n").1 else panic("there's no such table")
  rest.cut_text("\n\n").0.lines().map(line => line.words().filter(word => word != "^"))
}

// A dash means that there's no bound.
pub fn number_in(cell: Str) -> Int {
  if cell == "-" { Int.max_value() } else { cell.to_int() else panic("it's not a number") }
}

// The output has to come from `--full`.
pub fn expect_true_timeline(output: Str, set: TaskSet, named_task: Int?) {
  modes = printed_modes(output, set)
  rows = rows_of(output, "intervals")
  var jobs = rows.map(row => ModelJob {
    task: set.tasks.find_where(task => task.name == row[0]) else panic("there's no such task"),
    released: number_in(row[2]),
    lengths: row[9].split(',').map(length => number_in(length)),
  })

  // The model only gets the printed jobs, so one that's missing would leave a delay unexplained.
  expect jobs.map(job => (job.released, job.task)).is_sorted()
  expect_allowed_by_file(set, modes, jobs)
  play_by_ticks(edit jobs, modes)
  for index, job in jobs {
    number = jobs[..=index].count(earlier => earlier.task == job.task)
    expect rows[index][1..].join(" ") == "{number} {description(job)}"
  }

  simulated = rows_of(output, "verdict").map(row => number_in(row[6]))
  shown = named_task else most_pressed(set, simulated)
  (name, deadline) = (set.tasks[shown].name, set.tasks[shown].deadline)
  expect output.contains(
    "{name} responds in {simulated[shown]}, against a deadline of {deadline}\n"
  )
  expect jobs.all(job => job.task <= shown)
  for task in 0..=shown {
    expect jobs.all(job => job.task != task or job.ticks.size <= simulated[task])
  }

  lines = job_lines(output)
  expect lines.count(line => line.has('^')) == 1
  worst = jobs[lines.find_where(line => line.has('^')) else panic("one is marked")]
  expect worst.task == shown and worst.ticks.size == simulated[shown]
  expect_chart(output, set, jobs, worst)
}

// Analyzes the printed choices afresh.
pub fn expect_true_bounds(output: Str, set: TaskSet) {
  rows = rows_of(output, "verdict")
  for task, bounds in bounds_with(set, printed_modes(output, set)) {
    expected = [bounds.as_blocking, bounds.as_jitter, bounds.best()]
    expect rows[task][3..6].map(cell => cell.to_int())
      == expected.map(bound => bound.map(ticks => Int(ticks)))
    expect (rows[task][7] == "safe") == bounds.meets(set.tasks[task].deadline)
  }
}

// What standard error has to say: each row of the table of waits that a `spin` line names in vain.
pub fn refusals_in(output: Str, input: Str) -> Text {
  if not output.contains("why\n") { return "" }
  var messages = ""
  for row in rows_of(output, "why") {
    if input.lines().has("spin {row[2]}") and row[4] != "spin" {
      messages.add(
        "midway: task {row[0]}, wait {row[1]}: {row[2]} sleeps, since {row[5..].join(" ")}\n"
      )
    }
  }

  messages
}

pub fn job_lines(output: Str) -> List<Str> {
  output.cut_text("+ ready").1.map(rest => rest.lines().split_off(1)) else panic("there's no table")
}

fn printed_modes(output: Str, set: TaskSet) -> List<List<Mode>> {
  if set.tasks.all(task => task.waits.is_empty()) { return set.tasks.map(_ => []) }
  rows = rows_of(output, "why")
  set.tasks.map(task => rows.filter(row => row[0] == task.name).map(row => {
    wait = task.waits[number_in(row[1]) - 1]
    choice = if wait.device is none { row[3] } else { row[4] }
    mode = Mode.from_name(choice) else panic("there's no such mode")
    expect mode is :sleep or wait.length.longest <= set.spin_limit
    mode
  }))
}

fn most_pressed(set: TaskSet, simulated: [Int]) -> Int {
  indexes = List.filled_by(simulated.size, task => task)
  indexes.last_where(task => indexes.all(other => {
    simulated[task] * set.tasks[other].deadline >= simulated[other] * set.tasks[task].deadline
  })) else panic("one share is the largest")
}

fn description(job: ModelJob) -> Text {
  times = [job.released, job.released + job.ticks.size, job.ticks.size]
  parts = [Activity.running, :spinning, :suspended, :ready].map(
    activity => job.ticks.count(tick => tick == activity)
  )
  var intervals = List<Text>(), from = job.released
  for stretch in job.ticks.chunks_by(tick => tick) {
    intervals.push("{stretch[0].name} {from}..{from + stretch.size}")
    from += stretch.size
  }

  "{joined(times, " ")} {joined(parts, " ")} {joined(job.lengths, ",")} {intervals.join(", ")}"
}

fn joined(numbers: [Int], separator: Str) -> Text {
  numbers.map(number => "{number}").join(separator)
}

fn expect_chart(output: Str, set: TaskSet, jobs: [ModelJob], worst: ModelJob) {
  scale = output.cut_text("took most of ").1.map(rest => number_in(rest.cut(' ').0)) else 1
  end = jobs.map(job => job.released + job.ticks.size).max() else panic("there's a job")
  columns = end.ceil_div(scale)
  expect columns <= 80

  // The axis comes first, then a row for each task, and then the marks.
  lines = (output.cut_text("\ntick").1 else panic("there's no chart")).lines()
  margin = "tick".size + (lines[0].find('0') else panic("the axis starts at 0"))
  for label in lines[0].words() {
    expect "tick{lines[0]} "[margin + number_in(label) / scale..].starts_with("{label} ")
  }

  for task in 0..=worst.task {
    row = lines[1 + task].pad_end(margin + columns)
    expect row.size == margin + columns and row[..margin].trim() == set.tasks[task].name
    for column in 0..columns {
      ticks = List.filled_by(scale, tick => activity_at(jobs, task, column * scale + tick))
      expect symbols_for(ticks).has(row[margin + column])
    }
  }

  marks = List.filled_by(columns, column => {
    overlaps =
      worst.released < (column + 1) * scale and column * scale < worst.released + worst.ticks.size
    if overlaps { "^" } else { " " }
  })

  expect lines[2 + worst.task] == "{" ".repeat(margin)}{marks.join("")}".trim_end()
  expect lines[3 + worst.task].starts_with("# running   ~ spinning   - suspended   . ready")
}

// What the task's oldest unfinished job is doing.
fn activity_at(jobs: [ModelJob], task: Int, tick: Int) -> Activity? {
  for job in jobs {
    if job.task == task and job.ticks.get(tick - job.released) is some(activity) { return activity }
  }

  none
}

// Any of the activities that tie for most of a column will do.
fn symbols_for(ticks: [Activity?]) -> List<u8> {
  idle = ticks.count(tick => tick is none)
  if idle == ticks.size { return [' '] }
  if 2 * idle > ticks.size { return [':'] }

  legend: List<(Activity, u8)> = [
    (:running, '#'),
    (:spinning, '~'),
    (:suspended, '-'),
    (:ready, '.'),
  ]
  counts = legend.map(((activity, symbol)) => (ticks.count(tick => tick == activity), symbol))
  counts.filter(mine => counts.all(other => mine.0 >= other.0)).map(each => each.1)
}

// Without `--full`, only the list of jobs changes. It has the first 30 and the worst one.
pub fn expect_shortened(brief: Str, full: Str) {
  expect brief.cut_text("\njob ").0 == full.cut_text("\njob ").0

  var kept = List<Text>(), left_out = 0
  for index, line in job_lines(full) {
    if index < 30 or line.has('^') {
      kept.push(line.words().list()[..9 + line.count("^")].join(" "))
    } else {
      left_out += 1
    }
  }

  if left_out > 0 {
    kept.push("Add --full to see {left_out} more job{if left_out > 1 { "s" } else { "" }}.")
  }

  expect job_lines(brief).map(line => line.words().list().join(" ")) == kept
}
