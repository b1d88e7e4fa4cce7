// Shows the timeline in which one task had its worst response.
import unicode
import ./chart
import ./search { Finding }
import ./simulator { Job, Outcome }
import ./task_set { Task }

const max_brief_jobs = 30

// A longer list of lengths pushes its own row's intervals along, and no other row's.
const max_lengths_width = 40

// Returns the task whose worst response took the largest share of its deadline, or the lowest of
// those if there's a tie.
pub fn most_pressed(tasks: [Task], findings: [Finding]) -> Int {
  claim every index, task in tasks {
    share = findings[index].response * tasks[result].deadline
    largest = findings[result].response * task.deadline
    if index <= result { share <= largest } else { share < largest }
  }

  var worst = 0
  for index, task in tasks {
    this_share = i128(findings[index].response) * tasks[worst].deadline
    worst_share = i128(findings[worst].response) * task.deadline
    if this_share >= worst_share { worst = index }
  }

  worst
}

// Lower tasks are left out, since they can't affect the one that's shown.
pub fn render(tasks: [Task], shown: Int, outcome: Outcome, is_full: Bool) -> Text {
  var jobs = outcome.jobs.filter(job => job.task <= shown)
  jobs.sort_by(job => (job.account.released, job.task))
  worst = jobs.first_where(
    job => job.task == shown and job.account.response() == outcome.worst[shown]
  ) else panic("the task's worst job was recorded")

  names = tasks[..=shown].map(task => task.name)
  var text = "Worst timeline found: {names[shown]} responds in {worst.account.response()}"
  text.add(", against a deadline of {tasks[shown].deadline}\n")
  if outcome.cut_off_at is some(time) {
    text.add("The simulation reached its limit at tick {time}, and stopped releasing jobs.\n")
  }

  "{text}{chart.draw(names, jobs, worst)}\n{jobs_table(names, jobs, worst, is_full)}"
}

fn jobs_table(names: [Text], jobs: [Job], worst: Job, is_full: Bool) -> Text {
  var header: List<Text> = ["job", "released", "finished", "response"]
  header += ["= running", "+ spinning", "+ suspended", "+ ready"]

  var rows: List<List<Text>> = [header], counts = List.filled(names.size, 0)
  for index, job in jobs {
    counts[job.task] += 1
    is_worst = job == worst
    if not is_full and not is_worst and index >= max_brief_jobs { continue }
    label = "{names[job.task]} {counts[job.task]}{if is_worst { " ^" } else { "" }}"
    rows.push(job_row(label, job))
  }

  if is_full {
    for index, cell in details_column(jobs) { rows[index].push(cell) }
  }

  text = unicode.format_table(rows, [unicode.Align.left] + List.filled(7, unicode.Align.right))
  left_out = jobs.size - (rows.size - 1)
  if left_out == 0 { return text }
  "{text}Add --full to see {left_out.with_noun("more job", "more jobs")}.\n"
}

fn job_row(label: Str, job: Job) -> List<Text> {
  account = job.account
  times = [account.released, account.until, account.response()]
  parts = [account.running, account.spinning, account.suspended, account.ready]
  var row: List<Text> = [label]
  for number in times { row.push("{number}") }
  for number in parts { row.push("{number}") }
  row
}

// Returns a heading, and then each job's lengths and intervals. They share the table's last column,
// which is the only one that isn't padded to its widest cell.
fn details_column(jobs: [Job]) -> List<Text> {
  var pairs: List<(Text, Text)> = [("lengths", "intervals")]
  for job in jobs {
    lengths = job.lengths.map(length => "{length}")
    intervals = job.intervals.map(each => "{each.activity.name} {each.from}..{each.to}")
    pairs.push((lengths.join(","), intervals.join(", ")))
  }

  widest = pairs.map(pair => pair.0.size).max() else panic("there's a heading")
  width = min(widest, max_lengths_width)
  pairs.map(((lengths, intervals)) => "{lengths.pad_end(width)}  {intervals}")
}
