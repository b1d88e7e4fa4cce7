// Reads a task file, which has lines such as these:
//
//   sleep_cost 2
//   spin_limit 10
//   task arm period 100 deadline 80: run 5, wait 2..9 camera, run 7
//   keep arm above log
//   spin camera
import unicode
import ./mistakes { Mistake, Problem }
import ./task_set {
  Keep, PositiveTicks, RunSpan, Span, Task, TaskSet, Ticks, Wait, max_ticks, shares_no_device,
}

const byte_order_mark = "\u{feff}"

// The micro sign and the Greek mu look the same.
const units: List<Text> = ["s", "ms", "us", "\u{b5}s", "\u{3bc}s", "ns", "sec", "msec", "usec"]

pub type TaskFile {
  pub readonly set: TaskSet,
  text: Text,
  line_of_task: Map<Text, Int>,
  reference_lines: List<ReferenceLine>,
}

// A `keep` or `spin` line refers to tasks or to a device. Its names can only be checked once all of
// the tasks have been read.
type Reference = keep(higher: Text, lower: Text) | spin(device: Text)
type ReferenceLine { number: Int, reference: Reference }

// What has been read so far.
type Draft {
  tasks: List<Task> = [],
  line_of_task: Map<Text, Int> = Map(),
  task_of_device: Map<Text, Int> = Map(),  // a position in `tasks`
  sleep_cost: Ticks? = none,
  spin_limit: Ticks? = none,
  reference_lines: List<ReferenceLine> = [],
}

// Every device that a task names is on record as that task's.
spec fn Draft.records_devices(self) -> Bool {
  every index, task in @tasks {
    every wait in task.waits {
      if wait.device is some(device) { @task_of_device.get(device) == index }
    }
  }
}

// This only checks the form of a `keep` or `spin` line, and leaves the rest to `check_references`.
pub fn parse(text: Str) -> TaskFile {
  claim if succeeds { shares_no_device(result.set.tasks) }

  var draft = Draft {}
  for index, line in text.trim_prefix(byte_order_mark).lines() {
    invariant draft.records_devices()

    number = index + 1
    draft.add_line(number, line) catch problem { fail Mistake.on_line(number, problem) }
  }

  if draft.tasks.is_empty() { fail Mistake.no_tasks }

  // This waits until the end, since the sleep cost may come after the tasks.
  sleep_cost = draft.sleep_cost else 0
  for task in draft.tasks {
    if longest_job(task, sleep_cost) > max_ticks {
      fail Mistake.on_line(draft.line_of_task[task.name], :job_too_long)
    }
  }

  requested = draft.requested_devices()
  tasks = draft.tasks.map(task => with_spin_requests(task, requested))
  TaskFile {
    set: TaskSet { tasks, sleep_cost, spin_limit: draft.spin_limit else max_ticks },
    text,
    line_of_task: draft.line_of_task,
    reference_lines: draft.reference_lines,
  }
}

fn Draft.requested_devices(self) -> Set<Text> {
  var devices = Set<Text>()
  for line in @reference_lines {
    if line.reference is :spin(device) { devices.add(device) }
  }

  devices
}

fn with_spin_requests(task: Task, devices: Set<Text>) -> Task {
  waits = task.waits.map(wait => {
    Wait { ..wait, is_spin_requested: wait.device is some(device) and devices.has(device) }
  })

  Task { ..task, waits }
}

// Fails at the first `keep` line that doesn't hold already, or `spin` line whose device no wait
// names.
pub fn TaskFile.check_references(self) {
  devices = Set.of(@set.tasks.flat_map(task => task.waits.filter_map(wait => wait.device)))
  for line in @reference_lines {
    match line.reference {
      :keep(first, second) => {
        (some(higher), some(lower)) = (@line_of_task.get(first), @line_of_task.get(second))
          else fail Mistake.on_line(line.number, :unknown_task)
        if higher >= lower { fail Mistake.on_line(line.number, :broken_keep) }
      }
      :spin(device) => {
        if not devices.has(device) { fail Mistake.on_line(line.number, :unknown_device) }
      }
    }
  }
}

// Returns what the `keep` lines say, without repeats. The file has to pass `check_references`.
pub fn TaskFile.keeps(self) -> List<Keep> {
  var position_of = Map<Text, Int>(), keeps = Set<Keep>()
  for position, task in @set.tasks { position_of[task.name] = position }
  for line in @reference_lines {
    :keep(higher, lower) = line.reference else continue
    keeps.add(Keep { higher: position_of[higher], lower: position_of[lower] })
  }

  keeps.keys()
}

// Returns the file with its task lines in another order. All else stays, even those lines' endings.
pub fn TaskFile.text_in_order(self, order: [Int]) -> Text {
  // `parse` accepts two marks, since it drops one and `lines` drops another.
  body = @text.trim_prefix(byte_order_mark).trim_prefix(byte_order_mark)
  lines = body.lines()
  var pieces = body.split('\n').map(piece => Text(piece))  // These still have the CR of a CR LF.
  for place, task in order {
    from = @line_of_task[@set.tasks[task].name] - 1
    to = @line_of_task[@set.tasks[place].name] - 1
    pieces[to] = lines[from] + pieces[to][lines[to].size..]
  }

  @text[..@text.size - body.size] + pieces.join("\n")
}

fn Draft.add_line(edit self, number: Int, whole_line: Str) {
  claim if succeeds and (old self).records_devices() { @records_devices() }

  line = without_comment(whole_line)
  words = line.words().list()
  match words {
    [] => {}
    ["sleep_cost", ..] => set_once(edit @sleep_cost, words[1..])
    ["spin_limit", ..] => set_once(edit @spin_limit, words[1..])
    ["task", ..] => @add_task(number, parse_task(line))
    ["keep", higher, "above", lower] =>
      @reference_lines.push(ReferenceLine { number, reference: :keep(higher, lower) })
    ["keep", ..] => fail Problem.bad_keep
    ["spin", device] => @reference_lines.push(ReferenceLine { number, reference: :spin(device) })
    ["spin", ..] => fail Problem.bad_spin
    else => fail Problem.unknown_line
  }
}

fn Draft.add_task(edit self, line: Int, take task: Task) {
  claim if succeeds and (old self).records_devices() { @records_devices() }

  if @line_of_task.has(task.name) { fail Problem.repeated_name }
  for at, wait in task.waits {
    invariant if (old self).records_devices() { @records_devices() }
    invariant every done in task.waits[..at] {
      if done.device is some(name) { @task_of_device.get(name) == @tasks.size }
    }

    device = wait.device else continue
    user = @task_of_device.get_or_insert(device, @tasks.size)
    if user != @tasks.size { fail Problem.shared_device(device, @tasks[user].name) }
  }

  @line_of_task[task.name] = line
  @tasks.push(task)
}

// An editor may show any of these characters as the end of a line, so what follows one might not
// be meant as part of the comment.
fn without_comment(line: Str) -> Str {
  (rest, some(comment)) = line.cut('#') else return line
  for char in comment.trim_end().chars {
    if char is '\r' | '\u{b}' | '\u{c}' | '\u{85}' | '\u{2028}' | '\u{2029}' {
      fail Problem.bad_line_ending
    }
  }

  rest
}

fn set_once(edit setting: Ticks?, values: [Str]) {
  [value] = values else fail Problem.bad_setting
  if setting is not none { fail Problem.repeated_setting }
  setting = parse_ticks(value)
}

fn parse_task(line: Str) -> Task {
  (heading, some(segments)) = line.cut(':') else fail Problem.bad_heading
  (name, period, deadline) = match heading.words().list() {
    ["task", word, "period", every] => (word, every, every)
    ["task", word, "period", every, "deadline", due] => (word, every, due)
    else => fail Problem.bad_heading
  }

  var runs = List<RunSpan>(), waits = List<Wait>()
  for segment in segments.split(',') {
    words = segment.words().list()
    if runs.size == waits.size {
      runs.push(parse_run(words))
    } else {
      waits.push(parse_wait(words))
    }
  }

  if runs.size == waits.size { fail Problem.expected_run }
  Task {
    name: parse_name(name),
    period: parse_positive(period),
    deadline: parse_positive(deadline),
    runs,
    waits,
  }
}

fn parse_run(words: [Str]) -> RunSpan {
  ["run", length] = words else fail Problem.expected_run
  RunSpan.of(parse_span(length)) else fail Problem.zero_time
}

fn parse_wait(words: [Str]) -> Wait {
  match words {
    ["wait", length] => Wait { length: parse_span(length) }
    ["wait", length, device] => Wait { length: parse_span(length), device: parse_device(device) }
    else => fail Problem.expected_wait
  }
}

fn parse_device(word: Str) -> Text {
  name = parse_name(word)

  // A word with no letter may be the rest of the length, as in `wait 2 ..90`.
  (_, from_first_letter) = unicode.split_prefix_where(name, char => not unicode.is_letter(char))
  if from_first_letter.is_empty() { fail Problem.bad_device }

  // Any other character may be invisible, and make one device pass for two.
  for char in name.chars {
    if not (char is '\0'..='\u{7f}' or unicode.is_letter(char)) { fail Problem.stray_char(char) }
  }

  if units.has(from_first_letter.lower_ascii()) { fail Problem.unit_as_device }
  name
}

// Names are printed, so they mustn't be able to steer the terminal.
fn parse_name(word: Str) -> Text {
  if word.chars.any(char => char.is_unsafe_to_print()) { fail Problem.bad_name }
  word
}

// Reads "5" or "2..9".
fn parse_span(word: Str) -> Span {
  (first, second) = word.cut_text("..")
  shortest = parse_ticks(first)
  longest = parse_ticks(second else first)
  if shortest > longest { fail Problem.backward_range }
  Span { shortest, longest }
}

fn parse_positive(word: Str) -> PositiveTicks {
  PositiveTicks.of(parse_ticks(word)) else fail Problem.zero_time
}

fn parse_ticks(word: Str) -> Ticks {
  number = word.parse_digits(10) else fail Problem.bad_number
  Ticks.of(number) else fail Problem.bad_number
}

fn longest_job(task: Task, sleep_cost: Ticks) -> i128 {
  var total = i128(sleep_cost) * task.waits.size
  for run in task.runs { total += run.longest }
  for wait in task.waits { total += wait.length.longest }
  total
}
