// midway [FILE]
//
// Bounds and simulates real-time tasks that pause midway to wait for a device.
import cli
import io
import system
import ./choice { Choice }
import ./chooser
import ./mistakes { Mistake }
import ./priorities
import ./proofs/choices { can_be_all_safe }
import ./report
import ./search
import ./simulator
import ./task_file { TaskFile }
import ./task_set { TaskSet, count_open_waits, shares_no_device }
import ./timeline

// No simulated run goes unchecked.
claim never uses simulator.Simulator.play except [search.play_checked]

const exit_not_safe = 1
const exit_bad_input = 2
const exit_output_lost = 3
const exit_spin_refused = 4

// Chooses which waits spin, bounds each task's response time, and looks for the worst timeline.
// It reads FILE or standard input, with a line like this for each task, highest priority first:
//
//   task arm period 100 deadline 80: run 5, wait 2..9 camera, run 7
data Options {
  file: cli.FileOrDash?,
  task: Text?,  // show this task's worst timeline, and not that of the one most pressed for time
  full: Bool,  // list every job of the timeline, with its lengths and exact intervals
  segments: search.Budget = search.default_budget,  // simulate about N segments for each task
  seed: Int = 0,  // start the search's random choices from N
  order: Bool,  // print the file in an order of priorities that makes every task safe
} where not order or (task is none and not full), "--order can't be used with --task or --full"

Options is cli.Cli { file as "FILE", task as "--task NAME" }

type BadInput { message: Text }
type NoOrder { message: Text }

fn read_text(file: cli.FileOrDash?) -> Text {
  bytes = io.reader_or_stdin(file?.path()).read_all() catch error {
    fail BadInput { message: "{error}" }
  }

  bytes.into_text() else fail BadInput { message: "the input isn't UTF-8" }
}

fn find_task(set: TaskSet, name: Str) -> Int {
  set.tasks.find_where(task => task.name == name)
    else fail BadInput { message: "there's no task named {name}" }
}

data Answer { text: Text, refusals: List<Text>, exit_code: u8 }

// The choice is that of the tasks that the text is about.
fn Answer.new(take text: Text, choice: Choice) -> Answer {
  claim result.text == old text, is_exit_code_for(result.exit_code, choice)

  refusals = report.refusals(choice)
  if not choice.plan.all_pass() { return Answer { text, refusals, exit_code: exit_not_safe } }
  Answer { text, exit_code: if refusals.is_empty() { 0 } else { exit_spin_refused }, refusals }
}

spec fn is_exit_code_for(code: u8, choice: Choice) -> Bool {
  (code == 0) == (choice.plan.is_all_safe() and choice.plan.spins_as_asked())
    and (code == 1) == not choice.plan.is_all_safe()
}

fn answer(options: Options) -> Answer {
  file = task_file.parse(read_text(options.file))
  var named_task: Int? = none
  if options.task is some(name) { named_task = find_task(file.set, name) }

  // Every other mistake is reported before these.
  file.check_references()
  if options.order { in_working_order(file) } else { full_report(file.set, named_task, options) }
}

fn in_working_order(file: TaskFile) -> Answer {
  claim if succeeds {
    task_file.parse(result.text) returns printed
      and chooser.choose(printed.set).plan.is_all_safe()
      and is_exit_code_for(result.exit_code, chooser.choose(printed.set))
  }

  found = priorities.find_order(file.set, file.keeps()) catch failure {
    fail NoOrder {
      message: match failure {
        :hopeless(task) => "no order works: {file.set.tasks[task].name} isn't safe even at the top"
        :impossible => "no order works"
        :not_found => "no order found, but not every order was tried"
      },
    }
  }

  text = file.text_in_order(found.order)
  if not reads_as(text, file.set.reordered(found.order)) { panic("the new file has to read back") }
  Answer(text, found.choice)
}

fn reads_as(text: Str, set: TaskSet) -> Bool {
  file = task_file.parse(text) catch _ { return false }
  file.check_references() catch _ { return false }
  file.set == set
}

fn full_report(set: TaskSet, named_task: Int?, options: Options) -> Answer {
  proved require shares_no_device(set.tasks)
  claim is_exit_code_for(result.exit_code, chooser.choose(set))
  claim if count_open_waits(set) <= 16 and can_be_all_safe(set) { result.exit_code != 1 }

  choice = chooser.choose(set)
  findings = search.find_worst(choice.plan, options.segments, options.seed)
  shown = named_task else timeline.most_pressed(set.tasks, findings)
  outcome = search.replay(choice.plan, options.segments, findings[shown])
  tables = report.render(choice, findings)
  Answer("{tables}\n{timeline.render(set.tasks, shown, outcome, options.full)}", choice)
}

fn report_error(exit_code: u8, message: Str) -> u8 {
  io.report(exit_code, "midway: {system.unquoted_line(message)}")
}

fn main() -> u8 {
  options = cli.read<Options>("midway") catch error { return cli.report(error) }
  found = answer(options) catch error {
    return match error {
      BadInput(bad) => report_error(exit_bad_input, bad.message)
      Mistake(mistake) => report_error(exit_bad_input, mistake.message())
      NoOrder(reason) => report_error(exit_not_safe, reason.message)
    }
  }

  io.with_stdout(print => print(found.text)) catch error {
    return report_error(exit_output_lost, "the output is incomplete: {error.text()}")
  }

  for refusal in found.refusals { io.print_error("midway: {refusal}") }
  found.exit_code
}
