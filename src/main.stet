// midway [FILE]
//
// Bounds and simulates real-time tasks that pause midway to wait for a device.
import cli
import io
import system
import ./chooser
import ./report
import ./search
import ./task_file
import ./task_set { TaskSet }

const exit_not_safe = 1
const exit_bad_input = 2
const exit_output_lost = 3

// Chooses which waits spin, bounds each task's response time, and looks for the worst timeline.
// It reads FILE or standard input, with a line like this for each task, highest priority first:
//
//   task arm period 100 deadline 80: run 5, wait 2..9 camera, run 7
data Options {
  file: cli.FileOrDash?,
  // simulate about N jobs in the search for each task's worst case
  jobs: search.Budget = search.default_budget,
  seed: Int = 0,  // start the search's random choices from N
}

Options is cli.Cli { file as "FILE" }

type BadInput { message: Text }

fn read_task_set(file: cli.FileOrDash?) -> TaskSet {
  bytes = io.reader_or_stdin(file?.path()).read_all() catch error {
    fail BadInput { message: "{error}" }
  }

  text = bytes.utf8() else fail BadInput { message: "the input isn't UTF-8" }
  task_file.parse(text) catch error {
    fail BadInput {
      message: match error {
        task_file.InvalidLine(line) => "line {line.number}: {line.problem.message}"
        task_file.NoTasks(_) => "the input has no tasks"
      },
    }
  }
}

fn report_error(exit_code: u8, message: Str) -> u8 {
  io.report(exit_code, "midway: {system.unquoted_line(message)}")
}

fn main() -> u8 {
  options = cli.read<Options>("midway") catch error { return cli.report(error) }
  set = read_task_set(options.file) catch error {
    return report_error(exit_bad_input, error.message)
  }

  choice = chooser.choose(set)
  findings = search.find_worst(choice.plan, options.jobs, options.seed)
  output = report.render(choice, findings)
  io.with_stdout(print => print(output)) catch error {
    return report_error(exit_output_lost, "the output is incomplete: {error.text()}")
  }

  for task in 0..choice.plan.set.tasks.size {
    if not choice.plan.passes(task) { return exit_not_safe }
  }

  0
}
