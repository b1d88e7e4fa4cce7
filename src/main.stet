// midway [FILE]
//
// Bounds and simulates real-time tasks that pause midway to wait for a device.
import cli
import io
import system
import ./chooser
import ./report
import ./task_file
import ./task_set { TaskSet }

const exit_not_safe = 1
const exit_bad_input = 2
const exit_output_lost = 3

// Bounds the response times of the tasks in FILE, or on standard input.
data Options { file: cli.FileOrDash? }

Options is cli.Cli { file as "FILE" }

type BadInput { message: Text }

fn read_task_set(file: cli.FileOrDash?) -> TaskSet {
  bytes = io.reader_or_stdin(file?.path()).read_all() catch error {
    fail BadInput { message: "{error}" }
  }

  text = bytes.utf8() else fail BadInput { message: "the input isn't UTF-8" }
  task_file.parse(text) catch error {
    fail BadInput {
      message: match error {
        task_file.InvalidLine(line) => "line {line.number}: {line.problem.message}"
        task_file.NoTasks(_) => "the input has no tasks"
      },
    }
  }
}

fn report_error(exit_code: u8, message: Str) -> u8 {
  io.report(exit_code, "midway: {system.unquoted_line(message)}")
}

fn main() -> u8 {
  options = cli.read<Options>("midway") catch error { return cli.report(error) }
  set = read_task_set(options.file) catch error {
    return report_error(exit_bad_input, error.message)
  }

  choice = chooser.choose(set)
  output = report.render(choice)
  io.with_stdout(print => print(output)) catch error {
    return report_error(exit_output_lost, "the output is incomplete: {error.text()}")
  }

  for task in 0..choice.plan.set.tasks.size {
    if not choice.plan.passes(task) { return exit_not_safe }
  }

  0
}
