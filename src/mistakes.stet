// What can be wrong with a task file, and the words that tell the user so.

// Lines count from 1.
pub type Mistake = no_tasks | on_line(Int, Problem)

pub type Problem =
  | unknown_line
  | bad_line_ending
  | bad_setting
  | repeated_setting
  | bad_heading
  | bad_name
  | bad_device
  | stray_char(Char)
  | unit_as_device
  | repeated_name
  | shared_device(device: Text, earlier_task: Text)
  | bad_number
  | zero_time
  | backward_range
  | expected_run
  | expected_wait
  | job_too_long
  | bad_keep
  | unknown_task
  | broken_keep
  | bad_spin
  | unknown_device

pub fn Mistake.message(self) -> Text {
  match self {
    :no_tasks => "the input has no tasks"
    :on_line(line, problem) => "line {line}: {problem.message()}"
  }
}

fn Problem.message(self) -> Text {
  match self {
    :unknown_line => "expected `task`, `keep`, `spin`, `sleep_cost` or `spin_limit`"
    :bad_line_ending => "a line has to end with LF or CR LF"
    :bad_setting => "expected one number after the setting's name"
    :repeated_setting => "this setting was already given"
    :bad_heading => "expected `task NAME period TICKS [deadline TICKS]: SEGMENTS`"
    :bad_name => "a name can't have control characters"
    :bad_device => "a wait's length can't have a space, and a device's name needs a letter"
    :stray_char(char) =>
      "a device's name has {code_point(char)}, which is neither ASCII nor a letter"
    :unit_as_device => "times are in ticks, and a unit can't be a device's name"
    :repeated_name => "an earlier task has this name"
    :shared_device(device, earlier_task) => "task {earlier_task} also names the device {device}; "
      + "count the queueing in the waits, and give the devices different names or none"
    :bad_number => "expected a whole number of ticks, at most 1000000000000"
    :zero_time => "a period, a deadline or a run has to be at least 1 tick"
    :backward_range => "a range has to start with its shorter end"
    :expected_run => "expected `run TICKS`, first and after each wait"
    :expected_wait => "expected `wait TICKS [DEVICE]` between two runs"
    :job_too_long => "a job and its sleep costs can take at most 1000000000000 ticks in all"
    :bad_keep => "expected `keep NAME above NAME`"
    :unknown_task => "both names have to be those of tasks"
    :broken_keep => "the file has to have the first task above the second already"
    :bad_spin => "expected `spin DEVICE`"
    :unknown_device => "no wait names this device"
  }
}

fn code_point(char: Char) -> Text { "U+{Int(char).hex(4).upper_ascii()}" }
