import ./samples { sample_text }

const every_part = """
  # A comment, and then a blank line.

  task arm period 100 deadline 80: run 5, wait 2..9 camera, run 1..7  # another comment
  task log period 500:run 3,wait 0,run 4
  sleep_cost 2
  spin_limit 10
  keep arm above log
  spin camera
  """

fn span(shortest: Ticks, longest: Ticks) -> Span { Span { shortest, longest } }

test "reads every part of the format" {
  arm = Task {
    name: "arm",
    period: 100,
    deadline: 80,
    runs: [span(5, 5), span(1, 7)],
    waits: [Wait { length: span(2, 9), device: "camera", is_spin_requested: true }],
  }

  log = Task {
    name: "log",
    period: 500,
    deadline: 500,
    runs: [span(3, 3), span(4, 4)],
    waits: [Wait { length: span(0, 0) }],
  }

  expect parse(every_part).set == TaskSet { tasks: [arm, log], sleep_cost: 2, spin_limit: 10 }
}

test "sleeping is free and any wait may spin, unless the file says otherwise" {
  set = parse("task a period 5: run 1").set
  expect set.sleep_cost == 0 and set.spin_limit == max_ticks
}

test "reads a file that was saved on Windows" {
  expect parse("\u{feff}" + every_part.replace("\n", "\r\n")).set == parse(every_part).set
}

// Returns what's wrong with a line that follows two good ones.
fn problem_with(line: Str) -> Problem? {
  _ = parse("task first period 9: run 1\nspin_limit 3\n{line}") catch mistake {
    :on_line(number, problem) = mistake else panic("the first line is a task")
    expect number == 3
    return problem
  }

  none
}

test problem_with {
  "job a period 5: run 1"                        => :unknown_line
  "sleep_cost"                                   => :bad_setting
  "sleep_cost 1 2"                               => :bad_setting
  "spin_limit 3"                                 => :repeated_setting
  "task a period 5 run 1"                        => :bad_heading
  "task a deadline 5: run 1"                     => :bad_heading
  "task a\u{1b}[2J period 5: run 1"              => :bad_name
  "task a period 5: run 1, wait 1 \u{7}, run 1"  => :bad_name
  "task a period 5: run 1, wait 1 \u{a0}a\u{202e}, run 1" => :bad_name
  "task a\u{a0} period 5: run 1"                 => none
  "task first period 5: run 1"                   => :repeated_name
  "task a period -5: run 1"                      => :bad_number
  "task a period 5: run 1.5"                     => :bad_number
  "task a period 5: run 1.."                     => :bad_number
  "task a period 1000000000001: run 1"           => :bad_number
  "task a period 99999999999999999999999: run 1" => :bad_number
  "task a period 0: run 1"                       => :zero_time
  "task a period 5 deadline 0: run 1"            => :zero_time
  "task a period 5: run 0..2"                    => :zero_time
  "task a period 5: run 3..2"                    => :backward_range
  "task a period 5:"                             => :expected_run
  "task a period 5: wait 1, run 1"               => :expected_run
  "task a period 5: run 1, wait 1"               => :expected_run
  "task a period 5: run 1, run 1"                => :expected_wait
  "task a period 5: run 999999999998, wait 1, run 1" => none
  "task a period 5: run 999999999998, wait 1..2, run 1" => :job_too_long
  "task a period 1000000000000: run 1000000000000" => none
  "keep"                                         => :bad_keep
  "keep first above"                             => :bad_keep
  "keep first below a"                           => :bad_keep
  "keep first above a b"                         => :bad_keep
  "spin"                                         => :bad_spin
  "spin # adc"                                   => :bad_spin
  "spin adc pwm"                                 => :bad_spin
}

test "a sleep cost that comes later counts toward a job's length" {
  expect parse(
    "task a period 5: run 1, wait 1, run 1\nsleep_cost 999999999998"
  ) fails Mistake.on_line(1, :job_too_long)
}

test "the rest of a wait's length isn't taken for its device" {
  length = each("2 ..90", "10 000", "2 90", "2 -90", "2 \u{2026}90")
  expect problem_with("task a period 99: run 1, wait {length}, run 1") == :bad_device
}

test "a device's name may start with any ASCII, and be in any script" {
  device = each("3d_camera", "0x48", "/dev/ttyS0", "valve2", "\u{9600}", "mj\u{f6}lk")
  expect parse("task a period 9: run 1, wait 2 {device}, run 1").set.tasks[0].waits[0].device
    == device
}

test "a device's name may contain a unit, and a task may be named for one" {
  device = each("s1", "rms", "ms.", "a5ms", "secs", "\u{39c}s")
  expect parse("task ms period 9: run 1, wait 2 {device}, run 1").set.tasks[0].waits[0].device
    == device
}

test "a comment that ends with a bare CR doesn't hide the next task" {
  expect problem_with("task a period 10: run 2  # urgent\rtask b period 10: run 9")
    == :bad_line_ending
}

expect parse("# nothing\nsleep_cost 1") fails Mistake.no_tasks

test "a damaged file is read or rejected, and never panics" (position: u16, new_byte: u8?) {
  var input = copy every_part.bytes
  index = Int(position) % input.size
  if new_byte is some(byte) { input[index] = byte } else { input.truncate(index) }
  set = parse(input.utf8_lossy()).set catch _ { return }
  expect 1 <= set.tasks.size <= 2
}

test "a stray space is rejected or ignored, and never changes a time" (seed: Int) {
  text = sample_text(seed, 3, 200)
  meant = parse(text).set
  for at in 0..=text.size {
    set = parse("{text[..at]} {text[at..]}").set catch _ { continue }
    expect set == meant
  }
}

test "a time with a unit is rejected, wherever it is and however it's spaced" (
  seed: Int,
  capitals: [Bool; 4],
) {
  unit = each("s", "ms", "us", "\u{b5}s", "\u{3bc}s", "ns", "sec", "msec", "usec")
  var written = ""
  for at, char in unit.char_list() {
    written.push_char(if capitals[at] { char.upper_ascii() } else { char })
  }

  text = sample_text(seed, 2, 200)
  for end in 1..text.size {
    if not text[end - 1].is_digit() or text[end] is not ' ' | ',' | ':' | '\n' { continue }
    start = (text[..end].find_last(' ') else panic("a word comes first")) + 1
    if not text[start].is_digit() { continue }  // It's a task's name.

    // The space may also fall inside the time, as in `2 ..90ms`.
    for space in start..=end {
      _ = parse("{text[..space]} {text[space..end]}{written}{text[end..]}") catch mistake {
        expect mistake is :on_line(_, problem)
          and problem is not :stray_char(_) | :shared_device(_, _)
        continue
      }

      panic("the unit was accepted")
    }
  }
}

// These are all of Unicode's line endings, and one that converting a file twice can leave.
test "no line is lost, however the line before it ends" {
  ending = each("\n", "\r\n", "\r", "\u{b}", "\u{c}", "\u{85}", "\u{2028}", "\u{2029}", "\r\r\n")
  comment = each("", "#", "  # a comment")
  lines = every_part.lines()
  at = each(1..lines.size)
  text = "{lines[..at].join("\n")}{comment}{ending}{lines[at..].join("\n")}"
  set = parse(text).set catch _ {
    expect not ending.ends_with("\n")
    return
  }

  expect set == parse(every_part).set
}

const three_tasks = "task a period 9: run 1\ntask above period 9: run 1\ntask c period 9: run 1\n"

test "a keep line may be anywhere, and may be repeated" {
  text = "keep a above c  # first\n{three_tasks} keep  above\tabove c\nkeep a above c"
  file = parse(text)
  expect file.check_references() succeeds
  expect file.keeps() == [Keep { higher: 0, lower: 2 }, Keep { higher: 1, lower: 2 }]
}

// Returns what's wrong with a line that comes between a good keep line and two bad ones.
fn problem_with_keep(line: Str) -> Problem {
  file = parse("keep a above c\n{line}\n{three_tasks}keep c above a\nkeep x above y")
  file.check_references() catch mistake {
    :on_line(number, problem) = mistake else panic("the file has tasks")
    expect number == 2
    return problem
  }

  panic("the last lines are always wrong")
}

test problem_with_keep {
  "keep a above b" => :unknown_task
  "keep A above c" => :unknown_task
  "keep c above a" => :broken_keep
  "keep a above a" => :broken_keep
}

test "a spin line marks just the waits that name its device, wherever it is" {
  tasks = """
    task a period 99: run 1, wait 1 valve, run 1, wait 1 Valve, run 1, wait 1, run 1
    task valve period 99: run 1, wait 1 adc, run 1, wait 1 valve2, run 1, wait 1 adc, run 1
    """
  file = parse("spin valve  # polled\n{tasks}\n spin\tadc\nspin valve")
  expect file.check_references() succeeds
  expect file.keeps().is_empty()
  expect file.set.tasks.map(task => task.waits.map(wait => wait.is_spin_requested))
    == [[true, false, false], [true, false, true]]
}

test "a spin line has to have a device's exact name" {
  name = each("ADC", "ad", "adc,adc", "motor", "5", "ms", "adc\u{a0}")
  file = parse("spin adc\nspin {name}\ntask motor period 9: run 1, wait 5 adc, run 1\nspin pwm")
  expect file.check_references() fails Mistake.on_line(2, :unknown_device)
}

test "task lines trade places, and every other byte stays where it is" {
  marks = each("", "\u{feff}", "\u{feff}\u{feff}")
  (first, second) = (each("\n", "\r\n"), each("\n", "\r\n"))
  last = each("", "\n", "\r\n", "\n\n# the end")
  tasks = [
    "task a period 9: run 1",
    " \ttask  b period 9:run 2  # caf\u{e9} ",
    "task c period 9: run 3\r ",
  ]
  between = "# task x period 9: run 1\r\n\nsleep_cost 1 \n spin  adc\n"
  file = parse("{marks}{tasks[0]}{first}{between}{tasks[1]}{second}{tasks[2]}{last}")
  order = each([0, 1, 2], [1, 2, 0], [2, 0, 1], [2, 1, 0])
  moved = order.map(task => tasks[task])
  text = file.text_in_order(order)
  expect text == "{marks}{moved[0]}{first}{between}{moved[1]}{second}{moved[2]}{last}"
  expect parse(text).set == file.set.reordered(order)
}

test "a CR that isn't part of a line's ending moves with its task" {
  expect parse("task a period 9: run 1\r\r\ntask b period 9: run 1 \r").text_in_order([1, 0])
    == "task b period 9: run 1 \r\r\ntask a period 9: run 1\r"
}
