// These tests run the real main on a simulated machine.
import unicode
import server/scenarios { CommandResult, run_command, start_command, write_file }
import ./printout {
  expect_shortened, expect_true_bounds, expect_true_timeline, job_lines, number_in, refusals_in,
  rows_of,
}
import ./samples { sample_text, with_spin_lines }

const milking: [u8] = embed "../examples/milking.tasks"
const milking_output: [u8] = embed "../examples/milking.out"
const robot_tasks: [u8] = embed "../examples/robot.tasks"
const robot_ordered: [u8] = embed "../examples/robot.ordered"
const cases = embed "../test/cases/"
const one_task = "task a period 10: run 2\n"

fn with_tool(scene: fn()) {
  scenarios.run(main, autostart: false, files: [("one", one_task)], scene)
}

fn refusal(message: Str) -> CommandResult {
  CommandResult { exit_code: 2, stderr: "midway: {message}\n" }
}

// Returns why a file is bad input, or none if it isn't.
fn message_for(text: Str) -> Text? {
  _ = parse(text) catch bad { return bad.message }
  none
}

test "reads a file or standard input" with scenarios {
  with_tool(() => {
    from_file = run_command("one")
    expect from_file.exit_code == 0 and not from_file.stdout.is_empty()
    expect run_command("", input: one_task) == from_file
    expect run_command("-", input: one_task) == from_file
  })
}

test "says what's wrong with the input" with scenarios {
  with_tool(() => {
    write_file("binary", [u8(0xff)])
    expect run_command("binary") == refusal("the input isn't UTF-8")
    expect run_command("missing") == refusal("\"missing\": no such file or folder")
    expect run_command("one --task b") == refusal("there's no task named b")
    expect run_command("one --segments 0") == refusal("--segments must be at least 1 (see --help)")
    expect run_command("", input: "") == refusal("the input has no tasks")
    expect run_command("", input: "\ntask a period 5: run 2..1")
      == refusal("line 2: a range has to start with its shorter end")
  })
}

fn shared_device_refusal(line: Int, device: Str, earlier_task: Str) -> CommandResult {
  advice = "count the queueing in the waits, and give the devices different names or none"
  refusal("line {line}: task {earlier_task} also names the device {device}; {advice}")
}

test "a task that may queue for a device isn't called safe" with scenarios {
  robot = """
    task arm period 100: run 1, wait 20 cam, run 1
    task gate period 100 deadline 30: run 1, wait 20 cam, run 1
    """
  two_clashes = """
    sleep_cost 2
    task vacuum period 50: run 1, wait 1 spi, run 1
    task arm period 100: run 2, wait 9 camera, run 2
    # The logger has the same bus as the vacuum.
    task log period 400: run 3, wait 20 flash, run 1, wait 0 spi, run 1
    task gate period 400: run 1, wait 9 camera, run 1
    """
  with_tool(() => {
    write_file("robot.tasks", robot)
    expect run_command("robot.tasks") == shared_device_refusal(2, "cam", "arm")
    expect run_command("", input: two_clashes) == shared_device_refusal(5, "spi", "vacuum")
  })
}

// Some of these names are nearly the same, and one is also a task's.
table Device | name_in_file: Str {
  unnamed    | ""
  valve      | "valve"
  capital    | "Valve"
  longer     | "valve2"
  task       | "t0"
}

type Waits = List<(Device, u8)> where it.size <= 3
type WaitsByTask = List<Waits> where 1 <= it.size <= 4

test "a file is refused just if two tasks name one device" (tasks: WaitsByTask) with scenarios {
  var input = "sleep_cost 9\nspin_limit 99\n", first_refusal: CommandResult? = none
  for index, waits in tasks {
    input.add("task t{index} period 9999: run 1")
    for (device, length) in waits {
      input.add(", wait {length} {device.name_in_file}, run 1")
      user = tasks[..index].find_where(others => others.any(other => other.0 == device))
      if user is some(earlier) and device is not :unnamed and first_refusal is none {
        first_refusal = shared_device_refusal(index + 3, device.name_in_file, "t{earlier}")
      }
    }

    input.add("\n")
  }

  with_tool(() => {
    run = run_command("--segments 20", input: input)
    if first_refusal is some(refused) { expect run == refused } else { expect run.exit_code == 0 }
  })
}

test "a pasted no-break space doesn't hide a shared device" with scenarios {
  input = """
    task a period 100: run 1, wait 20 cam\u{a0}, run 1
    task b period 100 deadline 30: run 1, wait 20 cam, run 1
    """
  with_tool(() => {
    expect run_command(each("", "--order"), input: input)
      == refusal("line 1: a device's name has U+00A0, which is neither ASCII nor a letter")
  })
}

test "the first stray character is named, with as many digits as it needs" {
  (name, code_point) = each(
    ("mjo\u{308}lk\u{a0}", "U+0308"),
    ("\u{1f404}cam\u{b2}", "U+1F404"),
    ("\u{2026}90ms", "U+2026"),
  )
  expect message_for("task a period 9: run 1, wait 1 {name}, run 1")
    == "line 1: a device's name has {code_point}, which is neither ASCII nor a letter"
}

// Drawn characters are seldom invisible, so some that are come with each.
test "only ASCII or a letter can tell two devices apart" (drawn: Char, position: u8) {
  invisible = "\u{a0}\u{ad}\u{301}\u{200b}\u{2060}\u{3000}\u{fe0f}\u{feff}\u{e0020}"
  at = Int(position) % 4
  for char in invisible.char_list() + [drawn] {
    if Int(char) < 128 { continue }
    name = "{"cam"[..at]}{char}{"cam"[at..]}"
    text = """
      task a period 99: run 1, wait 9 cam, run 1
      task b period 99: run 1, wait 9 {name}, run 1
      """
    refused = message_for(text) else {
      expect unicode.is_letter(char)
      continue
    }

    expect not unicode.is_letter(char) and refused.starts_with("line 2: ")
    if char.is_unsafe_to_print() { continue }
    digits = (refused.cut_text("U+").1 else panic("it gives no code point")).cut(',').0
    expect digits.parse_digits(16) == u64(Int(char))
  }
}

test "a unit isn't read as a device" with scenarios {
  (input, line) = each(
    ("# In microseconds.\ntask valve period 10000 deadline 2000: run 100, wait 5 ms, run 100\n", 2),
    ("task arm period 500: run 10, wait 2 ..90uS, run 10\n", 1),
  )
  with_tool(() => {
    expect run_command(each("", "--order"), input: input)
      == refusal("line {line}: times are in ticks, and a unit can't be a device's name")
  })
}

test "a reader that goes away ends the tool with 141" with scenarios {
  with_tool(() => {
    process = start_command("one")
    process.close_output()
    expect process.wait_for_exit(1m) == 141
  })
}

test "prints the choices and the bounds, and exits with 1 if a task isn't safe" with scenarios {
  input = """
    sleep_cost 1
    spin_limit 4
    task a period 10: run 2, wait 3..5 camera, run 1
    task b period 19 deadline 14: run 3, wait 1, run 3
    task c period 40: run 4
    """
  stdout = """
    Waits
    task  wait      length  choice  why
    a     1 camera    3..5  sleep   it can outlast the spin limit
    b     1              1  spin    it's no longer than a sleep costs

    Response times
    task  deadline  if all slept  as blocking  as jitter  bound  simulated  verdict
    a           10             9            9          9      9          9  safe
    b           14             -           19         15     15         13  may be late
    c           40             -           38         34     34         32  safe

    """
  with_tool(() => {
    run = run_command("--segments 15000", input: input)
    expect run.exit_code == 1 and run.stderr.is_empty()
    expect run.stdout.cut_text("\nWorst timeline").0 == stdout
  })
}

test "the milking robot's example" with scenarios {
  with_tool(() => {
    write_file("milking", milking)
    expect run_command("milking") == CommandResult { stdout: milking_output.utf8_lossy() }
  })
}

fn case_file(name: Str) -> Text {
  (_, contents) = cases.first_where(file => file.0 == name) else panic("there's no such case")
  contents.utf8_lossy()
}

test "prints exactly what each case in test/cases expects" with scenarios {
  name = each(
    "own_devices",
    "unusual_devices",
    "safe_already",
    "no_safe_choice",
    "one_more_saved",
    "two_spins_save_it",
    "several_safe_choices",
    "sixteen_open_waits",
    "too_many_open_waits",
    "spin_gains_nothing",
    "spin_several_devices",
    "spin_leads_to_another",
    "spin_then_improve",
    "spin_late_already",
  )
  is_unsafe =
    name is "no_safe_choice" | "one_more_saved" | "too_many_open_waits" | "spin_late_already"
  exit_code: u8 = if is_unsafe { 1 } else { 0 }
  with_tool(() => {
    expect run_command("", input: case_file("{name}.tasks"))
      == CommandResult { exit_code, stdout: case_file("{name}.out") }
  })
}

test "a refused spin line doesn't look like success" with scenarios {
  with_tool(() => {
    expect run_command("", input: case_file("spin_refused.tasks")) == CommandResult {
      exit_code: 4,
      stdout: case_file("spin_refused.out"),
      stderr: "midway: task a, wait 1: adc sleeps, since spinning would make b fail\n",
    }
  })
}

test "each refused wait is named in the table's order, even if a task isn't safe" with scenarios {
  input = """
    spin valve
    spin adc
    spin_limit 10
    task a period 100: run 1, wait 10 adc, run 1, wait 1 adc, run 1, wait 11 adc, run 1
    task b period 100 deadline 10: run 2
    task c period 100 deadline 10: run 1, wait 20, run 1, wait 20 valve, run 1
    """
  with_tool(() => {
    run = run_command("--segments 20", input: input)
    expect run.exit_code == 1
    expect run.stderr.lines() == [
      "midway: task a, wait 1: adc sleeps, since spinning would make b fail",
      "midway: task a, wait 3: adc sleeps, since it can outlast the spin limit",
      "midway: task c, wait 2: valve sleeps, since it can outlast the spin limit",
    ]
  })
}

test "--task picks the timeline, and --full gives its exact intervals" with scenarios {
  input = "task a period 9: run 1, wait 2, run 1\ntask b period 2: run 1"
  timeline = """
    a responds in 4, against a deadline of 9
    tick  0
    a     #--#
          ^^^^
    # running   ~ spinning   - suspended   . ready   ^ the worst job

    job    released  finished  response  = running  + spinning  + suspended  + ready  lengths  intervals
    a 1 ^         0         4         4          2           0            2        0  1,2,1    running 0..1, suspended 1..3, running 3..4

    """
  with_tool(() => {
    expect run_command("--segments 99", input: input).stdout.contains("found: b responds")
    expect run_command("--segments 99 --task a --full", input: input).stdout.ends_with(timeline)
  })
}

test "an overloaded task is late, and its long list of jobs is shortened" with scenarios {
  input = "task a period 2: run 2\ntask b period 50: run 1"
  with_tool(() => {
    brief = run_command("--segments 99", input: input)
    expect brief.exit_code == 1 and brief.stdout.contains("101  late\n")
    expect brief.stdout.contains("reached its limit at tick 100,")
    expect brief.stdout.ends_with("Add --full to see 22 more jobs.\n")
    expect run_command("--segments 99 --full", input: input).stdout.contains("\na 50 ")
  })
}

test "one job's many waits don't widen the rows of all the others" with scenarios {
  input = "task a period 2: run 1\ntask b period 9999: run 5{", wait 1, run 5".repeat(200)}"
  with_tool(() => {
    output = run_command("--segments 9999 --task b --full", input: input).stdout
    rows = output.lines().filter(line => line.starts_with("a ") and line.contains("running"))
    expect rows.size > 1000 and rows.all(row => row.size < 200)
  })
}

test "the printed numbers keep the spec's three promises" (seed: Int) with scenarios {
  with_tool(() => {
    run = run_command("--segments 600 --seed {seed}", input: sample_text(seed, 5, 9))
    tasks = rows_of(run.stdout, "verdict")
    expect run.exit_code == if tasks.all(row => row[7] == "safe") { 0 } else { 1 }
    for row in tasks {
      [deadline, asleep, _, _, bound, simulated] =
        row[1..7].map(cell => number_in(cell)) else panic("a row has six numbers")
      expect simulated <= bound
      expect (row[7] == "safe") == (bound <= deadline)
      expect (row[7] == "late") == (simulated > deadline)
      if asleep <= deadline { expect row[7] == "safe" }
    }

    for row in rows_of(run.stdout, "+ ready").filter(words => words[0] != "Add") {
      times = row[2..].map(cell => number_in(cell))
      expect times[2] == times[1] - times[0] and times[2] == times[3..].sum()
    }
  })
}

// Runs this long give charts of one tick to a column, and of many.
type RunLength = Int where 1 <= it <= 12
type Crowding = Int where 1 <= it <= 4

test "the printed timeline could really happen, and its chart shows the same jobs" (
  seed: Int,
  scale: RunLength,
  crowding: Crowding,
  task: u8?,
) with scenarios {
  input = sample_text(seed, 5, scale, crowding)
  set = task_file.parse(input).set
  requested = task.map(number => Int(number) % set.tasks.size)
  arguments = "--segments 200 --seed {seed}{requested.map(index => " --task t{index}") else ""}"
  with_tool(() => {
    full = run_command("{arguments} --full", input: input).stdout
    expect_true_timeline(full, set, requested)
    expect_shortened(run_command(arguments, input: input).stdout, full)
  })
}

// Checks the exit code and the messages against the two tables.
fn expect_true_ending(run: CommandResult, input: Str) {
  refusals = refusals_in(run.stdout, input)
  is_all_safe = rows_of(run.stdout, "verdict").all(row => row[7] == "safe")
  expect run.stderr == refusals
  expect run.exit_code == if not is_all_safe { 1 } else if refusals.is_empty() { 0 } else { 4 }
}

test "with spin lines, all that's printed and the exit code follow from the printed choices" (
  seed: Int,
) with scenarios {
  sample = sample_text(seed, 5, 9)
  input = with_spin_lines(sample, seed)
  set = task_file.parse(input).set
  with_tool(() => {
    run = run_command("--segments 200 --full", input: input)
    expect_true_timeline(run.stdout, set, none)
    expect_true_bounds(run.stdout, set)

    rows = rows_of(run.stdout, "verdict")
    expect_true_ending(run, input)
    for task, plain in rows_of(run_command("--segments 20", input: sample).stdout, "verdict") {
      expect rows[task][2] == plain[2]  // This is the column "if all slept".
      if plain[7] == "safe" { expect rows[task][7] == "safe" }
    }
  })
}

// A last task brings the open waits to about the limit. Its other waits don't count.
test "the report says that it gave up just if a task isn't safe and over 16 waits are open" (
  seed: Int,
  has_spin_lines: Bool,
) with scenarios {
  open = each(16, 17, 18)
  var sample = sample_text(seed, 4, 9)
  if has_spin_lines { sample = with_spin_lines(sample, seed) }
  set = task_file.parse(sample).set
  if set.spin_limit <= set.sleep_cost { return }  // No wait can be open.

  lengths = set.tasks.flat_map(task => task.waits.map(wait => wait.length.longest))
  missing = open - lengths.count(length => length > set.sleep_cost and length <= set.spin_limit)
  settled = ", wait {set.sleep_cost}, run 1, wait {set.spin_limit + 1}, run 1"
  waits = ", wait {set.spin_limit}, run 1".repeat(missing)
  input = "{sample}task last period 9999: run 1{settled}{waits}"
  with_tool(() => {
    run = run_command("--segments 20", input: input)
    table_and_note = rows_of(run.stdout, "verdict").map(words => words.join(" "))
    is_all_safe = table_and_note[..set.tasks.size + 1].all(row => row.ends_with(" safe"))
    note = "Not every choice of waits was tried: {open} are open, and the limit is 16."
    expect table_and_note[set.tasks.size + 1..].join("\n")
      == if is_all_safe or open == 16 { "" } else { note }
  })
}

type WaitCounts = List<u8> where 1 <= it.size <= 3

test "a job's row has little padding, however long the other jobs are" (wait_counts: WaitCounts)
    with scenarios {
  var input = ""
  for index, count in wait_counts {
    input.add("task t{index} period 9999: run 1{", wait 1..2, run 1".repeat(Int(count))}\n")
  }

  with_tool(() => {
    output =
      run_command("--segments 2000 --task t{wait_counts.size - 1} --full", input: input).stdout
    rows = job_lines(output)
    expect rows.size >= wait_counts.size
    for row in rows { expect row.size - row.words().list().join(" ").size <= 120 }
  })
}

test "a keep line that the file breaks is bad input" with scenarios {
  input = """
    task arm period 40: run 2
    keep arm above log
    keep log above gate
    task gate period 50: run 1
    task log period 90: run 3
    """
  with_tool(() => {
    expect run_command("", input: input)
      == refusal("line 3: the file has to have the first task above the second already")
  })
}

test "every other mistake is reported before a keep or spin line's names" with scenarios {
  request = each("keep a above b\n", "spin adc\n")
  mistake = each(
    "",
    "{one_task}keep a",
    "{one_task}spin",
    "task a period 5: run 1, wait 1, run 1\nsleep_cost 999999999998",
    "task a period 9: run 1, wait 1 cam, run 1\ntask c period 9: run 1, wait 1 cam, run 1",
  )
  with_tool(() => {
    alone = run_command("", input: "\n{mistake}")
    expect alone.exit_code == 2 and run_command("", input: request + mistake) == alone
    expect run_command("--task c", input: request + one_task) == refusal("there's no task named c")
  })
}

test "of a bad spin line and a broken keep line, the first is named" with scenarios {
  arguments = each("", "--order")
  tasks = "task motor period 30: run 1, wait 5 adc, run 2\ntask log period 90: run 3\n"
  with_tool(() => {
    expect run_command(arguments, input: "{tasks}spin ADC\nkeep log above motor\n")
      == refusal("line 3: no wait names this device")
    expect run_command(arguments, input: "{tasks}keep log above motor\nspin ADC\n")
      == refusal("line 3: the file has to have the first task above the second already")
  })
}

test "a spin line with two devices is malformed" with scenarios {
  input = """
    spin camera
    task motor period 30: run 1, wait 5 adc, run 2, wait 3 pwm, run 1
    spin adc pwm
    """
  with_tool(() => {
    expect run_command(each("", "--order"), input: input)
      == refusal("line 3: expected `spin DEVICE`")
  })
}

test "keep lines change nothing in the report" with scenarios {
  input = "keep vacuum above pulse\n{milking.utf8_lossy()}keep arm above meter\n"
  with_tool(() => {
    expect run_command("", input: input) == CommandResult { stdout: milking_output.utf8_lossy() }
  })
}

test "--order mends the robot's example, which then passes and comes back unchanged"
    with scenarios {
  ordered = CommandResult { stdout: robot_ordered.utf8_lossy() }
  with_tool(() => {
    write_file("robot.tasks", robot_tasks)
    expect run_command("--segments 99 robot.tasks").exit_code == 1
    expect run_command("--order robot.tasks") == ordered
    expect run_command("--order --seed 7 --segments 1 robot.tasks") == ordered
    expect run_command("--segments 99", input: ordered.stdout).exit_code == 0
    expect run_command("--order", input: ordered.stdout) == ordered
  })
}

fn ordering(input: Str) -> CommandResult { run_command("--order", input: input) }

fn no_order(message: Str) -> CommandResult {
  CommandResult { exit_code: 1, stderr: "midway: {message}\n" }
}

test "--order makes the fewest changes that the keep lines allow" with scenarios {
  belt = "task belt period 20: run 6"
  gate = "task gate period 25 deadline 24: run 2"
  log = "task log period 135 deadline 90: run 1"
  cup = "task cup period 35 deadline 30: run 3, wait 2, run 2, wait 12, run 2"
  heading = "keep belt above gate\nspin_limit 0"
  with_tool(() => {
    expect ordering("spin_limit 0\r\n{belt}\r\n{gate}\r\n{log}\r\n{cup}")
      == CommandResult { stdout: "spin_limit 0\r\n{gate}\r\n{log}\r\n{cup}\r\n{belt}" }
    expect ordering("{heading}\n{belt}\n{gate}\n{cup}\n{log}\n")
      == CommandResult { stdout: "{heading}\n{cup}\n{belt}\n{gate}\n{log}\n" }
  })
}

test "--order leaves spin lines where they are" with scenarios {
  log = "task log period 90: run 9"
  motor = "task motor period 30 deadline 10: run 1, wait 2..5 adc, run 2"
  with_tool(() => {
    expect ordering("sleep_cost 1\nspin adc\n{log}\nspin adc  # polled\n{motor}\n")
      == CommandResult { stdout: "sleep_cost 1\nspin adc\n{motor}\nspin adc  # polled\n{log}\n" }
  })
}

test "--order prints an order that works, and then says which spins are refused" with scenarios {
  pulse = "task pulse period 90: run 5, wait 4 valve, run 2, wait 9 valve, run 2"
  motor = "task motor period 30 deadline 4: run 3"
  with_tool(() => {
    expect ordering("spin_limit 8\n{pulse}\n{motor}\nspin valve\n") == CommandResult {
      exit_code: 4,
      stdout: "spin_limit 8\n{motor}\n{pulse}\nspin valve\n",
      stderr: "midway: task pulse, wait 2: valve sleeps, since it can outlast the spin limit\n",
    }
  })
}

// There are too many open waits to search, and single changes miss that b's have to spin.
test "--order counts the spins that the file asks for when it judges an order" with scenarios {
  input = """
    sleep_cost 3
    task a period 26 deadline 23: run 3, wait 12, run 3
    task b period 53: run 4, wait 9 valve, run 1, wait 6 valve, run 3
    task c period 9999: run 1{", wait 4, run 1".repeat(14)}
    keep a above b
    keep b above c

    """
  with_tool(() => {
    expect ordering(input) == no_order("no order found, but not every order was tried")
    expect ordering("{input}spin valve") == CommandResult { stdout: "{input}spin valve" }
    expect run_command("--segments 20", input: "{input}spin valve").exit_code == 0
  })
}

test "--order chooses the waits afresh, and says so if no order works" with scenarios {
  gate = "task gate period 25: run 1, wait 9, run 5\n"
  arm = "task arm period 40 deadline 28: run 2, wait 9, run 5\n"
  log = "task log period 80: run 2\n"
  input = "sleep_cost 3\n{gate}{arm}{log}"
  with_tool(() => {
    expect ordering(input) == CommandResult { stdout: "sleep_cost 3\n{arm}{gate}{log}" }
    expect ordering("{input}keep gate above arm\n") == no_order("no order works")
    expect ordering("{input}task slow period 9: run 10\n")
      == no_order("no order works: slow isn't safe even at the top")
  })
}

test "with nine tasks, --order tries the slack order, and admits to not trying all" with scenarios {
  var plain = ""
  for index, deadline in [50, 60, 70, 75, 80, 85, 90] {
    plain.add("task {"abcdefg"[index..index + 1]} period 100 deadline {deadline}: run 5\n")
  }

  waiting = """
    task cup period 200 deadline 95: run 1, wait 90, run 1
    task teat period 200 deadline 96: run 1, wait 92, run 1

    """
  input = "spin_limit 0\n{plain}{waiting}"
  with_tool(() => {
    expect ordering(input) == CommandResult { stdout: "spin_limit 0\n{waiting}{plain}" }
    expect ordering("{input}keep a above cup\n")
      == no_order("no order found, but not every order was tried")
  })
}

test "--order refuses bad input, and the options that are about a timeline" with scenarios {
  clash = refusal("--order can't be used with --task or --full (see --help)")
  waiting = "period 9: run 1, wait 1 cam, run 1"
  with_tool(() => {
    expect run_command("one --order --task a") == clash
    expect run_command("one --order --full") == clash
    expect ordering("") == refusal("the input has no tasks")
    expect ordering("task a {waiting}\ntask b {waiting}") == shared_device_refusal(2, "cam", "a")
    expect ordering("{one_task}keep a above b")
      == refusal("line 2: both names have to be those of tasks")
  })
}

test "what --order prints has the same lines, and is safe and ends alike when it's run" (
  seed: Int,
  has_spin_lines: Bool,
) with scenarios {
  // A sample is likeliest to pass in the order that it's drawn, so this turns it upside down.
  var sample = sample_text(seed, 5, 9)
  if has_spin_lines { sample = with_spin_lines(sample, seed) }
  lines = sample.lines().map(line => Text(line))
  input = (lines.reversed() + ["keep t1 above t0"]).join("\n")
  with_tool(() => {
    run = ordering(input)
    if run.exit_code != 1 {
      expect run.stdout.lines().sorted() == input.lines().sorted()
      rerun = run_command("--segments 20", input: run.stdout)
      expect_true_ending(rerun, input)
      expect (run.exit_code, run.stderr) == (rerun.exit_code, rerun.stderr)
    } else {
      expect run.stdout.is_empty()
      expect run.stderr.starts_with("midway: no order works")
      expect run_command("--segments 20", input: input).exit_code == 1
    }
  })
}
