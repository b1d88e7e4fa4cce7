// The names that a device may not have, and the devices that two tasks may not share.
import unicode
import server/scenarios { CommandResult, run_command, write_file }
import ../main { with_tool }
import ../task_file
import ./bad_input { rejection }

pub fn shared_device_rejection(line: Int, device: Str, earlier_task: Str) -> CommandResult {
  advice = "count the queueing in the waits, and give the devices different names or none"
  rejection("line {line}: task {earlier_task} also names the device {device}; {advice}")
}

test "a task that may queue for a device isn't called safe" with scenarios {
  robot = """
    task arm period 100: run 1, wait 20 cam, run 1
    task gate period 100 deadline 30: run 1, wait 20 cam, run 1
    """
  two_clashes = """
    sleep_cost 2
    task vacuum period 50: run 1, wait 1 spi, run 1
    task arm period 100: run 2, wait 9 camera, run 2
    # The logger has the same bus as the vacuum.
    task log period 400: run 3, wait 20 flash, run 1, wait 0 spi, run 1
    task gate period 400: run 1, wait 9 camera, run 1
    """
  with_tool(() => {
    write_file("robot.tasks", robot)
    expect run_command("robot.tasks") == shared_device_rejection(2, "cam", "arm")
    expect run_command("", input: two_clashes) == shared_device_rejection(5, "spi", "vacuum")
  })
}

// Some of these names are nearly the same, and one is also a task's.
table Device | name_in_file: Str {
  unnamed    | ""
  valve      | "valve"
  capital    | "Valve"
  longer     | "valve2"
  task       | "t0"
}

type Waits = List<(Device, u8)> where it.size <= 3
type WaitsByTask = List<Waits> where 1 <= it.size <= 4

test "a file is rejected just if two tasks name one device" (tasks: WaitsByTask) with scenarios {
  var input = "sleep_cost 9\nspin_limit 99\n", first_rejection: CommandResult? = none
  for index, waits in tasks {
    input.add("task t{index} period 9999: run 1")
    for (device, length) in waits {
      input.add(", wait {length} {device.name_in_file}, run 1")
      user = tasks[..index].find_where(others => others.any(other => other.0 == device))
      if user is some(earlier) and device is not :unnamed and first_rejection is none {
        first_rejection = shared_device_rejection(index + 3, device.name_in_file, "t{earlier}")
      }
    }

    input.add("\n")
  }

  with_tool(() => {
    run = run_command("--segments 20", input: input)
    if first_rejection is some(expected) {
      expect run == expected
    } else {
      expect run.exit_code == 0
    }
  })
}

test "a pasted no-break space doesn't hide a shared device" with scenarios {
  input = """
    task a period 100: run 1, wait 20 cam\u{a0}, run 1
    task b period 100 deadline 30: run 1, wait 20 cam, run 1
    """
  with_tool(() => {
    expect run_command(each("", "--order"), input: input)
      == rejection("line 1: a device's name has U+00A0, which is neither ASCII nor a letter")
  })
}

// Returns why a file is bad input, or none if it isn't.
fn message_for(text: Str) -> Text? {
  _ = task_file.parse(text) catch mistake { return mistake.message() }
  none
}

test "the first stray character is named, with as many digits as it needs" {
  (name, code_point) = each(
    ("mjo\u{308}lk\u{a0}", "U+0308"),
    ("\u{1f404}cam\u{b2}", "U+1F404"),
    ("\u{2026}90ms", "U+2026"),
  )
  expect message_for("task a period 9: run 1, wait 1 {name}, run 1")
    == "line 1: a device's name has {code_point}, which is neither ASCII nor a letter"
}

// Drawn characters are seldom invisible, so some that are come with each.
test "only ASCII or a letter can tell two devices apart" (drawn: Char, position: u8) {
  invisible = "\u{a0}\u{ad}\u{301}\u{200b}\u{2060}\u{3000}\u{fe0f}\u{feff}\u{e0020}"
  at = Int(position) % 4
  for char in invisible.char_list() + [drawn] {
    if Int(char) < 128 { continue }
    name = "{"cam"[..at]}{char}{"cam"[at..]}"
    text = """
      task a period 99: run 1, wait 9 cam, run 1
      task b period 99: run 1, wait 9 {name}, run 1
      """
    message = message_for(text) else {
      expect unicode.is_letter(char)
      continue
    }

    expect not unicode.is_letter(char) and message.starts_with("line 2: ")
    if char.is_unsafe_to_print() { continue }
    digits = (message.cut_text("U+").1 else panic("it gives no code point")).cut(',').0
    expect digits.parse_digits(16) == u64(Int(char))
  }
}

test "a unit isn't read as a device" with scenarios {
  (input, line) = each(
    ("# In microseconds.\ntask valve period 10000 deadline 2000: run 100, wait 5 ms, run 100\n", 2),
    ("task arm period 500: run 10, wait 2 ..90uS, run 10\n", 1),
  )
  with_tool(() => {
    expect run_command(each("", "--order"), input: input)
      == rejection("line {line}: times are in ticks, and a unit can't be a device's name")
  })
}
