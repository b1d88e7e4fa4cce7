// Which mistake in the input is reported, and in what words.
import server/scenarios { CommandResult, run_command, write_file }
import ../main { one_task, with_tool }

pub fn rejection(message: Str) -> CommandResult {
  CommandResult { exit_code: 2, stderr: "midway: {message}\n" }
}

test "says what's wrong with the input" with scenarios {
  with_tool(() => {
    write_file("binary", [u8(0xff)])
    expect run_command("binary") == rejection("the input isn't UTF-8")
    expect run_command("missing") == rejection("\"missing\": no such file or folder")
    expect run_command("one --task b") == rejection("there's no task named b")
    expect run_command("one --segments 0")
      == rejection("--segments must be at least 1 (see --help)")
    expect run_command("", input: "") == rejection("the input has no tasks")
    expect run_command("", input: "\ntask a period 5: run 2..1")
      == rejection("line 2: a range has to start with its shorter end")
  })
}

test "a keep line that the file breaks is bad input" with scenarios {
  input = """
    task arm period 40: run 2
    keep arm above log
    keep log above gate
    task gate period 50: run 1
    task log period 90: run 3
    """
  with_tool(() => {
    expect run_command("", input: input)
      == rejection("line 3: the file has to have the first task above the second already")
  })
}

test "a spin line with two devices is malformed" with scenarios {
  input = """
    spin camera
    task motor period 30: run 1, wait 5 adc, run 2, wait 3 pwm, run 1
    spin adc pwm
    """
  with_tool(() => {
    expect run_command(each("", "--order"), input: input)
      == rejection("line 3: expected `spin DEVICE`")
  })
}

test "every other mistake is reported before a keep or spin line's names" with scenarios {
  reference = each("keep a above b\n", "spin adc\n")
  mistake = each(
    "",
    "{one_task}keep a",
    "{one_task}spin",
    "task a period 5: run 1, wait 1, run 1\nsleep_cost 999999999998",
    "task a period 9: run 1, wait 1 cam, run 1\ntask c period 9: run 1, wait 1 cam, run 1",
  )
  with_tool(() => {
    alone = run_command("", input: "\n{mistake}")
    expect alone.exit_code == 2 and run_command("", input: reference + mistake) == alone
    expect run_command("--task c", input: reference + one_task)
      == rejection("there's no task named c")
  })
}

test "of a bad spin line and a broken keep line, the first is named" with scenarios {
  arguments = each("", "--order")
  tasks = "task motor period 30: run 1, wait 5 adc, run 2\ntask log period 90: run 3\n"
  with_tool(() => {
    expect run_command(arguments, input: "{tasks}spin ADC\nkeep log above motor\n")
      == rejection("line 3: no wait names this device")
    expect run_command(arguments, input: "{tasks}keep log above motor\nspin ADC\n")
      == rejection("line 3: the file has to have the first task above the second already")
  })
}

test "a stray character comes before a later line's mistake and a broken keep line" with scenarios {
  input = """
    keep gate above arm
    task arm period 100: run 1, wait 9 cam, run 1
    task gate period 100: run 1, wait 9 cam, run 1, wait 2 va\u{200b}lve, run 1
    task log period 0: run 1
    """
  with_tool(() => {
    expect run_command("", input: input)
      == rejection("line 3: a device's name has U+200B, which is neither ASCII nor a letter")
  })
}

test "a job that a later sleep cost makes too long comes before an unknown device" with scenarios {
  input = """
    spin flash
    task arm period 100: run 1
    task log period 1000000000000: run 999999999990, wait 5, run 1
    sleep_cost 5
    """
  with_tool(() => {
    expect run_command("", input: input)
      == rejection("line 3: a job and its sleep costs can take at most 1000000000000 ticks in all")
  })
}
