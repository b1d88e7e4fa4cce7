// The file that `--order` prints, or its reason for printing none.
import server/scenarios { CommandResult, run_command, write_file }
import ../main { one_task, with_tool }
import ../samples { sample_text, with_spin_lines }
import ./bad_input { rejection }
import ./devices { shared_device_rejection }
import ./spin_lines { expect_true_ending }

const robot_tasks: [u8] = embed "../../examples/robot.tasks"
const robot_ordered: [u8] = embed "../../examples/robot.ordered"

fn ordering(input: Str) -> CommandResult { run_command("--order", input: input) }

fn no_order(message: Str) -> CommandResult {
  CommandResult { exit_code: 1, stderr: "midway: {message}\n" }
}

test "--order mends the robot's example, which then passes and comes back unchanged"
    with scenarios {
  ordered = CommandResult { stdout: robot_ordered.utf8_lossy() }
  with_tool(() => {
    write_file("robot.tasks", robot_tasks)
    expect run_command("--segments 99 robot.tasks").exit_code == 1
    expect run_command("--order robot.tasks") == ordered
    expect run_command("--order --seed 7 --segments 1 robot.tasks") == ordered
    expect run_command("--segments 99", input: ordered.stdout).exit_code == 0
    expect run_command("--order", input: ordered.stdout) == ordered
  })
}

test "--order makes the fewest changes that the keep lines allow" with scenarios {
  belt = "task belt period 20: run 6"
  gate = "task gate period 25 deadline 24: run 2"
  log = "task log period 135 deadline 90: run 1"
  cup = "task cup period 35 deadline 30: run 3, wait 2, run 2, wait 12, run 2"
  heading = "keep belt above gate\nspin_limit 0"
  with_tool(() => {
    expect ordering("spin_limit 0\r\n{belt}\r\n{gate}\r\n{log}\r\n{cup}")
      == CommandResult { stdout: "spin_limit 0\r\n{gate}\r\n{log}\r\n{cup}\r\n{belt}" }
    expect ordering("{heading}\n{belt}\n{gate}\n{cup}\n{log}\n")
      == CommandResult { stdout: "{heading}\n{cup}\n{belt}\n{gate}\n{log}\n" }
  })
}

test "--order leaves spin lines where they are" with scenarios {
  log = "task log period 90: run 9"
  motor = "task motor period 30 deadline 10: run 1, wait 2..5 adc, run 2"
  with_tool(() => {
    expect ordering("sleep_cost 1\nspin adc\n{log}\nspin adc  # polled\n{motor}\n")
      == CommandResult { stdout: "sleep_cost 1\nspin adc\n{motor}\nspin adc  # polled\n{log}\n" }
  })
}

test "--order prints an order that works, and then says which spins are refused" with scenarios {
  pulse = "task pulse period 90: run 5, wait 4 valve, run 2, wait 9 valve, run 2"
  motor = "task motor period 30 deadline 4: run 3"
  with_tool(() => {
    expect ordering("spin_limit 8\n{pulse}\n{motor}\nspin valve\n") == CommandResult {
      exit_code: 4,
      stdout: "spin_limit 8\n{motor}\n{pulse}\nspin valve\n",
      stderr: "midway: task pulse, wait 2: valve sleeps, since it can outlast the spin limit\n",
    }
  })
}

// README.md gives this as a limit.
test "--order doesn't look for an order that grants the spin lines" with scenarios {
  a = "task a period 100: run 1, wait 10 adc, run 1\n"
  b = "task b period 100 deadline 10: run 2\n"
  with_tool(() => {
    run = ordering("{a}{b}spin adc")
    expect run.exit_code == 4 and run.stdout == "{a}{b}spin adc"
    expect run_command("--segments 20", input: "{b}{a}spin adc").exit_code == 0
  })
}

// There are too many open waits to try every combination, and single changes miss that b's have to
// spin.
test "--order counts the spins that the file asks for when it judges an order" with scenarios {
  input = """
    sleep_cost 3
    task a period 26 deadline 23: run 3, wait 12, run 3
    task b period 53: run 4, wait 9 valve, run 1, wait 6 valve, run 3
    task c period 9999: run 1{", wait 4, run 1".repeat(14)}
    keep a above b
    keep b above c

    """
  with_tool(() => {
    expect ordering(input) == no_order("no order found, but not every order was tried")
    expect ordering("{input}spin valve") == CommandResult { stdout: "{input}spin valve" }
    expect run_command("--segments 20", input: "{input}spin valve").exit_code == 0
  })
}

test "--order chooses the waits afresh, and says so if no order works" with scenarios {
  gate = "task gate period 25: run 1, wait 9, run 5\n"
  arm = "task arm period 40 deadline 28: run 2, wait 9, run 5\n"
  log = "task log period 80: run 2\n"
  input = "sleep_cost 3\n{gate}{arm}{log}"
  with_tool(() => {
    expect ordering(input) == CommandResult { stdout: "sleep_cost 3\n{arm}{gate}{log}" }
    expect ordering("{input}keep gate above arm\n") == no_order("no order works")
    expect ordering("{input}task slow period 9: run 10\n")
      == no_order("no order works: slow isn't safe even at the top")
  })
}

test "--order names the first task that isn't safe even at the top" with scenarios {
  input = """
    sleep_cost 3
    spin_limit 5
    task motor period 50: run 2
    task arm period 99 deadline 17: run 1..2, wait 5 spi, run 1, wait 2..6 camera, run 1
    task gate period 9: run 10
    """
  with_tool(() => {
    expect ordering(input) == no_order("no order works: arm isn't safe even at the top")
  })
}

test "with nine tasks, --order tries the slack order, and admits to not trying all" with scenarios {
  var plain = ""
  for index, deadline in [50, 60, 70, 75, 80, 85, 90] {
    plain.add("task {"abcdefg"[index..index + 1]} period 100 deadline {deadline}: run 5\n")
  }

  waiting = """
    task cup period 200 deadline 95: run 1, wait 90, run 1
    task teat period 200 deadline 96: run 1, wait 92, run 1

    """
  input = "spin_limit 0\n{plain}{waiting}"
  with_tool(() => {
    expect ordering(input) == CommandResult { stdout: "spin_limit 0\n{waiting}{plain}" }
    expect ordering("{input}keep a above cup\n")
      == no_order("no order found, but not every order was tried")
  })
}

test "--order rejects bad input, and the options that are about a timeline" with scenarios {
  clash = rejection("--order can't be used with --task or --full (see --help)")
  waiting = "period 9: run 1, wait 1 cam, run 1"
  with_tool(() => {
    expect run_command("one --order --task a") == clash
    expect run_command("one --order --full") == clash
    expect ordering("") == rejection("the input has no tasks")
    expect ordering("task a {waiting}\ntask b {waiting}") == shared_device_rejection(2, "cam", "a")
    expect ordering("{one_task}keep a above b")
      == rejection("line 2: both names have to be those of tasks")
  })
}

test "what --order prints has the same lines, and is safe and ends alike when it's run" (
  seed: Int,
  has_spin_lines: Bool,
) with scenarios {
  // A sample is likeliest to pass in the order that it's drawn, so this turns it upside down.
  var sample = sample_text(seed, 5, 9)
  if has_spin_lines { sample = with_spin_lines(sample, seed) }
  lines = sample.lines().map(line => Text(line))
  input = (lines.reversed() + ["keep t1 above t0"]).join("\n")
  with_tool(() => {
    run = ordering(input)
    if run.exit_code != 1 {
      expect run.stdout.lines().sorted() == input.lines().sorted()
      rerun = run_command("--segments 20", input: run.stdout)
      expect_true_ending(rerun, input)
      expect (run.exit_code, run.stderr) == (rerun.exit_code, rerun.stderr)
    } else {
      expect run.stdout.is_empty()
      expect run.stderr.starts_with("midway: no order works")
      expect run_command("--segments 20", input: input).exit_code == 1
    }
  })
}
