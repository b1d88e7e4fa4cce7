// These tests run the real main on a simulated machine.
import server/scenarios { CommandResult, run_command, start_command, write_file }

const one_task = "task a period 10: run 2\n"

fn with_tool(scene: fn()) {
  scenarios.run(main, autostart: false, files: [("one", one_task)], scene)
}

fn refusal(message: Str) -> CommandResult {
  CommandResult { exit_code: 2, stderr: "midway: {message}\n" }
}

test "reads a file or standard input" with scenarios {
  with_tool(() => {
    from_file = run_command("one")
    expect from_file.exit_code == 0 and not from_file.stdout.is_empty()
    expect run_command("", input: one_task) == from_file
    expect run_command("-", input: one_task) == from_file
  })
}

test "says what's wrong with the input" with scenarios {
  with_tool(() => {
    write_file("binary", [u8(0xff)])
    expect run_command("binary") == refusal("the input isn't UTF-8")
    expect run_command("missing") == refusal("\"missing\": no such file or folder")
    expect run_command("", input: "") == refusal("the input has no tasks")
    expect run_command("", input: "\ntask a period 5: run 2..1")
      == refusal("line 2: a range has to start with its shorter end")
  })
}

test "a reader that goes away ends the tool with 141" with scenarios {
  with_tool(() => {
    process = start_command("one")
    process.close_output()
    expect process.wait_for_exit(1m) == 141
  })
}

test "prints the choices and the bounds, and exits with 1 if a task isn't safe" with scenarios {
  input = """
    sleep_cost 1
    spin_limit 4
    task a period 10: run 2, wait 3..5 camera, run 1
    task b period 19 deadline 14: run 3, wait 1, run 3
    task c period 40: run 4
    """
  stdout = """
    Waits
    task  wait      length  choice  why
    a     1 camera    3..5  sleep   it can outlast the spin limit
    b     1              1  spin    it's no longer than a sleep costs

    Response times
    task  deadline  if all slept  as blocking  as jitter  bound  simulated  verdict
    a           10             9            9          9      9          9  safe
    b           14             -           19         15     15         13  may be late
    c           40             -           38         34     34         32  safe

    """
  with_tool(() => {
    expect run_command("", input: input) == CommandResult { exit_code: 1, stdout }
  })
}
