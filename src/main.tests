// Runs the real main on a simulated machine. The tests here are about its input and output, and
// those in end_to_end/ use the same helpers for each of the other topics.
import server/scenarios { CommandResult, run_command, start_command }

const cases = embed "../test/cases/"
pub const one_task = "task a period 10: run 2\n"

pub fn with_tool(scene: fn()) {
  scenarios.run(main, autostart: false, files: [("one", one_task)], scene)
}

pub fn case_file(name: Str) -> Text {
  (_, contents) = cases.first_where(file => file.0 == name) else panic("there's no such case")
  contents.utf8_lossy()
}

test "reads a file or standard input" with scenarios {
  with_tool(() => {
    from_file = run_command("one")
    expect from_file.exit_code == 0 and not from_file.stdout.is_empty()
    expect run_command("", input: one_task) == from_file
    expect run_command("-", input: one_task) == from_file
  })
}

test "a reader that goes away ends the tool with 141" with scenarios {
  with_tool(() => {
    process = start_command("one")
    process.close_output()
    expect process.wait_for_exit(1m) == 141
  })
}
