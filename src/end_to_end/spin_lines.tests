// What's printed for a file with `spin` lines, and how the tool ends if one is refused.
import server/scenarios { CommandResult, run_command }
import ../main { case_file, with_tool }
import ../printout { expect_true_bounds, expect_true_timeline, refusals_in, rows_of }
import ../samples { sample_text, with_spin_lines }
import ../task_file

test "a refused spin line doesn't look like success" with scenarios {
  with_tool(() => {
    expect run_command("", input: case_file("spin_refused.tasks")) == CommandResult {
      exit_code: 4,
      stdout: case_file("spin_refused.out"),
      stderr: "midway: task a, wait 1: adc sleeps, since spinning would make b fail\n",
    }
  })
}

test "each refused wait is named in the table's order, even if a task isn't safe" with scenarios {
  input = """
    spin valve
    spin adc
    spin_limit 10
    task a period 100: run 1, wait 10 adc, run 1, wait 1 adc, run 1, wait 11 adc, run 1
    task b period 100 deadline 10: run 2
    task c period 100 deadline 10: run 1, wait 20, run 1, wait 20 valve, run 1
    """
  with_tool(() => {
    run = run_command("--segments 20", input: input)
    expect run.exit_code == 1
    expect run.stderr.lines() == [
      "midway: task a, wait 1: adc sleeps, since spinning would make b fail",
      "midway: task a, wait 3: adc sleeps, since it can outlast the spin limit",
      "midway: task c, wait 2: valve sleeps, since it can outlast the spin limit",
    ]
  })
}

test "a late task decides the exit code, and the refused waits are still named" with scenarios {
  with_tool(() => {
    expect run_command("", input: case_file("spin_refused_and_late.tasks")) == CommandResult {
      exit_code: 1,
      stdout: case_file("spin_refused_and_late.out"),
      stderr: "midway: task motor, wait 1: adc sleeps, since spinning would make gate fail\n"
        + "midway: task motor, wait 3: adc sleeps, since it can outlast the spin limit\n",
    }
  })
}

// README.md gives this as a limit.
test "a spin line can be refused although a safe choice grants it" with scenarios {
  input = """
    sleep_cost 1
    task a period 59: run 3, wait 2 gauge, run 3, wait 5 adc, run 3
    task b period 23: run 1, wait 4 valve, run 3
    task c period 76: run 2, wait 3, run 1
    spin adc
    """
  with_tool(() => {
    run = run_command("--segments 20", input: input)
    expect run.exit_code == 4
    expect run.stderr == "midway: task a, wait 2: adc sleeps, since spinning would make b fail\n"
    expect run_command("--segments 20", input: "{input}\nspin valve").exit_code == 0
  })
}

// Checks the exit code and the messages against the two tables.
pub fn expect_true_ending(run: CommandResult, input: Str) {
  refusals = refusals_in(run.stdout, input)
  is_all_safe = rows_of(run.stdout, "verdict").all(row => row[7] == "safe")
  expect run.stderr == refusals
  expect run.exit_code == if not is_all_safe { 1 } else if refusals.is_empty() { 0 } else { 4 }
}

test "with spin lines, all that's printed and the exit code follow from the printed choices" (
  seed: Int,
) with scenarios {
  sample = sample_text(seed, 5, 9)
  input = with_spin_lines(sample, seed)
  set = task_file.parse(input).set
  with_tool(() => {
    run = run_command("--segments 200 --full", input: input)
    expect_true_timeline(run.stdout, set, none)
    expect_true_bounds(run.stdout, set)

    rows = rows_of(run.stdout, "verdict")
    expect_true_ending(run, input)
    for task, plain in rows_of(run_command("--segments 20", input: sample).stdout, "verdict") {
      expect rows[task][2] == plain[2]  // This is the column "if all slept".
      if plain[7] == "safe" { expect rows[task][7] == "safe" }
    }
  })
}
