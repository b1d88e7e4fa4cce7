// The tables of waits and of response times, and the exit code that follows from them.
import server/scenarios { CommandResult, run_command, write_file }
import ../main { case_file, with_tool }
import ../printout { number_in, rows_of }
import ../samples { sample_text, with_spin_lines }
import ../task_file

const milking: [u8] = embed "../../examples/milking.tasks"
const milking_output: [u8] = embed "../../examples/milking.out"

test "prints the choices and the bounds, and exits with 1 if a task isn't safe" with scenarios {
  input = """
    sleep_cost 1
    spin_limit 4
    task a period 10: run 2, wait 3..5 camera, run 1
    task b period 19 deadline 14: run 3, wait 1, run 3
    task c period 40: run 4
    """
  stdout = """
    Waits
    task  wait      length  choice  why
    a     1 camera    3..5  sleep   it can outlast the spin limit
    b     1              1  spin    it's no longer than a sleep costs

    Response times
    task  deadline  if all slept  as blocking  as jitter  bound  simulated  verdict
    a           10             9            9          9      9          9  safe
    b           14             -           19         15     15         13  may be late
    c           40             -           38         34     34         32  safe

    """
  with_tool(() => {
    run = run_command("--segments 15000", input: input)
    expect run.exit_code == 1 and run.stderr.is_empty()
    expect run.stdout.cut_text("\nWorst timeline").0 == stdout
  })
}

test "the milking robot's example" with scenarios {
  with_tool(() => {
    write_file("milking", milking)
    expect run_command("milking") == CommandResult { stdout: milking_output.utf8_lossy() }
  })
}

test "keep lines change nothing in the report" with scenarios {
  input = "keep vacuum above pulse\n{milking.utf8_lossy()}keep arm above meter\n"
  with_tool(() => {
    expect run_command("", input: input) == CommandResult { stdout: milking_output.utf8_lossy() }
  })
}

test "prints exactly what each case in test/cases expects" with scenarios {
  name = each(
    "own_devices",
    "unusual_devices",
    "safe_already",
    "no_safe_choice",
    "one_more_saved",
    "two_spins_save_it",
    "several_safe_choices",
    "sixteen_open_waits",
    "too_many_open_waits",
    "spin_gains_nothing",
    "spin_several_devices",
    "spin_leads_to_another",
    "spin_then_improve",
    "spin_late_already",
    "other_unit",
  )
  is_unsafe =
    name is "no_safe_choice" | "one_more_saved" | "too_many_open_waits" | "spin_late_already"
  exit_code: u8 = if is_unsafe { 1 } else { 0 }
  with_tool(() => {
    expect run_command("", input: case_file("{name}.tasks"))
      == CommandResult { exit_code, stdout: case_file("{name}.out") }
  })
}

test "a spin that no longer helps says why it stays" with scenarios {
  with_tool(() => {
    expect run_command("--full", input: case_file("spin_became_a_tie.tasks"))
      == CommandResult { stdout: case_file("spin_became_a_tie.out") }
    expect run_command("--task motor", input: case_file("sleep_would_lose_it.tasks"))
      == CommandResult { exit_code: 1, stdout: case_file("sleep_would_lose_it.out") }
  })
}

test "a late task only may be late if its simulation is cut short" with scenarios {
  input = case_file("cut_short_unflagged.tasks")
  with_tool(() => {
    expect run_command("--segments 40", input: input)
      == CommandResult { exit_code: 1, stdout: case_file("cut_short_unflagged.out") }
    expect rows_of(run_command("", input: input).stdout, "verdict")[1][6..] == ["750", "late"]
  })
}

test "the printed numbers keep the spec's three promises" (seed: Int) with scenarios {
  with_tool(() => {
    run = run_command("--segments 600 --seed {seed}", input: sample_text(seed, 5, 9))
    tasks = rows_of(run.stdout, "verdict")
    expect run.exit_code == if tasks.all(row => row[7] == "safe") { 0 } else { 1 }
    for row in tasks {
      [deadline, asleep, _, _, bound, simulated] =
        row[1..7].map(cell => number_in(cell)) else panic("a row has six numbers")
      expect simulated <= bound
      expect (row[7] == "safe") == (bound <= deadline)
      expect (row[7] == "late") == (simulated > deadline)
      if asleep <= deadline { expect row[7] == "safe" }
    }

    for row in rows_of(run.stdout, "+ ready").filter(words => words[0] != "Add") {
      times = row[2..].map(cell => number_in(cell))
      expect times[2] == times[1] - times[0] and times[2] == times[3..].sum()
    }
  })
}

// A last task brings the open waits to about the limit. Its other waits don't count.
test "the report says that it gave up just if a task isn't safe and over 16 waits are open" (
  seed: Int,
  has_spin_lines: Bool,
) with scenarios {
  open = each(16, 17, 18)
  var sample = sample_text(seed, 4, 9)
  if has_spin_lines { sample = with_spin_lines(sample, seed) }
  set = task_file.parse(sample).set
  if set.spin_limit <= set.sleep_cost { return }  // No wait can be open.

  lengths = set.tasks.flat_map(task => task.waits.map(wait => wait.length.longest))
  missing = open - lengths.count(length => length > set.sleep_cost and length <= set.spin_limit)
  settled = ", wait {set.sleep_cost}, run 1, wait {set.spin_limit + 1}, run 1"
  waits = ", wait {set.spin_limit}, run 1".repeat(missing)
  input = "{sample}task last period 9999: run 1{settled}{waits}"
  with_tool(() => {
    run = run_command("--segments 20", input: input)
    table_and_note = rows_of(run.stdout, "verdict").map(words => words.join(" "))
    is_all_safe = table_and_note[..set.tasks.size + 1].all(row => row.ends_with(" safe"))
    note = "Not every choice of waits was tried: {open} are open, and the limit is 16."
    expect table_and_note[set.tasks.size + 1..].join("\n")
      == if is_all_safe or open == 16 { "" } else { note }
  })
}
