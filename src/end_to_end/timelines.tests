// The worst timeline: its chart and its list of jobs.
import server/scenarios { run_command }
import ../main { with_tool }
import ../printout { expect_shortened, expect_true_timeline, job_lines }
import ../samples { sample_text }
import ../task_file

test "--task picks the timeline, and --full gives its exact intervals" with scenarios {
  input = "task a period 9: run 1, wait 2, run 1\ntask b period 2: run 1"
  timeline = """
    a responds in 4, against a deadline of 9
    tick  0
    a     #--#
          ^^^^
    # running   ~ spinning   - suspended   . ready   ^ the worst job

    job    released  finished  response  = running  + spinning  + suspended  + ready  lengths  intervals
    a 1 ^         0         4         4          2           0            2        0  1,2,1    running 0..1, suspended 1..3, running 3..4

    """
  with_tool(() => {
    expect run_command("--segments 99", input: input).stdout.contains("found: b responds")
    expect run_command("--segments 99 --task a --full", input: input).stdout.ends_with(timeline)
  })
}

test "an overloaded task is late, and its long list of jobs is shortened" with scenarios {
  input = "task a period 2: run 2\ntask b period 50: run 1"
  with_tool(() => {
    brief = run_command("--segments 99", input: input)
    expect brief.exit_code == 1 and brief.stdout.contains("101  late\n")
    expect brief.stdout.contains("reached its limit at tick 100,")
    expect brief.stdout.ends_with("Add --full to see 22 more jobs.\n")
    expect run_command("--segments 99 --full", input: input).stdout.contains("\na 50 ")
  })
}

test "one job's many waits don't widen the rows of all the others" with scenarios {
  input = "task a period 2: run 1\ntask b period 9999: run 5{", wait 1, run 5".repeat(200)}"
  with_tool(() => {
    output = run_command("--segments 9999 --task b --full", input: input).stdout
    rows = output.lines().filter(line => line.starts_with("a ") and line.contains("running"))
    expect rows.size > 1000 and rows.all(row => row.size < 200)
  })
}

type WaitCounts = List<u8> where 1 <= it.size <= 3

test "a job's row has little padding, however long the other jobs are" (wait_counts: WaitCounts)
    with scenarios {
  var input = ""
  for index, count in wait_counts {
    input.add("task t{index} period 9999: run 1{", wait 1..2, run 1".repeat(Int(count))}\n")
  }

  with_tool(() => {
    output =
      run_command("--segments 2000 --task t{wait_counts.size - 1} --full", input: input).stdout
    rows = job_lines(output)
    expect rows.size >= wait_counts.size
    for row in rows { expect row.size - row.words().list().join(" ").size <= 120 }
  })
}

// Runs this long give charts of one tick to a column, and of many.
type RunLength = Int where 1 <= it <= 12
type Crowding = Int where 1 <= it <= 4

test "the printed timeline could really happen, and its chart shows the same jobs" (
  seed: Int,
  scale: RunLength,
  crowding: Crowding,
  task: u8?,
) with scenarios {
  input = sample_text(seed, 5, scale, crowding)
  set = task_file.parse(input).set
  named_task = task.map(number => Int(number) % set.tasks.size)
  arguments = "--segments 200 --seed {seed}{named_task.map(index => " --task t{index}") else ""}"
  with_tool(() => {
    full = run_command("{arguments} --full", input: input).stdout
    expect_true_timeline(full, set, named_task)
    expect_shortened(run_command(arguments, input: input).stdout, full)
  })
}
