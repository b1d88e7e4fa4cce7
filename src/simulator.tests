import ./task_file

fn play_with(text: Str, mode: Mode, scenario: Scenario, job_limit: JobLimit = 99) -> Outcome {
  set = task_file.parse(text)
  modes = set.tasks.map(task => task.waits.map(_ => mode))
  var simulator = Simulator(set, modes, job_limit, is_recording: true)
  simulator.play(scenario)
}

// Gives each job's task and release, and then a letter for each tick. A sleep is z.
fn stories(outcome: Outcome) -> List<Text> {
  outcome.jobs.map(job => {
    ticks = job.intervals.map(interval => {
      letter = match interval.activity {
        :running => "R"
        :spinning => "s"
        :suspended => "z"
        :ready => "."
      }

      letter.repeat(interval.to - interval.from)
    })

    "{job.task}@{job.account.released} {ticks.join("")}"
  })
}

const pair = """
  sleep_cost 1
  task a period 20: run 1, wait 3, run 1
  task b period 20: run 2, wait 4, run 1
  """

test "a sleep lets a lower task run, and is paid for on waking" {
  expect stories(play_with(pair, :sleep, [Script {}, Script {}])) == ["0@0 RzzzRR", "1@0 .RRzzzzRR"]
}

test "a spin keeps lower tasks out" {
  expect stories(play_with(pair, :spin, [Script {}, Script {}]))
    == ["0@0 RsssR", "1@0 .....RRssssR"]
}

test "a spin can be preempted, and its device works on meanwhile" {
  expect stories(play_with(pair, :spin, [Script { lead: -3 }, Script {}]))
    == ["0@3 RsssR", "1@0 RRs.....R"]
}

test "a late second half bunches up with the next job's early one" {
  text = "task a period 12: run 1, wait 0..8, run 3\ntask b period 99: run 2"
  expect play_with(text, :sleep, [Script {}, Script {}]).worst == [12, 3]
  expect stories(play_with(text, :sleep, [Script { lead: 9, lengths: :aimed }, Script {}]))
    == ["0@0 RzzzzzzzzRRR", "0@12 RRRR", "1@9 .......RR"]
}

test "a release can be held until the target wakes" {
  text = "task a period 5: run 2\ntask b period 99: run 1, wait 4, run 1"
  expect stories(play_with(text, :sleep, [Script { hold: 0 }, Script {}]))
    == ["0@0 RR", "0@7 RR", "1@0 ..Rzzzz..R"]
}

test "a job queues behind an earlier one of its task, until the horizon stops the releases" {
  outcome = play_with("task a period 2: run 3", :sleep, [Script {}])
  expect stories(outcome) == ["0@0 RRR", "0@2 .RRR"]
  expect outcome.cut_off_at == 4
}

test "the job limit stops the releases, but the target still gets its job" {
  text = "task a period 1: run 1\ntask b period 99: run 1"
  outcome = play_with(text, :sleep, [Script { lead: 5 }, Script {}], job_limit: 2)
  expect stories(outcome) == ["0@0 R", "0@1 R", "1@5 R"]
  expect outcome.cut_off_at == 2
}
