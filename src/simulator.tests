import ./samples { sample_modes, sample_set }
import ./scenario { Lengths, Slip }
import ./schedule { is_done_within, is_possible }
import ./task_file
import ./tick_model { ModelJob, expect_allowed_by_file, play_by_ticks, schedule_of }

fn play_with(
  text: Str,
  mode: Mode,
  scenario: Scenario,
  segment_limit: SegmentLimit = 99,
) -> Outcome {
  set = task_file.parse(text).set
  modes = set.tasks.map(task => task.waits.map(_ => mode))
  var simulator = Simulator(set, modes, segment_limit, is_recording: true)
  simulator.play(scenario)
}

// Gives each job's task and release, and then a letter for each tick. A sleep is z.
fn stories(outcome: Outcome) -> List<Text> {
  outcome.jobs.map(job => {
    ticks = job.intervals.map(interval => {
      letter = match interval.activity {
        :running => "R"
        :spinning => "s"
        :suspended => "z"
        :ready => "."
      }

      letter.repeat(interval.to - interval.from)
    })

    "{job.task}@{job.account.released} {ticks.join("")}"
  })
}

const pair = """
  sleep_cost 1
  task a period 20: run 1, wait 3, run 1
  task b period 20: run 2, wait 4, run 1
  """

test "a sleep lets a lower task run, and is paid for on waking" {
  expect stories(play_with(pair, :sleep, [Script {}, Script {}])) == ["0@0 RzzzRR", "1@0 .RRzzzzRR"]
}

test "a spin keeps lower tasks out" {
  expect stories(play_with(pair, :spin, [Script {}, Script {}]))
    == ["0@0 RsssR", "1@0 .....RRssssR"]
}

test "a spin can be preempted, and its device works on meanwhile" {
  expect stories(play_with(pair, :spin, [Script { lead: -3 }, Script {}]))
    == ["0@3 RsssR", "1@0 RRs.....R"]
}

test "a late second half bunches up with the next job's early one" {
  text = "task a period 12: run 1, wait 0..8, run 3\ntask b period 99: run 2"
  expect play_with(text, :sleep, [Script {}, Script {}]).worst == [12, 3]
  expect stories(play_with(text, :sleep, [Script { lead: 9, lengths: :aimed }, Script {}]))
    == ["0@0 RzzzzzzzzRRR", "0@12 RRRR", "1@9 .......RR"]
}

test "a release can be held until the target wakes" {
  text = "task a period 5: run 2\ntask b period 99: run 1, wait 4, run 1"
  expect stories(play_with(text, :sleep, [Script { hold: 0 }, Script {}]))
    == ["0@0 RR", "0@7 RR", "1@0 ..Rzzzz..R"]
}

test "a slip widens one gap between releases" {
  slipping = Script { slip: Slip { after_job: 1, ticks: 2 } }
  outcome =
    play_with("task a period 3: run 1\ntask b period 99: run 9", :sleep, [slipping, Script {}])
  expect stories(outcome) == ["0@0 R", "0@3 R", "0@8 R", "0@11 R", "1@0 .RR.RRRR.RR.R"]
}

test "a job queues behind an earlier one of its task, until the horizon stops the releases" {
  outcome = play_with("task a period 2: run 3", :sleep, [Script {}])
  expect stories(outcome) == ["0@0 RRR", "0@2 .RRR"]
  expect outcome.cut_off_at == 4
}

test "the segment limit stops the releases, but the target still gets its job" {
  text = "task a period 1: run 1\ntask b period 99: run 1"
  outcome = play_with(text, :sleep, [Script { lead: 5 }, Script {}], segment_limit: 2)
  expect stories(outcome) == ["0@0 R", "0@1 R", "1@5 R"]
  expect outcome.cut_off_at == 2
}

fn sample_scenario(edit rng: random.Rng, task_count: Int) -> Scenario {
  size = rng.between(1, task_count)
  List.filled_by(size, task => {
    lengths: List<Lengths> = [:longest, :aimed, :drawn(rng.next())]
    Script {
      lead: if task == size - 1 { 0 } else { rng.between(-10, 30) },
      hold: if rng.below(2) == 0 { none } else { rng.below(4) },
      slip: Slip { after_job: rng.below(3), ticks: rng.below(3) },
      lengths: lengths[rng.below(3)],
    }
  })
}

fn played_by_ticks(modes: [List<Mode>], jobs: [Job]) -> List<ModelJob> {
  var model = jobs.map(job => {
    ModelJob { task: job.task, released: job.account.released, lengths: job.lengths }
  })

  play_by_ticks(edit model, modes)
  model
}

fn expect_same_as_model(model: [ModelJob], outcome: Outcome) {
  var worst = List.filled(outcome.worst.size, 0)
  for index, job in outcome.jobs {
    ticks = model[index].ticks
    expect job.intervals.flat_map(each => List.filled(each.to - each.from, each.activity)) == ticks
    expect job.account.response() == ticks.size
    expect [job.account.running, job.account.spinning, job.account.suspended, job.account.ready]
      == Activity.all.map(activity => ticks.count(tick => tick == activity))
    worst[job.task] = max(worst[job.task], ticks.size)
  }

  expect outcome.worst == worst
    and outcome.segment_count == outcome.jobs.sum(job => job.lengths.size)
}

test "each timeline is allowed by the file, and agrees with a model that goes tick by tick" (
  seed: Int,
  is_overloaded: Bool,
) {
  var set = sample_set(seed, 5, 4), rng = random.stream(seed, 2)
  if is_overloaded {
    for edit task in set.tasks { task.period = rng.between(1, task.period) }
  }

  modes = sample_modes(seed, set)
  var recorder = Simulator(set, modes, 100, is_recording: true), quick = Simulator(set, modes, 100)
  for _ in 0..5 {
    scenario = sample_scenario(edit rng, set.tasks.size)
    outcome = recorder.play(scenario)
    model = played_by_ticks(modes, outcome.jobs)
    expect_allowed_by_file(set, modes, model)
    expect_same_as_model(model, outcome)
    expect quick.play(scenario) == Outcome { ..outcome, jobs: [] }
  }
}

// A proof about all possible schedules would say little if `is_possible` left real ones out.
test "each timeline is a possible schedule, with the same worst responses" (
  seed: Int,
  is_overloaded: Bool,
) {
  var set = sample_set(seed, 4, 4), rng = random.stream(seed, 2)
  if is_overloaded {
    for edit task in set.tasks { task.period = rng.between(1, task.period) }
  }

  modes = sample_modes(seed, set)
  var simulator = Simulator(set, modes, 60, is_recording: true)
  outcome = simulator.play(sample_scenario(edit rng, set.tasks.size))
  schedule = schedule_of(played_by_ticks(modes, outcome.jobs), set.tasks)
  claim is_possible(schedule, set, modes)
  claim every task, worst in outcome.worst {
    is_done_within(schedule, task, worst)
      and (worst == 0 or not is_done_within(schedule, task, worst - 1))
  }
}
