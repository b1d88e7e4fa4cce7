// Looks for each task's worst response. Releasing every task at once isn't the worst case when
// tasks suspend, so this starts from a few likely scenarios and climbs by random changes.
import random { Rng }
import ./plan { Plan }
import ./scenario { Lengths, Scenario, Script, Slip }
import ./simulator { SegmentLimit, Outcome, Simulator, max_segments_per_run }
import ./task_set { PositiveTicks, Task, Ticks, max_ticks }

// How many segments to simulate for each task. The run that uses it up is still finished.
pub type Budget = Int where it >= 1

pub const default_budget = 300_000

pub data Finding { response: Int, scenario: Frozen<Scenario> }

type Search {
  plan: read Plan,
  simulator: Simulator,
  findings: List<Finding>,
  segments_left: Int = 0,
}
  claim every task, finding in @findings { @plan.allows(task, finding.response) }
  claim every method { identical(@plan.bounds, old @plan.bounds) }
  claim every method { @findings.size == old @findings.size }

// Returns the worst response that each task had in any run.
pub fn find_worst(plan: Plan, budget: Budget, seed: Int) -> List<Finding> {
  claim result.size == plan.set.tasks.size
  claim every task, finding in result { plan.allows(task, finding.response) }

  nothing_yet = Finding { response: 0, scenario: Frozen.of([Script {}]) }
  var search = Search {
    plan,
    simulator: Simulator(plan.set, plan.modes, segment_limit(budget)),
    findings: List.filled(plan.set.tasks.size, nothing_yet),
  }

  for target in 0..plan.set.tasks.size {
    invariant identical(search.plan.bounds, plan.bounds)

    search.segments_left = budget
    search.climb(target, seed)
  }

  search.findings
}

// Plays a finding again, and records its jobs.
pub fn replay(plan: Plan, budget: Budget, finding: Finding) -> Outcome {
  claim every task, response in result.worst { plan.allows(task, response) }

  var simulator = Simulator(plan.set, plan.modes, segment_limit(budget), is_recording: true)
  play_checked(edit simulator, finding.scenario, plan)
}

// The bounds are proved safe, but the simulator isn't proved right, so every run is checked here.
fn play_checked(edit simulator: Simulator, scenario: Scenario, plan: Plan) -> Outcome {
  claim every task, response in result.worst { plan.allows(task, response) }

  outcome = simulator.play(scenario)
  for task, response in outcome.worst {
    if plan.bounds[task].best() is some(bound) and response > bound {
      panic("a simulated response exceeds its bound, so the analysis can't be trusted")
    }
  }

  outcome
}

fn segment_limit(budget: Budget) -> SegmentLimit { min(budget, max_segments_per_run) }

// After this many tries in a row for each task without a gain, the climb starts again.
const patience = 50

fn Search.climb(edit self, target: Int, seed: Int) {
  var rng = random.stream(seed, target)
  tasks = @plan.set.tasks[..=target]
  starts = likely_scenarios(tasks)
  start_responses = starts.map(start => @play(start))
  var pick = start_responses.find_max_by(response => response) else panic("there are starts")
  while @is_worth_searching(target) {
    var best = copy starts[pick], best_response = start_responses[pick], tries = 0
    while tries < patience * tasks.size and @is_worth_searching(target) {
      candidate = mutated(edit rng, best, tasks)
      response = @play(candidate)
      tries = if response > best_response { 0 } else { tries + 1 }

      // Taking a tie lets the climb cross flat ground.
      if response >= best_response { (best, best_response) = (candidate, response) }
    }

    pick = (pick + 1) % starts.size
  }
}

fn Search.is_worth_searching(self, target: Int) -> Bool {
  @segments_left > 0 and @plan.bounds[target].best() != @findings[target].response
}

// Returns the target's longest response.
fn Search.play(edit self, scenario: Scenario) -> Int {
  outcome = play_checked(edit @simulator, scenario, @plan)
  @segments_left -= outcome.segment_count

  var shared: Frozen<Scenario>? = none
  for task, response in outcome.worst {
    if response <= @findings[task].response { continue }
    kept = shared else Frozen.of(scenario)
    @findings[task] = Finding { response, scenario: kept }
    shared = kept
  }

  outcome.worst[scenario.size - 1]
}

// The higher tasks start with the target, or with each of its runs, or so far ahead that their
// last runs do.
fn likely_scenarios(tasks: [Task]) -> List<Scenario> {
  higher = tasks[..tasks.size - 1]
  together = higher.map(_ => Script {})
  held = higher.map(_ => Script { hold: 0, lengths: :aimed })
  bunched = higher.map(task => {
    lead = time_to_run(task, task.waits.size)
    Script { lead, hold: lead, lengths: :aimed }
  })

  [together + [Script {}], held + [Script {}], bunched + [Script {}]]
}

// The longest that a job takes to reach one of its runs, if nothing holds it up.
fn time_to_run(task: Task, run: Int) -> Ticks {
  task.runs[..run].sum(span => span.longest) + task.waits[..run].sum(wait => wait.length.longest)
}

fn mutated(edit rng: Rng, take scenario: List<Script>, tasks: [Task]) -> Scenario {
  target = tasks.size - 1
  for _ in 0..rng.between(1, 3) {
    index = rng.below(tasks.size)
    if index < target {
      other_lead = scenario[rng.below(tasks.size)].lead
      change_script(edit rng, edit scenario[index], tasks[index], other_lead)
    } else if rng.below(3) == 0 {
      scenario[target].lengths = some_lengths(edit rng)
    } else {
      // Moving all of the others together moves the target.
      shift = some_shift(edit rng, tasks[rng.below(tasks.size)].period)
      for edit script in scenario[..target] { script.lead = shifted(script.lead, shift) }
    }
  }

  scenario
}

fn change_script(edit rng: Rng, edit script: Script, task: Task, other_lead: Int) {
  run_start = time_to_run(task, rng.below(task.runs.size))
  match rng.below(10) {
    0 => script.lengths = some_lengths(edit rng)
    1 => script.hold = if rng.below(3) == 0 { none } else { run_start }
    2 => script.slip = Slip { after_job: rng.below(4), ticks: some_ticks(edit rng, task.period) }
    3 | 4 => script.slip = Slip {}  // Most slips only lose work, so they mustn't pile up.
    5 => script.lead = run_start
    6 => script.lead = other_lead
    7 => script.lead = rng.between(-task.period, task.period)
    else => script.lead = shifted(script.lead, some_shift(edit rng, task.period))
  }
}

fn some_lengths(edit rng: Rng) -> Lengths {
  match rng.below(3) {
    0 => :longest
    1 => :aimed
    else => :drawn(rng.next())
  }
}

// The search keeps to leads that can't overflow the simulator's clock.
fn shifted(lead: Int, shift: Int) -> Int { (lead + shift).clamp(-max_ticks, max_ticks) }

fn some_shift(edit rng: Rng, most: PositiveTicks) -> Int {
  ticks = some_ticks(edit rng, most)
  if rng.below(2) == 0 { -ticks } else { ticks }
}

// Every order of magnitude is equally likely, so the size of a tick doesn't matter.
fn some_ticks(edit rng: Rng, most: PositiveTicks) -> Ticks {
  rng.between(0, 1 << rng.below(u64(most).bit_width()))
}
