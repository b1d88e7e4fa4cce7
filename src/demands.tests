import ./analysis { analyze }

// Each load is an execution and a suspension.
fn demand(period: PositiveTicks, deadline: PositiveTicks, loads: [(Int, Int)]) -> Demand {
  Demand {
    period,
    deadline,
    loads: loads.map(((execution, suspension)) => Load { period, execution, suspension }),
  }
}

// The least deadline that isn't ruled out for a task below some others.
fn floor_below(higher: [Demand], loads: [(Int, Int)]) -> Int {
  var deadline = 1
  while not may_meet_deadlines(higher + [demand(999, deadline, loads)]) { deadline += 1 }
  deadline
}

expect floor_below([], [(3, 7), (9, 0)]) == 9

test "a higher task can't have both the short jobs of sleeping and the punctuality of spinning" {
  // Asleep, its second job only gets into a window of more than 12.
  higher = [demand(20, 20, [(14, 0), (6, 8)])]
  expect floor_below(higher, [(6, 0)]) == 12 and floor_below(higher, [(7, 0)]) == 19

  // Here it's better to spin for 2 ticks than to have a second job of 6.
  expect floor_below([demand(99, 99, [(4, 0)]), demand(24, 24, [(8, 0), (6, 2)])], [(12, 0)]) == 24
}

test "a load that would make its own task late can't help a lower one" {
  loads = [(9, 0), (3, 7)]
  expect floor_below([demand(99, 10, loads)], [(1, 0)]) == 4
  expect floor_below([demand(99, 9, loads)], [(1, 0)]) == 10
}

type Small = Int where 0 <= it <= 5
type DrawnLoads = List<(Small, Small)> where 1 <= it.size <= 3
type DrawnTasks = List<(Small, Small, DrawnLoads)> where 1 <= it.size <= 3

// Tries every load for each task that doesn't have one yet.
fn can_meet_deadlines(demands: [Demand], loads: [Load]) -> Bool {
  if demands.get(loads.size) is some(next) {
    return next.loads.any(load => can_meet_deadlines(demands, loads + [load]))
  }

  bounds = analyze(loads)
  every task, each in demands { bounds[task].meets(each.deadline) }
}

test "nothing that could be safe is ruled out, and all else is once it's decided" (
  tasks: DrawnTasks,
) {
  var demands = tasks.map(((period, deadline, loads)) => {
    demand(9 + 4 * period, 8 + 4 * deadline, loads.map(load => (1 + load.0, Int(load.1))))
  })

  for deadline in 1..=28 {
    demands[tasks.size - 1].deadline = deadline
    if can_meet_deadlines(demands, []) { expect may_meet_deadlines(demands) }
    decided = demands.map(each => Demand { ..each, loads: [each.loads[0]] })
    expect may_meet_deadlines(decided) == can_meet_deadlines(decided, [])
  }
}
