import ./task_file

const pair = """
  sleep_cost 1
  task a period 5: run 1, wait 0..2, run 1
  task b period 9: run 2
  """

fn busy(age: Int, segment: Int, progress: Int = 0) -> State { State { age, segment, progress } }

// While a sleeps, b does its two ticks of work.
fn sleepy_schedule() -> List<List<State>> {
  [
    [busy(0, 0), busy(0, 0)],
    [busy(1, 1), busy(1, 0)],
    [busy(2, 1, 1), busy(2, 0, 1)],
    [busy(3, 2), State { age: 3 }],
    [busy(4, 2, 1), State { age: 4 }],
    [busy(0, 0), State { age: 5 }],
  ]
}

test "a lower task runs during a sleep, and not during a spin" {
  set = task_file.parse(pair).set
  claim is_possible(sleepy_schedule(), set, [[:sleep], []])
  claim is_possible(sleepy_schedule()[..2], set, [[:spin], []])
  claim not is_possible(sleepy_schedule()[..3], set, [[:spin], []])
}

test "a schedule has to keep to the periods and the lengths" {
  (from, to) = each(("period 5", "period 6"), ("0..2", "0..1"), ("cost 1", "cost 0"))
  claim not is_possible(sleepy_schedule(), task_file.parse(pair.replace(from, to)).set, [
    [:sleep],
    [],
  ])
}
