fn kind_with(longest: Ticks, sleep_cost: Ticks, spin_limit: Ticks) -> WaitKind {
  TaskSet { tasks: [], sleep_cost, spin_limit }.kind_of(Wait {
    length: Span { shortest: 0, longest },
  })
}

test kind_with {
  0, 0, 0 => :cheap
  2, 2, 5 => :cheap
  3, 2, 5 => :open
  5, 2, 5 => :open
  6, 2, 5 => :long
  3, 9, 2 => :long
}
