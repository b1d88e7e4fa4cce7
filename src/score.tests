import ./choice_model { merit }
import ./task_set { Ticks }

test "scores put passing first, then having a bound, and then the shares of the deadlines" {
  deadlines: List<PositiveTicks> = [3, each(3, 6)]
  options: List<Ticks?> = [none, 1, 2, 3, 4, 7]
  pairs = options.flat_map(first => options.map(second => {
    [Bounds { as_blocking: first }, Bounds { as_jitter: second }]
  }))

  for new in pairs {
    for current in pairs {
      expect Score.of(new, deadlines).beats(Score.of(current, deadlines), 2)
        == (merit(new, deadlines) > merit(current, deadlines))
    }
  }
}
