fn way(blocking: Ticks, execution: Ticks, jitter: Ticks) -> Delay {
  Delay { blocking, source: Source { period: 10, execution, jitter } }
}

fn floor_below(ways: [Delay], own: Int, limit: Ticks) -> Ticks? {
  var rivals = Rivals.new()
  rivals.add(copy ways)
  rivals.floor(own, limit)
}

test "each window takes the way that's best for it, and not the best of each number" {
  ways = [way(0, 4, 0), way(3, 2, 0)]
  expect floor_below(ways, 2, 99) == 6    // 2 + 4
  expect floor_below(ways, 12, 99) == 19  // 12 + 3 + 2 * 2
  expect floor_below(ways, 12, 18) is none
}

type Small = Int where 0 <= it <= 7
type Ways = List<(Small, Small, Small)> where 1 <= it.size <= 3

test "below one task, the floor is the least window of any way" (drawn: Ways, own: Small) {
  ways = drawn.map(((blocking, execution, jitter)) => way(blocking, execution, jitter))
  var window = 1
  while ways.all(each => {
    jobs = (window + each.source.jitter).ceil_div(10)
    1 + own + each.blocking + jobs * each.source.execution > window
  }) {
    window += 1
  }

  expect floor_below(ways, 1 + own, 999) == window
}
