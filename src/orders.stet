// Lists orders of the tasks, and says how far each is from the file's.
import ./task_set { Keep, Task }

// The tasks' positions in the file, from the highest priority to the lowest.
pub type Order = List<Int>

pub spec fn is_order(order: [Int], task_count: Int) -> Bool {
  is_permutation(order, range_list(0, task_count))
}

// Wherever a keep's two tasks are, the first has the higher place.
pub spec fn is_allowed(order: [Int], task_count: Int, keeps: [Keep]) -> Bool {
  is_order(order, task_count) and every keep in keeps {
    every first, higher in order {
      every second, lower in order {
        if higher == keep.higher and lower == keep.lower { first < second }
      }
    }
  }
}

pub fn file_order(task_count: Size) -> Order {
  claim result == range_list(0, task_count)

  List.filled_by(task_count, task => task)
}

pub fn all_orders(task_count: Size) -> List<Order> {
  claim every order in result { is_order(order, task_count) }
  claim every order: Order {
    if is_order(order, task_count) { result.has(order) }
  }

  if task_count == 0 { return [[]] }

  last = task_count - 1
  without_last = all_orders(last)
  var orders = List<Order>()
  for at, shorter in without_last {
    invariant every done in without_last[..at] { has_insertions(orders, done, last, task_count) }

    for place in 0..task_count {
      invariant every order in orders { is_order(order, task_count) }
      invariant every done in without_last[..at] { has_insertions(orders, done, last, task_count) }

      var order = copy shorter
      order.insert(place, last)
      orders.push(order)
    }
  }

  prove every order: Order {
    if is_order(order, task_count) { orders.has(order) }
  } by {
    if order.find_where(task => task == last) is some(place) {
      shorter = order[..place] + order[place + 1..]
      prove order == shorter[..place] + [last] + shorter[place..]
      prove is_order(shorter, last)
      prove has_insertions(orders, shorter, last, task_count)
    }
  }

  orders
}

spec fn has_insertions(orders: [Order], shorter: [Int], task: Int, places: Int) -> Bool {
  every place in 0..min(places, shorter.size + 1) {
    any order in orders { order == shorter[..place] + [task] + shorter[place..] }
  }
}

// Builds an order from the top. Of the tasks that may come next, it takes the first with the least
// slack. The keeps have to hold in the file's order, so that there always is one.
pub fn slack_order(tasks: [Task], keeps: [Keep]) -> Order {
  claim is_order(result, tasks.size)

  slacks = tasks.map(task => task.deadline - task.waits.sum(wait => wait.length.longest))
  var order = List<Int>(), left = file_order(tasks.size), pending = copy keeps
  while not left.is_empty() {
    invariant is_order(order + left, tasks.size)

    held_back = Set.of(pending.map(keep => keep.lower))
    at = left.find_min_by(task => (held_back.has(task), slacks[task])) else panic("a task is left")
    next = left.remove(at)
    pending.retain(keep => keep.higher != next)
    order.push(next)
  }

  order
}

// Takes a task from one place to another, in one of several starting orders. A move stands in for
// the order that results, which takes much more memory.
pub data Move { start: Int, from: Int, to: Int, reversed_pairs: Int }

// Lists every move, even those that leave a task where it is, with the fewest reversed pairs first.
pub fn single_moves(starts: [Order]) -> List<Move> {
  var moves = List<Move>()
  for start, order in starts {
    at_first = count_reversed_pairs(order)
    for from, task in order {
      var reversed_pairs = at_first
      for to in from..order.size {
        reversed_pairs += (order[to] - task).sign()
        moves.push(Move { start, from, to, reversed_pairs })
      }

      reversed_pairs = at_first
      for to in reverse 0..from {
        reversed_pairs += (task - order[to]).sign()
        moves.push(Move { start, from, to, reversed_pairs })
      }
    }
  }

  moves.sort_by_int(move => move.reversed_pairs)
  moves
}

pub fn Move.applied_to(self, starts: [Order]) -> Order {
  claim is_permutation(result, starts[@start])

  var order = copy starts[@start]
  task = order.remove(@from)
  order.insert(@to, task)
  order
}

// Counts the pairs of tasks that are the other way round from the file.
pub fn count_reversed_pairs(order: [Int]) -> Int {
  var count = 0
  for place, task in order { count += order[..place].count(higher => higher > task) }
  count
}

pub fn obeys(order: [Int], keeps: [Keep]) -> Bool {
  proved require is_order(order, order.size)
  claim result == is_allowed(order, order.size, keeps)

  var place_of = List.filled(order.size, 0)
  for place, task in order {
    invariant every done in 0..place { place_of[order[done]] == done }

    place_of[task] = place
  }

  prove every task in 0..order.size { order.has(task) }
  keeps.all(keep => place_of[keep.higher] < place_of[keep.lower])
}
