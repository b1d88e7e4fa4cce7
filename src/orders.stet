// Lists orders of the tasks, and says how far each is from the file's.
import ./task_set { Keep }

// The tasks' positions in the file, from the highest priority to the lowest.
pub type Order = List<Int>

pub fn file_order(task_count: Size) -> Order { List.filled_by(task_count, task => task) }

pub fn all_orders(task_count: Size) -> List<Order> {
  if task_count == 0 { return [[]] }

  var orders = List<Order>()
  for shorter in all_orders(task_count - 1) {
    for place in 0..task_count {
      var order = copy shorter
      order.insert(place, task_count - 1)
      orders.push(order)
    }
  }

  orders
}

// Counts the pairs of tasks that are the other way round from the file.
pub fn count_reversed_pairs(order: [Int]) -> Int {
  var count = 0
  for place, task in order { count += order[..place].count(higher => higher > task) }
  count
}

pub fn obeys(order: [Int], keeps: [Keep]) -> Bool {
  var place_of = List.filled(order.size, 0)
  for place, task in order { place_of[task] = place }
  keeps.all(keep => place_of[keep.higher] < place_of[keep.lower])
}
