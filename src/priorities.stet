// Finds the order of priorities that makes every task safe and is closest to the file's.
import ./chooser { choose }
import ./combinations { max_open_waits }
import ./orders {
  Order, all_orders, count_reversed_pairs, file_order, obeys, single_moves, slack_order,
}
import ./shortlist { may_be_all_safe }
import ./task_set { Keep, Task, TaskSet }

// Every order is considered for this many tasks, unless they have too many open waits.
const max_tasks = 8

// A `hopeless` task isn't safe even at the top. It's `not_found` if not every order was tried.
pub type Failure = hopeless(Int) | impossible | not_found

pub fn find_order(set: TaskSet, keeps: [Keep]) -> Order {
  if set.tasks.find_where(task => is_hopeless(task, set)) is some(task) {
    fail Failure.hopeless(task)
  }

  if set.tasks.size <= max_tasks and set.open_wait_count() <= max_open_waits {
    best_working(all_orders(set.tasks.size), set, keeps) else fail Failure.impossible
  } else {
    best_nearby(set, keeps) else fail Failure.not_found
  }
}

// A task with the processor to itself only has to fit its own job, in which just the long waits pay
// for a sleep. It has no bound if that's longer than its period.
fn is_hopeless(task: Task, set: TaskSet) -> Bool {
  sleeps = task.waits.count(wait => wait.length.longest > set.spin_limit)
  response = task.runs.sum(run => run.longest)
    + task.waits.sum(wait => wait.length.longest)
    + sleeps * set.sleep_cost
  response > min(task.deadline, task.period)
}

// Considers the file's order and the slack order, each with any one task moved.
fn best_nearby(set: TaskSet, keeps: [Keep]) -> Order? {
  // The moves take a lot of memory if there are thousands of tasks, so this comes first.
  as_filed = file_order(set.tasks.size)
  if best_working([as_filed], set, keeps) is some(order) { return order }

  starts = [as_filed, slack_order(set.tasks, keeps)]
  moves = single_moves(starts)
  for equally_far in moves.chunks_by(move => move.reversed_pairs) {
    orders = equally_far.map(move => move.applied_to(starts))
    if best_working(orders, set, keeps) is some(order) { return order }
  }

  none
}

fn best_working(take orders: List<Order>, set: TaskSet, keeps: [Keep]) -> Order? {
  // The sort is stable, so orders that tie stay in the order of the first place where they differ.
  orders.sort()
  orders.dedup()
  orders.sort_by_int(order => count_reversed_pairs(order))
  for order in take orders {
    if obeys(order, keeps) and is_all_safe(set.reordered(order)) { return order }
  }

  none
}

fn is_all_safe(take set: TaskSet) -> Bool { may_be_all_safe(set) and choose(set).plan.all_pass() }
