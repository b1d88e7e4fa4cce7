// Finds the order of priorities that makes every task safe and is closest to the file's.
part proofs/reordering

import ./analysis { jittery_sources, punctual_sources, response_of }
import ./choice { Choice }
import ./chooser { choose }
import ./orders {
  Order, all_orders, count_reversed_pairs, file_order, is_allowed, is_order, obeys, single_moves,
  slack_order,
}
import ./proofs/choices { Combination, can_be_all_safe }
import ./proofs/safety { work_is_not_negative }
import ./shortlist { may_be_all_safe }
import ./task_set { Keep, Mode, Task, TaskSet, count_open_waits }

// Every order is considered for this many tasks, unless they have too many open waits.
const max_tasks = 8

// A `hopeless` task isn't safe even at the top. It's `not_found` if not every order was tried.
pub type Failure = hopeless(Int) | impossible | not_found

// An order, with the waits that are then chosen. Choosing them again could take as long as finding
// the order did.
pub data Ordering { order: Order, choice: Choice }

// No choice of waits that keeps to the spin limit makes every task safe in this order.
pub spec fn cannot_be_safe(set: TaskSet, order: [Int]) -> Bool {
  every reordered: TaskSet {
    if reordered.is_reordering(set, order) { not can_be_all_safe(reordered) }
  }
}

pub spec fn no_order_works(set: TaskSet, keeps: [Keep]) -> Bool {
  every order: Order {
    if is_allowed(order, set.tasks.size, keeps) { cannot_be_safe(set, order) }
  }
}

pub fn find_order(set: TaskSet, keeps: [Keep]) -> Ordering {
  claim if succeeds { is_allowed(result.order, set.tasks.size, keeps) }
  claim if succeeds { result.choice == choose(set.reordered(result.order)) }
  claim if succeeds { result.choice.plan.is_all_safe() }
  claim if fails Failure.hopeless(_) | Failure.impossible { no_order_works(set, keeps) }
  claim if fails Failure.not_found { set.tasks.size > 8 or count_open_waits(set) > 16 }

  if set.tasks.find_where(task => is_hopeless(task, set)) is some(task) {
    proof hopeless_task_fails_anywhere(set, keeps, task)
    fail Failure.hopeless(task)
  }

  if set.tasks.size <= max_tasks and not set.has_too_many_open_waits() {
    best_working(all_orders(set.tasks.size), set, keeps) else fail Failure.impossible
  } else {
    best_nearby(set, keeps) else fail Failure.not_found
  }
}

// A task with the processor to itself only has to fit its own job, in which just the long waits pay
// for a sleep. It has no bound if that's longer than its period.
fn is_hopeless(task: Task, set: TaskSet) -> Bool {
  claim result == (shortest_job(task, set) > min(task.deadline, task.period))

  sleeps = task.waits.count(wait => set.kind_of(wait) is :long)
  response = task.runs.sum(run => run.longest)
    + task.waits.sum(wait => wait.length.longest)
    + sleeps * set.sleep_cost
  response > min(task.deadline, task.period)
}

// Considers the file's order and the slack order, each with any one task moved.
fn best_nearby(set: TaskSet, keeps: [Keep]) -> Ordering? {
  claim if result is some(found) { is_allowed(found.order, set.tasks.size, keeps) }
  claim if result is some(found) { found.choice == choose(set.reordered(found.order)) }
  claim if result is some(found) { found.choice.plan.is_all_safe() }

  // The moves take a lot of memory if there are thousands of tasks, so this comes first.
  as_filed = file_order(set.tasks.size)
  if best_working([as_filed], set, keeps) is some(found) { return found }

  starts = [as_filed, slack_order(set.tasks, keeps)]
  moves = single_moves(starts)
  for equally_far in moves.chunks_by(move => move.reversed_pairs) {
    orders = equally_far.map(move => move.applied_to(starts))
    if best_working(orders, set, keeps) is some(found) { return found }
  }

  none
}

fn best_working(take orders: List<Order>, set: TaskSet, keeps: [Keep]) -> Ordering? {
  proved require every order in orders { is_order(order, set.tasks.size) }
  claim if result is some(found) { is_allowed(found.order, set.tasks.size, keeps) }
  claim if result is some(found) { found.choice == choose(set.reordered(found.order)) }
  claim if result is some(found) { found.choice.plan.is_all_safe() }
  claim if result is none and count_open_waits(set) <= 16 {
    every order in old orders {
      if is_allowed(order, set.tasks.size, keeps) { cannot_be_safe(set, order) }
    }
  }

  // The sort is stable, so orders that tie stay in the order of the first place where they differ.
  orders.sort()
  orders.dedup()
  orders.sort_by_int(order => count_reversed_pairs(order))
  prove every order in orders { is_order(order, set.tasks.size) }
  for at, order in orders {
    invariant if count_open_waits(set) <= 16 {
      every tried in orders[..at] {
        if is_allowed(tried, set.tasks.size, keeps) { cannot_be_safe(set, tried) }
      }
    }

    proof permutation_size(order, range_list(0, set.tasks.size))
    proof reordering_keeps_open_waits(set, order)
    if obeys(order, keeps) and safe_choice(set.reordered(order)) is some(choice) {
      return Ordering { order, choice }
    }
  }

  none
}

fn safe_choice(take set: TaskSet) -> Choice? {
  claim if result is some(choice) { choice == choose(old set) and choice.plan.is_all_safe() }
  claim if count_open_waits(old set) <= 16 and can_be_all_safe(old set) { result is not none }

  if not may_be_all_safe(set) { return none }
  choice = choose(set)
  if choice.plan.all_pass() { choice } else { none }
}
