test "every order is listed once" {
  (task_count, order_count) = each((1, 1), (2, 2), (3, 6), (6, 720))
  orders = all_orders(task_count)
  expect orders.size == order_count and Set.of(orders).size == order_count
  expect orders.all(order => order.sorted() == file_order(task_count))
}

test count_reversed_pairs {
  [0, 1, 2, 3] => 0
  [0, 2, 1, 3] => 1
  [3, 0, 1, 2] => 3
  [2, 3, 0, 1] => 4
  [3, 2, 1, 0] => 6
}

test "a task that's kept above another needn't be next to it" {
  keeps = [Keep { higher: 0, lower: 2 }]
  expect all_orders(3).filter(order => obeys(order, keeps)).sorted()
    == [[0, 1, 2], [0, 2, 1], [1, 0, 2]]
}
