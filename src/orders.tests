import ./task_file

test "every order is listed once" {
  (task_count, order_count) = each((1, 1), (2, 2), (3, 6), (6, 720))
  orders = all_orders(task_count)
  expect orders.size == order_count and Set.of(orders).size == order_count
  expect orders.all(order => order.sorted() == file_order(task_count))
}

test count_reversed_pairs {
  [0, 1, 2, 3] => 0
  [0, 2, 1, 3] => 1
  [3, 0, 1, 2] => 3
  [2, 3, 0, 1] => 4
  [3, 2, 1, 0] => 6
}

test "a task that's kept above another needn't be next to it" {
  keeps = [Keep { higher: 0, lower: 2 }]
  expect all_orders(3).filter(order => obeys(order, keeps)).sorted()
    == [[0, 1, 2], [0, 2, 1], [1, 0, 2]]
}

test "the slack order puts the least slack first, as far as the keep lines allow" {
  // The slacks are 8, 8, -1, 5 and 5.
  text = """
    task a period 99 deadline 8: run 7
    task b period 9: run 1, wait 1, run 1
    task c period 9: run 1, wait 0..4, run 1, wait 6, run 1
    task d period 3 deadline 5: run 1
    task e period 5: run 5

    """
  (lines, expected) = each(
    ("", [2, 3, 4, 0, 1]),
    ("keep b above c", [3, 4, 0, 1, 2]),
    ("keep a above d", [2, 4, 0, 3, 1]),
    ("keep a above c\nkeep b above c\nkeep c above e", [3, 0, 1, 2, 4]),
  )
  file = task_file.parse(text + lines)
  expect slack_order(file.set.tasks, file.keeps()) == expected
}

test "each move says how many pairs its order reverses" {
  starts = [file_order(4), all_orders(4)[each(0..24)]]
  moves = single_moves(starts)
  expect moves.size == 32 and moves.map(move => move.reversed_pairs).is_sorted()
  expect moves.all(move => move.reversed_pairs == count_reversed_pairs(move.applied_to(starts)))
}
