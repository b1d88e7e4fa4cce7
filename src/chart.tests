import ./account { Account }
import ./simulator { Interval }

fn job(task: Int, released: Int, stretches: [(Activity, Int)]) -> Job {
  var account = Account(released), intervals = List<Interval>()
  for (activity, ticks) in stretches {
    intervals.push(Interval { activity, from: account.until, to: account.until + ticks })
    account.charge(activity, account.until + ticks)
  }

  Job { task, account, lengths: [], intervals }
}

test "a short timeline has a column for each tick" {
  first = job(0, 0, [(:running, 2), (:suspended, 3), (:running, 1)])
  queued = job(0, 4, [(:ready, 2), (:running, 1)])
  marked = job(1, 5, [(:ready, 2), (:running, 1), (:spinning, 2), (:running, 2)])
  expect draw(["arm", "valve"], [first, queued, marked], marked) == """
    tick   0         10
    arm    ##---##
    valve       ..#~~##
                ^^^^^^^
    # running   ~ spinning   - suspended   . ready   ^ the worst job

    """
}

test "a long timeline is scaled to fit" {
  brief = job(0, 0, [(:running, 1)])
  marked = job(1, 0, [(:ready, 1), (:running, 100), (:suspended, 62), (:running, 2)])
  expect draw(["a", "b"], [brief, marked], marked) == """
    tick  0         50        100       150
    a     :
    b     ####################-------------
          ^^^^^^^^^^^^^^^^^^^^^^^^^^^^^^^^^
    # running   ~ spinning   - suspended   . ready   : mostly idle   ^ the worst job
    Each column shows what took most of 5 ticks.

    """
}

test ticks_per_column {
  80                        => 1
  81                        => 2
  401                       => 10
  1_000_000_000_000_000_000 => 20_000_000_000_000_000
}

expect axis(30_000_000_000, 1_000_000_000) == "0         10000000000         30000000000"
