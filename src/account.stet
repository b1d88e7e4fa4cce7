// Where one job's time has gone since its release.

// A job is ready while it could use the processor but doesn't have it. That includes a spin that's
// been preempted, and the time behind an earlier job of its own task.
pub type Activity = running | spinning | suspended | ready

pub type Account {
  pub readonly released: Int,
  pub readonly until: Int,  // the time up to which the account is complete
  pub readonly running: Int = 0,
  pub readonly spinning: Int = 0,
  pub readonly suspended: Int = 0,
  pub readonly ready: Int = 0,
}
  // Every tick since the release is counted exactly once.
  claim @running + @spinning + @suspended + @ready == @until - @released
  claim @running >= 0, @spinning >= 0, @suspended >= 0, @ready >= 0

pub fn Account.new(released: Int) -> Account {
  claim result.released == released and result.until == released

  Account { released, until: released }
}

// Puts all the time that isn't counted yet down to one activity.
pub fn Account.charge(edit self, activity: Activity, now: Int) {
  require now >= @until
  claim @until == now and @released == old @released
  claim @running == old @running or activity is :running
  claim @spinning == old @spinning or activity is :spinning
  claim @suspended == old @suspended or activity is :suspended
  claim @ready == old @ready or activity is :ready

  ticks = now - @until
  match activity {
    :running => @running += ticks
    :spinning => @spinning += ticks
    :suspended => @suspended += ticks
    :ready => @ready += ticks
  }

  @until = now
}

// This is the response time, once the job has been charged for its last run.
pub fn Account.response(self) -> Int {
  claim result == @running + @spinning + @suspended + @ready

  @until - @released
}

test "each stretch of time goes to its own activity" {
  var account = Account(100)
  account.charge(:ready, 101)
  account.charge(:running, 103)
  account.charge(:spinning, 107)
  account.charge(:suspended, 115)
  account.charge(:running, 131)
  expect (account.running, account.spinning, account.suspended, account.ready) == (18, 4, 8, 1)
  expect account.response() == 31
}
