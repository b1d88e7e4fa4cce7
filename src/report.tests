import ./task_file

fn wording_of(reason: Reason) -> Text {
  wording(task_file.parse("task a period 9: run 1\ntask b period 9: run 1").set, reason)
}

test wording_of {
  :requested            => "the file asks for it"
  :cheap                => "it's no longer than a sleep costs"
  :spin_helps           => "spinning improves the bounds"
  :sleep_would_lose(1)  => "sleeping would make b fail"
  :sleep_would_not_help => "sleeping wouldn't improve the bounds overall"
  :long                 => "it can outlast the spin limit"
  :spin_would_lose(0)   => "spinning would make a fail"
  :spin_would_not_help  => "spinning wouldn't improve the bounds overall"
}
