import ./task_file

fn wording(decision: Decision) -> Text {
  reason(task_file.parse("task a period 9: run 1\ntask b period 9: run 1").set, decision)
}

test wording {
  :requested                   => "the file asks for it"
  :cheap                       => "it's no longer than a sleep costs"
  :helps                       => "spinning improves the bounds"
  :still_spins(:would_fail(1)) => "sleeping would make b fail"
  :still_spins(:not_wanted)    => "sleeping wouldn't improve the bounds overall"
  :sleeps(:too_long)           => "it can outlast the spin limit"
  :sleeps(:would_fail(0))      => "spinning would make a fail"
  :sleeps(:not_wanted)         => "spinning wouldn't improve the bounds overall"
}
