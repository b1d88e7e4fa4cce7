# Notes

## Rules that must always hold
1. No simulated response exceeds a bound that's reported as safe.
2. A wait is changed to spinning only if it can't outlast the spin limit, and every task that was
   safe is still safe. A `spin` line overrides neither condition.
3. Each job's response time splits exactly into running, spinning, suspended and ready time.
4. A bound is the smallest that its formula allows, so no task fails because of how it's calculated.
5. The bounds, verdicts and timeline are those of the choices that the report prints, and the
   timeline could really happen: it keeps to the periods, the lengths and the priorities.
6. No file in which two tasks name one device gets a verdict.
7. With at most 16 open waits, no choice that keeps to the spin limit makes another task safe
   without losing one. So the exit code is 1 only if none makes every task safe.
8. What `--order` prints has the same tasks and settings, obeys every `keep` line, and has every
   task safe when it's run. It then gets the same messages and exit code. `--order` never says "no
   order works" if one does.
9. Exit code 0 means that every task is safe, and that every wait that's asked to spin does.

## Other rules
These are the ones that neither SPEC.md nor README.md gives.

### Bad input
- A shared device is reported at the first task that names an earlier task's, and the message names
  that task's first such device. A mistake in the form of that line or an earlier one comes first.
- A `keep` line that names no task or that the file's order breaks, or a `spin` line whose device no
  wait names, is reported after every other mistake, even an unknown name after `--task`. The first
  such line of either kind is named. A task isn't above itself, and both kinds may be repeated.
- Any one word after `spin` counts as a name, so `spin 5` is an unknown device, and isn't malformed.
  So is a name that no wait could have.
- A device's name is checked for control characters, then for having a letter, then for a character
  that's neither ASCII nor a letter, and then for being a unit. A task's name is only checked for
  the first.
- `--task` or `--full` with `--order` is rejected before the file is read.

### The choice of waits
- A tie is no improvement. The sum of each bound divided by its deadline is rounded, so a gain below
  2^-59 per task may be missed. A combination of the open waits ties with the best if the best isn't
  an improvement on it, and sums that are exactly equal always tie.
- The spins that `spin` lines ask for, and the improvements that follow them, are one change for
  rule 2. It stands if every task that was safe before it is safe after it.
- If it doesn't stand, the requests are tried from the first choice, in the order of the waits: a
  task's all together, and then each alone. Each is granted if no task is lost. The other waits are
  then improved, and the rest are tried again, until no more can be granted.
- A spin that the file asks for says so, even if it would have spun anyway. Any other reason
  compares the final choice with changing just that wait. A spin whose gain was lost to later
  changes stays, if sleeping would be no better or would make a task fail, and says which.

### The simulation
- The sleep cost counts as running time, in the run after the sleep. A sleep of 0 ticks pays it too.
- A preempted spin counts as ready time, and so does the time behind an earlier job of the same
  task.
- A late job is never dropped.
- A simulated run stops releasing jobs when the task that it's aimed at has none left, at twice that
  task's period or deadline, whichever is longer, or at the limit on segments. Then it finishes the
  jobs that are under way.

### The output
- If several tasks tie as the most pressed for time, the lowest is shown. A task's timeline leaves
  out the tasks below it.
- Without `--full`, the list of jobs has the first 30 and the worst one. With it, a job's lengths
  are padded to 40 columns at most, so the intervals after a longer list don't line up.
- The messages about refused waits come after the output. If that's lost, only the loss is reported.
- When task lines trade places, only LF and CR LF count as endings. Any other CR is spacing, and
  moves with its task.
