# midway

midway tells you whether a set of real-time tasks will meet their deadlines, when the tasks pause
midway to wait for a device, such as a camera or a valve. A task can *sleep* through such a wait,
which frees the processor for lower tasks, or *spin*, which keeps it. Sleeping isn't always better:
waking costs time, and the delayed second halves of jobs can bunch up and make other tasks late.

You describe the tasks in a text file. midway chooses which waits should spin, and works out a
*bound* that each task's response time, from its release to its finish, can't exceed. It also prints
the worst timeline that it can find by simulation. The tasks share one processor, with preemptive
fixed priorities.

## A first run
Build the program, and run it on the example:

    stet build
    tmp/main examples/milking.tasks

That file has a line for each task. Each time that a task is released, it does one *job*, which
runs, waits and runs again as its line says.

```text
# A milking robot's controller. A tick is 100 microseconds.
sleep_cost 2
spin_limit 8

# The highest priority comes first.
task vacuum period 25:              run 1, wait 1..2 gauge, run 2
task arm    period 40 deadline 30:  run 2, wait 2..12 camera, run 4
task pulse  period 60 deadline 45:  run 2, wait 3..4 valve, run 1, wait 5..8 valve, run 1
task meter  period 120 deadline 90: run 4, wait 10 sensor, run 5
```

midway prints this report:

```text
Waits
task    wait      length  choice  why
vacuum  1 gauge     1..2  spin    it's no longer than a sleep costs
arm     1 camera   2..12  sleep   it can outlast the spin limit
pulse   1 valve     3..4  spin    spinning improves the bounds
pulse   2 valve     5..8  sleep   spinning would make meter fail
meter   1 sensor      10  sleep   it can outlast the spin limit

Response times
task    deadline  if all slept  as blocking  as jitter  bound  simulated  verdict
vacuum        25             7            5          5      5          5  safe
arm           30            30           25         25     25         25  safe
pulse         45            46           57         44     44         42  safe
meter         90            81          106         85     85         65  safe

Worst timeline found: pulse responds in 42, against a deadline of 45
tick    0         10        20        30        40        50
vacuum               #~~##                    #~~##
arm     ##----------#.....#####                 ...##--######
pulse               ...........##~~~~#--------.......##......#
                    ^^^^^^^^^^^^^^^^^^^^^^^^^^^^^^^^^^^^^^^^^^
# running   ~ spinning   - suspended   . ready   ^ the worst job

job        released  finished  response  = running  + spinning  + suspended  + ready
arm 1             0        23        23          8           0           10        5
pulse 1 ^        12        54        42          6           4            8       24
vacuum 1         13        18         5          3           2            0        0
vacuum 2         38        43         5          3           2            0        0
arm 2            40        53        13          8           0            2        3
```

The first table gives the choice for each wait, and the reason. The second gives each task's bound,
which is the smaller of those that two methods find, "as blocking" and "as jitter". Beside it are
the bound that the task would have if every wait slept, and the longest response that was simulated.
A dash means that there's no bound within the task's period. The verdict is one of these:

| Verdict | Meaning |
|-|-|
| safe | The task's bound is within its deadline, so it never misses one. |
| late | The task missed its deadline in a simulation. |
| may be late | The task isn't safe, but it missed no deadline in the simulation. |

A task *fails* if it isn't safe, even if it would never really be late. Here pulse is only safe
because its first wait spins. The timeline shows why it's still close: arm's late second half, and
then its next job, both land inside one job of pulse.

**Only a bound is a guarantee.** The search for the worst timeline varies the releases and the
lengths, and may miss the worst case. It also stops at a limit, and **a simulation that's cut short
is only flagged if its timeline is the one shown.** So a late task may only say "may be late" until
you raise `--segments`.

## The task file
Times are whole ticks, and a tick can be of any size that you like. No time can be over 10^12 ticks,
and nor can a whole job, counting a sleep cost for each of its waits. A `#` starts a comment. Lines
end with LF or CR LF, and a comment that has any other line ending inside it is rejected.

| Write | To say |
|-|-|
| `task NAME period P [deadline D]: SEGMENTS` | Jobs are released at least P apart, and each is due D after its release. D is P if it's left out. The first task has the highest priority. |
| `run 5` or `run 2..5` | The job computes for exactly 5 ticks, or for anything from 2 to 5. A run takes at least 1 tick. |
| `wait 2..9 [DEVICE]` | The job waits for a device, whose name needs a letter. A wait may take 0 ticks. Runs and waits alternate, with a run at each end. |
| `sleep_cost N` | A job needs N more ticks of the processor each time that it wakes. It's 0 if it's left out. |
| `spin_limit N` | Only a wait that lasts at most N may spin. Any may if it's left out. |
| `spin DEVICE` | The waits for this device should spin, even if that doesn't improve the bounds. It's bad input if no wait names it. See "Asking for a spin". |
| `keep A above B` | `--order` has to leave task A somewhere above task B. It's bad input if the file doesn't have it there already. |

A file in which two tasks name the same device is rejected, since it doesn't say how the device
serves them. If tasks do share one, count the time that they may queue for it in their waits, and
give the devices different names or none. Names are compared exactly, so `valve` and `Valve` differ.
A task may name its own device as often as it likes, and waits with no device never clash.

Each character of a device's name has to be ASCII or a letter, so that a pasted no-break space can't
hide a shared device. Any other is rejected, and the message gives its code point, such as `U+00A0`.
That includes an accent that's typed as a character of its own. **Letters that look alike, or look
blank, still differ,** such as the Latin and the Cyrillic `a`, or the Hangul filler, U+3164.

Times have no units, so `wait 5 ms` is rejected, and so is `wait 2 ..90uS`. That goes for any name
that, from its first letter on, is just `s`, `ms`, `us`, `µs` (with either mu), `ns`, `sec`, `msec`
or `usec`, ignoring ASCII case. `s1` and `rms` are devices, **and so is any other unit,** such as
`min` or `seconds`.

## Options and exit codes
midway reads the file that you name, or else standard input.

| Option | What it does |
|-|-|
| `--task NAME` | Shows this task's worst timeline. Otherwise you get that of the task that's most pressed for time, whose simulated response takes the largest share of its deadline. |
| `--full` | Lists every job in the timeline, with its segments' lengths and its exact intervals. |
| `--segments N` | Simulates about N runs and waits in the search for each task. The default is 300000, and one timeline stops at about a million. |
| `--seed N` | Makes other random choices in the search. The same seed gives the same output. |
| `--order` | Prints the file in an order of priorities that works, and no report. See "Finding an order of priorities". |

| Exit code | Meaning |
|-|-|
| 0 | Every task is safe, and every wait that's asked to spin does. |
| 1 | A task isn't safe, or `--order` found no order. |
| 2 | The input is bad. |
| 3 | Output was lost. A closed pipe gives 141. |
| 4 | Every task is safe, but a wait that's asked to spin sleeps. |
| 101 | The program panicked. |

## How the waits are chosen
Each wait is of one of three kinds, by its longest length:

- A *long* wait can outlast the spin limit, so it always sleeps.
- A *cheap* wait is within the spin limit and no longer than the sleep cost, so it always spins.
- Any other wait is *open*, and midway chooses for it.

The open waits start out asleep, and are changed a step at a time, for as long as that gives a
better choice and makes no safe task fail. One choice is better than another if it has more safe
tasks, or else more tasks that have a bound, or else a smaller sum of each bound divided by its
deadline. So a safe task may lose some of its margin.

If that leaves a task that isn't safe, and the file has **at most 16 open waits**, midway considers
every combination of them in which the safe tasks stay safe, and at least one more is. It takes the
best. Of two that tie, that's the one that sleeps at the first wait where they differ. If there's
none, the earlier choice stays.

With more than 16 open waits, such a combination may be missed. So if a task isn't safe, the table
of response times is then followed by a line such as this:

    Not every choice of waits was tried: 17 are open, and the limit is 16.

## Asking for a spin
A sleep needs an interrupt handler, where a spin only needs a polling loop, so you may prefer a
spin. Here motor's wait would sleep, to save the lower tasks four ticks that they don't need. The
last line has it spin:

```text
sleep_cost 1
spin_limit 8
task motor period 30: run 1, wait 2..5 adc, run 2
task arm period 60: run 2, wait 4..12 camera, run 4
task log period 90 deadline 40: run 5
spin adc
```

The report begins:

```text
Waits
task   wait      length  choice  why
motor  1 adc       2..5  spin    the file asks for it
arm    1 camera   4..12  sleep   it can outlast the spin limit
```

A `spin` line names one device, and there may be any number of them, anywhere in the file. The waits
are first chosen without them. Then the named devices' waits spin, and the others are improved
again. The bounds, the verdicts and the timeline are those of the final choice.

**A `spin` line can be refused.** A wait still sleeps if `it can outlast the spin limit`, or if
`spinning would make NAME fail`, where that task is safe otherwise. The device's other waits still
spin if they can. Each refused wait gets a line on standard error, and the exit code isn't 0:

    midway: task a, wait 2: adc sleeps, since spinning would make b fail

**It can be refused although some safe choice grants it,** even with few open waits, since midway
doesn't try every combination of the other waits to make room. Here adc is refused with that
message. Add `spin valve`, and both devices spin, and every task is safe.

```text
sleep_cost 1
task a period 59: run 3, wait 2 gauge, run 3, wait 5 adc, run 3
task b period 23: run 1, wait 4 valve, run 3
task c period 76: run 2, wait 3, run 1
spin adc
```

## Finding an order of priorities
The shortest deadline first is often wrong for tasks that wait. In examples/robot.tasks it leaves
pulse with a bound of 26539, against a deadline of 26000. `--order` puts pulse above arm:

    tmp/main --order examples/robot.tasks

```text
# A milking robot, in microseconds. The shortest deadline comes first.
sleep_cost 12
spin_limit 100

task motor   period 1000 deadline 500: run 40, wait 8..20 adc, run 90..120, wait 10 pwm, run 15
task vacuum  period 5000: run 60, wait 40..90 gauge, run 200
# The slow ones.
task pulse   period 50000 deadline 26000: run 200, wait 3000..5000 valve, run 300, wait 3000..5000 valve, run 200  # both sides
task arm     period 25000: run 500, wait 4000..9000 camera, run 2500..3500, wait 50..80 spi, run 300
task log     period 1000000: run 20000, wait 1000..100000 flash, run 10000
keep motor above vacuum  # it's an interrupt
```

Save that under another name, or pipe it into `tmp/main` for the report. The task lines trade
places, each with its own spacing and comment. Every other line stays where it is, and so do the
endings.

An order *works* if it obeys every `keep` line and every task would then be safe, with the waits
chosen afresh. **`--order` doesn't look for an order that grants the `spin` lines.** One may be
refused in the order that it prints, even if another order would grant it. The messages and the exit
code are those that the printed file would get.

With **at most 8 tasks and 16 open waits**, every order is considered. Otherwise midway considers
just the file's order and the *slack order*, each as it is and with any one task moved. A task's
slack is its deadline less its waits' longest lengths. The slack order is built from the top, by
taking the first task with the least slack of those that the `keep` lines allow next.

Of the orders that work, midway takes the one with the fewest pairs of tasks the other way round
from the file, so a file that works comes back unchanged. Of two that tie, it's the one whose task
is earlier in the file at the highest place where they differ. If none works, it prints no file,
exits with 1, and says why:

| Message | Meaning |
|-|-|
| `no order works: NAME isn't safe even at the top` | That task fails with the processor to itself and every wait spinning that may. |
| `no order works` | Every order was considered. |
| `no order found, but not every order was tried` | The file has more than 8 tasks or 16 open waits. |

`--task` and `--full` are rejected with `--order`, and `--seed` and `--segments` change nothing.

## How the bounds are worked out
For a job that's on the processor for C ticks and asleep for S, each bound is the smallest R that
meets one of these. The sums are over the higher tasks, whose periods are T. A task's bound is the
smaller of the two.

    as blocking:  R = C + S + sum(min(Ci, Si)) + sum(ceil(R / Ti) * Ci)
    as jitter:    R = C + S + sum(ceil((R + Ji) / Ti) * Ci), where Ji = Ri - Ci, or 0 if Si = 0

A task that may overrun its period gets no bound, and nor does any task below it. So it's never
called safe, however long its deadline. Nor is it always found to be late: a task with
`period 10 deadline 100: run 11` only "may be late".

**The bounds assume a simple machine,** and whether your hardware is like it is for you to judge. It
has one processor, preemptive fixed priorities, no locks, and no queue for a device. A task spins at
its own priority, so a more urgent task still gets in, and the device works on meanwhile. The bounds
don't hold for firmware that spins with preemption turned off. There's no overhead but the sleep
cost, so the cost of other context switches belongs in the runs.

## How long it takes
A report on 100 tasks takes about half a second, and `--order` usually takes under 0.2 seconds for
up to 30 tasks and 16 open waits. Large or hard files take much longer. The times below were
measured, and no limit holds for every file.

| For a report | It has taken | How that grows |
|-|-|-|
| 1,000 tasks | a minute and a half | The time grows with the cube of the tasks. |
| 5,000 tasks | 760 MB | The memory grows with the square of the tasks. |
| One task with 40,000 waits | up to 14 seconds | The time grows with the square of one task's waits. |
| 16 open waits, in the rare files where few combinations can be ruled out early | up to 4 seconds for 30 or 100 tasks, and half a minute for 300 | |
| The same with 30 tasks that were built to be slow, on a processor that's over 99.9% full | 14 seconds | |

| For `--order` | It has taken | How that grows |
|-|-|-|
| 16 open waits, in files that only just work or fail | up to 0.4 seconds for 8 tasks, and 2.1 for 30 | |
| 60 open waits | 7 seconds for 30 tasks | |
| No order is found | 4 seconds for 100 tasks, and 45 for 200 | The time grows with the fourth power of the tasks. |
| 3,000 tasks whose order doesn't work already | 1.1 GB | The memory grows with the square of the tasks. |

With `spin` lines, some of which were refused, large files have taken up to six times as long as
without. The bounds themselves have been quick to find on every nearly full processor that was
tried, but no exact method is known to be quick on all.

## What's proved
Apart from the rule on devices, the proofs start once the file has been read, and stop before
anything is printed. So reading the tasks and the `keep` and `spin` lines is only tested, and so are
the tables and the messages. It isn't proved that the program never panics.

**The bounds**
- **The bounds hold.** If the waits sleep and spin as chosen, no job takes longer than either of
  its task's bounds, whenever jobs are released and however long their segments take within the
  file's limits. So a safe task never misses a deadline. This is proved for every schedule of the
  simple machine above, in whole ticks, as src/schedule.stet defines it.
- Each bound is the smallest that its formula allows for the chosen waits. A bound is only left out
  if its formula has no answer within the period, or a higher task has no bound. S is the longest
  lengths of the waits that sleep, and C is the rest: the runs, the spins and the sleep costs.
- No file in which two tasks name one device gets a verdict. Picking the names out of a line, and
  that no other file is rejected for this, are only tested. So is rejecting a name that's a unit, or
  that has a character that's neither ASCII nor a letter.

**The choice of waits**
- A wait is changed to spinning only if every task that was safe is still safe. So a task that's
  safe with every wait asleep is also safe in the end. The spins that `spin` lines ask for and the
  improvements after them may count as one change.
- A long wait never spins, and a cheap one always does.
- With at most 16 open waits, no choice that keeps to the spin limit makes another task safe without
  losing one that's safe in the end. So every task is safe if any such choice makes them all safe.
  Which of several choices is taken is only tested.
- A task that's safe before the `spin` lines are heeded is still safe afterwards. That they're
  ignored until then is only tested.
- A wait that's asked to spin only sleeps if it's long, or if spinning it would make a safe task
  fail while every other wait stays as chosen. How the other waits are improved is only tested.
- The choice of waits comes to an end. How long it takes isn't proved.

**`--order`**
- The order that it finds has each task once, obeys the `keep` lines, and makes every task safe with
  the waits that are then chosen. Which order it takes is only tested.
- If it says "no order works", then no order that obeys the `keep` lines makes every task safe, with
  any choice of waits that keeps to the spin limit. Which task it names is only tested.
- With at most 8 tasks and 16 open waits, it never gives up with "no order found".

**The exit code**
- The code that's picked for a report is 0 just if every task is safe and every wait that's asked to
  spin does, and 1 just if a task fails. The same goes for the file that `--order` prints. That it's
  otherwise 4, and that the program then exits with it, are only tested.

**The timeline**
- A job's running, spinning, suspended and ready time add up exactly to its response time. That each
  tick goes under the right heading, and that the job ends when it should, are only tested.
- The task that's picked as most pressed for time is one whose simulated response takes the largest
  share of its deadline.

## What's checked at run time
- **No simulated response exceeds a bound.** The simulator isn't proved, so each task's worst
  response in every run is checked, and one over its bound would stop the program with a panic. It's
  proved that no run skips that check, and a test shows that one tick too many sets it off.
- **What `--order` prints has the same tasks and settings, in the order that was found.** It's read
  back first, with its `keep` lines, and any difference would stop the program with a panic. It's
  proved that every task is safe in a file that gets past that check.

## What's only tested
- The simulator agrees with a model that goes tick by tick, and its timelines are among the
  schedules that the proof covers. The bounds and the search are also compared with every possible
  timeline of tiny task sets.
- The printed timeline could really happen. Tests read it back, check it against the task file, play
  it tick by tick, and compare each job and each column of the chart.
- Each wait's reason is true, and the open waits are only changed for a better choice, unless a
  `spin` line asks. Both are compared with exact fractions.
- The combination that saves a task is the best one, with ties broken as above. Tests compare it
  with trying each in exact fractions. In every other case, the earlier choice stays.
- With `spin` lines, the choice is exactly as "Asking for a spin" says, whenever that loses no task.
  The printed bounds, verdicts and timeline are checked against the printed choices.
- The bounds are found quickly on a processor that's nearly full, and so is the choice for 30 tasks
  with 16 open waits.
- `--order` takes the closest of the orders that it should consider, with ties broken as above.
  Tests compare it with choosing the waits for each of them. Every byte but the task lines stays in
  place, and it's quick to find no order for 8 or 30 tasks that miss by a tick.
- Each refused wait gets its line on standard error, and the report says when not every choice of
  waits was tried.
- The file is read as described above, the tables are printed correctly, and the program exits with
  the right code.
