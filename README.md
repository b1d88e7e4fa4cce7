# midway

Bounds and simulates real-time tasks that pause midway to wait for a device. It decides whether each
short wait should sleep or spin, bounds each task's response time, and prints the worst timeline
that it can find. The tasks share one processor, with preemptive fixed priorities.

    stet build
    tmp/main examples/milking.tasks

That file has a line for each task:

```text
# A milking robot's controller. A tick is 100 microseconds.
sleep_cost 2
spin_limit 8

# The highest priority comes first.
task vacuum period 25:              run 1, wait 1..2 gauge, run 2
task arm    period 40 deadline 30:  run 2, wait 2..12 camera, run 4
task pulse  period 60 deadline 45:  run 2, wait 3..4 valve, run 1, wait 5..8 valve, run 1
task meter  period 120 deadline 90: run 4, wait 10 sensor, run 5
```

```text
Waits
task    wait      length  choice  why
vacuum  1 gauge     1..2  spin    it's no longer than a sleep costs
arm     1 camera   2..12  sleep   it can outlast the spin limit
pulse   1 valve     3..4  spin    spinning improves the bounds
pulse   2 valve     5..8  sleep   spinning would make meter fail
meter   1 sensor      10  sleep   it can outlast the spin limit

Response times
task    deadline  if all slept  as blocking  as jitter  bound  simulated  verdict
vacuum        25             7            5          5      5          5  safe
arm           30            30           25         25     25         25  safe
pulse         45            46           57         44     44         42  safe
meter         90            81          106         85     85         65  safe

Worst timeline found: pulse responds in 42, against a deadline of 45
tick    0         10        20        30        40        50
vacuum               #~~##                    #~~##
arm     ##----------#.....#####                 ...##--######
pulse               ...........##~~~~#--------.......##......#
                    ^^^^^^^^^^^^^^^^^^^^^^^^^^^^^^^^^^^^^^^^^^
# running   ~ spinning   - suspended   . ready   ^ the worst job

job        released  finished  response  = running  + spinning  + suspended  + ready
arm 1             0        23        23          8           0           10        5
pulse 1 ^        12        54        42          6           4            8       24
vacuum 1         13        18         5          3           2            0        0
vacuum 2         38        43         5          3           2            0        0
arm 2            40        53        13          8           0            2        3
```

Here pulse only passes because its first wait spins. The timeline shows why it's still close: arm's
late second half, and then its next job, both land inside one job of pulse.

## The task file
Times are whole ticks, of any size that you like, up to 10^12. A `#` starts a comment. Lines end with
LF or CR LF, and a comment that has any other line ending inside it is refused.

| Write | To say |
|-|-|
| `task NAME period P [deadline D]: SEGMENTS` | Jobs are released at least P apart, and each is due D after its release. D is P if it's left out. |
| `run 5` or `run 2..5` | The job computes for exactly 5 ticks, or for anything from 2 to 5. |
| `wait 2..9 [DEVICE]` | The job waits for a device, whose name needs a letter. Runs and waits alternate, with a run at each end. |
| `sleep_cost N` | A job needs N more ticks of the processor each time that it wakes. It's 0 if it's left out. |
| `spin_limit N` | Only a wait that lasts at most N may spin. Any may if it's left out. |
| `keep A above B` | `--order` has to leave task A somewhere above task B. It's bad input if the file doesn't have it there already. |
| `spin DEVICE` | The waits for this device should spin, even if that doesn't improve the bounds. It's bad input if no wait names it. See below. |

A file in which two tasks name the same device is refused, since it doesn't say how the device serves
them. If tasks do share one, count the time that they may queue for it in their waits, and give the
devices different names or none. Names are compared exactly, so `valve` and `Valve` differ. A task
may name its own device as often as it likes, and waits with no device never clash.

Each character of a device's name has to be ASCII or a letter, so that a pasted no-break space can't
hide a shared device. Any other is refused, and the message gives its code point, such as `U+00A0`.
That includes an accent that's typed as a character of its own. **Letters that look alike, or look
blank, still differ,** such as the Latin and the Cyrillic `a`, or the Hangul filler, U+3164.

Times have no units, so `wait 5 ms` is refused, and so is `wait 2 ..90uS`. That goes for any name
that, from its first letter on, is just `s`, `ms`, `us`, `µs` (with either mu), `ns`, `sec`, `msec`
or `usec`, ignoring ASCII case. `s1` and `rms` are devices, **and so is any other unit,** such as
`min` or `seconds`.

## Asking for a spin
A sleep needs an interrupt handler, where a spin only needs a polling loop. Here motor's wait would
sleep, to save the lower tasks four ticks that they don't need. The last line has it spin:

```text
sleep_cost 1
spin_limit 8
task motor period 30: run 1, wait 2..5 adc, run 2
task arm period 60: run 2, wait 4..12 camera, run 4
task log period 90 deadline 40: run 5
spin adc
```

```text
Waits
task   wait      length  choice  why
motor  1 adc       2..5  spin    the file asks for it
arm    1 camera   4..12  sleep   it can outlast the spin limit
```

A `spin` line names one device, and there may be any number of them, anywhere in the file. The waits
are first chosen without them. Then the named devices' waits spin, and the others are improved
again. The bounds, the verdicts and the timeline are those of the final choice.

**A request can be refused.** A wait still sleeps if `it can outlast the spin limit`, or if
`spinning would make NAME fail`, where that task passes otherwise. The device's other waits still
spin if they can. Each refused wait gets a line on standard error, and the exit code isn't 0:

    midway: task a, wait 1: adc sleeps, since spinning would make b fail

## Options and results
It reads the named file, or standard input.

| Option | What it does |
|-|-|
| `--task NAME` | Shows this task's worst timeline, and not that of the one most pressed for time. |
| `--full` | Lists every job in the timeline, with its segments' lengths and its exact intervals. |
| `--segments N` | Simulates about N segments in the search for each task. The default is 300000. |
| `--seed N` | Makes other random choices in the search. The same seed gives the same output. |
| `--order` | Prints the file in an order of priorities that works, and no report. See below. |

A task is **safe** if its bound is within its deadline, **late** if it missed its deadline in a
simulation, and otherwise it **may be late**. A dash means that there's no bound within the task's
period.

| Exit code | Meaning |
|-|-|
| 0 | Every task is safe, and every wait that's asked to spin does. |
| 1 | A task isn't safe, or `--order` found no order. |
| 2 | The input is bad. |
| 3 | Output was lost. A closed pipe gives 141. |
| 4 | Every task is safe, but a wait that's asked to spin sleeps. |
| 101 | The program panicked. |

## Finding an order of priorities
The shortest deadline first is often wrong for tasks that wait. In examples/robot.tasks it leaves
pulse with a bound of 26539, against a deadline of 26000. `--order` puts pulse above arm:

    tmp/main --order examples/robot.tasks

```text
# A milking robot, in microseconds. The shortest deadline comes first.
sleep_cost 12
spin_limit 100

task motor   period 1000 deadline 500: run 40, wait 8..20 adc, run 90..120, wait 10 pwm, run 15
task vacuum  period 5000: run 60, wait 40..90 gauge, run 200
# The slow ones.
task pulse   period 50000 deadline 26000: run 200, wait 3000..5000 valve, run 300, wait 3000..5000 valve, run 200  # both sides
task arm     period 25000: run 500, wait 4000..9000 camera, run 2500..3500, wait 50..80 spi, run 300
task log     period 1000000: run 20000, wait 1000..100000 flash, run 10000
keep motor above vacuum  # it's an interrupt
```

Save that under another name, or pipe it into `tmp/main` for the report. The task lines trade
places, each with its own spacing and comment. Every other line stays where it is, and so do the
endings.

An order *works* if it obeys every `keep` line and every task would then be safe, with the waits
chosen afresh. A `spin` line may still be refused, so the messages and the exit code are those that
the printed file would get. With **at most 8 tasks and 16 open waits** (see below), every order is
considered. Otherwise it's just the file's order and the *slack order*, each as it is and with any
one task moved. A task's slack is its deadline less its waits' longest lengths. The slack order is
built from the top, by taking the first task with the least slack of those that the `keep` lines
allow next.

Of those that work, it takes the one with the fewest pairs of tasks the other way round, so a file
that works comes back unchanged. Of two that tie, it's the one whose task is earlier in the file at
the highest place where they differ. If none works, it prints no file, exits with 1, and says why:

| Message | Meaning |
|-|-|
| `no order works: NAME isn't safe even at the top` | That task fails with the processor to itself and every short wait spinning. |
| `no order works` | Every order was considered. |
| `no order found, but not every order was tried` | The file has more than 8 tasks or 16 open waits. |

`--task` and `--full` are refused with `--order`, and `--seed` and `--segments` change nothing.

It was timed on 57,000 drawn files with 16 open waits, many of them tuned to only just work or fail.
The slowest of 8 tasks took 0.4 seconds, and **the slowest of 30 took 2.1 seconds**. Most take under
0.2. No such limit holds for every file. With 60 open waits, 30 tasks have taken 7 seconds. If no
order is found, the time grows with the fourth power of the tasks: 100 took 4 seconds, and 200 took
45. Unless the file works already, the memory grows with their square, to 1.1 GB for 3,000.

## How it works
For a job that's on the processor for C ticks and asleep for S, each bound is the smallest R that
meets one of these. The sums are over the higher tasks, whose periods are T. A task's bound is the
smaller of the two.

    as blocking:  R = C + S + sum(min(Ci, Si)) + sum(ceil(R / Ti) * Ci)
    as jitter:    R = C + S + sum(ceil((R + Ji) / Ti) * Ci), where Ji = Ri - Ci, or 0 if Si = 0

Every wait starts out asleep, and short ones are changed for as long as that improves the bounds. A
wait is *open* if its longest length is more than the sleep cost and within the spin limit. If those
changes leave a task that isn't safe, and the file has **at most 16 open waits**, every combination
of them is considered in which the safe tasks stay safe, and at least one more is. The best is
taken: that with the most safe tasks, then the most that have a bound, and then the smallest sum of
each bound divided by its deadline. Of two that tie, it's the one that sleeps at the first wait
where they differ. If there's none, the earlier choice stays. With more than 16 open waits, such a
combination may be missed. So if a task isn't safe, the table of response times is then followed by:

    Not every choice of waits was tried: 17 are open, and the limit is 16.

The search for the worst timeline varies the releases and the lengths, and may miss the worst case,
so only a bound is a guarantee. 100 tasks take about half a second. The choice grows with the cube
of their number, and 1,000 take a minute and a half. It also grows with the square of one task's
waits, and 40,000 take 14 seconds. The search's memory grows with the square of the tasks, to 760 MB
for 5,000. Most combinations of 16 open waits can usually be ruled out together. Where they can't,
30 tasks have taken up to 4 seconds, 100 took 4, and 300 took half a minute. That's for drawn files:
30 tasks that were built to be slow, on a processor that's over 99.9% full, took 14 seconds. With
`spin` lines, some of which were refused, large files have taken up to six times as long as without.

On a processor that's nearly full, the iteration leaps over windows that can't have room. That has
been quick on every set tried, but no exact method is known to be quick on all.

`--order` only chooses an order's waits if it can't rule that order out first. For that it works out
floors for the bounds, in which each higher task's waits go whichever way would delay a job least.

## What's proved
Here a task *passes* if it has a bound within its deadline, and otherwise it *fails*, even if it
would never really be late.

Apart from the rule on devices, the proofs start once the file has been read, and stop before
anything is printed. So reading the tasks and the `keep` and `spin` lines is only tested, and so are
the tables and the messages. It isn't proved that the program never panics.

**The bounds**
- **The bounds are safe.** If the waits sleep and spin as chosen, no job takes longer than either of
  its task's bounds, whenever jobs are released and however long their segments take within the
  file's limits. So a task that passes never misses a deadline. This is proved for every schedule
  that src/schedule.stet allows: whole ticks, one processor, preemptive fixed priorities, spins that
  can be preempted, no locks, no queue for a device, and no overhead but the sleep cost. Whether
  your hardware is like that is for you to judge.
- Each bound is the smallest that its formula allows for the chosen waits. A bound is only left out
  if its formula has no answer within the period, or a higher task has no bound. S is the longest
  lengths of the waits that sleep, and C is the rest: the runs, the spins and the sleep costs.
- No file in which two tasks name one device gets a verdict. Picking the names out of a line, and
  that no other file is refused for this, are only tested. So is refusing a name that's a unit, or
  that has a character that's neither ASCII nor a letter.

**The choice of waits**
- A wait is changed to spinning only if every task that passed still passes. So a task that passes
  with every wait asleep also passes in the end. The requested spins and the improvements after them
  may count as one change.
- A wait that can outlast the spin limit never spins. Any other that's no longer than the sleep cost
  always does.
- With at most 16 open waits, no choice that keeps to the spin limit makes another task pass without
  losing one that passes in the end. So every task passes if any such choice makes them all pass.
  Which of several choices is taken is only tested.
- A task that passes before the `spin` lines are heeded still passes afterwards. That they're
  ignored until then is only tested.
- A wait that's asked to spin only sleeps if it can outlast the spin limit, or if spinning it would
  make a passing task fail while every other wait stays as chosen. So it may be refused even though
  changing other waits too would make room for it. How the other waits are improved is only tested.
- The choice of waits comes to an end. How long it takes isn't proved.

**`--order`**
- The order that it finds has each task once, obeys the `keep` lines, and makes every task pass with
  the waits that are then chosen. That order may still have a `spin` line refused, even if another
  order wouldn't. Which order it takes is only tested.
- If it says "no order works", then no order that obeys the `keep` lines makes every task pass, with
  any choice of waits that keeps to the spin limit. Which task it names is only tested.
- With at most 8 tasks and 16 open waits, it never gives up with "no order found".

**The exit code**
- The code that's picked for a report is 0 just if every task passes and every wait that's asked to
  spin does, and 1 just if a task fails. The same goes for the file that `--order` prints. That it's
  otherwise 4, and that the program then exits with it, are only tested.

**The timeline**
- A job's running, spinning, suspended and ready time add up exactly to its response time. That each
  tick goes under the right heading, and that the job ends when it should, are only tested.
- The task that's picked as most pressed for time is one whose simulated response takes the largest
  share of its deadline.

## What's checked at run time
- **No simulated response exceeds a bound.** The simulator isn't proved, so each task's worst
  response in every run is checked, and one over its bound would stop the program with a panic. It's
  proved that no run skips that check, and a test shows that one tick too many sets it off.
- **What `--order` prints has the same tasks and settings, in the order that was found.** It's read
  back first, with its `keep` lines, and any difference would stop the program with a panic. It's
  proved that every task is safe in a file that gets past that check.

## What's only tested
- The simulator agrees with a model that goes tick by tick, and its timelines are among the
  schedules that the proof covers. The bounds and the search are also compared with every possible
  timeline of tiny task sets.
- The printed timeline could really happen. Tests read it back, check it against the task file, play
  it tick by tick, and compare each job and each column of the chart.
- Each wait's reason is true, and changes follow the order of improvement in NOTES.md. Both are
  compared with exact fractions.
- The combination that saves a task is the best one, with ties broken as above. Tests compare it
  with trying each in exact fractions. In every other case, the earlier choice stays.
- With `spin` lines, the choice is exactly as "Asking for a spin" says, whenever that loses no task.
  The printed bounds, verdicts and timeline are checked against the printed choices.
- The bounds are found quickly on a processor that's nearly full, and so is the choice for 30 tasks
  with 16 open waits.
- `--order` takes the closest of the orders that it should consider, with ties broken as above.
  Tests compare it with choosing the waits for each of them. Every byte but the task lines stays in
  place, and 8 or 30 tasks that miss by a tick are refused quickly.
- Each refused wait gets its line on standard error, and the report says when not every choice of
  waits was tried.
- Reading the file, printing the tables and exiting with the right code.
