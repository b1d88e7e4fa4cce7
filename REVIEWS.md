# Reviews

## 2027-01-09, at 4afd5e8
**No bug was found.** What was tried, on the built program:
- 30,000 drawn files of up to 4 tasks, with `spin` lines and deadlines at or near the bounds. A
  separate model, in exact fractions, agreed on the choices, reasons, bounds and verdicts, and
  replayed each timeline. Where a request was refused, it checked the reasons, the bounds and that
  no task was lost, but not which requests were granted.
- `--order` on 10,000 of those, with `keep` lines. It agreed with trying every order and choice, and
  each file that it printed got exit code 0.
- 6,000 files with times from 0 to 10^12, and about 6,000 of 6 to 50 tasks, with and without
  `--order`. None panicked.
- By hand: malformed and unknown `spin` lines, which mistake is named first, odd names, byte order
  marks, mixed line endings, huge numbers, an overloaded processor, and a full or closed output.

### For the owner to decide
These all follow README.md and NOTES.md, but could hurt a user.

1. **A refused `spin` line still gets exit code 0, with nothing on standard error.** Only the table
   of waits shows it. Someone who trusts the exit code and polls gets firmware that wasn't analyzed.
   Here adc sleeps and both tasks are safe, but if it's polled, b can take 14 ticks and be late:

       task a period 100: run 1, wait 10 adc, run 1
       task b period 100 deadline 10: run 2
       spin adc

   A wait that's over `spin_limit` is refused as quietly. See both open questions in NOTES.md.
2. **`--order` doesn't look for an order that grants the requests.** It prints that file unchanged,
   with exit code 0 and no sign of the refusal. With b above a, adc spins and both are safe.
3. **A request can be refused although a safe choice grants it,** even with only 4 open waits. Here
   adc sleeps, since `spinning would make b fail`. Add `spin valve`, and both spin and all are safe.
   It happened in 4 of the 2,581 drawn files whose requests couldn't stand as one change.

       sleep_cost 1
       task a period 59: run 3, wait 2 gauge, run 3, wait 5 adc, run 3
       task b period 23: run 1, wait 4 valve, run 3
       task c period 76: run 2, wait 3, run 1
       spin adc

4. **A simulation that's cut short is only flagged if its timeline is the one shown.** Here b is
   simulated at 4799994 and "may be late", and the timeline is a's. With `--segments 1000000`, b
   takes 7500000 and is late. The exit code is 1 either way.

       task a period 10 deadline 6: run 6
       task b period 10000000 deadline 5000000: run 3000000

5. **A unit after a wait is read as its device.** `wait 5 ms` is 5 ticks for a device called ms, and
   `wait 2 ..9ms` is 2 ticks, with no warning. So the bounds may be for too short a wait.
6. **`spin` lines can slow `--order` down more than README.md's two or three times.** A drawn file
   of 50 tasks and 100 open waits took 33 seconds to find no order, and 9 without its `spin` lines.

## 2027-01-09, again, at 0e636d1
**No bug was found.** This looked where the review above didn't, on the built program:
- 18,000 drawn files of 2 to 12 tasks, 1,300 of them with more than 16 open waits. A model in exact
  fractions agreed on every choice, reason and bound, and on which requests were granted in the
  4,900 where they couldn't stand as one change. It took the order of its steps from the code.
- Without their `spin` lines, those files got the same bytes as from a build of c8fbac4, before the
  last ticket, with options drawn from `--full`, `--task`, `--seed` and `--order`.
- `--order` on 3,200 files with more than 8 tasks or 16 open waits, with `keep` and `spin` lines,
  comments, tabs and mixed endings. It printed the model's order byte for byte, or the right refusal,
  and a second pass changed nothing.
- 15,000 timelines, many of them scaled or cut short. Each was replayed and checked against its
  chart, column by column, and its short and full lists of jobs.
- 1,500 files with every time multiplied by 1,000 or a million. No choice or verdict changed.
- Times, for 1,000 nearly full processors, and 250 files of 8 to 300 tasks. See gap 10.
- By hand: examples/robot.tasks cut at every byte, doubled, linked and piped back in, a folder, closed
  input, odd options, wide names, and tasks named `spin`, `keep` and `--full`.

### For the owner to decide
These too follow README.md and NOTES.md. Gaps 1 to 6 are still open.

7. **A character that can't be seen gets a shared device past the check.** Put a no-break space
   (U+00A0) after the first `cam`, as pasting from a document may. Both tasks are then safe, with
   exit code 0, and the table shows `cam` twice. Without it the file is refused, and if b does
   queue behind a, it can take over 40 ticks.

       task a period 100: run 1, wait 20 cam, run 1
       task b period 100 deadline 30: run 1, wait 20 cam, run 1

   U+200B, U+FEFF, U+00AD, U+3000 and the two encodings of `é` do the same. A `spin` line likewise
   passes over a wait whose device has such a character, if another wait has the plain name.
8. **The report doesn't say when there were too many open waits to try every combination.** These
   two tasks are safe if a sleeps and b spins:

       sleep_cost 3
       task a period 26 deadline 23: run 3, wait 12, run 3
       task b period 53: run 4, wait 9, run 1, wait 6, run 3

   Add `task log period 100000: run 1`, with `, wait 50, run 1` 13 times, and all three are safe.
   With 14, b is **late**, at 8625, and its waits say `spinning wouldn't improve the bounds overall`.
   Yet the same choice for a and b still makes all three safe. Only `--order` admits to its limit.
9. **One task that can't be saved can make a higher one late.** Add only
   `task log period 1000 deadline 10: run 1` to the two tasks of gap 8. No combination is now safe
   for all three, so none is taken, and b is late too, though log can't delay it. The user is sent
   to mend two tasks, where one needs it.
10. **Gap 6 applies to the report too.** A drawn file of 300 tasks, 943 open waits and 286 `spin`
    lines took 51 seconds, and 9 without those lines.
