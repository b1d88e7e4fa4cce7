# Reviews

## 2027-01-09, at 4afd5e8
**No bug was found.** What was tried, on the built program:
- 30,000 drawn files of up to 4 tasks, with `spin` lines and deadlines at or near the bounds. A
  separate model, in exact fractions, agreed on the choices, reasons, bounds and verdicts, and
  replayed each timeline. Where a request was refused, it checked the reasons, the bounds and that
  no task was lost, but not which requests were granted.
- `--order` on 10,000 of those, with `keep` lines. It agreed with trying every order and choice, and
  each file that it printed got exit code 0.
- 6,000 files with times from 0 to 10^12, and about 6,000 of 6 to 50 tasks, with and without
  `--order`. None panicked.
- By hand: malformed and unknown `spin` lines, which mistake is named first, odd names, byte order
  marks, mixed line endings, huge numbers, an overloaded processor, and a full or closed output.

### For the owner to decide
These all follow README.md and NOTES.md, but could hurt a user.

1. **A refused `spin` line still gets exit code 0, with nothing on standard error.** Only the table
   of waits shows it. Someone who trusts the exit code and polls gets firmware that wasn't analyzed.
   Here adc sleeps and both tasks are safe, but if it's polled, b can take 14 ticks and be late:

       task a period 100: run 1, wait 10 adc, run 1
       task b period 100 deadline 10: run 2
       spin adc

   A wait that's over `spin_limit` is refused as quietly. See both open questions in NOTES.md.
2. **`--order` doesn't look for an order that grants the requests.** It prints that file unchanged,
   with exit code 0 and no sign of the refusal. With b above a, adc spins and both are safe.
3. **A request can be refused although a safe choice grants it,** even with only 4 open waits. Here
   adc sleeps, since `spinning would make b fail`. Add `spin valve`, and both spin and all are safe.
   It happened in 4 of the 2,581 drawn files whose requests couldn't stand as one change.

       sleep_cost 1
       task a period 59: run 3, wait 2 gauge, run 3, wait 5 adc, run 3
       task b period 23: run 1, wait 4 valve, run 3
       task c period 76: run 2, wait 3, run 1
       spin adc

4. **A simulation that's cut short is only flagged if its timeline is the one shown.** Here b is
   simulated at 4799994 and "may be late", and the timeline is a's. With `--segments 1000000`, b
   takes 7500000 and is late. The exit code is 1 either way.

       task a period 10 deadline 6: run 6
       task b period 10000000 deadline 5000000: run 3000000

5. **A unit after a wait is read as its device.** `wait 5 ms` is 5 ticks for a device called ms, and
   `wait 2 ..9ms` is 2 ticks, with no warning. So the bounds may be for too short a wait.
6. **`spin` lines can slow `--order` down more than README.md's two or three times.** A drawn file
   of 50 tasks and 100 open waits took 33 seconds to find no order, and 9 without its `spin` lines.
