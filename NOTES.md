# Notes

## Open questions about the spec
- **What does sleeping cost?** The spec doesn't say, and if it's free there's little reason to spin.
  So a task file can give a `sleep_cost`: processor time that a job pays each time it wakes.
- **Can a spinning task be preempted?** "Keep the processor" could mean either. Here a task spins at
  its own priority, so a more urgent task still gets in, and the device works on meanwhile. The
  bounds don't hold for firmware that spins with preemption turned off.
- **Which waits are short?** Those that last at most the file's `spin_limit`. With no such line, any
  wait may spin.
- **Which scheduler?** One processor with preemptive fixed priorities, and no locks. Each wait has a
  device to itself.

## Rules that must always hold
1. No simulated response exceeds a bound that's reported as safe.
2. A wait is changed to spinning only if every task that passed the analysis still passes.
3. Each job's response time splits exactly into running, spinning, suspended and ready time.
4. A bound is the smallest that its formula allows, so no task fails because of how it's calculated.
5. A printed timeline could really happen: it keeps to the periods, the lengths and the priorities.
6. A wait that's longer than the spin limit never spins.
