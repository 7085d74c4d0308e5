# Notes

## Open questions about the spec
None.

## Rules that must always hold
1. With protection, ordinary tasks run in the ticks of the busiest run, whatever the activity's jobs and switch. So they read the same clock, and have the same rows in `deadlines`.
2. A confidential task never runs for more than its budget in one of its periods.
3. The processor idles while an ordinary task waits only in a tick that busy confidential tasks would have taken. If they're all busy all the time, with the scenario's switch, nothing is padded.
4. A confidential task that has work and budget is kept from a spare tick only if cleaning up after it would delay an ordinary task. A tick isn't spare if an ordinary task is waiting for cleanup, and no task above that one has budget left. The exception is saved time: the activity's switch is shorter than the scenario's, and the tick starts with less cleanup owed than it does in the busiest run.
5. An ordinary task never runs before the kernel has cleaned up after confidential work.
6. An activity's switch is the most cleanup that's ever owed in its own runs, and has no effect on any other activity's.
7. `compare` tells the truth. Every tick is counted once, and a difference that an ordinary task could see is shown. If any task runs less with protection, the last line says so, with exact totals.
8. `deadlines` tells the truth about the same runs that `compare` would make. It counts every job once, and reports it missed exactly when it was. It exits with 0 only if no deadline is missed with protection, and the run reaches every first deadline.

## Other rules

### Scenarios
- Names are single words, which are compared exactly, and can't have `#` or control characters.
- White space is spaces, tabs, form feeds and carriage returns, both between words and after a carriage return in a comment. A no-break space isn't.
- An activity's switch that's too long is found once the whole file has been read, so any other mistake in the file is reported first.
- A machine whose budgets add up to more than it has is simulated, and not refused.

### Scheduling
- In SPEC.md, an ordinary task "could otherwise have noticed" if there's some confidential activity which it could have told from this one. So a tick is padded even if the other run of a pair happens not to use it either.
- A protected run is the same as the busiest run until a confidential task has no work in its turn, or that run cleans up in saved time.
- A job that arrives at a tick can run in that tick.
- Cleanup is the kernel's time. A budget counts only the ticks in which the task itself runs.
- The kernel cleans up whenever it has nothing else to do, even without protection, so an ordinary task that's released later doesn't wait for it.
- There's no switch between two confidential tasks, or from an ordinary task to a confidential one.

### `compare`
- A confidential task counts as waiting whenever it has work and isn't running, even if it's out of budget.
- A padded tick counts as unused budget if the busiest run does confidential work in it, and otherwise as a switch.
- The idle time that privacy costs is the ticks in which the processor idles though a task is ready, and not how much more it idles than without protection.

### `deadlines`
- A task works on its jobs in order of arrival, and then of their lines, even when they're late. A job is done at the tick after its last tick of work.
- An ordinary task's job has the budget as its work. It's due at the period's end, and is never done after that.
- A run of N ticks has the jobs that arrive before N, and judges those that are due at or before N. A job that's done at its due time is on time.
- The first miss is in the lowest shift that has one. There it's the one that's due earliest, then the higher task's, then the one that arrived earlier.
- The latest first deadline is given exactly, even if it's above 2^56, which no run can reach.

### Exit codes
- Lost output gives 3, even after a miss or a run that's too short.
- If the reader of the output goes away, as with `| head`, the command ends quietly with 141.
