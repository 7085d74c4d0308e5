# Notes

## Open questions about the spec
None.

## Rules that must always hold
1. Ordinary tasks run in the same ticks, and so read the same clock, whatever the confidential tasks do. They're the ticks of the busiest run, whatever the activity's switch.
2. A confidential task never runs for more than its budget in one of its periods.
3. The processor idles while an ordinary task waits only in a tick that busy confidential tasks would have taken. If they're all busy all the time, with the scenario's switch, nothing is padded.
4. A confidential task that has work and budget is kept from a spare tick only if cleaning up after it would delay an ordinary task. A tick isn't spare if an ordinary task is waiting for cleanup, and no task above that one has budget left. The exception is saved time: the activity's switch is shorter than the scenario's, and the tick starts with less cleanup owed than it does in the busiest run.
5. An ordinary task never runs before the kernel has cleaned up after confidential work.
6. The report tells the truth: every tick is counted once, and a difference that an ordinary task could see is shown.
7. `deadlines` counts every job once, and reports it missed exactly when it was, in the same runs that `compare` would make.
8. With protection, an ordinary task's row in `deadlines` is the same whatever the activity.
9. In a run of an activity, the cleanup that's owed is never more than that activity's switch.
10. An activity's switch changes nothing in the runs of any other activity.
11. `deadlines` exits with 0 only if no deadline is missed with protection, and the run reaches every first deadline.
12. If any task runs less with protection, `compare`'s last line says so, with exact totals.

## Other rules
- With protection, a lower confidential task may cost a higher one its budget, again and again. Lower work that arrives just before the higher task's turn leaves cleanup, and the higher task then has no time to run before the next ordinary tick.
- The idle time that privacy costs is the ticks in which the processor idles though a task is ready, and not how much more it idles than without protection.
- The switch is the kernel's time, which the activity's `switch` limits, or the scenario's if it gives none. A budget counts only the ticks in which the task itself runs.
- Ordinary tasks may know each task's priority, period and budget, and the scenario's switch. The secret is when the confidential tasks have work, how much, and the activity's switch.
- An ordinary task "could otherwise have noticed" if there's some confidential activity which it could have told from this one. So a tick is padded even if the other run of a pair happens not to use it either.
- Work that a confidential task can't finish stays queued, across periods and without limit.
- A job that arrives at a tick can run in that tick.
- The kernel cleans up whenever it has nothing else to do, with or without protection, so an ordinary task that's released later doesn't wait for it.
- There's no switch between two confidential tasks, so they aren't hidden from each other. Nor is there one from an ordinary task to a confidential one.
- With protection, a confidential task can have less time or wait longer than it would without it. Work that arrives late isn't allowed to push an ordinary task back.
- A machine whose budgets add up to more than it has is simulated, and not refused.
- A confidential task counts as waiting whenever it has work and isn't running, even if it's out of budget.
- A padded tick counts as unused budget if the busiest run does confidential work in it, and otherwise as a switch.
- The busiest run always has the scenario's switch, even if every activity gives a shorter one.
- An activity's switch is from 0 to the scenario's. One that's too large is found once the whole file has been read, so any other mistake in the file is reported first.
- Names are single words, which are compared exactly, and can't have `#` or control characters.
- White space is spaces, tabs, form feeds and carriage returns, both between words and after a carriage return in a comment. A no-break space isn't.
- If the reader of the output goes away, as with `| head`, the command ends quietly with 141.

### Deadlines
- A job that arrives at T is due at T + D if its line ends with `within D`. Otherwise a repeating job is due when it next arrives, and a single job is never due. `within` changes no schedule.
- Each arrival is one job. A task works on its jobs in order of arrival, and then of their lines, even when they're late. A job is done at the tick after its last tick of work.
- Each period of an ordinary task is a job, whose work is the budget. It's due at the period's end, and is never done after that.
- A run of N ticks has the jobs that arrive before N. One is missed if it's due at or before N, and wasn't done at or before its due time.
- `--shifts S` adds up S fresh runs, in which confidential jobs arrive 0 to S − 1 ticks later than written. Periods don't move.
- The first miss is in the lowest shift that has one. There it's the one that's due earliest, then the higher task's, then the one that arrived earlier.
- `deadlines` exits with 1 if a deadline is missed with protection, and otherwise with 4 if the run is too short. Lost output gives 3 in place of either.
- The latest first deadline is given exactly, even if it's above 2^56, which no run can reach.
- Longer runs and more shifts need no more memory, even when unfinished jobs pile up.
