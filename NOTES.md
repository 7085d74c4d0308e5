# Notes

## Open questions about the spec
- **May a lower confidential task cost a higher one its budget?** Here it may, with protection. Lower work that arrives just before a higher task's turn leaves cleanup, and the higher task then has no time to run before the next ordinary tick. That can happen again and again: in src/run.tests, the top task gets 51 of its 100 ticks, and falls ever further behind. The alternatives are to hold the lower work back, or to set the longest switch aside before ordinary tasks whenever late work could need it. The first pads ticks that no ordinary task could have noticed, and the second delays ordinary tasks more.
- **What's "the idle time that this privacy costs"?** Here it's the ticks in which the processor idles though a task is ready. The alternative is how much more it idles than without protection, which is 0 whenever the same work and cleanup get done. In 960 ticks of the sample's holiday, the first is 256, and the second is 0.
- **Is the switch part of a confidential task's budget?** Here it isn't. It's the kernel's time, and the scenario's `switch` line limits it. A budget counts only the ticks in which the task itself runs.
- **May ordinary tasks know the declarations?** Here they may. Each task's priority, period and budget are public, and so is the longest switch. The secret is when the confidential tasks have work, and how much.
- **What does "could otherwise have noticed" cover?** Here it means that there's some confidential activity which an ordinary task could have told from this one. So a tick is padded even if the other run of a pair happens not to use it either.

## Rules that must always hold
1. Ordinary tasks run in the same ticks, and so read the same clock, whatever the confidential tasks do.
2. A confidential task never runs for more than its budget in one of its periods.
3. The processor idles while an ordinary task waits only in a tick that busy confidential tasks would have taken. If they're all busy all the time, nothing is padded.
4. A confidential task that has work and budget is kept from a spare tick only if cleaning up after it would delay an ordinary task. A tick isn't spare if an ordinary task is waiting for cleanup, and no task above that one has budget left.
5. An ordinary task never runs before the kernel has cleaned up after confidential work.
6. The report tells the truth: every tick is counted once, and a difference that an ordinary task could see is shown.

## Other rules
- Work that a confidential task can't finish stays queued, across periods and without limit.
- A job that arrives at a tick can run in that tick.
- The kernel cleans up whenever it has nothing else to do, with or without protection, so an ordinary task that's released later doesn't wait for it.
- There's no switch between two confidential tasks, so they aren't hidden from each other. Nor is there one from an ordinary task to a confidential one.
- With protection, a confidential task can have less time or wait longer than it would without it. Work that arrives late isn't allowed to push an ordinary task back. See the first open question too.
- A machine whose budgets add up to more than it has is simulated, and not refused.
- A confidential task counts as waiting whenever it has work and isn't running, even if it's out of budget.
- A padded tick counts as unused budget if the busiest run does confidential work in it, and otherwise as a switch.
- Names are single words, which are compared exactly, and can't have `#` or control characters.
- If the reader of the output goes away, as with `| head`, the command ends quietly with 141.
