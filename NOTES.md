# Notes

## Open questions about the spec
- **Is the switch part of a confidential task's budget?** Here it isn't. It's the kernel's time, and the scenario's `switch` line limits it. A budget counts only the ticks in which the task itself runs.
- **May ordinary tasks know the declarations?** Here they may. Each task's priority, period and budget are public, and so is the longest switch. The secret is when the confidential tasks have work, and how much.
- **What does "could otherwise have noticed" cover?** Here it means that there's some confidential activity which an ordinary task could have told from this one. So a tick is padded even if the other run of a pair happens not to use it either.

## Rules that must always hold
1. Ordinary tasks run in the same ticks, and so read the same clock, whatever the confidential tasks do.
2. A confidential task never runs for more than its budget in one of its periods.
3. The processor idles while an ordinary task waits only in a tick that busy confidential tasks would have taken.
4. A confidential task that has work and budget is kept from a spare tick only if cleaning up after it would delay an ordinary task.
5. An ordinary task never runs before the kernel has cleaned up after confidential work.
6. The report tells the truth: every tick is counted once, and a difference that an ordinary task could see is shown.
