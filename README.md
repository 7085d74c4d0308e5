# hush

A works council's confidential jobs share a computer with company software, which shouldn't be able to tell when the council is working. `hush` simulates a fixed-priority scheduler that hides it, and measures the idle time that this costs.

## An example
Build it with `stet build -o tmp/hush`. It reads a *scenario*, which lists a machine's tasks and some private *activities* to try on it. In this one, the council either does nothing or counts ballots:

    $ cat examples/vote.txt
    switch 2

    confidential  ballots  budget 3  period 10
    ordinary      payroll  budget 2  period 10

    activity quiet
    activity vote
      job ballots at 0 work 2 every 10

`compare` runs two activities, first without the protection and then with it:

    $ tmp/hush compare examples/vote.txt quiet vote --ticks 20
    Without protection, ordinary tasks see a difference in 8 of 20 ticks.
    The first is at tick 0, when payroll runs in quiet and no ordinary task runs in vote.

                         0         10
    ballots       quiet  ....................
                  vote   oo........oo........
    payroll       quiet  ##........##........
                  vote   ....##........##....
    (the kernel)  quiet  ....................
                  vote   ..~~........~~......
    (noticed at)         ^^  ^^    ^^  ^^

    With protection, ordinary tasks see the same schedule and clock readings for 20 ticks.

                         0         10
    ballots       quiet  ....................
                  vote   oo........oo........
    payroll       quiet  .....##........##...
                  vote   .....##........##...
    (the kernel)  quiet  =====.....=====.....
                  vote   ..~~=.......~~=.....

    # ordinary task   o confidential task   ~ cleanup   = padding   . not running

                                       unprotected  unprotected  protected  protected
    Ticks spent on                           quiet         vote      quiet       vote
      ballots                                    0            4          0          4
      payroll                                    4            4          4          4
      cleanup for a switch                       0            4          0          4
      padding for unused budget                  0            0          6          0
      padding for a switch                       0            0          4          2
      nothing ready                             16            8          6          6
    Ticks spent waiting
      ballots                                    0            0          0          0
      payroll                                    0            8         10         10
    Ticks lost at the end of a period
      ordinary work                              0            0          0          0

    Privacy costs 10 idle ticks (50.0%) in quiet, and 2 idle ticks (10.0%) in vote.

Without protection, payroll starts later when there's a vote. With it, payroll can't tell, because the kernel pads the time that the ballots and their cleanup could have taken.

## Writing a scenario
A scenario is a file like those in [examples/](examples), or `-` for standard input. Times are whole ticks, and `#` starts a comment. Tasks are listed from the highest priority to the lowest, and their first periods all start at tick 0.

| Line | Meaning |
|-|-|
| `switch 2` | Each tick of confidential work leaves a tick of cleanup, such as flushing caches, up to this many. It has to be done before an ordinary task runs. This line may stand anywhere. |
| `ordinary NAME budget 8 period 30` | This task wants its whole budget in every period, and reads the clock in each tick that it gets. It loses what it hasn't had when the period ends. |
| `confidential NAME budget 6 period 30` | This task runs when it has jobs, for no more than its budget in each period. |
| `activity NAME` | The job lines below belong to this activity. |
| `activity NAME switch 1` | This activity's work leaves only up to this much cleanup, from 0 to the scenario's `switch`. See [examples/light-work.txt](examples/light-work.txt). |
| `job TASK at 0 work 5` | A confidential task gets one job, which is never due. |
| `job TASK at 0 work 5 every 30` | A job arrives every 30 ticks, and is due when the next arrives. |
| `job … within 15` | Each job is due 15 ticks after it arrives. This changes no schedule. |

## Commands
Each command simulates 1,000 ticks, unless you give `--ticks N`.

**`compare`** draws the ticks that `--from TICK` and `--width N` choose. If any task runs for fewer ticks with protection, a last line says how far the tasks fall behind in each activity. A task that runs more counts as 0.

**`observe`** prints all that ordinary tasks can know, which is the first and last clock reading of each stretch that they run for. It prints the same for every activity, unless you turn the protection off:

    $ tmp/hush observe examples/vote.txt quiet --ticks 20
    payroll 5-6
    payroll 15-16
    $ tmp/hush observe examples/vote.txt quiet --ticks 20 --unprotected
    payroll 0-1
    payroll 10-11

**`deadlines`** says whether the machine still does one activity's work in time:

    $ tmp/hush deadlines examples/vote.txt vote
    task     run          jobs  done  missed  slowest
    ballots  unprotected   100   100       0        2
    ballots  protected     100   100       0        2
    payroll  unprotected   100   100       0        6
    payroll  protected     100   100       0        7

    Without protection, no deadline is missed.
    With protection, no deadline is missed.

Each period of an ordinary task counts as a job too. A job is missed if it's due by the end of the run, and wasn't done by its due time. `done` includes late jobs, and `slowest` is the longest that a done job took. `--shifts S` adds up S fresh runs, in which the confidential jobs arrive 0 to S − 1 ticks later than written.

A run has to reach every *first deadline*, or else a last line says how many ticks that takes. Those are the end of each ordinary task's first period, and the due time of each job line's first job in the last shift, even if it arrives after the run. A line that's never due doesn't count.

| Exit code | Meaning |
|-|-|
| 0 | The report was printed. From `deadlines`, this is the all-clear. |
| 1 | A deadline is missed with protection. |
| 2 | An option or the scenario is wrong. |
| 3 | The report couldn't all be written. |
| 4 | No deadline is missed with protection, but the run is too short. |

## Warnings and limits
- **Protection can make tasks miss deadlines, so run `deadlines` before you turn it on.** Lower confidential work can even cost a higher task its budget, again and again. In [examples/falling-behind.txt](examples/falling-behind.txt), the minutes leave so much cleanup just before the ballots' turn that the ballots miss 98 of 100 deadlines.
- **Passing every shift doesn't make every timing safe,** because `--shifts` moves all jobs together. [examples/out-of-step.txt](examples/out-of-step.txt) passes with `--shifts 10`, but misses 198 deadlines if the minutes alone move to `at 9`.
- **A shorter switch can cause misses,** as in [examples/light-but-late.txt](examples/light-but-late.txt), so check each activity as it really is. It can also raise the cost of privacy, since protection never lets an ordinary task start sooner for it.
- A task can use two periods' budgets back to back. With `budget 3 period 10`, it can run from tick 7 to 12.
- Work that's only put off past the last tick counts as falling behind, as in [examples/office.txt](examples/office.txt). See whether a total grows with `--ticks`.
- The secret is when the confidential tasks have work, how much, and the activity's switch. Ordinary tasks can still learn priorities, budgets, periods and the scenario's switch. Confidential tasks aren't hidden from each other.
- Lines end with LF or CR LF. A separator such as U+2028 doesn't end a comment, so a job that follows one is silently ignored. A comment is refused if anything but white space follows a carriage return in it.
- Numbers go up to 2^56.
- Each tick takes time for each task, and for each job that arrives in it. With four tasks, `compare` simulates about ten million ticks a second. Each shift is a whole new run, and also takes time for every job line, even one that never arrives.
- Longer runs, more shifts and jobs that pile up need no more memory. But a report is built in memory, with each row padded to the longest name, and a chart of four tasks takes about 80 bytes a tick.

## How it works
The *busiest run* (src/busiest.stet) is what an unprotected scheduler would do if every confidential task always had work, with the scenario's switch. It depends on nothing secret. The protected kernel (src/protected.stet) gives ordinary tasks exactly the ticks that they have there. It fills the gaps with confidential work that can be cleaned up in time, then with cleanup, and only then with padding. This takes four counters for each task, or six with a shorter switch, and a tick allocates nothing. [NOTES.md](NOTES.md) has the finer rules.

## What's proved
These hold for every machine, activity and tick. Each command is proved to simulate the machine, activities, ticks, shifts and protection that were asked for.

**The scheduler**
- With protection, ordinary tasks run in the same ticks, and so read the same clock, whatever the activity's jobs and switch.
- No task runs for more than its budget in a period.
- No ordinary task runs before the cleanup is done. The cleanup that's owed, or done at a stretch, is never more than the activity's switch.
- A ready ordinary task waits through padding only in a tick that the busiest run spends on confidential work or cleanup. Nothing is padded if the confidential tasks are always busy, with the scenario's switch.
- With protection, the highest confidential task that has work and budget runs, unless an ordinary task's turn comes before the work could be cleaned up. It also waits for any cleanup if the highest task with budget left is an ordinary one, except while a shorter switch leaves less cleanup owed than in the busiest run.
- The protected kernel never idles while cleanup is owed. It calls a tick padding exactly when it idles while a task is ready.
- Without protection, each tick goes to the highest ready task, or to the cleanup that it's waiting for.
- Each job's work reaches its task when it arrives, and stays until it's done. No activity affects another's runs.

**The commands**
- `compare` counts every tick in which the runs look different to ordinary tasks, and finds the first. The figures for its table, and the totals by which tasks fall behind, are exact.
- Unless the output fails, `observe` finds each stretch once, whole and in order.
- `deadlines` counts each job once, and its figures and first misses are exact. With protection, an ordinary task's figures are the same for every activity.
- `deadlines` gives the all-clear exactly when no job was missed with protection, and the run reaches every first deadline. That covers only the ticks and shifts that were run. Any length that it asks for is the shortest that reaches them.

The proofs are about simulated ticks, and not the timing of real hardware. They take Stet's standard library as correct, and don't rule out a panic.

## What's only tested
Reading scenarios and options is only tested, and so are the code that the process exits with and all that's printed, including which figure goes in which cell. So is the rule that `within` changes no schedule.

On small generated scenarios, tests hold the program to a slow model that shares no logic with it. src/model.tests models the runs and their figures, and src/model_output.tests what's printed. Each command's tests are in src/commands/, and the scripts in test/ run the built program on this page's examples and at large sizes. To check everything, run `stet prove --thorough` and `stet test --thorough --scripts`.
