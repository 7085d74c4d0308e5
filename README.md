# hush

A works council's confidential jobs share a computer with company software, which shouldn't be able to tell when the council is working. `hush` simulates a fixed-priority scheduler that hides it, and measures the idle time that this costs.

    stet build -o tmp/hush
    tmp/hush compare examples/office.txt holiday strike-vote

That runs two private activities, first without the protection and then with it. Here's part of the report. Without protection, payroll can tell that there's a vote:

                               0         10        20        30
    ballots       holiday      ........................................
                  strike-vote  ..ooooo.........................ooooo...
    payroll       holiday      ..########......................########
                  strike-vote  .........######..##....................#

With it, payroll can't, because the kernel pads (`=`) the time that the council and the cleanup after it (`~`) could have taken:

    payroll       holiday      ..........#####..###....................
                  strike-vote  ..........#####..###....................
    (the kernel)  holiday      ..========......................========
                  strike-vote  .......~~=...........................~~=

    Privacy costs 272 idle ticks (27.2%) in holiday, and 34 idle ticks (3.4%) in strike-vote.
    With protection, tasks fall behind by 8 ticks in holiday, and 1 tick in strike-vote.

Idle time isn't the only cost, since protection can also spend a task's time on more cleanup. If any task, of either kind, runs for fewer ticks with protection than without, a last line adds those up for each activity. A task that runs more counts as 0. Work that's only put off past the end of the run counts too, as it does here, so see whether a total grows with `--ticks`.

A table shows where each run's time went, and how long each task waited. `--ticks N` sets the length of the runs, and `--from TICK` and `--width N` choose what's drawn.

`observe` prints all that ordinary tasks can know, which is the first and last clock reading of each stretch that they run for. So you can check for a leak yourself. These two print the same, and with `--unprotected` they don't:

    tmp/hush observe examples/office.txt routine --ticks 60
    tmp/hush observe examples/office.txt strike-vote --ticks 60

`deadlines` says whether the machine still does its work in time. It runs one activity, without the protection and with it:

    tmp/hush deadlines examples/falling-behind.txt vote

    task     run          jobs  done  missed  slowest
    ballots  unprotected   100   100       0        1
    ballots  protected     100    51      98      491
    payroll  unprotected    50    50       0       13
    payroll  protected      50    50       0       10
    minutes  unprotected    50    50       0        2
    minutes  protected      50    50       0        2

    Without protection, no deadline is missed.
    With protection, 98 deadlines are missed. First: ballots, arrived 20, due 30.

**Warning: with protection, lower confidential work can cost a higher task its budget.** That's what happens above. The minutes arrive just before the ballots' turn, and leave so much cleanup that the ballots have no time to run before payroll does. So the top task gets half of its time, and falls ever further behind. Run `deadlines` before you turn protection on.

Each arrival of a job line is one job, and so is each period of an ordinary task. A job is missed if it's due by the end of the run, and wasn't done by its due time. `done` includes late jobs, and `slowest` is the longest that a done job took. A few ticks can decide a miss, so `--shifts S` adds up S runs, in which the confidential jobs arrive 0 to S − 1 ticks later than written.

**Warning: `--shifts` moves all jobs together, so passing every shift doesn't make every timing safe.** Take [examples/out-of-step.txt](examples/out-of-step.txt):

    switch 2

    confidential  ballots  budget 1  period 5
    ordinary      payroll  budget 3  period 10
    confidential  minutes  budget 1  period 10

    activity vote
      job ballots at 0 work 1 every 5
      job minutes at 0 work 1 every 10

With `--shifts 10`, which covers a whole period, `deadlines` gives the all-clear. But change the minutes alone to `at 9`, and the ballots miss 198 of their 200 deadlines with protection. If job lines can move against each other, try those timings too.

A job that's due after the run can't be judged. So a run has to reach every *first deadline*: the end of each ordinary task's first period, and the due time of each job line's first arrival in the last shift. All of the named activity's lines count, even those that arrive after the run, unless they're never due. If the latest is greater than `--ticks`, a last line gives it:

    The run is too short: it takes 2,000 ticks to reach every first deadline.

The exit code is 0 after a report, unless `deadlines` finds a miss with protection, which gives 1, or finds none in a run that's too short, which gives 4. It's 2 for a wrong option or scenario, and 3 if the report couldn't all be written. With four tasks, `compare` gets through about ten million ticks a second. Each tick takes time for each task, and for each job that arrives in it. `deadlines` takes that time again for each shift. A longer run needs no more memory, and nor do more shifts or jobs that pile up, but a wider chart does: about 80 bytes a tick with four tasks. A report is built in memory, and each of its rows is padded to the longest name.

## Scenarios
A scenario is a file like [examples/office.txt](examples/office.txt), or `-` for standard input. Times are whole ticks, up to 2^56, and `#` starts a comment. Lines end with LF or CR LF. A carriage return inside a comment is refused if anything but white space follows it on that line, since that could hide a job.

| Line | Meaning |
|-|-|
| `switch 2` | Each tick of confidential work leaves a tick of cleanup, such as flushing caches, up to this many. It has to be done before an ordinary task runs. |
| `ordinary NAME budget 8 period 30` | A task that wants its whole budget in every period, and reads the clock in each tick that it gets. It loses what it hasn't had when the period ends. |
| `confidential NAME budget 6 period 30` | A task that runs when it has jobs, for no more than its budget in each period. |
| `activity NAME` | Starts a private activity, which is the jobs below it. |
| `activity NAME switch 1` | The same, but its work leaves only up to this much cleanup. The number is from 0 to the scenario's `switch`, which may stand anywhere in the file. |
| `job TASK at 0 work 5 every 30` | Work for a confidential task. Without `every`, it arrives once. |
| `job TASK at 0 work 5 every 30 within 15` | The same, but each arrival is due 15 ticks later. Without `within`, a repeating job is due when it next arrives, and a single job is never due. It changes no schedule. |

Tasks are listed from the highest priority to the lowest, and their first periods all start at tick 0. A budget holds for each period, so a task can use two periods' budgets back to back. With `budget 3 period 10`, 6 ticks of work that arrive at tick 7 can run from 7 to 12 without a break.

### A shorter switch
The scenario's `switch` is the worst case. An activity whose work is lighter can give its own, as in [examples/light-work.txt](examples/light-work.txt):

    switch 3

    ordinary      mail     budget 2  period 10
    confidential  minutes  budget 3  period 10

    activity light switch 1
      job minutes at 6 work 3 every 10 within 4

    activity heavy
      job minutes at 6 work 3 every 10 within 4

With protection, light minutes can go on until a tick before mail's turn, and meet every deadline. Heavy ones have to stop sooner, and miss all 100:

    tmp/hush deadlines examples/light-work.txt light
    tmp/hush deadlines examples/light-work.txt heavy

Without protection, an ordinary task that was waiting for the cleanup starts sooner. **With protection it doesn't,** since it could then tell light work from heavy. The time saved goes to confidential work and its cleanup, or is padded if a task is still waiting. So a lighter activity can show a higher cost of privacy.

## How it works
The *busiest run* is what an unprotected scheduler would do if every confidential task always had work, with the scenario's `switch`. It depends on nothing secret. The protected kernel (src/protected.stet) plays it a little ahead of time on a second set of counters, and gives ordinary tasks exactly the ticks that they have there. It fills the gaps with any confidential work that has budget and can be cleaned up in time, then with cleanup, and only then with padding. But once an ordinary task is next in line, with no budget left above it, its cleanup comes before any lower work, as it does without protection.

The exception is *saved time*: the activity's switch is shorter than the scenario's, and the tick starts with less cleanup owed than it does in the busiest run. Lower work then carries on, so long as the cleanup can still be over before the next ordinary tick.

All this takes four counters for each task, or six with a shorter switch, and no allocation.

## What's proved
These hold for every machine, every private activity and every tick of the runs that the commands make.

**The scheduler** (src/rules.stet, src/processor.stet and src/run.stet)
- With protection, ordinary tasks run in the same ticks, and so read the same clock, whatever the confidential tasks do, and whatever the activity's switch.
- No task runs for more than its budget in a period, and no ordinary task runs before the cleanup is done.
- The cleanup that's owed is never more than the activity's switch, or the scenario's if it gives none. The kernel never cleans up for more ticks in a row than that, though it may have to clean up again after more work.
- A run depends only on the machine, its own activity and whether there's protection. So one activity's switch changes nothing in another's runs.
- Nothing is padded until there's something to hide. A protected run is the same as the busiest run until a confidential task has no work in its turn, or a shorter switch saves time where that run cleans up. So protection costs nothing if the confidential tasks are always busy, and the activity has the scenario's switch.
- With protection, a ready ordinary task waits through padding only in a tick that the busiest run spends on confidential work or its cleanup.
- With protection, each tick goes to the highest confidential task that has work and budget, except in three cases, when none of them runs:
  - An ordinary task has this tick.
  - An ordinary task's turn would come before the work could be cleaned up.
  - Cleanup is owed, and the highest task with budget left is an ordinary one, even if its turn is still far off. This case doesn't apply in saved time.
- The protected kernel never idles while there's cleanup to do. It calls a tick padding exactly when it idles while a task is ready.
- Without protection, each tick goes to the ready task with the highest priority, or to the cleanup that it's waiting for.
- Each job's work reaches its task at the tick when it arrives, and stays until it's done. None is lost or made up.

**`compare`** (src/pair.stet, src/tally.stet and src/main.stet)
- It runs the scenario's machine and the two activities that were named, with and without protection, for the ticks that were asked for.
- It counts every tick in which the two runs look different to ordinary tasks, and finds the first of them, and who ran in it.
- Each figure is exact: every task's ticks of running and of waiting, cleanup, both kinds of padding, idle ticks and lost ordinary work. The ticks that were spent add up to the length of the run.
- The totals by which tasks fall behind are exact, and no task's loss is hidden by another's gain.

**`observe`** (src/readings.stet and src/main.stet)
- It runs the scenario's machine and the activity that was named, for the ticks that were asked for, with protection unless that's turned off.
- Unless the output fails, it finds every stretch of ticks that an ordinary task ran for, and no others. They come in order, and none is split or repeated.

**`deadlines`** (src/queue.stet, src/ledger.stet, src/score.stet, src/deadlines.stet and src/main.stet)
- It runs the scenario's machine and the activity that was named, with and without protection, for the ticks and shifts that were asked for. The runs are made by the same code as `compare`'s.
- Each job that arrives in a run is counted once, with its due time and the tick at which it was done. It counts as missed exactly when it was. Each task's `jobs`, `done`, `missed` and `slowest` are exact, and so is its first miss.
- No job counts as done because of work from before it arrived.
- With protection, an ordinary task's `jobs`, `done`, `missed` and `slowest` are the same whatever the activity.
- It gives the all-clear exactly when no job was missed with protection, and the run reaches every first deadline. That covers only the ticks and shifts that were run, so a later arrival that's due after the last tick is never a miss.
- If the run is too short, the length that it asks for is the shortest that reaches every first deadline.

### Where the proofs stop
**They don't promise that a task gets its budget, or that a job is done in time.** Protection can make a task miss its deadlines, and so can a shorter switch, even where the scenario's switch misses none, as in [examples/light-but-late.txt](examples/light-but-late.txt). Run `deadlines` on each activity as it really is.

What's kept secret is when the confidential tasks have work, how much, and the activity's switch. Their priorities, budgets and periods, and the scenario's switch, do show in the ordinary tasks' schedule. Confidential tasks aren't hidden from each other.

The proofs start once the scenario and options have been read, and end before anything is printed. They're about simulated ticks, and say nothing about the timing of real hardware. They don't rule out a panic: indexes and overflow are checked at run time where they aren't proved. They take Stet's standard library, such as its heap, as correct.

### What's only tested
- Reading scenarios and options, the exit codes, and all that's printed. That includes which figure goes in which cell, the percentages, the charts, that the last lines about falling behind and a short run appear when they should, and that each stretch that `observe` finds gets its line.
- That an activity's switch is refused if it's longer than the scenario's.
- That `within` changes no schedule.

src/model.tests and src/model_output.tests are a slow model of both schedulers and the reports, which shares no logic with them. On small generated scenarios, tests compare it with every step of a run (confidential work, cleanup and padding too), every figure, all that `observe` prints, the sentences, charts and table that `compare` prints, and the table, sentences and exit code of `deadlines`. The charts' rulers, and how the report is lined up, have fixed examples. test/large.sh runs the built program at large sizes.
