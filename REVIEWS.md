# Reviews

## 2027-01-07, at ff0a2eb
**No bug found.** Five gaps could hurt a user, and are below for the owner to decide.

### What I tried
- A separate model of both schedulers, on 6,000 random scenarios with and without an activity's switch. It agreed on `observe`'s listings, `compare`'s charts, tables and first differences, and `deadlines`' tables, first misses and exit codes, with up to four shifts. The 16 given cases pass.
- Odd text: malformed and too large switches, an activity named `switch`, `help` or `-1`, CR LF, tabs, wide and invisible characters, bad UTF-8, and no tasks at all.
- Wrong options, a link, a pipe, a folder, an empty file, the program piped into itself, and output to a full disk or a closed pipe.
- Numbers of 2^56, 100 million ticks, a million shifts, 100,000 tasks and a chart five million ticks wide. Time and memory were as README.md says, and nothing panicked.

### For the owner to decide
Each follows from a rule in NOTES.md. The worst is first.

**1. Half of the time that a shorter switch saves can go to more cleanup.** The ticket says that it's "free for other work".

    switch 10
    confidential ballots budget 10 period 25
    ordinary payroll budget 5 period 25
    confidential minutes budget 8 period 25
    activity light switch 1
      job ballots at 0 work 10 every 25
      job minutes at 0 work 8 every 25

With protection, the ballots end at tick 10, and payroll can't start until 20. The minutes' 8 ticks and 1 of cleanup would fit, and payroll couldn't tell. But the kernel cleans up after each tick of them (`~o~o~o~o~=`), so `deadlines - light` misses all 40 of their deadlines. `compare` puts the cost at 4.0%, which leaves out that cleanup grows from 80 ticks to 200. Should lower work run unbroken when the ordinary task can't start yet anyway?

**2. With protection, a shorter switch never helps an ordinary task.** The ticket says that a waiting task "starts that much sooner", with protection too.

    switch 3
    confidential ballots budget 4 period 8
    ordinary payroll budget 3 period 8
    activity light switch 0
      job ballots at 0 work 4 every 8

Payroll misses all 125 deadlines with protection, and none without. 37.5% of the ticks are padding, though the ballots use their whole budget and leave no cleanup. This is what NOTES.md's two open questions ask about. I'd keep it, since starting sooner would break SPEC.md's promise of secrecy.

**3. A shorter switch can cause misses.** So passing `deadlines` with the scenario's switch, the "worst case", doesn't mean that lighter work passes.

    switch 5
    confidential ballots budget 1 period 6
    ordinary payroll budget 1 period 12
    confidential minutes budget 5 period 12
    confidential letters budget 2 period 24
    activity light switch 4
      job ballots at 3 work 1 every 6
      job minutes at 10 work 3 every 12
      job letters at 16 work 2 every 24

With protection, the top task misses 40 deadlines. Take `switch 4` off, and none is missed. It's rare: a search of 42,000 small scenarios with no miss found just this one.

**4. Lower confidential work can starve a higher task,** as README.md warns. In examples/falling-behind.txt, the top task misses 98 of 100 deadlines with protection, and none without.

**5. `deadlines` gives the all-clear when no deadline falls within the run.** With `switch 1`, `confidential ballots budget 1 period 2000` and `job ballots at 0 work 50 every 2000`, the job can never be on time. The default 1,000 ticks end before it's due, so the report says that no deadline is missed, and the exit code is 0. Should it say that it judged none?

### Harmless
- If one activity's switch is too large, and a later one's is over 2^56, the message gives the later line.
- NOTES.md says that lower work gets at most every second tick of the saved time. With `switch 0` it can get every tick.
