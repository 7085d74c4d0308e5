# Reviews

## 2027-01-07, at ff0a2eb
**No bug found.** Five gaps could hurt a user, and are below for the owner to decide.

### What I tried
- A separate model of both schedulers, on 6,000 random scenarios with and without an activity's switch. It agreed on `observe`'s listings, `compare`'s charts, tables and first differences, and `deadlines`' tables, first misses and exit codes, with up to four shifts. The 16 given cases pass.
- Odd text: malformed and too large switches, an activity named `switch`, `help` or `-1`, CR LF, tabs, wide and invisible characters, bad UTF-8, and no tasks at all.
- Wrong options, a link, a pipe, a folder, an empty file, the program piped into itself, and output to a full disk or a closed pipe.
- Numbers of 2^56, 100 million ticks, a million shifts, 100,000 tasks and a chart five million ticks wide. Time and memory were as README.md says, and nothing panicked.

### For the owner to decide
Each follows from a rule in NOTES.md. The worst is first.

**1. Half of the time that a shorter switch saves can go to more cleanup.** The ticket says that it's "free for other work".

    switch 10
    confidential ballots budget 10 period 25
    ordinary payroll budget 5 period 25
    confidential minutes budget 8 period 25
    activity light switch 1
      job ballots at 0 work 10 every 25
      job minutes at 0 work 8 every 25

With protection, the ballots end at tick 10, and payroll can't start until 20. The minutes' 8 ticks and 1 of cleanup would fit, and payroll couldn't tell. But the kernel cleans up after each tick of them (`~o~o~o~o~=`), so `deadlines - light` misses all 40 of their deadlines. `compare` puts the cost at 4.0%, which leaves out that cleanup grows from 80 ticks to 200. Should lower work run unbroken when the ordinary task can't start yet anyway?

**2. With protection, a shorter switch never helps an ordinary task.** The ticket says that a waiting task "starts that much sooner", with protection too.

    switch 3
    confidential ballots budget 4 period 8
    ordinary payroll budget 3 period 8
    activity light switch 0
      job ballots at 0 work 4 every 8

Payroll misses all 125 deadlines with protection, and none without. 37.5% of the ticks are padding, though the ballots use their whole budget and leave no cleanup. This is what NOTES.md's two open questions ask about. I'd keep it, since starting sooner would break SPEC.md's promise of secrecy.

**3. A shorter switch can cause misses.** So passing `deadlines` with the scenario's switch, the "worst case", doesn't mean that lighter work passes.

    switch 5
    confidential ballots budget 1 period 6
    ordinary payroll budget 1 period 12
    confidential minutes budget 5 period 12
    confidential letters budget 2 period 24
    activity light switch 4
      job ballots at 3 work 1 every 6
      job minutes at 10 work 3 every 12
      job letters at 16 work 2 every 24

With protection, the top task misses 40 deadlines. Take `switch 4` off, and none is missed. It's rare: a search of 42,000 small scenarios with no miss found just this one.

**4. Lower confidential work can starve a higher task,** as README.md warns. In examples/falling-behind.txt, the top task misses 98 of 100 deadlines with protection, and none without.

**5. `deadlines` gives the all-clear when no deadline falls within the run.** With `switch 1`, `confidential ballots budget 1 period 2000` and `job ballots at 0 work 50 every 2000`, the job can never be on time. The default 1,000 ticks end before it's due, so the report says that no deadline is missed, and the exit code is 0. Should it say that it judged none?

### Harmless
- If one activity's switch is too large, and a later one's is over 2^56, the message gives the later line.
- NOTES.md says that lower work gets at most every second tick of the saved time. With `switch 0` it can get every tick.

## 2027-01-07, at f747dc8
**No bug found.** This review looked where the one above didn't. It adds four gaps for the owner, numbered on from its five.

### What I tried
- A new model, on 2,500 scenarios with up to nine tasks, periods up to 400, switches up to 100 and repeated job lines. It agreed on the cost of privacy, and on the charts and their rulers for any `--from` and `--width`. Taking `within` off and moving the `switch` line changed nothing in `compare`.
- On 500 of them, up to 25 shifts gave the same table, first misses and exit code as the shifted runs made one by one.
- A search of 330,000 small scenarios on that model, for harm that the rules allow. I ran each example below through the program.
- The example office cut short at every byte, and 6,000 copies of it with words swapped or numbers near 2^56. Nothing panicked. Also the same file twice, UTF-16, Latin-1, odd file names, and odd spellings of options and numbers.
- A terminal as input, slow pipes that don't block, closed input and output, a limit on the output file's size, and signals during a run. Lost output always gave 3.

### For the owner to decide
Each follows from a rule in NOTES.md. The worst is first.

**6. `compare` can say that privacy costs nothing, when protection makes a task fall ever further behind.**

    switch 3
    ordinary mail budget 3 period 8
    confidential minutes budget 3 period 6
    activity routine
      job minutes at 0 work 2 every 6

`compare - routine routine` ends with "Privacy costs 0 idle ticks (0.0%)". But the minutes miss 159 of 166 deadlines with protection, and none without. The time goes to more cleanup, which isn't idle. Unlike gaps 1 and 4, this needs no shorter switch and no second confidential task. Should the last line also say how much less work was done?

**7. `--shifts` moves all the jobs together, so it can't find a miss that comes from one task's jobs moving against another's.**

    switch 2
    confidential ballots budget 1 period 5
    ordinary payroll budget 3 period 10
    confidential minutes budget 1 period 10
    activity vote
      job ballots at 0 work 1 every 5
      job minutes at 0 work 1 every 10

`deadlines - vote --shifts 10` covers a whole period, and gives the all-clear. Change the minutes alone to `at 9`, and the ballots miss 198 of 200 deadlines with protection. That's gap 4, which `deadlines` is meant to catch. Of 7,746 small scenarios that passed every shift, 74 failed when one line moved. Should README.md warn of it, or each line get its own shift?

**8. Protection can take away all that a shorter switch gains for confidential work.**

    switch 2
    ordinary mail budget 1 period 5
    confidential ballots budget 2 period 5
    confidential minutes budget 1 period 10
    activity light switch 1
      job ballots at 0 work 2 every 5
      job minutes at 0 work 1 every 10

Without protection, no deadline is missed. With it, the minutes never run after tick 14, and miss 98 of 100, while 19.9% of the ticks are padding. Each tick saved is too short for both work and its cleanup. I'd keep this, for the same reason as gap 2.

**9. A confidential task can run for twice its budget without a break.** With `switch 1`, `confidential ballots budget 3 period 10` and `job ballots at 7 work 6`, it runs from tick 7 to 12, three ticks in each period. That keeps rule 2, and with protection it delays no ordinary task. It matters only if SPEC.md's "never exceeds its declared budget" means in any ten ticks in a row.

### Harmless
- A CR with no LF doesn't end a line, so a comment that ends with one hides the next line too, without warning. A file with only such line ends is refused.
- Each shift takes time for every job line, even one that never arrives, which README.md doesn't say. With 100,000 lines, 1,000 shifts take 2 seconds.
