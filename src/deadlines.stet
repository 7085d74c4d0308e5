// Runs an activity, and scores each task's jobs against their deadlines.
part proofs/deadlines

import ./ledger {
  Ledger, Subject, are_periods, has_open_period, is_due, outcomes_of, ticks_for, work_of,
}
import ./machine { Kind, Length, Machine, Task, TaskId, Ticks }
import ./processor { Step, runs, used_this_period }
import ./queue { Job, arrives, job_of, jobs_at, jobs_before }
import ./run { Policy, Run, work_done }
import ./score { Outcome, Score }
import ./workload { Activity, JobLine, arrived_by, work_from }

// Each task's score, over one run for each shift.
pub data Results { scores: List<Score>, runs: ProofOnly<List<Run>> }

// The runs are of this machine and this activity, and each score counts its task's jobs in all of
// them.
pub spec fn Results.is_of(
  self,
  machine: Machine,
  policy: Policy,
  activity: Activity,
  ticks: Int,
  shifts: Ticks,
) -> Bool {
  @runs.size == shifts
    and @scores.size == machine.tasks.size
    and (every shift, run in @runs {
      run.simulates(machine, policy, Activity {
        ..activity,
        lines: later_by(activity.lines, shift),
      }) and run.processor().now == ticks
    })
    and every id, score in @scores { score.outcomes == outcomes_over(@runs, id) }
}

spec fn later_by(lines: [JobLine], shift: Ticks) -> [JobLine] {
  last = lines.last() else return []
  before = later_by(lines[..lines.size - 1], shift)
  if last.at + shift > 1 << 56 {
    before
  } else {
    before + [JobLine { ..last, at: last.at + shift }]
  }
}

// A run's position in the list is its shift.
spec fn outcomes_over(shifts: [Run], id: TaskId) -> [Outcome] {
  require shifts.size <= 1 << 56

  last = shifts.last() else return []
  outcomes_over(shifts[..shifts.size - 1], id) + outcomes_in(last, shifts.size - 1, id)
}

// What became of each of a task's jobs in this run.
spec fn outcomes_in(run: Run, shift: Ticks, id: TaskId) -> [Outcome] {
  processor = run.processor()
  task = processor.machine.tasks.get(id) else return []
  outcomes_of(
    Subject { task: id, kind: task.kind, ticks: processor.now, shift },
    jobs_before(lines_of(task, id, run.activity.lines), processor.now),
    ticks_run(processor.history, id, task.kind),
  )
}

spec fn lines_of(task: Task, id: TaskId, lines: [JobLine]) -> [JobLine] {
  match task.kind {
    :confidential => lines.filter(line => line.task == id)
    :ordinary => [JobLine { task: id, at: 0, work: task.budget, interval: task.period }]
  }
}

// The ticks in which a task ran.
spec fn ticks_run(history: [Step], id: Int, kind: Kind) -> [Ticks] {
  require history.size <= 1 << 56

  last = history.last() else return []
  before = ticks_run(history[..history.size - 1], id, kind)
  if runs(last, id, kind) { before + [history.size - 1] } else { before }
}

// Each task's job lines. An ordinary task has one, which brings its budget in every period.
fn lines_by_task(machine: Machine, lines: [JobLine]) -> List<List<JobLine>> {
  claim result.size == machine.tasks.size
  claim every id, task in machine.tasks { result[id] == lines_of(task, id, lines) }

  var by_task = List.filled(machine.tasks.size, List<JobLine>())
  for index, line in lines {
    invariant every id, own in by_task {
      own == lines[..index].filter(earlier => earlier.task == id)
    }

    by_task[line.task].push(line)
  }

  for id, task in machine.tasks {
    if task.kind == :ordinary {
      by_task[id] = [JobLine { task: id, at: 0, work: task.budget, interval: task.period }]
    }
  }

  by_task
}

// The same lines, each arriving `shift` ticks later. One that's pushed past the end of the longest
// run is left out.
fn shifted(lines: [JobLine], shift: Ticks) -> List<JobLine> {
  claim result == later_by(lines, shift)

  lines.filter_map(line => Ticks.of(line.at + shift).map(at => JobLine { ..line, at }))
}

// The ledger has all of this task's jobs, and has been told of each tick that it has run in.
spec fn follows(ledger: Ledger, run: Run, id: TaskId, ticks: Ticks, shift: Ticks) -> Bool {
  processor = run.processor()
  task = processor.machine.tasks.get(id) else return false
  ledger.subject == Subject { task: id, kind: task.kind, ticks, shift }
    and ledger.jobs() == jobs_before(lines_of(task, id, run.activity.lines), ticks)
    and ledger.ran == ticks_run(processor.history, id, task.kind)
    and ledger.is_exact(processor.now)
}

// Simulates a new run of job lines that have been shifted, and returns a score for each task.
fn score_run(edit run: Run, lines: [JobLine], ticks: Ticks, shift: Ticks) -> List<Score> {
  proved require run.activity.lines == lines and run.processor().now == 0
  spec machine = (old run).processor().machine
  claim run.simulates(machine, (old run).policy(), (old run).activity)
    and run.processor().now == ticks
  claim result.size == machine.tasks.size
  claim every id, score in result { score.outcomes == outcomes_in(run, shift, id) }

  var ledgers = new_ledgers(run, lines, ticks, shift)
  for now in 0..ticks {
    invariant run.simulates(machine, (old run).policy(), (old run).activity)
      and run.processor().now == now
    invariant ledgers.size == machine.tasks.size
    invariant every id, ledger in ledgers { follows(ledger, run, id, ticks, shift) }

    spec before = run.processor().history
    step = run.tick()
    prove every id, task in machine.tasks {
      ticks_run(before + [step], id, task.kind)
        == ticks_run(before, id, task.kind) + if runs(step, id, task.kind) { [now] } else { [] }
    }

    if step is :ordinary(id) | :confidential(id) {
      proof budget_left_is_open_period(machine.tasks[id], id, lines, before, ticks)
      ledgers[id].work(now)
    }
  }

  var scores = List<Score>()
  for id, ledger in take ledgers {
    invariant scores.size == id
    invariant every done, score in scores { score.outcomes == outcomes_in(run, shift, done) }

    scores.push(ledger.close())
  }

  scores
}

fn new_ledgers(run: Run, lines: [JobLine], ticks: Ticks, shift: Ticks) -> List<Ledger> {
  proved require run.activity.lines == lines and run.processor().now == 0
  claim result.size == run.processor().machine.tasks.size
  claim every id, ledger in result { follows(ledger, run, id, ticks, shift) }

  machine = run.processor().machine
  by_task = lines_by_task(machine, lines)
  var ledgers = List<Ledger>()
  for id, task in machine.tasks {
    invariant ledgers.size == id

    proof jobs_are_periods(task, id, lines, ticks)
    ledgers.push(Ledger(Subject { task: id, kind: task.kind, ticks, shift }, by_task[id]))
  }

  ledgers
}

// Makes a fresh run for each shift below `shifts`, and adds up their scores.
pub fn measure(
  machine: Machine,
  policy: Policy,
  activity: Activity,
  ticks: Ticks,
  shifts: Ticks,
) -> Results {
  claim result.is_of(machine, policy, activity, ticks, shifts)

  var results = Results { scores: List.filled(machine.tasks.size, Score()), runs: proof_only([]) }
  for shift in 0..shifts {
    invariant results.is_of(machine, policy, activity, ticks, shift)

    later = Activity { ..activity, lines: shifted(activity.lines, shift) }
    var run = Run(machine, policy, later)
    add_each(edit results.scores, score_run(edit run, later.lines, ticks, shift))
    results.runs = proof_only(results.runs + [run])
  }

  results
}

fn add_each(edit totals: [Score], scores: [Score]) {
  require totals.size == scores.size
  claim every id, total in totals {
    total.outcomes == (old totals)[id].outcomes + scores[id].outcomes
  }

  for id, score in scores { totals[id].add(score) }
}

// A run this long lasts until each ordinary task's first period is over, and until each job line's
// first arrival is due in the last shift.
pub spec fn reaches_first_deadlines(
  machine: Machine,
  activity: Activity,
  ticks: Int,
  shifts: Int,
) -> Bool {
  (every task in machine.tasks {
    if task.kind == :ordinary { task.period <= ticks }
  })
    and every line in activity.lines {
      if job_of(line, line.at).due is some(due) { due + shifts - 1 <= ticks }
    }
}

// The latest first deadline, if a run of `ticks` ends before it.
pub fn ticks_needed(machine: Machine, activity: Activity, ticks: Ticks, shifts: Length) -> Int? {
  claim (result is none) == reaches_first_deadlines(machine, activity, ticks, shifts)
  claim if result is some(needed) {
    reaches_first_deadlines(machine, activity, needed, shifts)
      and not reaches_first_deadlines(machine, activity, needed - 1, shifts)
  }

  var latest = 0
  for task in machine.tasks {
    if task.kind == :ordinary { latest = max(latest, task.period) }
  }

  // This can't use `shifted`, which leaves out the lines that no run could reach.
  for line in activity.lines {
    allowed = line.time_allowed() else continue
    latest = max(latest, line.at + shifts - 1 + allowed)
  }

  if latest > ticks { latest } else { none }
}

// **Secrecy.** With protection, an ordinary task's row is the same for any two activities.
pub proof fn ordinary_row_keeps_secret(
  machine: Machine,
  ticks: Ticks,
  shifts: Ticks,
  first: Activity,
  second: Activity,
  a: Results,
  b: Results,
  id: TaskId,
) {
  require id < machine.tasks.size, machine.tasks[id].kind == :ordinary
  require a.is_of(machine, :protected, first, ticks, shifts)
  require b.is_of(machine, :protected, second, ticks, shifts)
  claim a.scores[id].jobs == b.scores[id].jobs and a.scores[id].done == b.scores[id].done
  claim a.scores[id].missed == b.scores[id].missed and a.scores[id].slowest == b.scores[id].slowest

  prove every shift in 0..shifts {
    outcomes_in(a.runs[shift], shift, id) == outcomes_in(b.runs[shift], shift, id)
  } by {
    protected_runs_agree(a.runs[shift], b.runs[shift], id)
  }

  totals_agree(a.runs, b.runs, id)
}

// **No false comfort.** A job never counts as done because of work from before it arrived, or from
// after the run. The scheduler has its own account of arrivals, so this also ties the two together.
pub proof fn done_jobs_had_the_time(run: Run, shift: Ticks, id: TaskId) {
  require id < run.processor().machine.tasks.size
  claim every outcome in outcomes_in(run, shift, id) {
    if outcome.done is some(done) { outcome.arrived < done <= run.processor().now }
  }

  spec task = run.processor().machine.tasks[id]
  spec history = run.processor().history
  spec jobs = jobs_before(lines_of(task, id, run.activity.lines), history.size)
  spec ran = ticks_run(history, id, task.kind)
  ticks_run_are_steps(history, id, task.kind)
  prove every index in 0..jobs.size {
    every tick in ticks_for(task.kind, jobs, index, ran) { jobs[index].at <= tick < history.size }
  } by {
    if task.kind == :confidential { work_waits_for_arrival(run, id, index) }
  }
}
