// Runs an activity, and scores each task's jobs against their deadlines.
import ./ledger { Ledger, Subject }
import ./machine { Machine, Ticks }
import ./run { Policy, Run }
import ./score { Score }
import ./workload { Job }

// Each task's job lines. An ordinary task has one, which brings its budget in every period.
fn lines_by_task(machine: Machine, jobs: [Job]) -> List<List<Job>> {
  var lines = List.filled(machine.tasks.size, List<Job>())
  for job in jobs { lines[job.task].push(job) }
  for id, task in machine.tasks {
    if task.kind == :ordinary {
      lines[id] = [Job { task: id, at: 0, work: task.budget, interval: task.period }]
    }
  }

  lines
}

// The same jobs, each arriving `shift` ticks later. One that's pushed past the end of the longest
// run is left out.
fn shifted(jobs: [Job], shift: Ticks) -> List<Job> {
  jobs.filter_map(job => Ticks.of(job.at + shift).map(at => Job { ..job, at }))
}

// Makes one run of jobs that have been shifted, and returns a score for each task.
fn score_run(
  machine: Machine,
  policy: Policy,
  jobs: [Job],
  ticks: Ticks,
  shift: Ticks,
) -> List<Score> {
  lines = lines_by_task(machine, jobs)
  var ledgers = List.filled_by(machine.tasks.size, task => {
    Ledger(Subject { task, kind: machine.tasks[task].kind, ticks, shift }, lines[task])
  })

  var run = Run(machine, policy, jobs)
  for now in 0..ticks {
    if run.tick() is :ordinary(id) | :confidential(id) { ledgers[id].work(now) }
  }

  var scores = List<Score>()
  for ledger in take ledgers { scores.push(ledger.close()) }
  scores
}

// Makes a fresh run for each shift below `shifts`, and returns each task's score over all of them.
pub fn measure(
  machine: Machine,
  policy: Policy,
  jobs: [Job],
  ticks: Ticks,
  shifts: Ticks,
) -> List<Score> {
  var totals = List.filled(machine.tasks.size, Score())
  for shift in 0..shifts {
    scores = score_run(machine, policy, shifted(jobs, shift), ticks, shift)
    for task, score in scores { totals[task].add(score) }
  }

  totals
}
