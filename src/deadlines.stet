// Runs an activity, and scores each task's jobs against their deadlines.
import ./ledger { Ledger, Subject }
import ./machine { Machine, Ticks }
import ./run { Policy, Run }
import ./score { Score }
import ./workload { Job }

// Each task's job lines. An ordinary task has one, which brings its budget in every period.
fn lines_by_task(machine: Machine, jobs: [Job]) -> List<List<Job>> {
  var lines = List.filled(machine.tasks.size, List<Job>())
  for job in jobs { lines[job.task].push(job) }
  for id, task in machine.tasks {
    if task.kind == :ordinary {
      lines[id] = [Job { task: id, at: 0, work: task.budget, interval: task.period }]
    }
  }

  lines
}

// Returns a score for each task.
pub fn measure(machine: Machine, policy: Policy, jobs: [Job], ticks: Ticks) -> List<Score> {
  lines = lines_by_task(machine, jobs)
  var ledgers = List.filled_by(machine.tasks.size, task => {
    Ledger(Subject { task, kind: machine.tasks[task].kind, ticks }, lines[task])
  })

  var run = Run(machine, policy, jobs)
  for now in 0..ticks {
    if run.tick() is :ordinary(id) | :confidential(id) { ledgers[id].work(now) }
  }

  var scores = List<Score>()
  for ledger in take ledgers { scores.push(ledger.close()) }
  scores
}
