// Follows one task's jobs through a run, from the ticks in which the task ran.
import ./machine { Kind, TaskId, Ticks }
import ./queue { Arrival, Queue }
import ./score { Outcome, Score }
import ./workload { Job }

// The task that a ledger follows, and the length and shift of its run.
pub data Subject { task: TaskId, kind: Kind, ticks: Ticks, shift: Ticks }

pub type Ledger {
  subject: Subject,
  queue: Queue,   // The jobs that aren't in the score yet.
  worked: Ticks,  // The work that has gone into the first of them.
  score: Score,
}

pub fn Ledger.new(subject: Subject, lines: [Job]) -> Ledger {
  Ledger { subject, queue: Queue(lines, subject.ticks), worked: 0, score: Score() }
}

// Records that the task ran in this tick.
pub fn Ledger.work(edit self, now: Ticks) {
  loop {
    job = @queue.first() else panic("a task ran without a job")

    // An ordinary task drops what's overdue, but a confidential one carries on with it.
    if @subject.kind == :ordinary and job.due is some(due) and due <= now {
      @settle(job, done: none)
      continue
    }

    @worked += 1
    if @worked == job.work { @settle(job, done: now + 1) }
    return
  }
}

// Scores the jobs that are unfinished at the end of the run, and returns the score of all.
pub fn Ledger.close(take self) -> Score {
  while @queue.first() is some(job) { @settle(job, done: none) }
  @score
}

// Moves the first job from the queue to the score.
fn Ledger.settle(edit self, job: Arrival, done: Ticks?) {
  proved require not @queue.waiting().is_empty()

  Subject { task, ticks, shift, .. } = @subject
  @score.add(Score.of(Outcome { task, ticks, shift, arrived: job.at, due: job.due, done }))
  @queue.remove_first()
  @worked = 0
}
