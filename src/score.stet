// Counts the jobs that were done, and the deadlines that were missed.
import ./machine { TaskId, Ticks }

// What became of one job, in a run of `ticks` ticks whose confidential jobs came `shift` late.
pub data Outcome {
  task: TaskId,
  ticks: Ticks,
  shift: Ticks,
  arrived: Ticks,
  due: Int?,
  done: Ticks?,
}

pub data Miss { shift: Ticks, due: Int, task: TaskId, arrived: Ticks }

fn Miss.is_before(self, other: Miss) -> Bool {
  (@shift, @due, @task, @arrived) < (other.shift, other.due, other.task, other.arrived)
}

fn Outcome.miss(self) -> Miss? {
  due = try @due
  if due > @ticks or (@done is some(done) and done <= due) { return none }
  Miss { shift: @shift, due, task: @task, arrived: @arrived }
}

pub type Score {
  pub readonly jobs: Int = 0,
  pub readonly done: Int = 0,
  pub readonly missed: Int = 0,
  pub readonly slowest: Int? = none,
  pub readonly first_miss: Miss? = none,
}

pub fn Score.new() -> Score { Score {} }

// The score of just one job.
pub fn Score.of(outcome: Outcome) -> Score {
  miss = outcome.miss()
  Score {
    jobs: 1,
    done: Int(outcome.done is not none),
    missed: Int(miss is not none),
    slowest: outcome.done.map(done => done - outcome.arrived),
    first_miss: miss,
  }
}

pub fn Score.add(edit self, other: Score) {
  @jobs += other.jobs
  @done += other.done
  @missed += other.missed
  if other.slowest is some(took) { @slowest = max(took, @slowest else took) }
  if other.first_miss is some(miss) and not (@first_miss is some(first) and first.is_before(miss)) {
    @first_miss = miss
  }
}

pub fn Score.total(scores: [Score]) -> Score {
  var total = Score()
  for score in scores { total.add(score) }
  total
}
