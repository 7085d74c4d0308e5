// Follows one task's jobs through a run, from the ticks in which the task ran.
part proofs/ledger

import ./machine { Kind, TaskId, Ticks }
import ./queue { Job, Queue, jobs_before }
import ./score { Outcome, Score }
import ./workload { JobLine }

// The task that a ledger follows, and the length and shift of its run.
pub data Subject { task: TaskId, kind: Kind, ticks: Ticks, shift: Ticks }

// What became of each of these jobs, if their task ran in these ticks.
pub spec fn outcomes_of(subject: Subject, jobs: [Job], ran: [Ticks]) -> [Outcome] {
  claim result.size == jobs.size
  claim every index, outcome in result { outcome == outcome_of(subject, jobs, index, ran) }

  range_list(0, jobs.size).map(index => outcome_of(subject, jobs, index, ran))
}

// A job is done just after the tick that completes its work.
pub spec fn outcome_of(subject: Subject, jobs: [Job], index: Int, ran: [Ticks]) -> Outcome {
  require 0 <= index < jobs.size

  Subject { task, kind, ticks, shift } = subject
  job = jobs[index]
  done = ticks_for(kind, jobs, index, ran).get(job.work - 1).map(last => last + 1)
  Outcome { task, ticks, shift, arrived: job.at, due: job.due, done }
}

// The ticks that a job could use. A confidential one gets what the jobs before it leave, and an
// ordinary one gets those of its own period.
pub spec fn ticks_for(kind: Kind, jobs: [Job], index: Int, ran: [Ticks]) -> [Ticks] {
  require 0 <= index < jobs.size

  match kind {
    :confidential => ran[min(work_of(jobs[..index]), ran.size)..]
    :ordinary => ran.filter(tick => jobs[index].at <= tick and not is_due(jobs[index], tick))
  }
}

pub spec fn work_of(jobs: [Job]) -> Int {
  claim result >= 0

  jobs.sum(job => job.work)
}

pub spec fn is_due(job: Job, tick: Int) -> Bool { job.due is some(due) and due <= tick }

// Each job is due by the time that any later one arrives, as periods are.
pub spec fn are_periods(jobs: [Job]) -> Bool {
  every index, job in jobs {
    every later in index + 1..jobs.size { job.at <= jobs[later].at and is_due(job, jobs[later].at) }
  }
}

// This tick is in a period whose work isn't finished.
pub spec fn has_open_period(jobs: [Job], ran: [Ticks], now: Int) -> Bool {
  any index, job in jobs {
    job.at <= now
      and not is_due(job, now)
      and ticks_for(:ordinary, jobs, index, ran).size < job.work
  }
}

pub type Ledger {
  pub readonly subject: Subject,
  queue: Queue,   // The jobs that aren't in the score yet.
  worked: Ticks,  // The work that has gone into the first of them.
  score: Score,
  pub readonly ran: ProofOnly<List<Ticks>>,
}

pub spec fn Ledger.jobs(self) -> [Job] { jobs_before(@queue.lines, @queue.end) }

// The score and the queue are right, and stay so until the task next runs, at `now` or later.
pub spec fn Ledger.is_exact(self, now: Int) -> Bool {
  @splits_jobs()
    and (@subject.kind == :confidential or are_periods(@jobs()))
    and has_reached(@subject.kind, @jobs(), @ran, @score.jobs, @worked, now)
}

// Each job is either in the score or in the queue.
spec fn Ledger.splits_jobs(self) -> Bool {
  @score.jobs <= @jobs().size
    and @queue.waiting() == @jobs()[@score.jobs..]
    and every index, outcome in @score.outcomes {
      outcome == outcome_of(@subject, @jobs(), index, @ran)
    }
}

// The jobs before `first` can take no more work, and those after it have had none.
spec fn has_reached(
  kind: Kind,
  jobs: [Job],
  ran: [Ticks],
  first: Int,
  worked: Int,
  now: Int,
) -> Bool {
  0 <= first <= jobs.size
    and (kind == :ordinary or ran.size == work_of(jobs[..first]) + worked)
    and every index, job in jobs {
      had = ticks_for(kind, jobs, index, ran).size
      if index < first {
        had >= job.work or (kind == :ordinary and is_due(job, now))
      } else if index == first {
        had == worked and had < job.work
      } else {
        had == 0
      }
    }
}

pub fn Ledger.new(subject: Subject, lines: [JobLine]) -> Ledger {
  claim result.subject == subject and result.ran.is_empty()
  claim result.jobs() == jobs_before(lines, subject.ticks)
  claim if subject.kind == :confidential or are_periods(result.jobs()) { result.is_exact(0) }

  Ledger {
    subject,
    queue: Queue(lines, subject.ticks),
    worked: 0,
    score: Score(),
    ran: proof_only([]),
  }
}

// Records that the task ran in this tick.
pub fn Ledger.work(edit self, now: Ticks) {
  proved require @is_exact(now)
  proved require @subject.kind == :confidential or has_open_period(@jobs(), @ran, now)
  claim @subject == old @subject and @jobs() == (old self).jobs() and @ran == old @ran + [now]
  claim @is_exact(now)
  claim never allocates  // So jobs that pile up need no more memory.

  loop {
    invariant @subject == old @subject and @jobs() == (old self).jobs() and @ran == old @ran
    invariant @is_exact(now)

    job = @queue.first() else panic("a task ran without a job")

    // An ordinary task drops what's overdue, but a confidential one carries on with it.
    if @subject.kind == :ordinary and job.due is some(due) and due <= now {
      @settle(job, done: none)
      continue
    }

    proof tick_goes_to_first(@subject, @jobs(), @ran, @score.jobs, @worked, now)
    @ran = proof_only(@ran + [now])
    @worked += 1
    if @worked == job.work { @settle(job, done: now + 1) }
    return
  }
}

// Scores the jobs that are unfinished at the end of the run, and returns the score of all.
pub fn Ledger.close(take self) -> Score {
  proved require @is_exact(@subject.ticks)
  claim result.outcomes == outcomes_of(old @subject, (old self).jobs(), old @ran)

  while @queue.first() is some(job) {
    invariant @splits_jobs() and @score.jobs >= old @score.jobs

    @settle(job, done: none)
  }

  @score
}

// Moves the first job from the queue to the score.
fn Ledger.settle(edit self, job: Job, done: Int?) {
  proved require @splits_jobs() and @queue.waiting().first() == job
  proved require done == outcome_of(@subject, @jobs(), @score.jobs, @ran).done
  claim @subject == old @subject and @jobs() == (old self).jobs() and @ran == old @ran
  claim @splits_jobs() and @score.jobs == old @score.jobs + 1 and @worked == 0

  Subject { task, ticks, shift, .. } = @subject
  @score.add(Score.of(Outcome { task, ticks, shift, arrived: job.at, due: job.due, done }))
  @queue.remove_first()
  @worked = 0
}
