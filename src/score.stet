// Counts the jobs that were done, and the deadlines that were missed.
import ./machine { TaskId, Ticks }

// What became of one job, in a run of `ticks` ticks whose confidential jobs came `shift` late.
pub data Outcome { task: TaskId, ticks: Ticks, shift: Ticks, arrived: Ticks, due: Int?, done: Int? }

pub data Miss { shift: Ticks, due: Int, task: TaskId, arrived: Ticks }

fn Miss.is_before(self, other: Miss) -> Bool {
  (@shift, @due, @task, @arrived) < (other.shift, other.due, other.task, other.arrived)
}

fn Outcome.miss(self) -> Miss? {
  due = try @due
  if due > @ticks or (@done is some(done) and done <= due) { return none }
  Miss { shift: @shift, due, task: @task, arrived: @arrived }
}

pub type Score {
  pub readonly jobs: Int = 0,
  pub readonly done: Int = 0,
  pub readonly missed: Int = 0,
  pub readonly slowest: Int? = none,
  pub readonly first_miss: Miss? = none,
  pub readonly outcomes: ProofOnly<List<Outcome>> = proof_only([]),  // The jobs that it counts.
}
  claim @jobs == @outcomes.size
  claim @done == @outcomes.count(outcome => outcome.done is not none)
  claim @missed == @outcomes.count(was_missed)
  claim (@slowest is none) == (@done == 0) and (@first_miss is none) == (@missed == 0)
  claim if @slowest is some(took) { is_slowest(took, @outcomes) }
  claim if @first_miss is some(miss) { is_first_miss(miss, @outcomes) }

// It was due by the end of its run, and wasn't done by the time that it was due.
pub spec fn was_missed(outcome: Outcome) -> Bool {
  due = outcome.due else return false
  due <= outcome.ticks and (outcome.done else due + 1) > due
}

spec fn is_slowest(took: Int, outcomes: [Outcome]) -> Bool {
  (any outcome in outcomes {
    outcome.done is some(done) and done - outcome.arrived == took
  })
    and every outcome in outcomes {
      if outcome.done is some(done) { done - outcome.arrived <= took }
    }
}

spec fn is_first_miss(miss: Miss, outcomes: [Outcome]) -> Bool {
  first = (miss.shift, miss.due, miss.task, miss.arrived)
  (any outcome in outcomes { was_missed(outcome) and rank(outcome) == first })
    and every outcome in outcomes {
      if was_missed(outcome) { first <= rank(outcome) }
    }
}

spec fn rank(outcome: Outcome) -> (Int, Int, Int, Int) {
  (outcome.shift, outcome.due else 0, outcome.task, outcome.arrived)
}

pub fn Score.new() -> Score {
  claim result.outcomes.is_empty()

  Score {}
}

// The score of just one job.
pub fn Score.of(outcome: Outcome) -> Score {
  claim result.outcomes == [outcome]

  miss = outcome.miss()
  Score {
    jobs: 1,
    done: Int(outcome.done is not none),
    missed: Int(miss is not none),
    slowest: outcome.done.map(done => done - outcome.arrived),
    first_miss: miss,
    outcomes: proof_only([outcome]),
  }
}

pub fn Score.add(edit self, other: Score) {
  claim @outcomes == old @outcomes + other.outcomes

  @outcomes = proof_only(@outcomes + other.outcomes)
  @jobs += other.jobs
  @done += other.done
  @missed += other.missed
  if other.slowest is some(took) { @slowest = max(took, @slowest else took) }
  if other.first_miss is some(miss) and not (@first_miss is some(first) and first.is_before(miss)) {
    @first_miss = miss
  }
}

pub fn Score.total(scores: [Score]) -> Score {
  claim result.outcomes == scores.flat_map(score => score.outcomes)
  claim result.missed == scores.sum(score => score.missed)

  var total = Score()
  for score in scores { total.add(score) }
  total
}
