// The private side of a run: the jobs that confidential tasks get, and how much of them is left.
import ./machine { Length, TaskId, Ticks }

// `work` ticks of work arrive for a task at tick `at`, and again after each `interval` if it has
// one.
pub data Job { task: TaskId, at: Ticks, work: Length, interval: Length? = none }

data Arrival { due: Int, job: Job }

pub type Workload {
  arrivals: Heap<Arrival>,
  backlog: List<i128>,  // A job that repeats can pile up more than an Int holds.
  pub readonly has_work: List<Bool>,
}

fn is_earlier(a: Arrival, b: Arrival) -> Bool { a.due < b.due }

pub fn Workload.new(jobs: [Job], task_count: Size) -> Workload {
  require jobs.all(job => job.task < task_count)

  Workload {
    arrivals: Heap.of(jobs.map(job => Arrival { due: job.at, job }), is_earlier),
    backlog: List.filled(task_count, i128(0)),
    has_work: List.filled(task_count, false),
  }
}

// Hands out the jobs that are due by this tick.
pub fn Workload.admit(edit self, now: Ticks) {
  while @arrivals.peek() is some(next) and next.due <= now {
    job = next.job
    @backlog[job.task] += job.work
    @has_work[job.task] = true
    if job.interval is some(interval) {
      @arrivals.replace_first(Arrival { due: next.due + interval, job }, is_earlier)
    } else {
      @arrivals.pop(is_earlier)
    }
  }
}

// Records that a task has done one tick of its work.
pub fn Workload.work_on(edit self, task: TaskId) {
  require @backlog[task] > 0

  @backlog[task] -= 1
  @has_work[task] = @backlog[task] > 0
}
