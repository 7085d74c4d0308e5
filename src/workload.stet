// The private side of a run: the jobs that confidential tasks get, and how much of them is left.
import ./machine { Length, Machine, TaskId, Ticks }

// A `job` line of a scenario. It brings a task a job of `work` ticks at tick `at`, and another
// after each `interval` if it has one. `within` sets a deadline for each job, which no scheduler
// looks at.
pub data JobLine {
  task: TaskId,
  at: Ticks,
  work: Length,
  interval: Length? = none,
  within: Length? = none,
}

// How long after each arrival it's from, if it ever is.
pub fn JobLine.time_allowed(self) -> Length? { @within else @interval }

// What the council does in a run. All of it is secret.
pub data Activity { lines: List<JobLine> = [], switch: Ticks? = none }

// The most cleanup that this activity's work can leave.
pub fn Activity.switch_on(self, machine: Machine) -> Ticks { @switch else machine.longest_switch }

// When a job line next brings work.
data NextArrival { at: Int, line: JobLine }

pub type Workload {
  arrivals: Heap<NextArrival>,
  backlog: List<i128>,  // A line that repeats can pile up more than an Int holds.
  pub readonly has_work: List<Bool>,
}
  claim is_heap(@arrivals.items(), is_earlier)
  claim @has_work.size == @backlog.size
  claim every task, work in @backlog { work >= 0 and @has_work[task] == (work > 0) }

// All the work that these lines bring a task, up to and including this tick.
pub spec fn arrived_by(lines: [JobLine], task: Int, tick: Int) -> Int {
  lines.sum(line => work_from(line, line.at, task, tick))
}

// The same for one line, starting with its arrival at `from`.
pub spec fn work_from(line: JobLine, from: Int, task: Int, tick: Int) -> Int {
  decreases max(tick + 1 - from, 0)

  if line.task != task or from > tick { return 0 }
  interval = line.interval else return line.work
  line.work + work_from(line, from + interval, task, tick)
}

// The work that a task will have at this tick, if it does no more before then.
pub spec fn Workload.backlog_at(self, task: Int, tick: Int) -> Int {
  (@backlog.get(task) else 0)
    + @arrivals.items().sum(next => work_from(next.line, next.at, task, tick))
}

fn is_earlier(a: NextArrival, b: NextArrival) -> Bool { a.at < b.at }

pub fn Workload.new(lines: [JobLine], task_count: Size) -> Workload {
  require lines.all(line => line.task < task_count)
  claim result.has_work.size == task_count
  claim every task in 0..task_count {
    every tick: Ticks {
      result.backlog_at(task, tick) == arrived_by(lines, task, tick)
    }
  }

  Workload {
    arrivals: Heap.of(lines.map(line => NextArrival { at: line.at, line }), is_earlier),
    backlog: List.filled(task_count, i128(0)),
    has_work: List.filled(task_count, false),
  }
}

// Hands out the jobs that have arrived by this tick.
pub fn Workload.admit(edit self, now: Ticks) {
  claim @has_work.size == old @has_work.size

  // No work is lost or made up, and none that has arrived is held back.
  claim every task in 0..@has_work.size {
    every tick: Ticks {
      if tick >= now { @backlog_at(task, tick) == (old self).backlog_at(task, tick) }
    }
  }

  claim every task, has_work in @has_work { has_work == (@backlog_at(task, now) > 0) }

  while @arrivals.peek() is some(next) and next.at <= now {
    invariant is_heap(@arrivals.items(), is_earlier)
    invariant @has_work.size == old @has_work.size and @has_work.size == @backlog.size
    invariant every task, work in @backlog { work >= 0 and @has_work[task] == (work > 0) }
    invariant every task in 0..@has_work.size {
      every tick: Ticks {
        if tick >= now { @backlog_at(task, tick) == (old self).backlog_at(task, tick) }
      }
    }

    line = next.line
    @backlog[line.task] += line.work
    @has_work[line.task] = true
    if line.interval is some(interval) {
      @arrivals.replace_first(NextArrival { at: next.at + interval, line }, is_earlier)
    } else {
      @arrivals.pop(is_earlier)
    }
  }

  // The heap's first arrival is still to come, so all of them are.
  prove every later in @arrivals.items() { later.at > now }
}

// Records that a task has done one tick of its work.
pub fn Workload.work_on(edit self, task: TaskId) {
  require @backlog[task] > 0
  claim @has_work.size == old @has_work.size
  claim every id in 0..@has_work.size {
    every tick: Ticks {
      @backlog_at(id, tick) == (old self).backlog_at(id, tick) - Int(id == task)
    }
  }

  @backlog[task] -= 1
  @has_work[task] = @backlog[task] > 0
}
