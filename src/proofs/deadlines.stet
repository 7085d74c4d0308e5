part of deadlines

proof fn repeats_by_interval(line: JobLine, from: Int, tick: Int) {
  decreases max(tick - from, 0)
  claim if line.interval is some(interval) {
    arrives(line, from, tick) == (tick >= from and (tick - from) % interval == 0)
  }

  if tick > from and line.interval is some(interval) {
    repeats_by_interval(line, from + interval, tick)
  }
}

// An ordinary task has one job for each period that has begun.
proof fn jobs_are_periods(task: Task, id: TaskId, lines: [JobLine], end: Ticks) {
  spec own = lines_of(task, id, lines)
  spec periods = jobs_before(own, end)
  claim if task.kind == :ordinary { periods.size == (end + task.period - 1) / task.period }
  claim if task.kind == :ordinary {
    every index, job in periods {
      job.at == index * task.period and job.work == task.budget and job.due == job.at + task.period
    }
  }

  claim if task.kind == :ordinary { are_periods(periods) }

  if end > 0 and task.kind == :ordinary {
    jobs_are_periods(task, id, lines, end - 1)
    repeats_by_interval(own[0], 0, end - 1)
    prove jobs_at(own, end - 1).size == Int((end - 1) % task.period == 0)
  }
}

// An ordinary task that has budget left hasn't finished the job of its current period.
proof fn budget_left_is_open_period(
  task: Task,
  id: TaskId,
  lines: [JobLine],
  history: [Step],
  end: Ticks,
) {
  require history.size < end

  spec periods = jobs_before(lines_of(task, id, lines), end)
  spec ran = ticks_run(history, id, task.kind)
  claim if task.kind == :ordinary and used_this_period(history, id, task) < task.budget {
    has_open_period(periods, ran, history.size)
  }

  if task.kind == :ordinary {
    jobs_are_periods(task, id, lines, end)
    spec index = history.size / task.period
    ticks_in_period(history, id, periods, index)

    // The ticks that this period's job has had are those that the budget was charged for.
    prove ticks_for(:ordinary, periods, index, ran).size == used_this_period(history, id, task)
  }
}

proof fn ticks_in_period(history: [Step], id: Int, periods: [Job], index: Int) {
  require history.size <= 1 << 56,
    0 <= index < periods.size,
    not is_due(periods[index], history.size)
  claim ticks_for(:ordinary, periods, index, ticks_run(history, id, :ordinary)).size
    == history[min(periods[index].at, history.size)..].count(step => runs(step, id, :ordinary))

  if history.size > 0 {
    ticks_in_period(history[..history.size - 1], id, periods, index)
  }
}

// An ordinary task runs in the same ticks of any two protected runs.
proof fn protected_runs_agree(a: Run, b: Run, id: TaskId) {
  require a.policy() == :protected, b.policy() == :protected
  require a.processor().machine == b.processor().machine, a.processor().now == b.processor().now
  claim ticks_run(a.processor().history, id, :ordinary)
    == ticks_run(b.processor().history, id, :ordinary)

  ordinary_ticks_agree(a.processor().history, b.processor().history, id)
}

proof fn ordinary_ticks_agree(a: [Step], b: [Step], id: TaskId) {
  require a.size == b.size <= 1 << 56,
    every tick, step in a { step.observer() == b[tick].observer() }
  claim ticks_run(a, id, :ordinary) == ticks_run(b, id, :ordinary)

  if a.size > 0 { ordinary_ticks_agree(a[..a.size - 1], b[..b.size - 1], id) }
}

proof fn totals_agree(a: [Run], b: [Run], id: TaskId) {
  require a.size == b.size <= 1 << 56
  require every shift in 0..a.size {
    outcomes_in(a[shift], shift, id) == outcomes_in(b[shift], shift, id)
  }

  claim outcomes_over(a, id) == outcomes_over(b, id)

  if a.size > 0 { totals_agree(a[..a.size - 1], b[..b.size - 1], id) }
}

proof fn ticks_run_are_steps(history: [Step], id: Int, kind: Kind) {
  require history.size <= 1 << 56
  claim ticks_run(history, id, kind).size == history.count(step => runs(step, id, kind))
  claim every count, tick in ticks_run(history, id, kind) {
    tick < history.size
      and runs(history[tick], id, kind)
      and history[..tick].count(step => runs(step, id, kind)) == count
  }

  if history.size > 0 { ticks_run_are_steps(history[..history.size - 1], id, kind) }
}

proof fn one_line_brings(line: JobLine, from: Int, id: Int, tick: Int) {
  decreases max(tick + 1 - from, 0)
  claim work_from(line, from, id, tick) - work_from(line, from, id, tick - 1)
    == if line.task == id and arrives(line, from, tick) { line.work } else { 0 }

  if from <= tick and line.interval is some(interval) {
    one_line_brings(line, from + interval, id, tick)
  }
}

proof fn one_tick_brings(lines: [JobLine], id: TaskId, tick: Ticks) {
  claim work_of(jobs_at(lines.filter(line => line.task == id), tick))
    == arrived_by(lines, id, tick) - arrived_by(lines, id, tick - 1)

  if lines.last() is some(last) {
    one_tick_brings(lines[..lines.size - 1], id, tick)
    one_line_brings(last, last.at, id, tick)
  }
}

// The jobs in a queue bring exactly the work that the scheduler is given.
proof fn jobs_bring_all_work(lines: [JobLine], id: TaskId, end: Ticks) {
  claim work_of(jobs_before(lines.filter(line => line.task == id), end))
    == arrived_by(lines, id, end - 1)

  if end > 0 {
    jobs_bring_all_work(lines, id, end - 1)
    one_tick_brings(lines, id, end - 1)
  }
}

proof fn jobs_only_grow(lines: [JobLine], from: Ticks, to: Ticks) {
  require from <= to
  claim jobs_before(lines, from).is_prefix_of(jobs_before(lines, to))

  if from < to { jobs_only_grow(lines, from, to - 1) }
}

// If the jobs before this one don't cover the work that has arrived by a tick, it has arrived too.
proof fn has_arrived(lines: [JobLine], id: TaskId, end: Ticks, index: Int, tick: Ticks) {
  spec own = lines.filter(line => line.task == id)
  spec all = jobs_before(own, end)

  require tick < end, 0 <= index < all.size, work_of(all[..index]) < arrived_by(lines, id, tick)

  claim all[index].at <= tick

  jobs_bring_all_work(lines, id, tick + 1)
  jobs_only_grow(own, tick + 1, end)
}

proof fn work_waits_for_arrival(run: Run, id: TaskId, index: Int) {
  spec history = run.processor().history
  spec jobs = jobs_before(run.activity.lines.filter(line => line.task == id), history.size)
  spec ran = ticks_run(history, id, :confidential)

  require id < run.processor().machine.tasks.size, 0 <= index < jobs.size

  claim every count in work_of(jobs[..index])..ran.size { jobs[index].at <= ran[count] }

  ticks_run_are_steps(history, id, :confidential)
  prove every count in work_of(jobs[..index])..ran.size { jobs[index].at <= ran[count] } by {
    runs_only_with_work(run, id, ran[count])
    has_arrived(run.activity.lines, id, history.size, index, ran[count])
  }
}

proof fn runs_only_with_work(run: Run, id: TaskId, tick: Ticks) {
  spec history = run.processor().history

  require tick < history.size, history[tick] == :confidential(id)

  claim work_done(history[..tick], id) < arrived_by(run.activity.lines, id, tick)
}
