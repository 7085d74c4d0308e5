// Measures where a run's time goes.
import ./busiest { busiest_step }
import ./machine { Machine, TaskId, Ticks }
import ./processor { Step, runs, used_this_period }
import ./run { Run, who_has_work }
import ./workload { JobLine }

pub data Tally {
  ran: List<Ticks>,     // For each task.
  wanted: List<Ticks>,  // For each task, the ticks in which it had work, whether or not it ran.
  cleanup: Ticks = 0,
  budget_padding: Ticks = 0,  // In place of confidential work.
  switch_padding: Ticks = 0,  // In place of cleanup, or of work that there's no time to clean up.
  idle: Ticks = 0,
}

pub fn Tally.new(machine: Machine) -> Tally {
  Tally { ran: machine.tasks.map(_ => 0), wanted: machine.tasks.map(_ => 0) }
}

pub fn Tally.padding(self) -> Int { @budget_padding + @switch_padding }

pub fn Tally.waited(self, task: TaskId) -> Int {
  require task < @wanted.size and task < @ran.size
  claim never panics

  @wanted[task] - @ran[task]
}

// The counts are those of these steps, so each tick is counted once, under the right heading.
pub spec fn Tally.describes(self, history: [Step]) -> Bool {
  @ran.sum() + @cleanup + @budget_padding + @switch_padding + @idle == history.size
    and @padding() == history.count(step => step == :padding)
    and @cleanup == history.count(step => step == :cleanup)
    and @idle == history.count(step => step == :idle)
}

// Each task's ticks of running and of waiting are those of this run.
pub spec fn Tally.counts_each_task(self, run: Run) -> Bool {
  machine = run.processor().machine
  history = run.processor().history
  @ran.size == machine.tasks.size
    and @wanted.size == machine.tasks.size
    and every id, task in machine.tasks {
      @ran[id] == history.count(step => runs(step, id, task.kind))
        and @waited(id) == ticks_waited(machine, run.activity.lines, history, id)
    }
}

// The ticks in which a task had work, and didn't run.
spec fn ticks_waited(machine: Machine, lines: [JobLine], history: [Step], id: Int) -> Int {
  task = machine.tasks.get(id) else return 0
  last = history.last() else return 0
  before = history[..history.size - 1]
  ticks_waited(machine, lines, before, id)
    + Int(wants_to_run(machine, lines, before, id) and not runs(last, id, task.kind))
}

spec fn wants_to_run(machine: Machine, lines: [JobLine], before: [Step], id: Int) -> Bool {
  task = machine.tasks.get(id) else return false
  match task.kind {
    :ordinary => used_this_period(before, id, task) < task.budget
    :confidential => who_has_work(machine, lines, before)[id]
  }
}

// Padding counts as unused budget exactly where the busiest run does confidential work.
pub spec fn Tally.splits_padding(self, run: Run) -> Bool {
  @budget_padding == padded_for_budget(run.processor().machine, run.processor().history)
}

spec fn padded_for_budget(machine: Machine, history: [Step]) -> Int {
  last = history.last() else return 0
  before = history[..history.size - 1]
  padded_for_budget(machine, before)
    + Int(last is :padding and busiest_step(machine, before.size) is :confidential(_))
}

// Simulates a tick of the run and counts it. `busiest` is the busiest run's step in the same tick,
// which is what any padding stands in for.
pub fn Tally.measure_tick(edit self, edit run: Run, busiest: Step) -> Step {
  proved require busiest == busiest_step(run.processor().machine, run.processor().now)
  spec start = (old run).processor()
  claim run.simulates(start.machine, (old run).policy(), (old run).activity)
  claim run.processor().history == start.history + [result]
  claim if (old self).describes(start.history) { @describes(run.processor().history) }
  claim if (old self).counts_each_task(old run) { @counts_each_task(run) }
  claim if (old self).splits_padding(old run) { @splits_padding(run) }

  for id, task in run.processor().machine.tasks {
    has_work = match task.kind {
      :ordinary => run.processor().accounts[id].left > 0
      :confidential => run.workload.has_work[id]
    }

    @wanted[id] += Int(has_work)
  }

  prove every id in 0..start.machine.tasks.size {
    @wanted[id]
      == (old @wanted)[id] + Int(wants_to_run(start.machine, run.activity.lines, start.history, id))
  }

  step = run.tick()
  match step {
    :ordinary(id) | :confidential(id) => @ran[id] += 1
    :cleanup => @cleanup += 1
    :padding if busiest is :confidential(_) => @budget_padding += 1
    :padding => @switch_padding += 1
    :idle => @idle += 1
  }

  step
}

// The work that ordinary tasks had to drop, because a period ended before they got their budget.
pub fn Tally.dropped(self, run: Run) -> i128 {
  claim if @counts_each_task(run) {
    result == lost_work(run.processor().machine, run.processor().history)
  }

  processor = run.processor()
  var dropped = i128(0)
  for id, task in processor.machine.tasks {
    invariant if @counts_each_task(run) {
      dropped == range_list(0, id).sum(done => lost_by(processor.machine, processor.history, done))
    }

    proof budget_is_used_or_lost(processor.machine, processor.history, id)
    if task.kind != :ordinary { continue }
    granted = i128(processor.now / task.period + 1) * task.budget
    dropped += granted - @ran[id] - processor.accounts[id].left
  }

  dropped
}

spec fn lost_work(machine: Machine, history: [Step]) -> Int {
  range_list(0, machine.tasks.size).sum(id => lost_by(machine, history, id))
}

// Whenever one of its periods ends, an ordinary task loses the budget that it didn't get in it.
spec fn lost_by(machine: Machine, history: [Step], id: Int) -> Int {
  task = machine.tasks.get(id) else return 0
  if task.kind != :ordinary or history.size == 0 { return 0 }
  before = lost_by(machine, history[..history.size - 1], id)
  if history.size % task.period != 0 { return before }
  period = history[history.size - task.period..]
  before + task.budget - period.count(step => runs(step, id, task.kind))
}

// The budget of each period that's over was either used or lost.
proof fn budget_is_used_or_lost(machine: Machine, history: [Step], id: Int) {
  require 0 <= id < machine.tasks.size

  spec task = machine.tasks[id]
  claim if task.kind == :ordinary {
    history.size / task.period * task.budget
      == history.count(step => runs(step, id, task.kind))
        - used_this_period(history, id, task)
        + lost_by(machine, history, id)
  }

  if history.size > 0 {
    budget_is_used_or_lost(machine, history[..history.size - 1], id)
  }
}
