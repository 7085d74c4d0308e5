// One run of a machine: a scheduler, and the private activity that it's given.
import ./busiest { busiest_step }
import ./machine { Machine, Ticks }
import ./processor { Processor, Step, cleanup_owed_after, runs }
import ./protected { Kernel }
import ./rules { Situation }
import ./unprotected
import ./workload { Activity, JobLine, Workload, arrived_by }

pub type Policy = unprotected | protected

type Scheduler = unprotected(Processor) | protected(Kernel)

pub type Run {
  scheduler: Scheduler,
  pub readonly workload: Workload,
  pub readonly activity: ProofOnly<Activity>,
}
  claim @workload.has_work
    == who_has_work(@processor().machine, @activity.lines, @processor().history)
  claim holds_unfinished_work(@workload, @activity.lines, @processor().history)

  // The cleanup that's owed is never more than the activity's switch. If it gives none, it has the
  // machine's.
  claim if @activity.switch is some(own) {
    @processor().switch == own and @processor().cleanup_owed <= own
  } else {
    @processor().switch == @processor().machine.longest_switch
  }

  // Every step so far keeps its scheduler's rules, given the work that had arrived by then.
  claim every tick, step in @processor().history {
    follows(@policy(), @processor().machine, @activity, @processor().history[..tick], step)
  }

spec fn follows(
  policy: Policy,
  machine: Machine,
  activity: Activity,
  before: [Step],
  step: Step,
) -> Bool {
  switch = activity.switch_on(machine)
  has_work = who_has_work(machine, activity.lines, before)
  match policy {
    :unprotected => step == unprotected.step_after(machine, switch, before, has_work)
    :protected => Situation { machine, switch, before, has_work }.permits(step)
  }
}

// The work that's waiting, and that's still to come, is what the jobs bring less what's been done.
spec fn holds_unfinished_work(workload: Workload, lines: [JobLine], history: [Step]) -> Bool {
  every id in 0..workload.has_work.size {
    every tick: Ticks {
      if tick >= history.size {
        workload.backlog_at(id, tick) == arrived_by(lines, id, tick) - work_done(history, id)
      }
    }
  }
}

// For each task, whether its jobs have brought more work than it did in these steps. A job that
// arrives in the very next tick counts.
pub spec fn who_has_work(machine: Machine, lines: [JobLine], history: [Step]) -> [Bool] {
  range_list(0, machine.tasks.size)
    .map(id => arrived_by(lines, id, history.size) > work_done(history, id))
}

pub spec fn work_done(history: [Step], id: Int) -> Int {
  history.count(step => runs(step, id, :confidential))
}

pub spec fn Run.simulates(self, machine: Machine, policy: Policy, activity: Activity) -> Bool {
  @processor().machine == machine and @policy() == policy and @activity == activity
}

pub fn Run.new(machine: Machine, policy: Policy, activity: Activity) -> Run {
  claim result.simulates(machine, policy, activity) and result.processor().now == 0

  switch = activity.switch_on(machine)
  scheduler: Scheduler = match policy {
    :unprotected => :unprotected(Processor(machine, switch))
    :protected => :protected(Kernel(machine, switch))
  }

  var workload = Workload(activity.lines, machine.tasks.size)
  workload.admit(0)
  Run { scheduler, workload, activity: proof_only(activity) }
}

pub fn Run.policy(self) -> Policy {
  match @scheduler {
    :unprotected(_) => :unprotected
    :protected(_) => :protected
  }
}

pub fn Run.processor(self) -> read Processor { @scheduler.processor() }

fn Scheduler.processor(self) -> read Processor {
  match self {
    :unprotected(processor) => processor
    :protected(kernel) => kernel.processor
  }
}

// Simulates one tick, and returns what the processor did in it.
pub fn Run.tick(edit self) -> Step {
  spec start = (old self).processor()
  claim @policy() == (old self).policy() and @processor().machine == start.machine
  claim @activity == old @activity
  claim @processor().history == start.history + [result] and @processor().now == start.now + 1
  claim start.allows(result)
  claim if result is :confidential(id) { (old @workload).has_work[id] }
  claim if @policy() == :protected {
    result.observer() == busiest_step(start.machine, start.now).observer()
  }

  step = match edit @scheduler {
    :unprotected(processor) => unprotected.tick(edit processor, @workload.has_work)
    :protected(kernel) => kernel.tick(@workload.has_work)
  }

  if step is :confidential(task) { @workload.work_on(task) }

  // The step's work has been taken off, and admitting the next tick's jobs changes no total.
  prove @scheduler.processor().history == start.history + [step]
  prove holds_unfinished_work(@workload, @activity.lines, start.history + [step])
  @workload.admit(@scheduler.processor().now)
  prove holds_unfinished_work(@workload, @activity.lines, start.history + [step])
  step
}

// **No overcharging.** Nobody waits through more cleanup at a stretch than the activity's switch.
pub proof fn cleanup_is_brief(run: Run, from: Ticks, to: Ticks) {
  spec history = run.processor().history
  spec switch = run.activity.switch_on(run.processor().machine)

  require from < to <= history.size, every tick in from..to { history[tick] == :cleanup }

  claim to - from <= switch
  claim cleanup_owed_after(history[..to], switch)
    == cleanup_owed_after(history[..from], switch) - (to - from)

  if to - from > 1 { cleanup_is_brief(run, from, to - 1) }
}

// **Independence.** The machine, the policy and the run's own activity settle every step. So no
// other activity's switch can change one.
pub proof fn depends_only_on_own_activity(a: Run, b: Run, ticks: Ticks) {
  require b.simulates(a.processor().machine, a.policy(), a.activity)
  require ticks <= a.processor().now, ticks <= b.processor().now
  claim a.processor().history[..ticks] == b.processor().history[..ticks]

  if ticks > 0 {
    spec last = ticks - 1
    spec history = a.processor().history
    depends_only_on_own_activity(a, b, last)
    rules_leave_no_choice(
      a.policy(),
      a.processor().machine,
      a.activity,
      history[..last],
      history[last],
      b.processor().history[last],
    )
  }
}

proof fn rules_leave_no_choice(
  policy: Policy,
  machine: Machine,
  activity: Activity,
  before: [Step],
  a: Step,
  b: Step,
) {
  require follows(policy, machine, activity, before, a)
  require follows(policy, machine, activity, before, b)
  claim a == b
}
