// The processor's clock and the budget counters. A scheduler chooses each step, and has to prove
// that the step is allowed.
import ./machine { Kind, Machine, Task, TaskId, Ticks }

// What the processor does for one tick.
pub type Step =
  | ordinary(TaskId)
  | confidential(TaskId)
  | cleanup  // It wipes what confidential work left behind, which is what makes a switch slow.
  | padding  // It idles, though a task is ready.
  | idle     // No task is ready.

// The ordinary task that runs in this tick, and so gets to read the clock. All other steps look
// the same to ordinary tasks.
pub fn Step.observer(self) -> TaskId? {
  // The claims about secrecy compare observers, so this mustn't hide any ordinary step.
  claim every id: TaskId { (result == id) == (self == :ordinary(id)) }

  if self is :ordinary(id) { id } else { none }
}

// All that the processor tracks for a task.
pub data Account {
  left: Ticks,  // The budget that's left in this period.
  period_end: Int,
}

pub type Processor {
  pub readonly machine: Machine,
  pub readonly switch: Ticks,  // The most cleanup that the work in this run can leave.
  pub readonly accounts: List<Account>,
  pub readonly now: Ticks,
  pub readonly cleanup_owed: Ticks,  // It has to be done before an ordinary task can run.
  next_refill: Int,  // No period ends before this, so most ticks needn't visit the accounts.
  pub readonly history: ProofOnly<List<Step>>,
}
  claim @history.size == @now and @accounts.size == @machine.tasks.size
  claim @switch <= @machine.longest_switch
  claim @cleanup_owed == cleanup_owed_after(@history, @switch)
  claim every id, task in @machine.tasks {
    @accounts[id].period_end == @now - @now % task.period + task.period
  }
  claim every account in @accounts { @next_refill <= account.period_end }
  claim every id, task in @machine.tasks {
    @accounts[id].left == task.budget - used_this_period(@history, id, task)
  }

// The number of ticks that a task has run for, in the period that the next tick belongs to.
pub spec fn used_this_period(history: [Step], id: Int, task: Task) -> Int {
  history[history.size - history.size % task.period..].count(step => runs(step, id, task.kind))
}

pub spec fn runs(step: Step, id: Int, kind: Kind) -> Bool {
  match kind {
    :ordinary => step is :ordinary(running) and running == id
    :confidential => step is :confidential(running) and running == id
  }
}

// Each tick of confidential work leaves one more tick of cleanup, up to `switch`.
pub spec fn cleanup_owed_after(history: [Step], switch: Ticks) -> Int {
  claim result <= switch

  last = history.last() else return 0
  before = cleanup_owed_after(history[..history.size - 1], switch)
  match last {
    :confidential(_) => min(before + 1, switch)
    :cleanup => before - 1
    else => before
  }
}

pub fn Processor.new(machine: Machine, switch: Ticks) -> Processor {
  require switch <= machine.longest_switch

  accounts = machine.tasks.map(task => Account { left: task.budget, period_end: task.period })
  Processor {
    machine,
    switch,
    accounts,
    now: 0,
    cleanup_owed: 0,
    next_refill: 0,
    history: proof_only([]),
  }
}

// `has_work` says which confidential tasks want to run. An ordinary task always wants to, until its
// budget is gone.
pub fn Processor.is_ready(self, id: TaskId, has_work: [Bool]) -> Bool {
  @accounts[id].left > 0 and (@machine.tasks[id].kind == :ordinary or has_work[id])
}

pub spec fn Processor.allows(self, step: Step) -> Bool {
  match step {
    :ordinary(id) => @can_run_as(id, :ordinary) and @cleanup_owed == 0
    :confidential(id) => @can_run_as(id, :confidential)
    :cleanup => @cleanup_owed > 0
    :padding | :idle => true
  }
}

// There's such a task, of this kind, and it has budget left.
spec fn Processor.can_run_as(self, id: TaskId, kind: Kind) -> Bool {
  id < @accounts.size and @machine.tasks[id].kind == kind and @accounts[id].left > 0
}

pub fn Processor.cleanup_owed_after_work(self) -> Ticks { min(@cleanup_owed + 1, @switch) }

// Spends one tick on the step, and refills the budget of each task whose period that ends.
pub fn Processor.execute(edit self, step: Step) {
  proved require @allows(step)
  claim never allocates
  claim @history == old @history + [step] and @machine == old @machine and @switch == old @switch

  // **Budgets.** A task only runs if it hasn't yet had its whole budget in this period.
  claim if step is :ordinary(id) | :confidential(id) {
    used_this_period(old @history, id, @machine.tasks[id]) < @machine.tasks[id].budget
  }

  // **A clean switch.** An ordinary task never finds what confidential work left behind.
  claim if step is :ordinary(_) { cleanup_owed_after(old @history, @switch) == 0 }

  match step {
    :ordinary(id) => @accounts[id].left -= 1
    :confidential(id) => {
      @cleanup_owed = @cleanup_owed_after_work()
      @accounts[id].left -= 1
    }
    :cleanup => @cleanup_owed -= 1
    :padding | :idle => {}
  }

  @now += 1
  @history = proof_only(@history + [step])
  if @now >= @next_refill { @next_refill = refill(edit @accounts, @machine.tasks, @now) }
}

// Starts a new period for each task whose period ends now, and returns when the next one ends.
fn refill(edit accounts: [Account], tasks: [Task], now: Ticks) -> Int {
  require accounts.size == tasks.size

  var earliest = Int.max_value()
  for id, task in tasks {
    if accounts[id].period_end == now {
      accounts[id] = Account { left: task.budget, period_end: now + task.period }
    }

    earliest = min(earliest, accounts[id].period_end)
  }

  earliest
}
