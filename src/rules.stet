// What the protected scheduler promises of each step. The rules read none of its counters, so that
// they can be claimed of a whole run, and so that a slip in the code can't change them too.
import ./busiest { busiest_run, busiest_step }
import ./machine { Kind, Machine, Ticks }
import ./processor { Step, cleanup_owed_after, used_this_period }
import ./unprotected { is_ready }

// All that a scheduler has to go on in a tick. `switch` is the activity's, and `has_work` says
// which confidential tasks want to run.
pub spec data Situation {
  machine: Machine,
  switch: Ticks,
  before: List<Step>,
  has_work: List<Bool>,
}

pub spec fn Situation.permits(self, step: Step) -> Bool {
  @keeps_secret(step)
    and @departs_only_to_hide(step)
    and @delays_only_to_hide(step)
    and @holds_back_only_to_hide(step)
    and @works_only_in_spare_time(step)
    and @cleans_up_first(step)
    and @cleans_only_what_is_owed(step)
    and @names_padding(step)
    and @keeps_priorities(step)
}

// **Secrecy.** Which ordinary task runs, if any, depends only on the declarations and the clock.
pub spec fn Situation.keeps_secret(self, step: Step) -> Bool {
  step.observer() == busiest_step(@machine, @before.size).observer()
}

// **No cost at full load.** Until a confidential task has no work for a tick that it gets in the
// busiest run, there's nothing to hide. So the run is the busiest run, which is never padded.
// With a shorter switch, there's one more thing to hide: that less cleanup is needed. It may be
// over early, or give way to lower work.
pub spec fn Situation.departs_only_to_hide(self, step: Step) -> Bool {
  busiest = busiest_step(@machine, @before.size)
  step == busiest
    or @before != busiest_run(@machine, @before.size)
    or (busiest is :confidential(id) and @has_work.get(id) != true)
    or (busiest is :cleanup
      and is_saved_time(@machine, @switch, @before)
      and (cleanup_owed_after(@before, @switch) == 0 or step is :confidential(_)))
}

// **No needless padding.** An ordinary task only waits through a tick that busy confidential tasks
// would have taken, so getting that tick would have told it that they aren't that busy.
pub spec fn Situation.delays_only_to_hide(self, step: Step) -> Bool {
  step is :ordinary(_)
    or not @has_ready(:ordinary)
    or busiest_step(@machine, @before.size) is :confidential(_) | :cleanup
}

// Confidential work only waits for an ordinary task that runs now, or whose turn comes before the
// cleanup could be over, or for a switch that comes first.
pub spec fn Situation.holds_back_only_to_hide(self, step: Step) -> Bool {
  if step is :confidential(_) or not @has_ready(:confidential) { return true }
  if step is :cleanup and @must_switch() { return true }
  @is_too_late_to_work()
}

// And it always waits for those.
pub spec fn Situation.works_only_in_spare_time(self, step: Step) -> Bool {
  if step is not :confidential(_) { return true }
  not @is_too_late_to_work() and not @must_switch()
}

// Cleanup for an ordinary task that's next in line comes before lower work, except in saved time.
spec fn Situation.must_switch(self) -> Bool {
  cleanup_owed_after(@before, @switch) > 0
    and is_ordinary_task_next(@machine, @before)
    and not is_saved_time(@machine, @switch, @before)
}

// The activity has a shorter switch, and this tick starts with less cleanup owed than it does in
// the busiest run.
pub spec fn is_saved_time(machine: Machine, switch: Ticks, before: [Step]) -> Bool {
  switch < machine.longest_switch
    and cleanup_owed_after(before, switch)
      < cleanup_owed_after(busiest_run(machine, before.size), machine.longest_switch)
}

// An ordinary task's turn comes before one more tick of work could be done and cleaned up.
spec fn Situation.is_too_late_to_work(self) -> Bool {
  cleanup = min(cleanup_owed_after(@before, @switch) + 1, @switch)
  any tick in @before.size..=@before.size + cleanup { busiest_step(@machine, tick) is :ordinary(_) }
}

// No tick is wasted while there's cleanup to do, since what's left could hold back work later.
pub spec fn Situation.cleans_up_first(self, step: Step) -> Bool {
  step is not :padding | :idle or cleanup_owed_after(@before, @switch) == 0
}

// Time that a shorter switch has saved is never passed off as cleanup.
pub spec fn Situation.cleans_only_what_is_owed(self, step: Step) -> Bool {
  step is not :cleanup or cleanup_owed_after(@before, @switch) > 0
}

// A tick that's lost while any task is ready is reported as padding, and no other tick is.
pub spec fn Situation.names_padding(self, step: Step) -> Bool {
  if step is not :padding | :idle { return true }
  (step is :padding) == (@has_ready(:ordinary) or @has_ready(:confidential))
}

// Confidential tasks run only when they have work, and in order of priority.
pub spec fn Situation.keeps_priorities(self, step: Step) -> Bool {
  :confidential(id) = step else return true
  @is_ready(id, :confidential) and every higher in 0..id { not @is_ready(higher, :confidential) }
}

pub spec fn Situation.has_ready(self, kind: Kind) -> Bool {
  any id in 0..@machine.tasks.size { @is_ready(id, kind) }
}

spec fn Situation.is_ready(self, id: Int, kind: Kind) -> Bool {
  is_ready(@machine, @before, @has_work, id) and @machine.tasks[id].kind == kind
}

// An ordinary task has budget left, and no task above it has any.
pub spec fn is_ordinary_task_next(machine: Machine, before: [Step]) -> Bool {
  any id, task in machine.tasks {
    task.kind == :ordinary
      and has_budget(machine, before, id)
      and every higher in 0..id { not has_budget(machine, before, higher) }
  }
}

pub spec fn has_budget(machine: Machine, before: [Step], id: Int) -> Bool {
  task = machine.tasks.get(id) else return false
  used_this_period(before, id, task) < task.budget
}
