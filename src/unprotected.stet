// An everyday fixed-priority scheduler. It gives a confidential task's unused time to whoever is
// next, and switches as fast as it can, so both show when the confidential tasks are busy.
import ./machine { Machine, Ticks }
import ./processor { Processor, Step, cleanup_owed_after, used_this_period }

// Chooses the step for the next tick. `has_work` says which confidential tasks want to run.
pub fn next_step(processor: Processor, has_work: [Bool]) -> Step {
  require has_work.size == processor.accounts.size
  claim processor.allows(result)
  claim result == step_after(processor.machine, processor.switch, processor.history, has_work)

  for id, task in processor.machine.tasks {
    if not processor.is_ready(id, has_work) { continue }
    match task.kind {
      :ordinary => return if processor.cleanup_owed > 0 { :cleanup } else { :ordinary(id) }
      :confidential => return :confidential(id)
    }
  }

  // Cleaning up in spare time saves the next ordinary task from waiting for it.
  if processor.cleanup_owed > 0 { :cleanup } else { :idle }
}

// Chooses the next step and executes it.
pub fn tick(edit processor: Processor, has_work: [Bool]) -> Step {
  step = next_step(processor, has_work)
  processor.execute(step)
  step
}

// The same choice as `next_step`'s, worked out from all the earlier steps and not from counters.
pub spec fn step_after(machine: Machine, switch: Ticks, history: [Step], has_work: [Bool]) -> Step {
  is_cleanup_owed = cleanup_owed_after(history, switch) > 0
  first =
    range_list(0, machine.tasks.size).find_where(id => is_ready(machine, history, has_work, id))
  if first is some(id) {
    if machine.tasks[id].kind == :confidential { return :confidential(id) }
    if not is_cleanup_owed { return :ordinary(id) }
  }

  if is_cleanup_owed { :cleanup } else { :idle }
}

pub spec fn is_ready(machine: Machine, history: [Step], has_work: [Bool], id: Int) -> Bool {
  task = machine.tasks.get(id) else return false
  used_this_period(history, id, task) < task.budget
    and (task.kind == :ordinary or has_work.get(id) == true)
}
