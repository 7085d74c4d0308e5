// A slow model of both schedulers and of the figures in a report, written from README.md and
// NOTES.md. It keeps no counters, and works everything out from the steps so far. It has to share
// no code with what it checks. model_output.tests turns its figures into what the commands print.
import ./machine { Machine, TaskId }
import ./processor { Step }
import ./run { Policy }
import ./workload { Activity, JobLine }

// The step in which this task runs.
pub fn own_step(machine: Machine, id: TaskId) -> Step {
  if machine.tasks[id].kind == :ordinary { :ordinary(id) } else { :confidential(id) }
}

// An ordinary task has work until it has had its budget, and a confidential one until its jobs are
// done.
fn has_work(machine: Machine, lines: [JobLine], before: [Step], id: TaskId) -> Bool {
  if machine.tasks[id].kind == :ordinary { return has_budget(machine, before, id) }

  var arrived = 0
  for line in lines {
    if line.task != id or line.at > before.size { continue }
    repeats = if line.interval is some(interval) { (before.size - line.at) / interval } else { 0 }
    arrived += line.work * (1 + repeats)
  }

  arrived > before.count(step => step == :confidential(id))
}

fn has_budget(machine: Machine, before: [Step], id: TaskId) -> Bool {
  task = machine.tasks[id]
  own = own_step(machine, id)
  before[before.size / task.period * task.period..].count(step => step == own) < task.budget
}

// The steps of the tasks that have both work and budget, from the highest priority down.
fn ready_steps(machine: Machine, lines: [JobLine], before: [Step]) -> List<Step> {
  var ready = List<Step>()
  for id in 0..machine.tasks.size {
    if has_budget(machine, before, id) and has_work(machine, lines, before, id) {
      ready.push(own_step(machine, id))
    }
  }

  ready
}

fn cleanup_owed_after(machine: Machine, activity: Activity, steps: [Step]) -> Int {
  most = activity.switch else machine.longest_switch
  var owed = 0
  for step in steps {
    if step is :confidential(_) and owed < most { owed += 1 }
    if step is :cleanup { owed -= 1 }
  }

  owed
}

fn unprotected_run(machine: Machine, activity: Activity, ticks: Int) -> List<Step> {
  var steps = List<Step>()
  for _ in 0..ticks {
    first = ready_steps(machine, activity.lines, steps).first() else :idle
    must_clean = first is not :confidential(_) and cleanup_owed_after(machine, activity, steps) > 0
    steps.push(if must_clean { :cleanup } else { first })
  }

  steps
}

fn endless_lines(machine: Machine) -> List<JobLine> {
  List.filled_by(machine.tasks.size, task => JobLine { task, at: 0, work: 1 << 56 })
}

// What the unprotected scheduler does if no task ever runs out of work, with the longest switch.
pub fn busiest_run(machine: Machine, ticks: Int) -> List<Step> {
  unprotected_run(machine, Activity { lines: endless_lines(machine) }, ticks)
}

fn protected_run(machine: Machine, activity: Activity, ticks: Int) -> List<Step> {
  busiest = busiest_run(machine, ticks + machine.longest_switch)
  var steps = List<Step>()
  for _ in 0..ticks {
    steps.push(protected_step(machine, activity, steps, busiest))
  }

  steps
}

fn protected_step(machine: Machine, activity: Activity, before: [Step], busiest: [Step]) -> Step {
  now = before.size
  if busiest[now] is :ordinary(_) { return busiest[now] }

  owed = cleanup_owed_after(machine, activity, before)
  is_lighter = activity.switch is some(own) and own < machine.longest_switch
  has_saved_time = is_lighter and owed < cleanup_owed_after(machine, Activity {}, busiest[..now])

  // Only saved time and unused budget are handed down, and there's no budget left above an ordinary
  // task that's next in line.
  next_in_line = ready_steps(machine, endless_lines(machine), before).first()
  if next_in_line is some(:ordinary(_)) and owed > 0 and not has_saved_time { return :cleanup }

  ready = ready_steps(machine, activity.lines, before)
  if ready.first_where(step => step is :confidential(_)) is some(work) {
    cleanup = cleanup_owed_after(machine, activity, before + [work])
    if not busiest[now + 1..now + 1 + cleanup].any(step => step is :ordinary(_)) { return work }
  }

  if owed > 0 { return :cleanup }
  if ready.is_empty() { :idle } else { :padding }
}

pub fn steps_of(machine: Machine, policy: Policy, activity: Activity, ticks: Int) -> List<Step> {
  match policy {
    :unprotected => unprotected_run(machine, activity, ticks)
    :protected => protected_run(machine, activity, ticks)
  }
}

// The ticks in which a task had work and didn't run.
pub fn waited(machine: Machine, lines: [JobLine], steps: [Step], id: TaskId) -> Int {
  var ticks = 0
  for tick, step in steps {
    if step != own_step(machine, id) and has_work(machine, lines, steps[..tick], id) { ticks += 1 }
  }

  ticks
}

// What ordinary tasks were still owed at the end of each period that's over.
pub fn lost_work(machine: Machine, steps: [Step]) -> Int {
  var lost = 0
  for id, task in machine.tasks {
    for period in steps.chunks(task.period) {
      if task.kind == :ordinary and period.size == task.period {
        lost += task.budget - period.count(step => step == :ordinary(id))
      }
    }
  }

  lost
}

// The ticks of work in `unprotected` that are left over, once each has been paired with one of the
// same task's in `protected`.
pub fn shortfall(unprotected: [Step], protected: [Step]) -> Int {
  var unpaired = unprotected.filter(step => step is :ordinary(_) | :confidential(_))
  for step in protected {
    if unpaired.find(step) is some(index) { _ = unpaired.remove(index) }
  }

  unpaired.size
}

// The padded ticks that stand in for unused budget, and then those that stand in for a switch.
pub fn padding(machine: Machine, steps: [Step]) -> (Int, Int) {
  var for_budget = 0, for_switch = 0
  for tick, busiest in busiest_run(machine, steps.size) {
    if steps[tick] != :padding { continue }
    if busiest is :confidential(_) { for_budget += 1 } else { for_switch += 1 }
  }

  (for_budget, for_switch)
}

// For each tick, the ordinary task that reads the clock in it.
pub fn readers(steps: [Step]) -> List<TaskId?> {
  var seen = List<TaskId?>()
  for step in steps {
    seen.push(if step is :ordinary(id) { id } else { none })
  }

  seen
}

// The ticks in which two runs look different to ordinary tasks.
pub fn noticed_ticks(first: [Step], second: [Step]) -> List<Size> {
  (in_first, in_second) = (readers(first), readers(second))
  var noticed = List<Size>()
  for tick, reader in in_first {
    if reader != in_second[tick] { noticed.push(tick) }
  }

  noticed
}

// One job. `done` is the tick after its last tick of work.
pub data Fate { task: TaskId, arrived: Int, due: Int?, left: Int, done: Int? = none }

fn arrivals_at(machine: Machine, lines: [JobLine], now: Int) -> List<Fate> {
  var fates = List<Fate>()
  for id, task in machine.tasks {
    if task.kind == :ordinary and now % task.period == 0 {
      fates.push(Fate { task: id, arrived: now, due: now + task.period, left: task.budget })
    }
  }

  for line in lines {
    is_repeat =
      line.interval is some(interval) and now > line.at and (now - line.at) % interval == 0
    if now != line.at and not is_repeat { continue }
    var fate = Fate { task: line.task, arrived: now, due: none, left: line.work }
    if line.interval is some(interval) { fate.due = now + interval }
    if line.within is some(limit) { fate.due = now + limit }
    fates.push(fate)
  }

  fates
}

// Every job that arrives during these steps, and what became of it.
pub fn fates(machine: Machine, lines: [JobLine], steps: [Step]) -> List<Fate> {
  var all = List<Fate>()
  for now, step in steps {
    all.append(arrivals_at(machine, lines, now))
    found = match step {
      :ordinary(id) => all.find_last_where(fate => fate.task == id)
      :confidential(id) => all.find_where(fate => fate.task == id and fate.left > 0)
      else => none
    }

    index = found else continue
    all[index].left -= 1
    if all[index].left == 0 { all[index].done = now + 1 }
  }

  all
}

pub fn Fate.is_missed(self, ticks: Int) -> Bool {
  due = @due else return false
  due <= ticks and (@done else ticks + 1) > due
}

pub fn slowest(fates: [Fate]) -> Int? {
  fates.filter_map(fate => fate.done.map(done => done - fate.arrived)).max()
}

pub fn first_miss(fates: [Fate], ticks: Int) -> Fate? {
  missed = fates.filter(fate => fate.is_missed(ticks))
  missed.sorted_by(fate => (fate.due else 0, fate.task, fate.arrived)).first()
}

// Whether a run this long judges a job of each ordinary task, and of each line that's ever due.
pub fn judges_everything(machine: Machine, lines: [JobLine], ticks: Int) -> Bool {
  for id, task in machine.tasks {
    if task.kind == :ordinary and not judges_a_job(machine, [], id, ticks) { return false }
  }

  ever_due = lines.filter(line => line.within is not none or line.interval is not none)
  ever_due.all(line => judges_a_job(machine, [line], line.task, ticks))
}

// If nothing ran at all, the task would be seen to miss a deadline.
fn judges_a_job(machine: Machine, lines: [JobLine], id: TaskId, ticks: Int) -> Bool {
  neglected = fates(machine, lines, List.filled(ticks, Step.idle))
  neglected.any(fate => fate.task == id and fate.is_missed(ticks))
}
