// The second half of the slow model: what each command should print for a drawn scenario, given the
// runs and figures of model.tests. It too has to share no code with what it checks. Tables and
// charts have one space between words, since fixed examples check how they're lined up.
import ./drawn { Drawn, Which }
import ./model { Fate }
import ./processor { Step }
import ./run { Policy }
import ./samples { letter }
import ./workload { Activity, JobLine }

// Gives a real report the model's spacing.
pub fn squeezed(report: Str) -> Text {
  report.lines().map(line => line.words().list().join(" ")).join("\n")
}

pub fn drawn_steps(drawn: Drawn, policy: Policy, which: Which) -> List<Step> {
  model.steps_of(drawn.machine(), policy, drawn.activity(which), drawn.ticks)
}

// What `observe` prints.

pub fn listing(steps: [Step]) -> Text {
  var lines = "", now = 0
  for stretch in steps.chunks_by(step => step) {
    if stretch[0] is :ordinary(id) { lines.add("t{id} {now}-{now + stretch.size - 1}\n") }
    now += stretch.size
  }

  lines
}

// What `compare` prints.

pub fn differences(drawn: Drawn, policy: Policy) -> Text {
  (first, second) = (drawn_steps(drawn, policy, :first), drawn_steps(drawn, policy, :second))
  ticks = drawn.ticks.with_noun("tick", "ticks")
  noticed = model.noticed_ticks(first, second)
  tick = noticed.first()
    else return "ordinary tasks see the same schedule and clock readings for {ticks}."

  "ordinary tasks see a difference in {noticed.size} of {ticks}.\nThe first is at tick {tick}, "
    + "when {who_reads(first[tick])} runs in first and {who_reads(second[tick])} runs in second."
}

fn who_reads(step: Step) -> Text {
  if step is :ordinary(id) { "t{id}" } else { "no ordinary task" }
}

// The two rows of each task, and then of the kernel, for the ticks from `from` to just before
// `end`.
pub fn chart_rows(drawn: Drawn, policy: Policy, from: Int, end: Int) -> Text {
  var rows = "\n"
  for id, task in drawn.machine().tasks {
    own = model.own_step(drawn.machine(), id)
    mark = if task.kind == :ordinary { "#" } else { "o" }
    rows.add("t{id} ")
    for which in Which.all {
      shown = drawn_steps(drawn, policy, which)[from..end]
      rows.add("{which.name} {shown.map(step => if step == own { mark } else { "." }).join("")}\n")
    }
  }

  rows.add("(the kernel) ")
  for which in Which.all {
    rows.add("{which.name} ")
    for step in drawn_steps(drawn, policy, which)[from..end] {
      rows.push_char(if step is :cleanup | :padding { letter(step) } else { '.' })
    }

    rows.add("\n")
  }

  rows
}

fn table_row(label: Str, drawn: Drawn, figure: fn([Step], [JobLine]) -> Int) -> Text {
  var row = copy label
  for policy in [Policy.unprotected, :protected] {
    for which in Which.all {
      row.add(" {figure(drawn_steps(drawn, policy, which), drawn.activity(which).lines)}")
    }
  }

  row
}

pub fn time_table(drawn: Drawn) -> List<Text> {
  machine = drawn.machine()
  var rows: List<Text> = [
    "unprotected unprotected protected protected",
    "Ticks spent on first second first second",
  ]
  for id in 0..machine.tasks.size {
    own = model.own_step(machine, id)
    rows.push(table_row("t{id}", drawn, (steps, _) => steps.count(step => step == own)))
  }

  rows.append([
    table_row("cleanup for a switch", drawn, (steps, _) => steps.count(step => step == :cleanup)),
    table_row("padding for unused budget", drawn, (steps, _) => model.padding(machine, steps).0),
    table_row("padding for a switch", drawn, (steps, _) => model.padding(machine, steps).1),
    table_row("nothing ready", drawn, (steps, _) => steps.count(step => step == :idle)),
    "Ticks spent waiting",
  ])

  for id in 0..machine.tasks.size {
    rows.push(table_row("t{id}", drawn, (steps, lines) => model.waited(machine, lines, steps, id)))
  }

  rows.push("Ticks lost at the end of a period")
  rows.push(table_row("ordinary work", drawn, (steps, _) => model.lost_work(machine, steps)))
  rows
}

pub fn cost(drawn: Drawn, which: Which) -> Text {
  padded = drawn_steps(drawn, :protected, which).count(step => step == :padding)
  tenths = (2000 * padded + drawn.ticks) / (2 * drawn.ticks)
  "{padded.with_noun("idle tick", "idle ticks")} ({tenths / 10}.{tenths % 10}%) in {which.name}"
}

pub fn shortfall_line(drawn: Drawn) -> Text {
  totals = Which.all.map(which => {
    model.shortfall(drawn_steps(drawn, :unprotected, which), drawn_steps(drawn, :protected, which))
  })

  if totals == [0, 0] { return "" }
  ticks = totals.map(total => total.with_noun("tick", "ticks"))
  "With protection, tasks fall behind by {ticks[0]} in first, and {ticks[1]} in second.\n"
}

// What `deadlines` prints.

fn shifted_activity(drawn: Drawn, shift: Int) -> Activity {
  var activity = drawn.activity(:first)
  for edit line in activity.lines { line.at += shift }
  activity
}

// Lengthens the run until no shift leaves a task or a job line unjudged.
fn ticks_needed(drawn: Drawn, shifts: Size) -> Int {
  var ticks: Int = drawn.ticks
  for shift in 0..shifts {
    lines = shifted_activity(drawn, shift).lines
    while not model.judges_everything(drawn.machine(), lines, ticks) { ticks += 1 }
  }

  ticks
}

// The jobs of each shift's run.
fn fates_by_shift(drawn: Drawn, policy: Policy, shifts: Size) -> List<List<Fate>> {
  List.filled_by(shifts, shift => {
    activity = shifted_activity(drawn, shift)
    steps = model.steps_of(drawn.machine(), policy, activity, drawn.ticks)
    model.fates(drawn.machine(), activity.lines, steps)
  })
}

fn figures(runs: [List<Fate>], id: Int, ticks: Int) -> Text {
  own = runs.flat_map(fates => fates.filter(fate => fate.task == id))
  slowest = if model.slowest(own) is some(took) { "{took}" } else { "-" }
  "{own.size} {own.count(fate => fate.done is not none)} "
    + "{own.count(fate => fate.is_missed(ticks))} {slowest}"
}

fn misses(runs: [List<Fate>], ticks: Int) -> Text {
  missed = runs.sum(fates => fates.count(fate => fate.is_missed(ticks)))
  count = if missed == 1 { "1 deadline is" } else { "{missed.with_commas()} deadlines are" }
  for shift, fates in runs {
    Fate { task, arrived, due: some(due), .. } = model.first_miss(fates, ticks) else continue
    ending = if runs.size == 1 { "." } else { ", shift {shift}." }
    return "{count} missed. First: t{task}, arrived {arrived}, due {due}{ending}"
  }

  "no deadline is missed."
}

pub fn scoreboard(drawn: Drawn, shifts: Size) -> Text {
  unprotected = fates_by_shift(drawn, :unprotected, shifts)
  protected = fates_by_shift(drawn, :protected, shifts)
  var text = "task run jobs done missed slowest\n"
  for id in 0..drawn.machine().tasks.size {
    text.add("t{id} unprotected {figures(unprotected, id, drawn.ticks)}\n")
    text.add("t{id} protected {figures(protected, id, drawn.ticks)}\n")
  }

  text.add("\nWithout protection, {misses(unprotected, drawn.ticks)}")
  text.add("\nWith protection, {misses(protected, drawn.ticks)}")
  needed = ticks_needed(drawn, shifts)
  if needed > drawn.ticks {
    text.add("\nThe run is too short: it takes {needed} ticks to reach every first deadline.")
  }

  text
}

pub fn exit_code(drawn: Drawn, shifts: Size) -> Int {
  protected = fates_by_shift(drawn, :protected, shifts)
  is_late = protected.any(fates => fates.any(fate => fate.is_missed(drawn.ticks)))
  if is_late { 1 } else if ticks_needed(drawn, shifts) > drawn.ticks { 4 } else { 0 }
}
