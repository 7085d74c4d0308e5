// Reads a scenario, which describes a machine and some private activities to try on it.
//
//     switch 2
//     confidential ballots budget 5 period 20
//     ordinary payroll budget 6 period 20
//     activity vote
//       job ballots at 0 work 4 every 20 within 15
//     activity routine switch 1
import ./machine { Kind, Length, Machine, Task, TaskId, Ticks }
import ./workload { Activity, JobLine }

pub data Scenario { machine: Machine, task_names: List<Text>, activities: Map<Text, Activity> }

pub table Problem    | message: Str {
  unknown_line       | "expected switch, ordinary, confidential, activity or job"
  bad_switch         | "expected `switch TICKS`"
  bad_task           | "expected a name, and then `budget TICKS period TICKS`"
  bad_activity       | "expected `activity NAME`, which may end with `switch TICKS`"
  bad_job            | "expected `job TASK at TICK work TICKS`, which may end with `every TICKS`, `within TICKS` or both, in that order"
  bad_number         | "expected a whole number from 0 to 2^56"
  zero               | "a budget, a period, a job's work and its interval can't be 0"
  zero_deadline      | "a job can't be due within 0 ticks"
  bad_name           | "a name can't have control characters"
  bad_comment        | "a comment can't go on after a carriage return"
  budget_over_period | "the budget is longer than the period"
  switch_too_long    | "the activity's switch is longer than the scenario's"
  second_switch      | "there's already a switch line"
  second_task        | "there's already a task with this name"
  second_activity    | "there's already an activity with this name"
  no_activity        | "a job needs an activity line above it"
  unknown_task       | "no task with this name is declared above"
  ordinary_job       | "only confidential tasks take jobs"
}

pub type Error = bad_line(Int, Problem) | no_switch

pub fn Error.message(self) -> Text {
  match self {
    :bad_line(number, problem) => "line {number}: {problem.message}"
    :no_switch => "there's no switch line, such as `switch 2`"
  }
}

// An activity's own switch. It's checked last, since the scenario's may stand below it.
data OwnSwitch { line_number: Int, ticks: Ticks }

// The lines that have been read so far.
type Draft {
  longest_switch: Ticks? = none,
  tasks: List<Task> = [],
  task_ids: Map<Text, TaskId> = Map(),
  activities: Map<Text, Activity> = Map(),  // Job lines are added to the last one.
  own_switches: List<OwnSwitch> = [],
}

pub fn parse(text: Str) -> Scenario {
  var draft = Draft {}
  for index, line in text.trim_prefix("\u{feff}").lines() {
    line_number = index + 1
    draft.add_line(line, line_number) catch problem { fail Error.bad_line(line_number, problem) }
  }

  longest_switch = draft.longest_switch else fail Error.no_switch
  for own in draft.own_switches {
    if own.ticks > longest_switch { fail Error.bad_line(own.line_number, :switch_too_long) }
  }

  Scenario {
    machine: Machine { tasks: draft.tasks, longest_switch },
    task_names: draft.task_ids.keys(),
    activities: draft.activities,
  }
}

fn Draft.add_line(edit self, line: Str, line_number: Int) {
  (content, comment) = line.cut('#')
  words = content.words().list()
  match words {
    [] => {}
    ["switch", ..] => @set_switch(words[1..])
    ["ordinary", ..] => @add_task(:ordinary, words[1..])
    ["confidential", ..] => @add_task(:confidential, words[1..])
    ["activity", ..] => @add_activity(words[1..], line_number)
    ["job", ..] => @add_job_line(words[1..])
    else => fail Problem.unknown_line
  }

  if comment is some(text) { check_comment(text) }
}

fn Draft.set_switch(edit self, words: [Str]) {
  [ticks] = words else fail Problem.bad_switch
  if @longest_switch is not none { fail Problem.second_switch }
  @longest_switch = parse_ticks(ticks)
}

fn Draft.add_task(edit self, kind: Kind, words: [Str]) {
  [name, "budget", budget, "period", period] = words else fail Problem.bad_task
  check_name(name)
  if @task_ids.has(name) { fail Problem.second_task }

  task = Task { kind, budget: parse_length(budget), period: parse_length(period) }
  if task.budget > task.period { fail Problem.budget_over_period }
  @task_ids[name] = @tasks.size
  @tasks.push(task)
}

fn Draft.add_activity(edit self, words: [Str], line_number: Int) {
  [name, ..] = words else fail Problem.bad_activity
  switch: Ticks? = match words[1..] {
    [] => none
    ["switch", ticks] => parse_ticks(ticks)
    else => fail Problem.bad_activity
  }

  check_name(name)
  if @activities.has(name) { fail Problem.second_activity }

  @activities[name] = Activity { switch }
  if switch is some(ticks) { @own_switches.push(OwnSwitch { line_number, ticks }) }
}

fn Draft.add_job_line(edit self, words: [Str]) {
  [name, "at", at, "work", work, ..] = words else fail Problem.bad_job
  (interval, within): (Length?, Length?) = match words[5..] {
    [] => (none, none)
    ["every", ticks] => (parse_length(ticks), none)
    ["within", limit] => (none, parse_deadline(limit))
    ["every", ticks, "within", limit] => (parse_length(ticks), parse_deadline(limit))
    else => fail Problem.bad_job
  }

  if @activities.is_empty() { fail Problem.no_activity }
  task = @task_ids.get(name) else fail Problem.unknown_task
  if @tasks[task].kind == :ordinary { fail Problem.ordinary_job }

  line = JobLine { task, at: parse_ticks(at), work: parse_length(work), interval, within }
  @activities.value_at(@activities.size - 1).lines.push(line)
}

// Names are printed in reports, so one mustn't be able to control the terminal.
fn check_name(name: Str) {
  if name.chars.any(char => char.is_unsafe_to_print()) { fail Problem.bad_name }
}

// An editor may show what follows a carriage return as a new line, which the comment would hide.
fn check_comment(comment: Str) {
  (_, some(rest)) = comment.cut('\r') else return
  if not rest.trim().is_empty() { fail Problem.bad_comment }
}

fn parse_ticks(word: Str) -> Ticks {
  number = word.parse_digits(10) else fail Problem.bad_number
  Ticks.of(number) else fail Problem.bad_number
}

fn parse_length(word: Str) -> Length { Length.of(parse_ticks(word)) else fail Problem.zero }

fn parse_deadline(word: Str) -> Length {
  Length.of(parse_ticks(word)) else fail Problem.zero_deadline
}
