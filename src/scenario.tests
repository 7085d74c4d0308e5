import ./samples { confidential, ordinary }

const sample: Str = """
  # The first task has the highest priority.
  switch 2
  ordinary mail budget 2 period 10
  confidential wählen budget 5 period 20  # A comment can follow a line.

  activity nothing
  activity vote switch 1
    job wählen at 0 work 4 every 20
    job wählen at 7 work 1
  """

test "a scenario is read, whatever its line ends" {
  text = each(copy sample, sample.replace("\n", "\r\n"), "\u{feff}{sample}\n")
  scenario = parse(text)
  expect scenario.machine
    == Machine { tasks: [ordinary(2, 10), confidential(5, 20)], longest_switch: 2 }
  expect scenario.task_names == ["mail", "wählen"]
  expect scenario.activities.keys() == ["nothing", "vote"]
  expect scenario.activities["nothing"] == Activity { lines: [], switch: none }
  expect scenario.activities["vote"].switch == 1
  expect scenario.activities["vote"].lines
    == [JobLine { task: 1, at: 0, work: 4, interval: 20 }, JobLine { task: 1, at: 7, work: 1 }]
}

table LineEnd | text: Str {
  lf          | "\n"
  cr_lf       | "\r\n"
  cr          | "\r"
  lf_cr       | "\n\r"
  cr_space_lf | "\r \t\r\n"
}

data Ending { has_comment: Bool, end: LineEnd }

test "each job that an editor shows on its own line is read, or the file is refused" (
  endings: List<Ending>,
) {
  var text = "{sample}\nactivity drawn\n"
  for ending in endings {
    comment = if ending.has_comment { " # a note" } else { "" }
    text.add("job wählen at 0 work 1{comment}{ending.end.text}")
  }

  // Only a lone carriage return joins a job to the next one.
  if endings.find_where(ending => ending.end == :cr) is some(joined) and joined < endings.size - 1 {
    expect blamed_line(text) == 11 + joined
  } else {
    expect parse(text).activities["drawn"].lines.size == endings.size
  }
}

fn blamed_line(text: Str) -> Int? {
  _ = parse(text) catch :bad_line(number, _) { return number }
  none
}

fn problem_with(last_line: Str) -> Problem? {
  _ = parse("{sample}\n{last_line}") catch e {
    :bad_line(10, problem) = e else panic("the wrong line was blamed")
    return problem
  }

  none
}

test "each mistake is refused, with its line number" {
  expect problem_with("task x") == :unknown_line
  expect problem_with("switch") == :bad_switch
  expect problem_with("switch 3") == :second_switch
  expect problem_with("ordinary x period 2 budget 1") == :bad_task
  expect problem_with("ordinary x budget 3 period 2") == :budget_over_period
  expect problem_with("ordinary x budget 0 period 2") == :zero
  expect problem_with("ordinary x budget -1 period 2") == :bad_number
  expect problem_with("confidential mail budget 1 period 2") == :second_task
  expect problem_with("confidential \u{1b}[2J budget 1 period 2") == :bad_name
  expect problem_with("activity two words") == :bad_activity
  expect problem_with("activity vote") == :second_activity
  expect problem_with("job wählen at 1") == :bad_job
  expect problem_with("job wählen at 1 work 1 every") == :bad_job
  expect problem_with("job wählen at 1 work 1 every 0") == :zero
  expect problem_with("job nobody at 1 work 1") == :unknown_task
  expect problem_with("job mail at 1 work 1") == :ordinary_job
  expect parse("confidential x budget 1 period 1\njob x at 0 work 1") fails :bad_line(
    2,
    :no_activity,
  )
  expect parse("") fails :no_switch
}

test "only white space may follow a carriage return in a comment" {
  start = each("#", "activity x # a note")
  expect problem_with("{start}\r{each("", "\n", "\r\n", " \t\u{c}\r ")}") is none
  expect problem_with("{start}\r{each("x", " \rx\r\n", "x\r ", "# more", "\u{a0}")}")
    == :bad_comment
  expect problem_with("activity\rx\r# a note") is none
}

test "a Unicode line separator doesn't end a comment" {
  separator = each("\u{85}", "\u{2028}", "\u{2029}")
  text = "{sample}\nactivity x # a note{separator}job wählen at 0 work 1"
  expect parse(text).activities["x"].lines == []
}

test "a job may end with a deadline, after any interval" {
  lines = "activity due\njob wählen at 1 work 2 within 3\njob wählen at 4 work 5 every 6 within 7"
  expect parse("{sample}\n{lines}").activities["due"].lines == [
    JobLine { task: 1, at: 1, work: 2, within: 3 },
    JobLine { task: 1, at: 4, work: 5, interval: 6, within: 7 },
  ]
}

test "a deadline is from 1 to 2^56, and comes last" {
  line = each("job wählen at 1 work 1", "job wählen at 1 work 1 every 2")
  expect problem_with("{line} within {each(1, 1 << 56)}") is none
  expect problem_with("{line} within 0") == :zero_deadline
  expect problem_with("{line} within {(1 << 56) + 1}") == :bad_number
  expect problem_with("{line} within") == :bad_job
  expect problem_with("{line} within 1 every 2") == :bad_job
  expect problem_with("{line} within 1 within 2") == :bad_job
}

test "an activity's switch is from 0 to the scenario's, and comes last" {
  expect problem_with("activity x switch {each(0..=2)}") is none
  expect problem_with("activity x switch {each(3, 1 << 56)}") == :switch_too_long
  expect problem_with("activity x switch {each("-1", "1.5", "one")}") == :bad_number
  expect problem_with("activity x switch {(1 << 56) + 1}") == :bad_number
  expect problem_with("activity x switch") == :bad_activity
  expect problem_with("activity x switch 1 switch 1") == :bad_activity
  expect problem_with("activity switch 1") == :bad_activity
}

test "an activity may be named switch" {
  expect parse("switch 2\nactivity switch").activities["switch"].switch is none
  expect parse("switch 2\nactivity switch switch 0").activities["switch"].switch == 0
}

test "the first switch that's too long is blamed, wherever the scenario's stands" {
  lines = "activity a switch 2\nactivity b switch 3\nactivity c switch 4"
  expect parse("switch 2\n{lines}") fails :bad_line(3, :switch_too_long)
  expect parse("{lines}\nswitch 2\nactivity d switch 5") fails :bad_line(2, :switch_too_long)
  expect parse("{lines}\nswitch 4").activities["c"].switch == 4
  expect parse(lines) fails :no_switch
  expect parse("switch 2\n{lines}\ntask x") fails :bad_line(5, :unknown_line)
}

test "numbers go up to 2^56" {
  expect problem_with("job wählen at {1 << 56} work {1 << 56}") is none
  expect problem_with("job wählen at {(1 << 56) + 1} work 1") == :bad_number
  expect problem_with("job wählen at 99999999999999999999 work 1") == :bad_number
}

test "a damaged scenario is refused, or is one that can be run" (position: u16, new_byte: u8?) {
  var bytes = copy sample.bytes
  index = Int(position) % bytes.size
  if new_byte is some(byte) { bytes[index] = byte } else { bytes.truncate(index) }
  scenario = parse(bytes.utf8_lossy()) catch _ { return }

  tasks = scenario.machine.tasks
  expect scenario.task_names.size == tasks.size
  for _, activity in scenario.activities {
    expect activity.lines.all(line => tasks[line.task].kind == :confidential)
    expect activity.switch_on(scenario.machine) <= scenario.machine.longest_switch
  }
}
