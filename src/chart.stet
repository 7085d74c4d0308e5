// Draws two runs on one timeline, with each task's two rows next to each other.
import unicode
import ./machine { Machine, Ticks }
import ./processor { Step }

pub const legend: Str =
  "# ordinary task   o confidential task   ~ cleanup   = padding   . not running"

const ticks_per_label = 10

// The steps of both runs, for some ticks in a row.
pub data Excerpt { start: Ticks, steps: List<(Step, Step)> = [] }

pub data Names { tasks: List<Text>, first: Text, second: Text }

// The rows that aren't a task's have a space in their labels, which no task's name can.
pub fn draw(excerpt: Excerpt, machine: Machine, names: Names) -> Text {
  var rows: List<List<Text>> = [["", "", ruler(excerpt)]]
  for id, task in machine.tasks {
    own: Step = if task.kind == :ordinary { :ordinary(id) } else { :confidential(id) }
    rows.append(two_rows(excerpt, names.tasks[id], names, step => step == own))
  }

  rows.append(two_rows(excerpt, "(the kernel)", names, step => step is :cleanup | :padding))

  marks = line_of(excerpt, ((first, second)) => if first.observer() == second.observer() {
    ' '
  } else {
    '^'
  })

  if not marks.is_blank() { rows.push(["(noticed at)", "", marks.trim_end()]) }
  unicode.format_table(rows, [])
}

fn two_rows(
  excerpt: Excerpt,
  label: Str,
  names: Names,
  is_shown: fn(Step) -> Bool,
) -> List<List<Text>> {
  first = line_of(excerpt, ((step, _)) => if is_shown(step) { symbol(step) } else { '.' })
  second = line_of(excerpt, ((_, step)) => if is_shown(step) { symbol(step) } else { '.' })
  [[label, names.first, first], ["", names.second, second]]
}

fn line_of(excerpt: Excerpt, mark: fn((Step, Step)) -> Char) -> Text {
  var line = ""
  for steps in excerpt.steps { line.push_char(mark(steps)) }
  line
}

table symbol(step: Step) -> Char {
  :ordinary(_)     => '#'
  :confidential(_) => 'o'
  :cleanup         => '~'
  :padding         => '='
  :idle            => '.'
}

// Each label starts above its tick. One is left out if the label before it is in the way.
fn ruler(excerpt: Excerpt) -> Text {
  var line = "{excerpt.start}"
  for column in ticks_per_label..excerpt.steps.size by ticks_per_label {
    if line.size < column {
      line.add("{" ".repeat(column - line.size)}{excerpt.start + column}")
    }
  }

  line
}
