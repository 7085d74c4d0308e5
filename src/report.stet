// Puts a comparison into words, charts and a table.
import unicode
import ./chart { Excerpt, Names }
import ./machine { TaskId }
import ./pair { Comparison, Pair, Side }

// Says whether ordinary tasks could tell the two activities apart, and where they first could.
fn differences(pair: Pair, names: Names) -> Text {
  ticks = pair.first.run.processor().now.with_noun("tick", "ticks")
  earliest = pair.earliest
    else return "ordinary tasks see the same schedule and clock readings for {ticks}.\n"

  "ordinary tasks see a difference in {pair.differences.with_commas()} of {ticks}.\n"
    + "The first is at tick {earliest.tick}, when {observer_name(earliest.first, names)} runs in "
    + "{names.first} and {observer_name(earliest.second, names)} runs in {names.second}.\n"
}

fn observer_name(observer: TaskId?, names: Names) -> Str {
  if observer is some(task) { names.tasks[task] } else { "no ordinary task" }
}

// Shows where the time went, with a column for each of the four runs. The rows that aren't a task's
// have a space in their labels, which no task's name can.
fn time_table(comparison: Comparison, names: Names) -> Text {
  var rows: List<List<Text>> = [
    ["", "unprotected", "unprotected", "protected", "protected"],
    ["Ticks spent on", names.first, names.second, names.first, names.second],
  ]

  for task, name in names.tasks {
    rows.push(row(comparison, name, side => side.tally.ran[task]))
  }

  rows.push(row(comparison, "cleanup for a switch", side => side.tally.cleanup))
  rows.push(row(comparison, "padding for unused budget", side => side.tally.budget_padding))
  rows.push(row(comparison, "padding for a switch", side => side.tally.switch_padding))
  rows.push(row(comparison, "nothing ready", side => side.tally.idle))

  rows.push(["Ticks spent waiting"])
  for task, name in names.tasks {
    rows.push(row(comparison, name, side => side.tally.waited(task)))
  }

  rows.push(["Ticks lost at the end of a period"])
  rows.push(row(comparison, "ordinary work", side => side.tally.dropped(side.run)))
  unicode.format_table(rows, [:left, :right, :right, :right, :right])
}

fn row(comparison: Comparison, label: Str, measure: fn(Side) -> i128) -> List<Text> {
  [
    "  {label}",
    "{measure(comparison.unprotected.first)}".with_commas(),
    "{measure(comparison.unprotected.second)}".with_commas(),
    "{measure(comparison.protected.first)}".with_commas(),
    "{measure(comparison.protected.second)}".with_commas(),
  ]
}

// Says how long the protected runs idled while a task was ready.
fn cost(protected: Pair, names: Names) -> Text {
  "Privacy costs {padding_share(protected.first)} in {names.first}, "
    + "and {padding_share(protected.second)} in {names.second}.\n"
}

fn padding_share(side: Side) -> Text {
  padding = side.tally.padding()
  percent = 100.0 * F64(padding) / F64(side.run.processor().now)
  "{padding.with_noun("idle tick", "idle ticks")} ({percent.to_fixed(1)}%)"
}

// Says how much less the tasks ran with protection, if any did.
fn falling_behind(comparison: Comparison, names: Names) -> Text {
  (first, second) = comparison.shortfalls()
  if first == 0 and second == 0 { return "" }
  "With protection, tasks fall behind by {first.with_noun("tick", "ticks")} in {names.first}, "
    + "and {second.with_noun("tick", "ticks")} in {names.second}.\n"
}

// The two excerpts are the ticks to draw.
pub fn render(
  comparison: Comparison,
  unprotected: Excerpt,
  protected: Excerpt,
  names: Names,
) -> Text {
  machine = comparison.protected.first.run.processor().machine
  sections: List<Text> = [
    "Without protection, {differences(comparison.unprotected, names)}",
    chart.draw(unprotected, machine, names),
    "With protection, {differences(comparison.protected, names)}",
    chart.draw(protected, machine, names),
    "{chart.legend}\n",
    time_table(comparison, names),
    cost(comparison.protected, names) + falling_behind(comparison, names),
  ]

  sections.join("\n")
}
