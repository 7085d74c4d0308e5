// Puts the scores of an activity's jobs into a table and a few sentences.
import unicode
import ./assessment { Assessment }
import ./machine { Length }
import ./run { Policy }
import ./score { Score }

fn row(name: Str, policy: Policy, score: Score) -> List<Text> {
  [
    name,
    policy.name,
    score.jobs.with_commas(),
    score.done.with_commas(),
    score.missed.with_commas(),
    score.slowest?.with_commas() else "-",
  ]
}

fn misses(total: Score, names: [Text], shifts: Length) -> Text {
  first = total.first_miss else return "no deadline is missed."
  shift = if shifts > 1 { ", shift {first.shift}" } else { "" }
  "{total.missed.with_noun("deadline is", "deadlines are")} missed. "
    + "First: {names[first.task]}, arrived {first.arrived}, due {first.due}{shift}."
}

fn length_warning(ticks_needed: Int?) -> Text {
  ticks = ticks_needed else return ""
  "The run is too short: it takes {ticks.with_commas()} ticks to reach every first deadline.\n"
}

pub fn render(assessment: Assessment, names: [Text]) -> Text {
  Assessment { unprotected, protected, shifts, ticks_needed } = assessment
  var rows: List<List<Text>> = [["task", "run", "jobs", "done", "missed", "slowest"]]
  for task, name in names {
    rows.push(row(name, :unprotected, unprotected.scores[task]))
    rows.push(row(name, :protected, protected.scores[task]))
  }

  unicode.format_table(rows, [:left, :left, :right, :right, :right, :right])
    + "\nWithout protection, {misses(Score.total(unprotected.scores), names, shifts)}\n"
    + "With protection, {misses(Score.total(protected.scores), names, shifts)}\n"
    + length_warning(ticks_needed)
}
