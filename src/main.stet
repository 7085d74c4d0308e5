// The hush command, which reads a scenario, simulates it and prints what happened.
import cli
import io
import system
import ./chart { Excerpt, Names }
import ./deadlines { reaches_first_deadlines }
import ./machine { Length, Ticks }
import ./pair
import ./readings
import ./report
import ./run { Policy, Run }
import ./scenario { Scenario }
import ./score { Score, was_missed }
import ./scoreboard
import ./workload { Activity }

// Simulates a fixed-priority scheduler that hides when confidential tasks are busy.
data Options { command: Command }

type Command =
  // Runs two activities with and without protection.
  | compare(scenario: cli.FileOrDash, first: Text, second: Text, Compare)
  // Lists the clock readings that ordinary tasks get.
  | observe(scenario: cli.FileOrDash, activity: Text, Observe)
  // Says whether deadlines are met, with and without protection.
  | deadlines(scenario: cli.FileOrDash, activity: Text, Deadlines)

data Compare {
  ticks: Length = 1000,  // how long to simulate
  from: Ticks = 0,       // the first tick to draw
  width: Length = 60,    // how many ticks to draw
} where from < ticks, "--from has to be less than --ticks"

data Observe {
  ticks: Length = 1000,  // how long to simulate
  unprotected: Bool,     // turn the protection off
}

data Deadlines {
  ticks: Length = 1000,  // how long to simulate
  shifts: Length = 1,    // how many runs to make, each with the jobs a tick later
}

Options is cli.Cli { command as "COMMAND" }

// Something is wrong with the scenario, or with what the command line asks of it.
data BadInput { message: Text }

fn load(file: cli.FileOrDash) -> Scenario {
  bytes = io.reader_or_stdin(file.path()).read_all() catch e { fail BadInput { message: "{e}" } }
  text = bytes.utf8() else fail BadInput { message: "{file.text()}: the file isn't UTF-8" }
  scenario.parse(text) catch e { fail BadInput { message: "{file.text()}: {e.message()}" } }
}

fn activity_named(loaded: Scenario, name: Str) -> read Activity {
  loaded.activities.get(name)
    else fail BadInput { message: "the scenario has no activity named {name}" }
}

fn compare(loaded: Scenario, first: Str, second: Str, options: Compare) {
  // The report is of the scenario's machine, and each activity's runs go under its own name.
  claim before report.render(comparison, _, _, names) {
    names.tasks == loaded.task_names
      and names.first == first
      and names.second == second
      and loaded.activities.get(first) is some(first_activity)
      and loaded.activities.get(second) is some(second_activity)
      and comparison.is_of(loaded.machine, first_activity, second_activity, options.ticks)
  }

  claim if succeeds { report.render called }

  var unprotected = Excerpt { start: options.from }
  var protected = Excerpt { start: options.from }
  comparison = pair.compare(
    loaded.machine,
    activity_named(loaded, first),
    activity_named(loaded, second),
    options.ticks,
    (tick, unprotected_steps, protected_steps) => {
      if options.from <= tick < options.from + options.width {
        unprotected.steps.push(unprotected_steps)
        protected.steps.push(protected_steps)
      }
    },
  )

  names = Names { tasks: loaded.task_names, first, second }
  io.with_stdout(add => add(report.render(comparison, unprotected, protected, names)))
}

fn observe(loaded: Scenario, activity: Str, options: Observe) {
  // It runs the activity that was named, with protection unless that was turned off.
  claim before readings.each_stretch(observed, ticks, _) {
    ticks == options.ticks
      and observed.processor().machine == loaded.machine
      and (observed.policy() == :protected) == (not options.unprotected)
      and loaded.activities.get(activity) is some(named)
      and observed.activity == named
  }

  claim if succeeds { readings.each_stretch returned _ }

  policy: Policy = if options.unprotected { :unprotected } else { :protected }
  var run = Run(loaded.machine, policy, activity_named(loaded, activity))
  io.with_stdout(add => {
    readings.each_stretch(edit run, options.ticks, stretch => {
      add("{loaded.task_names[stretch.task]} {stretch.first}-{stretch.last}\n")
    })
  })
}

// Returns the exit code.
fn check_deadlines(loaded: Scenario, activity: Str, options: Deadlines) -> u8 {
  // The report is of the scenario's machine and the activity that was named, under each policy.
  claim before scoreboard.render(unprotected, protected, names, shifts, ticks_needed) {
    names == loaded.task_names
      and shifts == options.shifts
      and loaded.activities.get(activity) is some(named)
      and unprotected.is_of(loaded.machine, :unprotected, named, options.ticks, shifts)
      and protected.is_of(loaded.machine, :protected, named, options.ticks, shifts)
      and ticks_needed == deadlines.ticks_needed(loaded.machine, named, options.ticks, shifts)
  }

  // It never gives the all-clear if a job missed its deadline with protection, nor a false alarm.
  claim if succeeds {
    any scoreboard.render(_, protected, _, _, _) returned _ {
      (result != 1) == every score in protected.scores { not score.outcomes.any(was_missed) }
    }
  }

  // With no miss, it gives the all-clear just if the run was long enough to tell.
  claim if succeeds and result != 1 {
    loaded.activities.get(activity) is some(named)
      and if reaches_first_deadlines(loaded.machine, named, options.ticks, options.shifts) {
        result == 0
      } else {
        result == 4
      }
  }

  chosen = activity_named(loaded, activity)
  unprotected =
    deadlines.measure(loaded.machine, :unprotected, chosen, options.ticks, options.shifts)
  protected = deadlines.measure(loaded.machine, :protected, chosen, options.ticks, options.shifts)
  needed = deadlines.ticks_needed(loaded.machine, chosen, options.ticks, options.shifts)
  text = scoreboard.render(unprotected, protected, loaded.task_names, options.shifts, needed)
  io.with_stdout(add => add(text))
  if Score.total(protected.scores).missed > 0 { 1 } else if needed is none { 0 } else { 4 }
}

// Returns the exit code.
fn execute(command: Command) -> u8 {
  match command {
    :compare(file, first, second, options) => compare(load(file), first, second, options)
    :observe(file, activity, options) => observe(load(file), activity, options)
    :deadlines(file, activity, options) => return check_deadlines(load(file), activity, options)
  }

  0
}

fn main() -> u8 {
  options = cli.read<Options>("hush") catch e { return cli.report(e) }
  execute(options.command) catch e {
    match e {
      BadInput(bad) => io.report(2, "hush: {system.unquoted_line(bad.message)}")
      io.Error(reason) => io.report(3, "hush: the output is incomplete: {reason}")
    }
  }
}
