// The hush command, which reads a scenario, simulates it and prints what happened.
import cli
import io
import system
import ./assessment { Verdict, assess }
import ./chart { Excerpt, Names }
import ./deadlines { reaches_first_deadlines }
import ./machine { Length, Ticks }
import ./pair
import ./readings
import ./report
import ./run { Policy, Run }
import ./scenario { Scenario }
import ./score { was_missed }
import ./scoreboard
import ./workload { Activity }

// Simulates a fixed-priority scheduler that hides when confidential tasks are busy.
data Options { command: Command }

type Command =
  // Runs two activities with and without protection.
  | compare(scenario: cli.FileOrDash, first: Text, second: Text, Compare)
  // Lists the clock readings that ordinary tasks get.
  | observe(scenario: cli.FileOrDash, activity: Text, Observe)
  // Says whether deadlines are met, with and without protection.
  | deadlines(scenario: cli.FileOrDash, activity: Text, Deadlines)

data Compare {
  ticks: Length = 1000,  // how long to simulate
  from: Ticks = 0,       // the first tick to draw
  width: Length = 60,    // how many ticks to draw
} where from < ticks, "--from has to be less than --ticks"

data Observe {
  ticks: Length = 1000,  // how long to simulate
  unprotected: Bool,     // turn the protection off
}

data Deadlines {
  ticks: Length = 1000,  // how long to simulate
  shifts: Length = 1,    // how many runs to make, each with the jobs a tick later
}

Options is cli.Cli { command as "COMMAND" }

// How a command ended.
type Ending = reported | judged(Verdict) | bad_input | lost_output

table exit_code(ending: Ending) -> u8 {
  :reported           => 0
  :judged(:all_clear) => 0
  :judged(:missed)    => 1
  :bad_input          => 2
  :lost_output        => 3
  :judged(:too_short) => 4
}

// Scripts read the verdict from the exit code, so each verdict has to keep its own.
claim exit_code(:judged(:all_clear)) == 0
  and exit_code(:judged(:missed)) == 1
  and exit_code(:judged(:too_short)) == 4

// Something is wrong with the scenario, or with what the command line asks of it.
data BadInput { message: Text }

fn load(file: cli.FileOrDash) -> Scenario {
  bytes = io.reader_or_stdin(file.path()).read_all() catch e { fail BadInput { message: "{e}" } }
  text = bytes.utf8() else fail BadInput { message: "{file.text()}: the file isn't UTF-8" }
  scenario.parse(text) catch e { fail BadInput { message: "{file.text()}: {e.message()}" } }
}

fn activity_named(loaded: Scenario, name: Str) -> read Activity {
  loaded.activities.get(name)
    else fail BadInput { message: "the scenario has no activity named {name}" }
}

fn compare(loaded: Scenario, first: Str, second: Str, options: Compare) -> Ending {
  // The report is of the scenario's machine, and each activity's runs go under its own name.
  claim before report.render(comparison, _, _, names) {
    names.tasks == loaded.task_names
      and names.first == first
      and names.second == second
      and loaded.activities.get(first) is some(first_activity)
      and loaded.activities.get(second) is some(second_activity)
      and comparison.is_of(loaded.machine, first_activity, second_activity, options.ticks)
  }

  claim if succeeds { report.render called }

  var unprotected = Excerpt { start: options.from }
  var protected = Excerpt { start: options.from }
  comparison = pair.compare(
    loaded.machine,
    activity_named(loaded, first),
    activity_named(loaded, second),
    options.ticks,
    (tick, unprotected_steps, protected_steps) => {
      if options.from <= tick < options.from + options.width {
        unprotected.steps.push(unprotected_steps)
        protected.steps.push(protected_steps)
      }
    },
  )

  names = Names { tasks: loaded.task_names, first, second }
  io.with_stdout(add => add(report.render(comparison, unprotected, protected, names)))
  :reported
}

fn observe(loaded: Scenario, activity: Str, options: Observe) -> Ending {
  // It runs the activity that was named, with protection unless that was turned off.
  claim before readings.each_stretch(observed, ticks, _) {
    ticks == options.ticks
      and observed.processor().machine == loaded.machine
      and (observed.policy() == :protected) == (not options.unprotected)
      and loaded.activities.get(activity) is some(named)
      and observed.activity == named
  }

  claim if succeeds { readings.each_stretch returned _ }

  policy: Policy = if options.unprotected { :unprotected } else { :protected }
  var run = Run(loaded.machine, policy, activity_named(loaded, activity))
  io.with_stdout(add => {
    readings.each_stretch(edit run, options.ticks, stretch => {
      add("{loaded.task_names[stretch.task]} {stretch.first}-{stretch.last}\n")
    })
  })

  :reported
}

fn check_deadlines(loaded: Scenario, activity: Str, options: Deadlines) -> Ending {
  // The report is of the scenario's machine and the activity that was named.
  claim before scoreboard.render(reported, names) {
    names == loaded.task_names
      and loaded.activities.get(activity) is some(named)
      and reported.is_of(loaded.machine, named, options.ticks, options.shifts)
  }

  // It never gives the all-clear if a job missed its deadline with protection, nor a false alarm.
  claim if succeeds {
    any scoreboard.render(reported, _) returned _ {
      (result != :judged(:missed))
        == every score in reported.protected.scores { not score.outcomes.any(was_missed) }
    }
  }

  // With no miss, it gives the all-clear just if the run was long enough to tell.
  claim if succeeds and result != :judged(:missed) {
    loaded.activities.get(activity) is some(named)
      and if reaches_first_deadlines(loaded.machine, named, options.ticks, options.shifts) {
        result == :judged(:all_clear)
      } else {
        result == :judged(:too_short)
      }
  }

  chosen = activity_named(loaded, activity)
  assessment = assess(loaded.machine, chosen, options.ticks, options.shifts)
  io.with_stdout(add => add(scoreboard.render(assessment, loaded.task_names)))
  :judged(assessment.verdict())
}

fn execute(command: Command) -> Ending {
  match command {
    :compare(file, first, second, options) => compare(load(file), first, second, options)
    :observe(file, activity, options) => observe(load(file), activity, options)
    :deadlines(file, activity, options) => check_deadlines(load(file), activity, options)
  }
}

fn main() -> u8 {
  options = cli.read<Options>("hush") catch e { return cli.report(e) }
  exit_code(execute(options.command)) catch e {
    match e {
      BadInput(bad) => io.report(exit_code(:bad_input), "hush: {system.unquoted_line(bad.message)}")
      io.Error(reason) => {
        io.report(exit_code(:lost_output), "hush: the output is incomplete: {reason}")
      }
    }
  }
}
