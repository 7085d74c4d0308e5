// These tests run the real main on a simulated machine. They cover what the commands have in
// common, and each command has its own in commands/.
import server/scenarios { CommandResult, run_command, start_command }
import ./drawn { Drawn }

pub const office: Str = """
  switch 2
  ordinary mail budget 1 period 6
  confidential ballots budget 3 period 12
  ordinary payroll budget 3 period 12
  activity quiet
  activity vote
    job ballots at 0 work 2
  """

pub const late_minutes: Str = """
  switch 3
  ordinary mail budget 2 period 10
  confidential minutes budget 3 period 10
  activity light switch 1
    job minutes at 6 work 3 every 10 within 4
  activity heavy switch 3
    job minutes at 6 work 3 every 10 within 4
  activity holiday
  """

// With protection, mail cuts each of payroll's turns in two.
pub const split_payroll: Str = """
  switch 2
  ordinary mail budget 1 period 8
  confidential ballots budget 3 period 16
  ordinary payroll budget 4 period 16
  activity holiday
  activity light switch 1
    job ballots at 0 work 3 every 16
  activity busy
    job ballots at 0 work 100
  """

pub fn with_tool(scene: fn()) {
  scenarios.run(main, autostart: false, files: [("office", office)], scene)
}

// Runs a command on a drawn scenario, and expects it to succeed.
pub fn output_of(command: Str, drawn: Drawn) -> Text {
  ended = run_command("{command} --ticks {drawn.ticks}", input: drawn.file())
  expect ended.exit_code == 0 and ended.stderr == ""
  ended.stdout
}

fn refusal(message: Str) -> CommandResult {
  CommandResult { exit_code: 2, stderr: "hush: {message}\n" }
}

test "a deadline changes nothing that observe or compare prints" with scenarios {
  plain = """
    switch 1
    confidential ballots budget 2 period 6
    ordinary payroll budget 2 period 6
    activity vote
      job ballots at 1 work 1 every 6
    """
  with_tool(() => {
    expect run_command("observe - vote --ticks 12 --unprotected", input: "{plain} within 2")
      == CommandResult { stdout: "payroll 0-0\npayroll 3-3\npayroll 6-6\npayroll 9-9\n" }
    expect run_command("compare - vote vote", input: "{plain} within 2")
      == run_command("compare - vote vote", input: plain)
  })
}

test "a wrong switch is refused, even in an activity that isn't named" with scenarios {
  plan = """
    confidential ballots budget 2 period 6
    activity holiday
    activity vote switch 3
      job ballots at 0 work 1
    switch 2
    """
  with_tool(() => {
    expect run_command("observe - holiday", input: plan)
      == refusal("-: line 3: the activity's switch is longer than the scenario's")
    expect run_command("observe - vote", input: "switch 2\nactivity vote switch\n")
      == refusal("-: line 2: expected `activity NAME`, which may end with `switch TICKS`")
  })
}

test "a job that a comment would swallow is refused" with scenarios {
  plan = "switch 1 # the worst case\r\nconfidential ballots budget 3 period 10\r\n"
    + "activity vote\r\n# the count\rjob ballots at 0 work 6 every 10\r\n"
  with_tool(() => {
    expect run_command("deadlines - vote", input: plan)
      == refusal("-: line 4: a comment can't go on after a carriage return")
  })
}

test "wrong input is explained, and exits with 2" with scenarios {
  no_switch = "confidential ballots budget 3 period 10\nactivity vote\n"
  with_tool(() => {
    expect run_command("observe missing vote") == refusal(`"missing": no such file or folder`)
    expect run_command("observe office party")
      == refusal("the scenario has no activity named party")
    expect run_command("compare office vote party")
      == refusal("the scenario has no activity named party")
    expect run_command("compare - holiday party", input: split_payroll)
      == refusal("the scenario has no activity named party")
    expect run_command("observe - vote", input: "\nswitch")
      == refusal("-: line 2: expected `switch TICKS`")
    expect run_command("observe - vote", input: "activity vote")
      == refusal("-: there's no switch line, such as `switch 2`")
    expect run_command("observe - vote", input: no_switch)
      == refusal("-: there's no switch line, such as `switch 2`")
    expect run_command("observe office vote --ticks 0").exit_code == 2
    expect run_command("deadlines office party")
      == refusal("the scenario has no activity named party")
    expect run_command("deadlines - vote", input: "{office} within 0")
      == refusal("-: line 7: a job can't be due within 0 ticks")
    expect run_command("deadlines office vote --ticks 0").exit_code == 2
    expect run_command("deadlines office vote --shifts 0").exit_code == 2
    expect run_command("deadlines office vote --shifts {(1 << 56) + 1}").exit_code == 2
  })
}

test "a reader that goes away ends the tool with 141" with scenarios {
  with_tool(() => {
    process = start_command(each("observe office vote", "deadlines office vote"))
    process.close_output()
    expect process.wait_for_exit(1m) == 141
  })
}
