// Runs `hush observe` on a simulated machine.
import server/scenarios { CommandResult, run_command }
import ../drawn { Drawn }
import ../main { office, output_of, split_payroll, with_tool }
import ../model_output { drawn_steps }

test "observe lists the same readings for each activity" with scenarios {
  with_tool(() => {
    expected = CommandResult { stdout: "mail 0-0\nmail 6-6\npayroll 7-9\nmail 12-12\n" }
    expect run_command("observe office quiet --ticks 13") == expected
    expect run_command("observe - vote --ticks 13", input: office) == expected
  })
}

test "observe shows the leak when the protection is off" with scenarios {
  with_tool(() => {
    expect run_command("observe office quiet --ticks 12 --unprotected")
      == CommandResult { stdout: "mail 0-0\npayroll 1-3\nmail 6-6\n" }
    expect run_command("observe office vote --ticks 12 --unprotected")
      == CommandResult { stdout: "mail 0-0\npayroll 5-5\nmail 6-6\npayroll 7-8\n" }
  })
}

test "a shorter switch lets an ordinary task start sooner, but only without protection"
    with scenarios {
  plan = """
    confidential ballots budget 4 period 12
    ordinary payroll budget 3 period 12
    activity light switch 1
      job ballots at 0 work 4 every 12
    activity heavy
      job ballots at 0 work 4 every 12
    activity clean switch 0
      job ballots at 0 work 4 every 12
    """
  (above, below) = ("switch 3\n{plan}", "{plan}\nswitch 3")
  with_tool(() => {
    expect run_command("observe - light --ticks 24 --unprotected", input: above)
      == CommandResult { stdout: "payroll 5-7\npayroll 17-19\n" }
    expect run_command("observe - heavy --ticks 24 --unprotected", input: above)
      == CommandResult { stdout: "payroll 7-9\npayroll 19-21\n" }
    expect run_command("observe - clean --ticks 24 --unprotected", input: below)
      == CommandResult { stdout: "payroll 4-6\npayroll 16-18\n" }
    for activity in ["light", "heavy", "clean"] {
      expect run_command("observe - {activity} --ticks 24", input: above)
        == CommandResult { stdout: "payroll 7-9\npayroll 19-21\n" }
    }
  })
}

test "a turn that's interrupted or cut short is listed the same for each activity" with scenarios {
  expected = """
    mail 0-0
    payroll 6-7
    mail 8-8
    payroll 9-10
    mail 16-16
    payroll 22-23
    mail 24-24
    payroll 25-25

    """
  with_tool(() => {
    expect run_command("observe - {each("holiday", "light")} --ticks 26", input: split_payroll)
      == CommandResult { stdout: expected }
  })
}

// The tests below give it generated scenarios, and hold what it prints to the model.

test "observe lists exactly the ticks that each ordinary task ran in" (drawn: Drawn)
    with scenarios {
  with_tool(() => {
    expect output_of("observe - first", drawn)
      == model_output.listing(drawn_steps(drawn, :protected, :first))
    expect output_of("observe - second --unprotected", drawn)
      == model_output.listing(drawn_steps(drawn, :unprotected, :second))
  })
}

test "observe prints the same for any two activities" (drawn: Drawn) with scenarios {
  with_tool(() => {
    expect output_of("observe - first", drawn) == output_of("observe - second", drawn)
  })
}
