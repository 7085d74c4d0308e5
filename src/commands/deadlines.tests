// Runs `hush deadlines` on a simulated machine.
import server/scenarios { CommandResult, run_command }
import ../drawn { Drawn }
import ../main { late_minutes, with_tool }
import ../model_output { squeezed }

test "deadlines gives each task two rows, and exits with 0 if all are met" with scenarios {
  plan = """
    switch 2
    ordinary mail budget 2 period 15
    confidential ballots budget 6 period 30
    ordinary payroll budget 8 period 30
    confidential minutes budget 5 period 60
    activity strike-vote
      job ballots at 0 work 5 every 30
      job minutes at 40 work 5 every 60 within 15
    """
  expected = """
    task     run          jobs  done  missed  slowest
    mail     unprotected     4     4       0        2
    mail     protected       4     4       0        2
    ballots  unprotected     2     2       0        7
    ballots  protected       2     2       0        7
    payroll  unprotected     2     2       0       19
    payroll  protected       2     2       0       20
    minutes  unprotected     1     1       0       14
    minutes  protected       1     1       0       15

    Without protection, no deadline is missed.
    With protection, no deadline is missed.

    """
  with_tool(() => {
    expect run_command("deadlines - strike-vote --ticks 60", input: plan)
      == CommandResult { stdout: expected }
  })
}

test "deadlines shows lower work costing a higher task its budget" with scenarios {
  plan = """
    switch 3
    confidential ballots budget 1 period 10
    ordinary payroll budget 8 period 20
    confidential minutes budget 3 period 20
    activity vote
      job ballots at 0 work 1 every 10
      job minutes at 17 work 2 every 20
    """
  expected = """
    task     run          jobs  done  missed  slowest
    ballots  unprotected   100   100       0        1
    ballots  protected     100    51      98      491
    payroll  unprotected    50    50       0       13
    payroll  protected      50    50       0       10
    minutes  unprotected    50    50       0        2
    minutes  protected      50    50       0        2

    Without protection, no deadline is missed.
    With protection, 98 deadlines are missed. First: ballots, arrived 20, due 30.

    """
  with_tool(() => {
    expect run_command("deadlines - vote", input: plan)
      == CommandResult { exit_code: 1, stdout: expected }
  })
}

test "an ordinary task misses each period in which it doesn't get its budget" with scenarios {
  plan = """
    switch 1
    confidential ballots budget 3 period 6
    ordinary payroll budget 3 period 6
    activity holiday
    """
  expected = """
    task     run          jobs  done  missed  slowest
    ballots  unprotected     0     0       0        -
    ballots  protected       0     0       0        -
    payroll  unprotected     3     2       0        3
    payroll  protected       3     0       2        -

    Without protection, no deadline is missed.
    With protection, 2 deadlines are missed. First: payroll, arrived 0, due 6.

    """
  with_tool(() => {
    expect run_command("deadlines - holiday --ticks 14", input: plan)
      == CommandResult { exit_code: 1, stdout: expected }
  })
}

test "jobs are worked on in order of arrival, whenever they're due" with scenarios {
  plan = """
    switch 0
    confidential ballots budget 2 period 5
    ordinary payroll budget 1 period 5
    confidential minutes budget 1 period 50
    activity vote
      job ballots at 1 work 1 within 9
      job ballots at 0 work 3
      job ballots at 1 work 1 within 6
      job ballots at 8 work 2 within 3
      job ballots at 10 work 1 within 2
      job ballots at 11 work 1 within 1
    """
  expected = """
    task     run          jobs  done  missed  slowest
    ballots  unprotected     5     3       2       10
    ballots  protected       5     3       2       10
    payroll  unprotected     3     2       0        3
    payroll  protected       3     2       0        3
    minutes  unprotected     0     0       0        -
    minutes  protected       0     0       0        -

    Without protection, 2 deadlines are missed. First: ballots, arrived 1, due 7.
    With protection, 2 deadlines are missed. First: ballots, arrived 1, due 7.
    The run is too short: it takes 12 ticks to reach every first deadline.

    """
  with_tool(() => {
    expect run_command("deadlines - vote --ticks 11", input: plan)
      == CommandResult { exit_code: 1, stdout: expected }
  })
}

test "a job can meet its deadline on two periods' budgets" with scenarios {
  plan = "switch 1 # a note\r\nconfidential ballots budget 3 period 10 # a note\r\n"
    + "activity vote # a note\r\n  job ballots at 7 work 6 within 6 # a note\r\n"
  expected = """
    task     run          jobs  done  missed  slowest
    ballots  unprotected     1     1       0        6
    ballots  protected       1     1       0        6

    Without protection, no deadline is missed.
    With protection, no deadline is missed.

    """
  with_tool(() => {
    expect run_command("deadlines - vote --ticks 13", input: plan)
      == CommandResult { stdout: expected }
  })
}

test "a miss without protection doesn't change the exit code" with scenarios {
  plan = """
    switch 2
    confidential ballots budget 1 period 6
    ordinary mail budget 2 period 4
    activity vote
      job ballots at 3 work 2
    """
  expected = """
    task     run          jobs  done  missed  slowest
    ballots  unprotected     1     1       0        4
    ballots  protected       1     0       0        -
    mail     unprotected     3     2       1        2
    mail     protected       3     3       0        4

    Without protection, 1 deadline is missed. First: mail, arrived 4, due 8.
    With protection, no deadline is missed.

    """
  with_tool(() => {
    expect run_command("deadlines - vote --ticks 12", input: plan)
      == CommandResult { stdout: expected }
  })
}

test "--shifts adds up runs in which the jobs come later and later" with scenarios {
  plan = """
    switch 1
    confidential ballots budget 2 period 6
    ordinary payroll budget 2 period 6
    activity vote
      job ballots at 0 work 2 every 6 within 4
    """
  expected = """
    task     run          jobs  done  missed  slowest
    ballots  unprotected     8     8       0        2
    ballots  protected       8     6       4        5
    payroll  unprotected     8     8       0        5
    payroll  protected       8     8       0        5

    Without protection, no deadline is missed.
    With protection, 4 deadlines are missed. First: ballots, arrived 1, due 5, shift 1.

    """
  with_tool(() => {
    expect run_command("deadlines - vote --ticks 12 --shifts 4", input: plan)
      == CommandResult { exit_code: 1, stdout: expected }
  })
}

test "counts and the slowest job have commas, and the first miss doesn't" with scenarios {
  plan = """
    switch 0
    confidential ballots budget 1 period 2
    activity vote
      job ballots at 1000 work 1 every 1
    """
  expected = """
    task     run           jobs   done  missed  slowest
    ballots  unprotected  5,999  3,000   5,996    1,500
    ballots  protected    5,999  3,000   5,996    1,500

    Without protection, 5,996 deadlines are missed. First: ballots, arrived 1001, due 1002, shift 0.
    With protection, 5,996 deadlines are missed. First: ballots, arrived 1001, due 1002, shift 0.

    """
  with_tool(() => {
    expect run_command("deadlines - vote --ticks 4000 --shifts 2", input: plan)
      == CommandResult { exit_code: 1, stdout: expected }
  })
}

test "deadlines gives no all-clear to a job that's due after the run" with scenarios {
  plan = """
    switch 1
    confidential ballots budget 1 period 2000
    activity vote
      job ballots at 0 work 50 every 2000
    """
  expected = """
    task     run          jobs  done  missed  slowest
    ballots  unprotected     1     0       0        -
    ballots  protected       1     0       0        -

    Without protection, no deadline is missed.
    With protection, no deadline is missed.
    The run is too short: it takes 2,000 ticks to reach every first deadline.

    """
  with_tool(() => {
    expect run_command("deadlines - vote", input: plan)
      == CommandResult { exit_code: 4, stdout: expected }
    expect run_command("deadlines - vote --ticks 2000", input: plan).exit_code == 1
  })
}

test "a run has to reach each ordinary period, and the named activity's jobs in the last shift"
    with scenarios {
  plan = """
    switch 1
    confidential ballots budget 2 period 6
    ordinary payroll budget 2 period 12
    activity vote
      job ballots at 0 work 1 every 6 within 11
      job ballots at 500 work 1
    activity election
      job ballots at 900 work 1 within 5
    """
  shifted = """
    task     run          jobs  done  missed  slowest
    ballots  unprotected     6     6       0        1
    ballots  protected       6     6       0        4
    payroll  unprotected     3     3       0        4
    payroll  protected       3     3       0        5

    Without protection, no deadline is missed.
    With protection, no deadline is missed.
    The run is too short: it takes 13 ticks to reach every first deadline.

    """
  cut_short = """
    task     run          jobs  done  missed  slowest
    ballots  unprotected     2     2       0        1
    ballots  protected       2     2       0        1
    payroll  unprotected     1     1       0        4
    payroll  protected       1     1       0        5

    Without protection, no deadline is missed.
    With protection, no deadline is missed.
    The run is too short: it takes 12 ticks to reach every first deadline.

    """
  with_tool(() => {
    expect run_command("deadlines - vote --ticks 12 --shifts 3", input: plan)
      == CommandResult { exit_code: 4, stdout: shifted }
    expect run_command("deadlines - vote --ticks 11", input: plan)
      == CommandResult { exit_code: 4, stdout: cut_short }
    expect run_command("deadlines - vote --ticks 13 --shifts 3", input: plan).exit_code == 0
    expect run_command("deadlines - vote --ticks 12", input: plan).exit_code == 0
  })
}

test "a first deadline above 2^56 is given exactly" with scenarios {
  plan = """
    switch 1
    confidential ballots budget 3 period 10
    activity vote
      job ballots at 72057594037927936 work 1 within 1
    """
  expected = """
    task     run          jobs  done  missed  slowest
    ballots  unprotected     0     0       0        -
    ballots  protected       0     0       0        -

    Without protection, no deadline is missed.
    With protection, no deadline is missed.
    The run is too short: it takes 72,057,594,037,927,937 ticks to reach every first deadline.

    """
  with_tool(() => {
    expect run_command("deadlines - vote --ticks 10", input: plan)
      == CommandResult { exit_code: 4, stdout: expected }
  })
}

test "light work meets deadlines that heavy work misses" with scenarios {
  light = """
    task     run          jobs  done  missed  slowest
    mail     unprotected     3     3       0        2
    mail     protected       3     3       0        2
    minutes  unprotected     3     3       0        3
    minutes  protected       3     3       0        3

    Without protection, no deadline is missed.
    With protection, no deadline is missed.

    """
  heavy = """
    task     run          jobs  done  missed  slowest
    mail     unprotected     3     3       0        4
    mail     protected       3     3       0        2
    minutes  unprotected     3     3       0        3
    minutes  protected       3     2       3        7

    Without protection, no deadline is missed.
    With protection, 3 deadlines are missed. First: minutes, arrived 6, due 10.

    """
  with_tool(() => {
    expect run_command("deadlines - light --ticks 30", input: late_minutes)
      == CommandResult { stdout: light }
    expect run_command("deadlines - heavy --ticks 30", input: late_minutes)
      == CommandResult { exit_code: 1, stdout: heavy }
  })
}

test "lower work meets its deadline in the time that a shorter switch saves" with scenarios {
  plan = """
    switch 10
    confidential ballots budget 10 period 25
    ordinary payroll budget 5 period 25
    confidential minutes budget 8 period 25
    activity light switch 1
      job ballots at 0 work 10 every 25
      job minutes at 0 work 8 every 25
    """
  expected = """
    task     run          jobs  done  missed  slowest
    ballots  unprotected     1     1       0       10
    ballots  protected       1     1       0       10
    payroll  unprotected     1     1       0       16
    payroll  protected       1     1       0       25
    minutes  unprotected     1     1       0       24
    minutes  protected       1     1       0       18

    Without protection, no deadline is missed.
    With protection, no deadline is missed.

    """
  with_tool(() => {
    expect run_command("deadlines - light --ticks 25", input: plan)
      == CommandResult { stdout: expected }
    expect run_command("deadlines - light", input: plan).exit_code == 0
  })
}

test "a shorter switch that has saved no time doesn't cost a higher task its turn" with scenarios {
  plan = """
    switch 5
    confidential ballots budget 2 period 6
    ordinary payroll budget 1 period 12
    confidential minutes budget 2 period 12
    activity light switch 4
      job ballots at 0 work 2 every 6
      job minutes at 3 work 2 every 12
    """
  expected = """
    task     run          jobs  done  missed  slowest
    ballots  unprotected     6     6       0        2
    ballots  protected       6     6       0        2
    payroll  unprotected     3     3       0       11
    payroll  protected       3     3       0       11
    minutes  unprotected     3     2       0        7
    minutes  protected       3     2       0        7

    Without protection, no deadline is missed.
    With protection, no deadline is missed.

    """
  with_tool(() => {
    expect run_command("deadlines - light --ticks 36", input: plan)
      == CommandResult { stdout: expected }
  })
}

// The tests below give it generated scenarios, and hold what it prints to the model.

type Shifts = Int where 1 <= it <= 4

test "deadlines prints the model's table and sentences" (drawn: Drawn, shifts: Shifts)
    with scenarios {
  with_tool(() => {
    command = "deadlines - first --ticks {drawn.ticks} --shifts {shifts}"
    ended = run_command(command, input: drawn.file())
    expect squeezed(ended.stdout) == model_output.scoreboard(drawn, shifts)
    expect ended.exit_code == model_output.exit_code(drawn, shifts) and ended.stderr == ""
  })
}
