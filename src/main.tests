// These tests run the real main on a simulated machine.
import server/scenarios { CommandResult, run_command, start_command }
import ./drawn { Drawn }
import ./model
import ./model_output { drawn_steps, squeezed }

const office: Str = """
  switch 2
  ordinary mail budget 1 period 6
  confidential ballots budget 3 period 12
  ordinary payroll budget 3 period 12
  activity quiet
  activity vote
    job ballots at 0 work 2
  """

fn with_tool(scene: fn()) {
  scenarios.run(main, autostart: false, files: [("office", office)], scene)
}

fn refusal(message: Str) -> CommandResult {
  CommandResult { exit_code: 2, stderr: "hush: {message}\n" }
}

test "observe lists the same readings for each activity" with scenarios {
  with_tool(() => {
    expected = CommandResult { stdout: "mail 0-0\nmail 6-6\npayroll 7-9\nmail 12-12\n" }
    expect run_command("observe office quiet --ticks 13") == expected
    expect run_command("observe - vote --ticks 13", input: office) == expected
  })
}

test "observe shows the leak when the protection is off" with scenarios {
  with_tool(() => {
    expect run_command("observe office quiet --ticks 12 --unprotected")
      == CommandResult { stdout: "mail 0-0\npayroll 1-3\nmail 6-6\n" }
    expect run_command("observe office vote --ticks 12 --unprotected")
      == CommandResult { stdout: "mail 0-0\npayroll 5-5\nmail 6-6\npayroll 7-8\n" }
  })
}

test "a deadline changes nothing that observe or compare prints" with scenarios {
  plain = """
    switch 1
    confidential ballots budget 2 period 6
    ordinary payroll budget 2 period 6
    activity vote
      job ballots at 1 work 1 every 6
    """
  with_tool(() => {
    expect run_command("observe - vote --ticks 12 --unprotected", input: "{plain} within 2")
      == CommandResult { stdout: "payroll 0-0\npayroll 3-3\npayroll 6-6\npayroll 9-9\n" }
    expect run_command("compare - vote vote", input: "{plain} within 2")
      == run_command("compare - vote vote", input: plain)
  })
}

test "compare reports the leak, and what it costs to close it" with scenarios {
  expected = """
    Without protection, ordinary tasks see a difference in 6 of 12 ticks.
    The first is at tick 1, when payroll runs in quiet and no ordinary task runs in vote.

                         0         10
    mail          quiet  #.....#.....
                  vote   #.....#.....
    ballots       quiet  ............
                  vote   .oo.........
    payroll       quiet  .###........
                  vote   .....#.##...
    (the kernel)  quiet  ............
                  vote   ...~~.......
    (noticed at)          ^^^ ^ ^^

    With protection, ordinary tasks see the same schedule and clock readings for 12 ticks.

                         0         10
    mail          quiet  #.....#.....
                  vote   #.....#.....
    ballots       quiet  ............
                  vote   .oo.........
    payroll       quiet  .......###..
                  vote   .......###..
    (the kernel)  quiet  .=====......
                  vote   ...~~=......

    # ordinary task   o confidential task   ~ cleanup   = padding   . not running

                                       unprotected  unprotected  protected  protected
    Ticks spent on                           quiet         vote      quiet       vote
      mail                                       2            2          2          2
      ballots                                    0            2          0          2
      payroll                                    3            3          3          3
      cleanup for a switch                       0            2          0          2
      padding for unused budget                  0            0          3          0
      padding for a switch                       0            0          2          1
      nothing ready                              7            3          2          2
    Ticks spent waiting
      mail                                       0            0          0          0
      ballots                                    0            1          0          1
      payroll                                    1            6          7          7
    Ticks lost at the end of a period
      ordinary work                              0            0          0          0

    Privacy costs 5 idle ticks (41.7%) in quiet, and 1 idle tick (8.3%) in vote.

    """
  with_tool(() => {
    expect run_command("compare office quiet vote --ticks 12") == CommandResult { stdout: expected }
  })
}

test "compare reports the ordinary work that each of the four runs loses" with scenarios {
  crowded = """
    switch 1
    confidential ballots budget 5 period 10
    ordinary payroll budget 6 period 10
    ordinary mail budget 5 period 10
    activity quiet
    activity vote
      job ballots at 0 work 4 every 10
    """

  // Of the 11 ticks that payroll and mail want in each period, the runs give them 10, 5, 4 and 4.
  with_tool(() => {
    report = run_command("compare - quiet vote --ticks 2000", input: crowded).stdout
    row = report.lines().first_where(line => line.contains("ordinary work")) else ""
    expect row.words().list() == ["ordinary", "work", "200", "1,200", "1,400", "1,400"]
    expect report.lines().last()
      == "With protection, tasks fall behind by 1,200 ticks in quiet, and 200 ticks in vote."
  })
}

test "compare says that a task falls behind, even if no tick is idle" with scenarios {
  plan = """
    switch 3
    ordinary mail budget 3 period 8
    confidential minutes budget 3 period 6
    activity routine
      job minutes at 0 work 2 every 6
    activity holiday
    """
  expected = """
    Without protection, ordinary tasks see a difference in 498 of 1,000 ticks.
    The first is at tick 8, when mail runs in holiday and no ordinary task runs in routine.

                           0         10        20
    mail          holiday  ###.....###.....###.....###...
                  routine  ###........###....###....###..
    minutes       holiday  ..............................
                  routine  ...oo.oo......oo.....oo.....oo
    (the kernel)  holiday  ..............................
                  routine  .....~..~~~.....~~.....~~.....
    (noticed at)                   ^^^^^^  ^^ ^^   ^  ^

    With protection, ordinary tasks see the same schedule and clock readings for 1,000 ticks.

                           0         10        20
    mail          holiday  ###........###....###......###
                  routine  ###........###....###......###
    minutes       holiday  ..............................
                  routine  ...oo.oo......oo.....oo..o....
    (the kernel)  holiday  ........===.....==......===...
                  routine  .....~..~~~.....~~.....~~.~...

    # ordinary task   o confidential task   ~ cleanup   = padding   . not running

                                       unprotected  unprotected  protected  protected
    Ticks spent on                         holiday      routine    holiday    routine
      mail                                     375          375        375        375
      minutes                                    0          334          0        314
      cleanup for a switch                       0          291          0        311
      padding for unused budget                  0            0          0          0
      padding for a switch                       0            0        310          0
      nothing ready                            625            0        315          0
    Ticks spent waiting
      mail                                       0          249        310        310
      minutes                                    0          374          0        676
    Ticks lost at the end of a period
      ordinary work                              0            0          0          0

    Privacy costs 310 idle ticks (31.0%) in holiday, and 0 idle ticks (0.0%) in routine.
    With protection, tasks fall behind by 0 ticks in holiday, and 20 ticks in routine.

    """
  with_tool(() => {
    expect run_command("compare - holiday routine --width 30", input: plan)
      == CommandResult { stdout: expected }
  })
}

test "a task that runs more with protection doesn't make up for one that runs less" with scenarios {
  plan = """
    switch 2
    confidential ballots budget 1 period 6
    ordinary mail budget 2 period 4
    activity vote
      job ballots at 3 work 2
    """
  expected = """
    Without protection, ordinary tasks see the same schedule and clock readings for 12 ticks.

                        0         10
    ballots       vote  ...o..o.....
                  vote  ...o..o.....
    mail          vote  ##...#..##..
                  vote  ##...#..##..
    (the kernel)  vote  ....~..~....
                  vote  ....~..~....

    With protection, ordinary tasks see the same schedule and clock readings for 12 ticks.

                        0         10
    ballots       vote  ......o.....
                  vote  ......o.....
    mail          vote  ..####..##..
                  vote  ..####..##..
    (the kernel)  vote  ==.....~....
                  vote  ==.....~....

    # ordinary task   o confidential task   ~ cleanup   = padding   . not running

                                       unprotected  unprotected  protected  protected
    Ticks spent on                            vote         vote       vote       vote
      ballots                                    2            2          1          1
      mail                                       5            5          6          6
      cleanup for a switch                       2            2          1          1
      padding for unused budget                  0            0          1          1
      padding for a switch                       0            0          1          1
      nothing ready                              3            3          2          2
    Ticks spent waiting
      ballots                                    2            2          8          8
      mail                                       3            3          2          2
    Ticks lost at the end of a period
      ordinary work                              1            1          0          0

    Privacy costs 2 idle ticks (16.7%) in vote, and 2 idle ticks (16.7%) in vote.
    With protection, tasks fall behind by 1 tick in vote, and 1 tick in vote.

    """
  with_tool(() => {
    expect run_command("compare - vote vote --ticks 12", input: plan)
      == CommandResult { stdout: expected }
  })
}

test "--from and --width choose the ticks to draw, up to the end of the run" with scenarios {
  with_tool(() => {
    expect run_command("compare office quiet vote --from 6 --width 3").stdout
      .contains("6\nmail          quiet  #..\n")
    expect run_command("compare office quiet vote --from 5 --ticks 7").stdout
      .contains("5\nmail          quiet  .#\n")
    expect run_command("compare office quiet vote --from 7 --ticks 7").exit_code == 2
  })
}

// The labels of the rows in a chart or a table.
fn labels_in(rows: Str) -> List<Str> {
  rows.lines().map(row => row.trim_prefix("  ").cut_text("  ").0).filter(label => label != "")
}

test "a task named cleanup can be told from the kernel's cleanup" with scenarios {
  with_tool(() => {
    report = run_command("compare - quiet vote", input: office.replace("mail", "cleanup")).stdout
    time_spent = report.cut_text("Ticks spent waiting").0.split_text("\n\n").last() else ""
    expect labels_in(time_spent).count(label => label == "cleanup") == 1
  })
}

test "no two rows have the same label, even if a task is named by a word in the report"
    with scenarios {
  with_tool(() => {
    words = Set.of(run_command("compare office quiet vote").stdout.words().map(word => copy word))
    for word in words {
      if word.has('#') or word is "ballots" | "payroll" { continue }
      report = run_command("compare - quiet vote", input: office.replace("mail", word)).stdout
      sections = report.split_text("\n\n").list()
      for rows in [sections[1], sections[3]] + sections[5].split_text("\nTicks ").list() {
        labels = labels_in(rows)
        expect labels.filter(label => labels.count(other => other == label) > 1) == []
      }
    }
  })
}

test "an activity can't be told from itself" with scenarios {
  with_tool(() => {
    expect run_command("compare office vote vote --ticks 1").stdout.starts_with(
      "Without protection, ordinary tasks see the same schedule and clock readings for 1 tick."
    )
  })
}

test "deadlines gives each task two rows, and exits with 0 if all are met" with scenarios {
  plan = """
    switch 2
    ordinary mail budget 2 period 15
    confidential ballots budget 6 period 30
    ordinary payroll budget 8 period 30
    confidential minutes budget 5 period 60
    activity strike-vote
      job ballots at 0 work 5 every 30
      job minutes at 40 work 5 every 60 within 15
    """
  expected = """
    task     run          jobs  done  missed  slowest
    mail     unprotected     4     4       0        2
    mail     protected       4     4       0        2
    ballots  unprotected     2     2       0        7
    ballots  protected       2     2       0        7
    payroll  unprotected     2     2       0       19
    payroll  protected       2     2       0       20
    minutes  unprotected     1     1       0       14
    minutes  protected       1     1       0       15

    Without protection, no deadline is missed.
    With protection, no deadline is missed.

    """
  with_tool(() => {
    expect run_command("deadlines - strike-vote --ticks 60", input: plan)
      == CommandResult { stdout: expected }
  })
}

test "deadlines shows lower work costing a higher task its budget" with scenarios {
  plan = """
    switch 3
    confidential ballots budget 1 period 10
    ordinary payroll budget 8 period 20
    confidential minutes budget 3 period 20
    activity vote
      job ballots at 0 work 1 every 10
      job minutes at 17 work 2 every 20
    """
  expected = """
    task     run          jobs  done  missed  slowest
    ballots  unprotected   100   100       0        1
    ballots  protected     100    51      98      491
    payroll  unprotected    50    50       0       13
    payroll  protected      50    50       0       10
    minutes  unprotected    50    50       0        2
    minutes  protected      50    50       0        2

    Without protection, no deadline is missed.
    With protection, 98 deadlines are missed. First: ballots, arrived 20, due 30.

    """
  with_tool(() => {
    expect run_command("deadlines - vote", input: plan)
      == CommandResult { exit_code: 1, stdout: expected }
  })
}

test "an ordinary task misses each period in which it doesn't get its budget" with scenarios {
  plan = """
    switch 1
    confidential ballots budget 3 period 6
    ordinary payroll budget 3 period 6
    activity holiday
    """
  expected = """
    task     run          jobs  done  missed  slowest
    ballots  unprotected     0     0       0        -
    ballots  protected       0     0       0        -
    payroll  unprotected     3     2       0        3
    payroll  protected       3     0       2        -

    Without protection, no deadline is missed.
    With protection, 2 deadlines are missed. First: payroll, arrived 0, due 6.

    """
  with_tool(() => {
    expect run_command("deadlines - holiday --ticks 14", input: plan)
      == CommandResult { exit_code: 1, stdout: expected }
  })
}

test "jobs are worked on in order of arrival, whenever they're due" with scenarios {
  plan = """
    switch 0
    confidential ballots budget 2 period 5
    ordinary payroll budget 1 period 5
    confidential minutes budget 1 period 50
    activity vote
      job ballots at 1 work 1 within 9
      job ballots at 0 work 3
      job ballots at 1 work 1 within 6
      job ballots at 8 work 2 within 3
      job ballots at 10 work 1 within 2
      job ballots at 11 work 1 within 1
    """
  expected = """
    task     run          jobs  done  missed  slowest
    ballots  unprotected     5     3       2       10
    ballots  protected       5     3       2       10
    payroll  unprotected     3     2       0        3
    payroll  protected       3     2       0        3
    minutes  unprotected     0     0       0        -
    minutes  protected       0     0       0        -

    Without protection, 2 deadlines are missed. First: ballots, arrived 1, due 7.
    With protection, 2 deadlines are missed. First: ballots, arrived 1, due 7.
    The run is too short: it takes 12 ticks to reach every first deadline.

    """
  with_tool(() => {
    expect run_command("deadlines - vote --ticks 11", input: plan)
      == CommandResult { exit_code: 1, stdout: expected }
  })
}

test "a miss without protection doesn't change the exit code" with scenarios {
  plan = """
    switch 2
    confidential ballots budget 1 period 6
    ordinary mail budget 2 period 4
    activity vote
      job ballots at 3 work 2
    """
  expected = """
    task     run          jobs  done  missed  slowest
    ballots  unprotected     1     1       0        4
    ballots  protected       1     0       0        -
    mail     unprotected     3     2       1        2
    mail     protected       3     3       0        4

    Without protection, 1 deadline is missed. First: mail, arrived 4, due 8.
    With protection, no deadline is missed.

    """
  with_tool(() => {
    expect run_command("deadlines - vote --ticks 12", input: plan)
      == CommandResult { stdout: expected }
  })
}

test "--shifts adds up runs in which the jobs come later and later" with scenarios {
  plan = """
    switch 1
    confidential ballots budget 2 period 6
    ordinary payroll budget 2 period 6
    activity vote
      job ballots at 0 work 2 every 6 within 4
    """
  expected = """
    task     run          jobs  done  missed  slowest
    ballots  unprotected     8     8       0        2
    ballots  protected       8     6       4        5
    payroll  unprotected     8     8       0        5
    payroll  protected       8     8       0        5

    Without protection, no deadline is missed.
    With protection, 4 deadlines are missed. First: ballots, arrived 1, due 5, shift 1.

    """
  with_tool(() => {
    expect run_command("deadlines - vote --ticks 12 --shifts 4", input: plan)
      == CommandResult { exit_code: 1, stdout: expected }
  })
}

test "counts and the slowest job have commas, and the first miss doesn't" with scenarios {
  plan = """
    switch 0
    confidential ballots budget 1 period 2
    activity vote
      job ballots at 1000 work 1 every 1
    """
  expected = """
    task     run           jobs   done  missed  slowest
    ballots  unprotected  5,999  3,000   5,996    1,500
    ballots  protected    5,999  3,000   5,996    1,500

    Without protection, 5,996 deadlines are missed. First: ballots, arrived 1001, due 1002, shift 0.
    With protection, 5,996 deadlines are missed. First: ballots, arrived 1001, due 1002, shift 0.

    """
  with_tool(() => {
    expect run_command("deadlines - vote --ticks 4000 --shifts 2", input: plan)
      == CommandResult { exit_code: 1, stdout: expected }
  })
}

test "deadlines gives no all-clear to a job that's due after the run" with scenarios {
  plan = """
    switch 1
    confidential ballots budget 1 period 2000
    activity vote
      job ballots at 0 work 50 every 2000
    """
  expected = """
    task     run          jobs  done  missed  slowest
    ballots  unprotected     1     0       0        -
    ballots  protected       1     0       0        -

    Without protection, no deadline is missed.
    With protection, no deadline is missed.
    The run is too short: it takes 2,000 ticks to reach every first deadline.

    """
  with_tool(() => {
    expect run_command("deadlines - vote", input: plan)
      == CommandResult { exit_code: 4, stdout: expected }
    expect run_command("deadlines - vote --ticks 2000", input: plan).exit_code == 1
  })
}

test "a run has to reach each ordinary period, and the named activity's jobs in the last shift"
    with scenarios {
  plan = """
    switch 1
    confidential ballots budget 2 period 6
    ordinary payroll budget 2 period 12
    activity vote
      job ballots at 0 work 1 every 6 within 11
      job ballots at 500 work 1
    activity election
      job ballots at 900 work 1 within 5
    """
  shifted = """
    task     run          jobs  done  missed  slowest
    ballots  unprotected     6     6       0        1
    ballots  protected       6     6       0        4
    payroll  unprotected     3     3       0        4
    payroll  protected       3     3       0        5

    Without protection, no deadline is missed.
    With protection, no deadline is missed.
    The run is too short: it takes 13 ticks to reach every first deadline.

    """
  cut_short = """
    task     run          jobs  done  missed  slowest
    ballots  unprotected     2     2       0        1
    ballots  protected       2     2       0        1
    payroll  unprotected     1     1       0        4
    payroll  protected       1     1       0        5

    Without protection, no deadline is missed.
    With protection, no deadline is missed.
    The run is too short: it takes 12 ticks to reach every first deadline.

    """
  with_tool(() => {
    expect run_command("deadlines - vote --ticks 12 --shifts 3", input: plan)
      == CommandResult { exit_code: 4, stdout: shifted }
    expect run_command("deadlines - vote --ticks 11", input: plan)
      == CommandResult { exit_code: 4, stdout: cut_short }
    expect run_command("deadlines - vote --ticks 13 --shifts 3", input: plan).exit_code == 0
    expect run_command("deadlines - vote --ticks 12", input: plan).exit_code == 0
  })
}

test "a shorter switch lets an ordinary task start sooner, but only without protection"
    with scenarios {
  plan = """
    confidential ballots budget 4 period 12
    ordinary payroll budget 3 period 12
    activity light switch 1
      job ballots at 0 work 4 every 12
    activity heavy
      job ballots at 0 work 4 every 12
    activity clean switch 0
      job ballots at 0 work 4 every 12
    """
  (above, below) = ("switch 3\n{plan}", "{plan}\nswitch 3")
  with_tool(() => {
    expect run_command("observe - light --ticks 24 --unprotected", input: above)
      == CommandResult { stdout: "payroll 5-7\npayroll 17-19\n" }
    expect run_command("observe - heavy --ticks 24 --unprotected", input: above)
      == CommandResult { stdout: "payroll 7-9\npayroll 19-21\n" }
    expect run_command("observe - clean --ticks 24 --unprotected", input: below)
      == CommandResult { stdout: "payroll 4-6\npayroll 16-18\n" }
    for activity in ["light", "heavy", "clean"] {
      expect run_command("observe - {activity} --ticks 24", input: above)
        == CommandResult { stdout: "payroll 7-9\npayroll 19-21\n" }
    }
  })
}

const late_minutes: Str = """
  switch 3
  ordinary mail budget 2 period 10
  confidential minutes budget 3 period 10
  activity light switch 1
    job minutes at 6 work 3 every 10 within 4
  activity heavy switch 3
    job minutes at 6 work 3 every 10 within 4
  activity holiday
  """

test "light work meets deadlines that heavy work misses" with scenarios {
  light = """
    task     run          jobs  done  missed  slowest
    mail     unprotected     3     3       0        2
    mail     protected       3     3       0        2
    minutes  unprotected     3     3       0        3
    minutes  protected       3     3       0        3

    Without protection, no deadline is missed.
    With protection, no deadline is missed.

    """
  heavy = """
    task     run          jobs  done  missed  slowest
    mail     unprotected     3     3       0        4
    mail     protected       3     3       0        2
    minutes  unprotected     3     3       0        3
    minutes  protected       3     2       3        7

    Without protection, no deadline is missed.
    With protection, 3 deadlines are missed. First: minutes, arrived 6, due 10.

    """
  with_tool(() => {
    expect run_command("deadlines - light --ticks 30", input: late_minutes)
      == CommandResult { stdout: light }
    expect run_command("deadlines - heavy --ticks 30", input: late_minutes)
      == CommandResult { exit_code: 1, stdout: heavy }
  })
}

test "lower work meets its deadline in the time that a shorter switch saves" with scenarios {
  plan = """
    switch 10
    confidential ballots budget 10 period 25
    ordinary payroll budget 5 period 25
    confidential minutes budget 8 period 25
    activity light switch 1
      job ballots at 0 work 10 every 25
      job minutes at 0 work 8 every 25
    """
  expected = """
    task     run          jobs  done  missed  slowest
    ballots  unprotected     1     1       0       10
    ballots  protected       1     1       0       10
    payroll  unprotected     1     1       0       16
    payroll  protected       1     1       0       25
    minutes  unprotected     1     1       0       24
    minutes  protected       1     1       0       18

    Without protection, no deadline is missed.
    With protection, no deadline is missed.

    """
  with_tool(() => {
    expect run_command("deadlines - light --ticks 25", input: plan)
      == CommandResult { stdout: expected }
    expect run_command("deadlines - light", input: plan).exit_code == 0
  })
}

test "a shorter switch that has saved no time doesn't cost a higher task its turn" with scenarios {
  plan = """
    switch 5
    confidential ballots budget 2 period 6
    ordinary payroll budget 1 period 12
    confidential minutes budget 2 period 12
    activity light switch 4
      job ballots at 0 work 2 every 6
      job minutes at 3 work 2 every 12
    """
  expected = """
    task     run          jobs  done  missed  slowest
    ballots  unprotected     6     6       0        2
    ballots  protected       6     6       0        2
    payroll  unprotected     3     3       0       11
    payroll  protected       3     3       0       11
    minutes  unprotected     3     2       0        7
    minutes  protected       3     2       0        7

    Without protection, no deadline is missed.
    With protection, no deadline is missed.

    """
  with_tool(() => {
    expect run_command("deadlines - light --ticks 36", input: plan)
      == CommandResult { stdout: expected }
  })
}

test "compare gives each activity its own switch" with scenarios {
  expected = """
    Without protection, ordinary tasks see the same schedule and clock readings for 20 ticks.

                           0         10
    mail          holiday  ##........##........
                  light    ##........##........
    minutes       holiday  ....................
                  light    ......ooo.......ooo.
    (the kernel)  holiday  ....................
                  light    .........~.........~

    With protection, ordinary tasks see the same schedule and clock readings for 20 ticks.

                           0         10
    mail          holiday  ##........##........
                  light    ##........##........
    minutes       holiday  ....................
                  light    ......ooo.......ooo.
    (the kernel)  holiday  ....................
                  light    .........~.........~

    # ordinary task   o confidential task   ~ cleanup   = padding   . not running

                                       unprotected  unprotected  protected  protected
    Ticks spent on                         holiday        light    holiday      light
      mail                                       4            4          4          4
      minutes                                    0            6          0          6
      cleanup for a switch                       0            2          0          2
      padding for unused budget                  0            0          0          0
      padding for a switch                       0            0          0          0
      nothing ready                             16            8         16          8
    Ticks spent waiting
      mail                                       0            0          0          0
      minutes                                    0            0          0          0
    Ticks lost at the end of a period
      ordinary work                              0            0          0          0

    Privacy costs 0 idle ticks (0.0%) in holiday, and 0 idle ticks (0.0%) in light.

    """
  with_tool(() => {
    expect run_command("compare - holiday light --ticks 20", input: late_minutes)
      == CommandResult { stdout: expected }
  })
}

test "a wrong switch is refused, even in an activity that isn't named" with scenarios {
  plan = """
    confidential ballots budget 2 period 6
    activity holiday
    activity vote switch 3
      job ballots at 0 work 1
    switch 2
    """
  with_tool(() => {
    expect run_command("observe - holiday", input: plan)
      == refusal("-: line 3: the activity's switch is longer than the scenario's")
    expect run_command("observe - vote", input: "switch 2\nactivity vote switch\n")
      == refusal("-: line 2: expected `activity NAME`, which may end with `switch TICKS`")
  })
}

test "a job that a comment would swallow is refused" with scenarios {
  plan = "switch 1 # the worst case\r\nconfidential ballots budget 3 period 10\r\n"
    + "activity vote\r\n# the count\rjob ballots at 0 work 6 every 10\r\n"
  with_tool(() => {
    expect run_command("deadlines - vote", input: plan)
      == refusal("-: line 4: a comment can't go on after a carriage return")
  })
}

test "wrong input is explained, and exits with 2" with scenarios {
  with_tool(() => {
    expect run_command("observe missing vote") == refusal(`"missing": no such file or folder`)
    expect run_command("observe office party")
      == refusal("the scenario has no activity named party")
    expect run_command("compare office vote party")
      == refusal("the scenario has no activity named party")
    expect run_command("observe - vote", input: "\nswitch")
      == refusal("-: line 2: expected `switch TICKS`")
    expect run_command("observe - vote", input: "activity vote")
      == refusal("-: there's no switch line, such as `switch 2`")
    expect run_command("observe office vote --ticks 0").exit_code == 2
    expect run_command("deadlines office party")
      == refusal("the scenario has no activity named party")
    expect run_command("deadlines - vote", input: "{office} within 0")
      == refusal("-: line 7: a job can't be due within 0 ticks")
    expect run_command("deadlines office vote --ticks 0").exit_code == 2
    expect run_command("deadlines office vote --shifts 0").exit_code == 2
    expect run_command("deadlines office vote --shifts {(1 << 56) + 1}").exit_code == 2
  })
}

test "a reader that goes away ends the tool with 141" with scenarios {
  with_tool(() => {
    process = start_command(each("observe office vote", "deadlines office vote"))
    process.close_output()
    expect process.wait_for_exit(1m) == 141
  })
}

// The tests below give the commands generated scenarios, and hold what they print to the model.

fn output_of(command: Str, drawn: Drawn) -> Text {
  ended = run_command("{command} --ticks {drawn.ticks}", input: drawn.file())
  expect ended.exit_code == 0 and ended.stderr == ""
  ended.stdout
}

test "observe lists exactly the ticks that each ordinary task ran in" (drawn: Drawn)
    with scenarios {
  with_tool(() => {
    expect output_of("observe - first", drawn)
      == model_output.listing(drawn_steps(drawn, :protected, :first))
    expect output_of("observe - second --unprotected", drawn)
      == model_output.listing(drawn_steps(drawn, :unprotected, :second))
  })
}

test "observe prints the same for any two activities" (drawn: Drawn) with scenarios {
  with_tool(() => {
    expect output_of("observe - first", drawn) == output_of("observe - second", drawn)
  })
}

test "compare prints the model's figure in each cell of its table" (drawn: Drawn) with scenarios {
  with_tool(() => {
    sections = output_of("compare - first second", drawn).split_text("\n\n").list()
    expect squeezed(sections[5]) == model_output.time_table(drawn).join("\n")
  })
}

test "compare draws each step in the tick that it was taken in" (drawn: Drawn, start: u8, more: u8)
    with scenarios {
  (from, width) = (Int(start) % drawn.ticks, 1 + Int(more))
  end = min(from + width, drawn.ticks)
  with_tool(() => {
    report = output_of("compare - first second --from {from} --width {width}", drawn)
    sections = report.split_text("\n\n").list()
    expect "{squeezed(sections[1])}\n".contains(
      model_output.chart_rows(drawn, :unprotected, from, end)
    )
    expect "{squeezed(sections[3])}\n".contains(
      model_output.chart_rows(drawn, :protected, from, end)
    )
  })
}

// The ticks that are marked as noticed, in a chart that starts at `from`.
fn noticed_in(chart: Str, from: Int) -> List<Size> {
  row = chart.lines().first_where(line => line.starts_with("(noticed at)")) else return []
  margin = chart.size - chart.trim_start().size  // The ruler starts above the first tick.
  var ticks = List<Size>()
  for column, byte in row.bytes[margin..] {
    if byte == '^' { ticks.push(from + column) }
  }

  ticks
}

test "compare marks exactly the ticks in which the runs look different" (drawn: Drawn, start: u8)
    with scenarios {
  from = Int(start) % drawn.ticks
  noticed = model.noticed_ticks(
    drawn_steps(drawn, :unprotected, :first),
    drawn_steps(drawn, :unprotected, :second),
  )

  with_tool(() => {
    sections = output_of("compare - first second --from {from}", drawn).split_text("\n\n").list()
    expect noticed_in(sections[1], from) == noticed.filter(tick => tick >= from)
    expect noticed_in(sections[3], from) == []
  })
}

test "compare's sentences give the model's differences and costs" (drawn: Drawn) with scenarios {
  with_tool(() => {
    sections = output_of("compare - first second", drawn).split_text("\n\n").list()
    expect sections[0] == "Without protection, {model_output.differences(drawn, :unprotected)}"
    expect sections[2] == "With protection, {model_output.differences(drawn, :protected)}"
    expect sections[6]
      == "Privacy costs {model_output.cost(drawn, :first)}, and {model_output.cost(drawn, :second)}.\n"
        + model_output.shortfall_line(drawn)
  })
}

type Shifts = Int where 1 <= it <= 4

test "deadlines prints the model's table and sentences" (drawn: Drawn, shifts: Shifts)
    with scenarios {
  (open, hidden) = (
    model_output.fates_by_shift(drawn, :unprotected, shifts),
    model_output.fates_by_shift(drawn, :protected, shifts),
  )
  var expected = "task run jobs done missed slowest\n"
  for id in 0..drawn.machine().tasks.size {
    expected.add("t{id} unprotected {model_output.figures(open, id, drawn.ticks)}\n")
    expected.add("t{id} protected {model_output.figures(hidden, id, drawn.ticks)}\n")
  }

  expected.add("\nWithout protection, {model_output.misses(open, drawn.ticks)}")
  expected.add("\nWith protection, {model_output.misses(hidden, drawn.ticks)}")
  needed = model_output.ticks_needed(drawn, shifts)
  if needed > drawn.ticks {
    expected.add("\nThe run is too short: it takes {needed} ticks to reach every first deadline.")
  }

  is_late = hidden.any(fates => fates.any(fate => fate.is_missed(drawn.ticks)))
  exit_code = if is_late { 1 } else if needed > drawn.ticks { 4 } else { 0 }
  with_tool(() => {
    command = "deadlines - first --ticks {drawn.ticks} --shifts {shifts}"
    ended = run_command(command, input: drawn.file())
    expect squeezed(ended.stdout) == expected
    expect ended.exit_code == exit_code and ended.stderr == ""
  })
}
