// Runs `hush compare` on a simulated machine.
import server/scenarios { CommandResult, run_command }
import ../drawn { Drawn }
import ../main { late_minutes, office, output_of, split_payroll, with_tool }
import ../model
import ../model_output { drawn_steps, squeezed }

test "compare reports the leak, and what it costs to close it" with scenarios {
  expected = """
    Without protection, ordinary tasks see a difference in 6 of 12 ticks.
    The first is at tick 1, when payroll runs in quiet and no ordinary task runs in vote.

                         0         10
    mail          quiet  #.....#.....
                  vote   #.....#.....
    ballots       quiet  ............
                  vote   .oo.........
    payroll       quiet  .###........
                  vote   .....#.##...
    (the kernel)  quiet  ............
                  vote   ...~~.......
    (noticed at)          ^^^ ^ ^^

    With protection, ordinary tasks see the same schedule and clock readings for 12 ticks.

                         0         10
    mail          quiet  #.....#.....
                  vote   #.....#.....
    ballots       quiet  ............
                  vote   .oo.........
    payroll       quiet  .......###..
                  vote   .......###..
    (the kernel)  quiet  .=====......
                  vote   ...~~=......

    # ordinary task   o confidential task   ~ cleanup   = padding   . not running

                                       unprotected  unprotected  protected  protected
    Ticks spent on                           quiet         vote      quiet       vote
      mail                                       2            2          2          2
      ballots                                    0            2          0          2
      payroll                                    3            3          3          3
      cleanup for a switch                       0            2          0          2
      padding for unused budget                  0            0          3          0
      padding for a switch                       0            0          2          1
      nothing ready                              7            3          2          2
    Ticks spent waiting
      mail                                       0            0          0          0
      ballots                                    0            1          0          1
      payroll                                    1            6          7          7
    Ticks lost at the end of a period
      ordinary work                              0            0          0          0

    Privacy costs 5 idle ticks (41.7%) in quiet, and 1 idle tick (8.3%) in vote.

    """
  with_tool(() => {
    expect run_command("compare office quiet vote --ticks 12") == CommandResult { stdout: expected }
  })
}

test "an activity can't be told from itself" with scenarios {
  with_tool(() => {
    expect run_command("compare office vote vote --ticks 1").stdout.starts_with(
      "Without protection, ordinary tasks see the same schedule and clock readings for 1 tick."
    )
  })
}

test "compare reports the ordinary work that each of the four runs loses" with scenarios {
  crowded = """
    switch 1
    confidential ballots budget 5 period 10
    ordinary payroll budget 6 period 10
    ordinary mail budget 5 period 10
    activity quiet
    activity vote
      job ballots at 0 work 4 every 10
    """

  // Of the 11 ticks that payroll and mail want in each period, the runs give them 10, 5, 4 and 4.
  with_tool(() => {
    report = run_command("compare - quiet vote --ticks 2000", input: crowded).stdout
    row = report.lines().first_where(line => line.contains("ordinary work")) else ""
    expect row.words().list() == ["ordinary", "work", "200", "1,200", "1,400", "1,400"]
    expect report.lines().last()
      == "With protection, tasks fall behind by 1,200 ticks in quiet, and 200 ticks in vote."
  })
}

test "compare says that a task falls behind, even if no tick is idle" with scenarios {
  plan = """
    switch 3
    ordinary mail budget 3 period 8
    confidential minutes budget 3 period 6
    activity routine
      job minutes at 0 work 2 every 6
    activity holiday
    """
  expected = """
    Without protection, ordinary tasks see a difference in 498 of 1,000 ticks.
    The first is at tick 8, when mail runs in holiday and no ordinary task runs in routine.

                           0         10        20
    mail          holiday  ###.....###.....###.....###...
                  routine  ###........###....###....###..
    minutes       holiday  ..............................
                  routine  ...oo.oo......oo.....oo.....oo
    (the kernel)  holiday  ..............................
                  routine  .....~..~~~.....~~.....~~.....
    (noticed at)                   ^^^^^^  ^^ ^^   ^  ^

    With protection, ordinary tasks see the same schedule and clock readings for 1,000 ticks.

                           0         10        20
    mail          holiday  ###........###....###......###
                  routine  ###........###....###......###
    minutes       holiday  ..............................
                  routine  ...oo.oo......oo.....oo..o....
    (the kernel)  holiday  ........===.....==......===...
                  routine  .....~..~~~.....~~.....~~.~...

    # ordinary task   o confidential task   ~ cleanup   = padding   . not running

                                       unprotected  unprotected  protected  protected
    Ticks spent on                         holiday      routine    holiday    routine
      mail                                     375          375        375        375
      minutes                                    0          334          0        314
      cleanup for a switch                       0          291          0        311
      padding for unused budget                  0            0          0          0
      padding for a switch                       0            0        310          0
      nothing ready                            625            0        315          0
    Ticks spent waiting
      mail                                       0          249        310        310
      minutes                                    0          374          0        676
    Ticks lost at the end of a period
      ordinary work                              0            0          0          0

    Privacy costs 310 idle ticks (31.0%) in holiday, and 0 idle ticks (0.0%) in routine.
    With protection, tasks fall behind by 0 ticks in holiday, and 20 ticks in routine.

    """
  with_tool(() => {
    expect run_command("compare - holiday routine --width 30", input: plan)
      == CommandResult { stdout: expected }
  })
}

test "a task that runs more with protection doesn't make up for one that runs less" with scenarios {
  plan = """
    switch 2
    confidential ballots budget 1 period 6
    ordinary mail budget 2 period 4
    activity vote
      job ballots at 3 work 2
    """
  expected = """
    Without protection, ordinary tasks see the same schedule and clock readings for 12 ticks.

                        0         10
    ballots       vote  ...o..o.....
                  vote  ...o..o.....
    mail          vote  ##...#..##..
                  vote  ##...#..##..
    (the kernel)  vote  ....~..~....
                  vote  ....~..~....

    With protection, ordinary tasks see the same schedule and clock readings for 12 ticks.

                        0         10
    ballots       vote  ......o.....
                  vote  ......o.....
    mail          vote  ..####..##..
                  vote  ..####..##..
    (the kernel)  vote  ==.....~....
                  vote  ==.....~....

    # ordinary task   o confidential task   ~ cleanup   = padding   . not running

                                       unprotected  unprotected  protected  protected
    Ticks spent on                            vote         vote       vote       vote
      ballots                                    2            2          1          1
      mail                                       5            5          6          6
      cleanup for a switch                       2            2          1          1
      padding for unused budget                  0            0          1          1
      padding for a switch                       0            0          1          1
      nothing ready                              3            3          2          2
    Ticks spent waiting
      ballots                                    2            2          8          8
      mail                                       3            3          2          2
    Ticks lost at the end of a period
      ordinary work                              1            1          0          0

    Privacy costs 2 idle ticks (16.7%) in vote, and 2 idle ticks (16.7%) in vote.
    With protection, tasks fall behind by 1 tick in vote, and 1 tick in vote.

    """
  with_tool(() => {
    expect run_command("compare - vote vote --ticks 12", input: plan)
      == CommandResult { stdout: expected }
  })
}

test "compare gives each activity its own switch" with scenarios {
  expected = """
    Without protection, ordinary tasks see the same schedule and clock readings for 20 ticks.

                           0         10
    mail          holiday  ##........##........
                  light    ##........##........
    minutes       holiday  ....................
                  light    ......ooo.......ooo.
    (the kernel)  holiday  ....................
                  light    .........~.........~

    With protection, ordinary tasks see the same schedule and clock readings for 20 ticks.

                           0         10
    mail          holiday  ##........##........
                  light    ##........##........
    minutes       holiday  ....................
                  light    ......ooo.......ooo.
    (the kernel)  holiday  ....................
                  light    .........~.........~

    # ordinary task   o confidential task   ~ cleanup   = padding   . not running

                                       unprotected  unprotected  protected  protected
    Ticks spent on                         holiday        light    holiday      light
      mail                                       4            4          4          4
      minutes                                    0            6          0          6
      cleanup for a switch                       0            2          0          2
      padding for unused budget                  0            0          0          0
      padding for a switch                       0            0          0          0
      nothing ready                             16            8         16          8
    Ticks spent waiting
      mail                                       0            0          0          0
      minutes                                    0            0          0          0
    Ticks lost at the end of a period
      ordinary work                              0            0          0          0

    Privacy costs 0 idle ticks (0.0%) in holiday, and 0 idle ticks (0.0%) in light.

    """
  with_tool(() => {
    expect run_command("compare - holiday light --ticks 20", input: late_minutes)
      == CommandResult { stdout: expected }
  })
}

test "the time that a shorter switch saves is padded, if no work can use it" with scenarios {
  expected = """
    Without protection, ordinary tasks see a difference in 2 of 20 ticks.
    The first is at tick 5, when no ordinary task runs in busy and payroll runs in light.

                         0         10
    mail          busy   #.......#.......#...
                  light  #.......#.......#...
    ballots       busy   .ooo.............ooo
                  light  .ooo.............ooo
    payroll       busy   ......##.##.........
                  light  .....###.#..........
    (the kernel)  busy   ....~~..............
                  light  ....~...............
    (noticed at)              ^    ^

    With protection, ordinary tasks see the same schedule and clock readings for 20 ticks.

                         0         10
    mail          busy   #.......#.......#...
                  light  #.......#.......#...
    ballots       busy   .ooo.............ooo
                  light  .ooo.............ooo
    payroll       busy   ......##.##.........
                  light  ......##.##.........
    (the kernel)  busy   ....~~..............
                  light  ....~=..............

    # ordinary task   o confidential task   ~ cleanup   = padding   . not running

                                       unprotected  unprotected  protected  protected
    Ticks spent on                            busy        light       busy      light
      mail                                       3            3          3          3
      ballots                                    6            6          6          6
      payroll                                    4            4          4          4
      cleanup for a switch                       2            1          2          1
      padding for unused budget                  0            0          0          0
      padding for a switch                       0            0          0          1
      nothing ready                              5            6          5          5
    Ticks spent waiting
      mail                                       0            0          0          0
      ballots                                   14            2         14          2
      payroll                                   11           10         11         11
    Ticks lost at the end of a period
      ordinary work                              0            0          0          0

    Privacy costs 0 idle ticks (0.0%) in busy, and 1 idle tick (5.0%) in light.

    """
  with_tool(() => {
    expect run_command("compare - busy light --ticks 20", input: split_payroll)
      == CommandResult { stdout: expected }
  })
}

test "--from and --width choose the ticks to draw, up to the end of the run" with scenarios {
  with_tool(() => {
    expect run_command("compare office quiet vote --from 6 --width 3").stdout
      .contains("6\nmail          quiet  #..\n")
    expect run_command("compare office quiet vote --from 5 --ticks 7").stdout
      .contains("5\nmail          quiet  .#\n")
    expect run_command("compare office quiet vote --from 7 --ticks 7").exit_code == 2
  })
}

test "the figures are of the whole run, whichever ticks are drawn" with scenarios {
  command = "compare - holiday light --ticks 32 --from 15 --width 12"
  expected = """
    Without protection, ordinary tasks see a difference in 16 of 32 ticks.
    The first is at tick 1, when payroll runs in holiday and no ordinary task runs in light.

                           15        25
    mail          holiday  .#.......#..
                  light    .#.......#..
    ballots       holiday  ............
                  light    ..ooo.......
    payroll       holiday  ..####......
                  light    ......###.#.
    (the kernel)  holiday  ............
                  light    .....~......
    (noticed at)             ^^^^^^^ ^

    With protection, ordinary tasks see the same schedule and clock readings for 32 ticks.

                           15        25
    mail          holiday  .#.......#..
                  light    .#.......#..
    ballots       holiday  ............
                  light    ..ooo.......
    payroll       holiday  .......##.##
                  light    .......##.##
    (the kernel)  holiday  ..=====.....
                  light    .....~=.....

    # ordinary task   o confidential task   ~ cleanup   = padding   . not running

                                       unprotected  unprotected  protected  protected
    Ticks spent on                         holiday        light    holiday      light
      mail                                       4            4          4          4
      ballots                                    0            6          0          6
      payroll                                    8            8          8          8
      cleanup for a switch                       0            2          0          2
      padding for unused budget                  0            0          6          0
      padding for a switch                       0            0          4          2
      nothing ready                             20           12         10         10
    Ticks spent waiting
      mail                                       0            0          0          0
      ballots                                    0            2          0          2
      payroll                                    2           12         14         14
    Ticks lost at the end of a period
      ordinary work                              0            0          0          0

    Privacy costs 10 idle ticks (31.3%) in holiday, and 2 idle ticks (6.3%) in light.

    """
  with_tool(() => {
    expect run_command(command, input: split_payroll) == CommandResult { stdout: expected }
  })
}

// The labels of the rows in a chart or a table.
fn labels_in(rows: Str) -> List<Str> {
  rows.lines().map(row => row.trim_prefix("  ").cut_text("  ").0).filter(label => label != "")
}

test "a task named cleanup can be told from the kernel's cleanup" with scenarios {
  with_tool(() => {
    report = run_command("compare - quiet vote", input: office.replace("mail", "cleanup")).stdout
    time_spent = report.cut_text("Ticks spent waiting").0.split_text("\n\n").last() else ""
    expect labels_in(time_spent).count(label => label == "cleanup") == 1
  })
}

test "no two rows have the same label, even if a task is named by a word in the report"
    with scenarios {
  with_tool(() => {
    words = Set.of(run_command("compare office quiet vote").stdout.words().map(word => copy word))
    for word in words {
      if word.has('#') or word is "ballots" | "payroll" { continue }
      report = run_command("compare - quiet vote", input: office.replace("mail", word)).stdout
      sections = report.split_text("\n\n").list()
      for rows in [sections[1], sections[3]] + sections[5].split_text("\nTicks ").list() {
        labels = labels_in(rows)
        expect labels.filter(label => labels.count(other => other == label) > 1) == []
      }
    }
  })
}

// The tests below give it generated scenarios, and hold what it prints to the model.

test "compare prints the model's figure in each cell of its table" (drawn: Drawn) with scenarios {
  with_tool(() => {
    sections = output_of("compare - first second", drawn).split_text("\n\n").list()
    expect squeezed(sections[5]) == model_output.time_table(drawn).join("\n")
  })
}

test "compare draws each step in the tick that it was taken in" (drawn: Drawn, start: u8, more: u8)
    with scenarios {
  (from, width) = (Int(start) % drawn.ticks, 1 + Int(more))
  end = min(from + width, drawn.ticks)
  with_tool(() => {
    report = output_of("compare - first second --from {from} --width {width}", drawn)
    sections = report.split_text("\n\n").list()
    expect "{squeezed(sections[1])}\n".contains(
      model_output.chart_rows(drawn, :unprotected, from, end)
    )
    expect "{squeezed(sections[3])}\n".contains(
      model_output.chart_rows(drawn, :protected, from, end)
    )
  })
}

// The ticks that are marked as noticed, in a chart that starts at `from`.
fn noticed_in(chart: Str, from: Int) -> List<Size> {
  row = chart.lines().first_where(line => line.starts_with("(noticed at)")) else return []
  margin = chart.size - chart.trim_start().size  // The ruler starts above the first tick.
  var ticks = List<Size>()
  for column, byte in row.bytes[margin..] {
    if byte == '^' { ticks.push(from + column) }
  }

  ticks
}

test "compare marks exactly the ticks in which the runs look different" (drawn: Drawn, start: u8)
    with scenarios {
  from = Int(start) % drawn.ticks
  noticed = model.noticed_ticks(
    drawn_steps(drawn, :unprotected, :first),
    drawn_steps(drawn, :unprotected, :second),
  )

  with_tool(() => {
    sections = output_of("compare - first second --from {from}", drawn).split_text("\n\n").list()
    expect noticed_in(sections[1], from) == noticed.filter(tick => tick >= from)
    expect noticed_in(sections[3], from) == []
  })
}

test "compare's sentences give the model's differences and costs" (drawn: Drawn) with scenarios {
  with_tool(() => {
    sections = output_of("compare - first second", drawn).split_text("\n\n").list()
    expect sections[0] == "Without protection, {model_output.differences(drawn, :unprotected)}"
    expect sections[2] == "With protection, {model_output.differences(drawn, :protected)}"
    expect sections[6]
      == "Privacy costs {model_output.cost(drawn, :first)}, and {model_output.cost(drawn, :second)}.\n"
        + model_output.shortfall_line(drawn)
  })
}
