import ./samples { confidential, ordinary }

test "each step is drawn in its own row, and a difference is marked" {
  machine = Machine { tasks: [confidential(1, 5), ordinary(1, 5)], longest_switch: 1 }
  names = Names { tasks: ["wählen", "mail"], first: "a", second: "bb" }
  steps: List<(Step, Step)> = [
    (:padding, :confidential(0)),
    (:ordinary(1), :cleanup),
    (:ordinary(1), :ordinary(1)),
    (:idle, :idle),
  ]

  expect draw(Excerpt { start: 7, steps }, machine, names) == """
                      7
    wählen        a   ....
                  bb  o...
    mail          a   .##.
                  bb  ..#.
    (the kernel)  a   =...
                  bb  .~..
    (noticed at)       ^

    """
}

test "a tick is marked if different ordinary tasks get it" {
  machine = Machine { tasks: [ordinary(1, 5), ordinary(1, 5)], longest_switch: 1 }
  names = Names { tasks: ["mail", "payroll"], first: "a", second: "b" }
  steps: List<(Step, Step)> = [(:ordinary(0), :ordinary(1))]
  expect draw(Excerpt { start: 0, steps }, machine, names).ends_with("(noticed at)     ^\n")
}

test "the ruler's labels stay above their ticks, however long they are" {
  steps = List.filled(21, (Step.idle, Step.idle))
  expect ruler(Excerpt { start: 95, steps }) == "95        105       115"
  expect ruler(Excerpt { start: 10_000_000_000, steps }) == "10000000000         10000000020"
}
