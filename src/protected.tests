import ./samples { confidential, letter, ordinary, work_at }

fn schedule(machine: Machine, work: [Str], ticks: Int) -> Text {
  var kernel = Kernel(machine), letters = ""
  for tick in 0..ticks { letters.push_char(letter(kernel.tick(work_at(work, tick)))) }
  letters
}

test "unused budget and the switch are padded for a lower priority" {
  machine = Machine { tasks: [confidential(3, 8), ordinary(2, 8)], longest_switch: 2 }
  expect schedule(machine, ["", ""], 8) == "=====bb."
  expect schedule(machine, ["x", ""], 8) == "A~===bb."
  expect schedule(machine, ["xxx", ""], 8) == "AAA~~bb."
}

test "the switch is padded only to the cleanup that the budget could leave" {
  machine = Machine { tasks: [confidential(1, 8), ordinary(2, 8)], longest_switch: 5 }
  expect schedule(machine, ["", ""], 8) == "==bb...."
}

test "other confidential work fills unused budget, and pays with its own" {
  tasks = [confidential(4, 12), ordinary(2, 12), confidential(2, 12)]
  machine = Machine { tasks, longest_switch: 1 }
  expect schedule(machine, ["x", "", "xxxxxxxxxxxx"], 12) == "ACC~=bb....."
}

test "confidential tasks keep their priorities" {
  machine = Machine { tasks: [confidential(2, 8), confidential(3, 8)], longest_switch: 1 }
  expect schedule(machine, [".xxxxxxx", "xxxxxxxx"], 8) == "BAABB~.."
}

test "nothing is padded if the confidential tasks fit between the ordinary ones" {
  machine = Machine { tasks: [ordinary(2, 8), confidential(3, 8)], longest_switch: 2 }
  expect schedule(machine, ["", ""], 10) == "aa......aa"
  expect schedule(machine, ["", "...xxxxx"], 10) == "aa.BBB~~aa"
}

test "a higher priority is padded if it could preempt confidential work" {
  machine = Machine { tasks: [ordinary(1, 4), confidential(3, 8)], longest_switch: 2 }
  expect schedule(machine, ["", ""], 8) == "a...==a."
  expect schedule(machine, ["", "..xx"], 8) == "a.BB~~a."
}

test "late work waits if its cleanup would delay an ordinary task" {
  machine = Machine { tasks: [ordinary(2, 8), confidential(3, 8)], longest_switch: 2 }
  expect schedule(machine, ["", ".....xxxxxx"], 11) == "aa...B~=aaB"
}

test "with no ordinary task, late work runs at once" {
  machine = Machine { tasks: [confidential(4, 8)], longest_switch: 1000 }
  expect schedule(machine, ["....xxxxxxxxxxxx"], 16) == "....AAAAAAAA~~~~"
}

test "a machine with no tasks idles" {
  expect schedule(Machine { tasks: [], longest_switch: 2 }, [], 3) == "..."
}
