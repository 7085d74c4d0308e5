import ./samples { confidential, ordinary, schedule }

test "a higher priority preempts a lower one" {
  machine = Machine { tasks: [ordinary(1, 3), ordinary(3, 9)], longest_switch: 2 }
  expect schedule(machine, :unprotected, ["", ""], 12) == "abbab.a..abb"
}

test "a busy confidential task is stopped at its budget" {
  machine = Machine { tasks: [confidential(2, 5)], longest_switch: 0 }
  expect schedule(machine, :unprotected, ["xxxxxxxxxx"], 10) == "AA...AA..."
}

test "a lower priority sees how much a confidential task worked" {
  machine = Machine { tasks: [confidential(3, 8), ordinary(2, 8)], longest_switch: 2 }
  expect schedule(machine, :unprotected, ["", ""], 8) == "bb......"
  expect schedule(machine, :unprotected, ["x", ""], 8) == "A~bb...."
  expect schedule(machine, :unprotected, ["xxx", ""], 8) == "AAA~~bb."
}

test "even a higher priority sees it, in the time that the switch takes" {
  machine = Machine { tasks: [ordinary(1, 4), confidential(3, 8)], longest_switch: 2 }
  expect schedule(machine, :unprotected, ["", ""], 8) == "a...a..."
  expect schedule(machine, :unprotected, ["", "..xx"], 8) == "a.BB~~a."
}
