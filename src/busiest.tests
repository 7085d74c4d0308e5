import ./drawn { Drawn }
import ./model
import ./samples { confidential, ordinary }

test "every step of the busiest run is the model's" (drawn: Drawn) {
  var busiest = BusiestRun(drawn.machine())
  for step in model.busiest_run(drawn.machine(), drawn.ticks) { expect busiest.tick() == step }
}

test "the busiest run can be made to wait at its next ordinary tick" {
  // The steps are AAA~~bb.
  machine = Machine { tasks: [confidential(3, 8), ordinary(2, 8)], longest_switch: 2 }
  var busiest = BusiestRun(machine)
  busiest.play_until_ordinary(most: 2)
  expect busiest.processor.now == 2

  busiest.play_until_ordinary(most: 8)
  expect busiest.processor.now == 5
  expect busiest.tick() == :ordinary(1)
}
