fn score_of(outcomes: [Outcome]) -> Score {
  var score = Score()
  for outcome in outcomes { score.add(Score.of(outcome)) }
  score
}

fn job(arrived: Ticks, due: Int?, done: Ticks?, task: TaskId = 0) -> Outcome {
  Outcome { task, ticks: 10, shift: 0, arrived, due, done }
}

test "a job is missed if it's due by the end of the run, and wasn't done by then" {
  expect Score.of(job(0, due: 5, done: 5)).missed == 0
  expect Score.of(job(0, due: 5, done: 6)).missed == 1
  expect Score.of(job(0, due: 10, done: none)).missed == 1
  expect Score.of(job(0, due: 11, done: none)).missed == 0
  expect Score.of(job(0, due: none, done: none)).missed == 0
}

test "a late job is done, and only a done job can be the slowest" {
  score = score_of([job(0, due: 9, done: none), job(1, due: 2, done: 7), job(6, due: 9, done: 8)])
  expect (score.jobs, score.done, score.missed) == (3, 2, 2)
  expect score.slowest == 6
  expect Score.of(job(0, due: 9, done: none)).slowest is none
}

test "the first miss goes by shift, then due time, then priority, then arrival" {
  first = job(2, due: 5, done: none, task: 1)
  later = each(
    Outcome { ..job(0, due: 1, done: none, task: 0), shift: 1 },
    job(0, due: 6, done: none, task: 0),
    job(0, due: 5, done: none, task: 2),
    job(3, due: 5, done: none, task: 1),
  )

  expect score_of(each([first, later], [later, first])).first_miss
    == Miss { shift: 0, due: 5, task: 1, arrived: 2 }
}
