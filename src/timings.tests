// Adds passes of one step, and returns how many of them would have run alone.
fn Timings.run(edit self, passes: Size, took: Duration) -> Size {
  var alone = 0
  for _ in 0..passes {
    alone += Int(@runs_alone(0))
    @add(0, took)
  }

  alone
}

test "a step is long until it's timed, and again as soon as it has been slow" {
  var timings = Timings.new(2, 50us)
  expect timings.run(100, 1us) == 99 and timings.length(1) is :long
  expect timings.run(100, 1ms) == 1
  expect timings.run(100, 1us) >= 85
}

test "passes that are brief, but not tiny, are spread nearly all of the time" {
  var timings = Timings.new(1, 50us)
  expect timings.run(100_000, each(4us, 10us, 49us)) < 2000

  // Once they're tiny again, the next trial finds out.
  expect timings.run(50_000, 1us) >= 50_000 - longest_spell
  expect timings.run(1000, 1us) == 1000
}

test "with no limit, nothing is brief" {
  var timings = Timings.new(1, 0s)
  expect timings.run(100, 0s) == 0
}
