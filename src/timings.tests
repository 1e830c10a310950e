type Rig { timings: Timings, now: MonotonicTime }

fn Rig.new(brief_limit: Duration = 50us) -> Rig {
  Rig { timings: Timings.new(2, brief_limit), now: Clock.monotonic() }
}

// Adds passes of one step, which end `spread_gap` apart when they're spread. Returns how many of
// them ran alone.
fn Rig.run(edit self, passes: Size, took: Duration, spread_gap: Duration) -> Size {
  var alone = 0
  for _ in 0..passes {
    runs_alone = @timings.runs_alone(0)
    alone += Int(runs_alone)
    @now += if runs_alone { took } else { spread_gap }
    @timings.add(0, took, @now)
  }

  alone
}

test "a step is long until it's timed, and again as soon as it has been slow" {
  var rig = Rig.new()
  expect rig.run(100, 1us, 1us) == 99 and rig.timings.length(1) is :long
  expect rig.run(100, 1ms, 1ms) == 1
  expect rig.run(100, 1us, 1us) >= 85
}

test "brief passes run alone nearly all of the time, unless spreading them is faster" {
  var rig = Rig.new()
  expect rig.run(200_000, 1us, each(1us, 2us)) > 190_000
}

test "passes that are faster when they're spread are spread nearly all of the time" {
  var rig = Rig.new()
  expect rig.run(100_000, each(4us, 10us, 49us), 3us) < 8000

  // Once they're tiny again, the next trial finds out.
  _ = rig.run((longest_spell + 1) * round_passes * 2, 1us, 3us)
  expect rig.run(50_000, 1us, 3us) >= 48_000
}

test "with no limit, nothing is brief" {
  var rig = Rig.new(0s)
  expect rig.run(100, 0s, 0s) == 0
}

test "a surprise is a brief step's pass that's over the limit, and four times its usual" {
  var rig = Rig.new()
  _ = rig.run(100, 1us, 1us)
  expect rig.timings.is_surprise(0, 50us) and not rig.timings.is_surprise(0, 49us)
  expect not rig.timings.is_surprise(1, 1s)

  _ = rig.run(100, 40us, 40us)
  expect rig.timings.is_surprise(0, 170us) and not rig.timings.is_surprise(0, 150us)
}
