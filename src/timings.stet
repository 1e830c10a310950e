// Tells which passes are too brief to be worth spreading over the workers.
//
// When several workers run tiny passes, moving the scheduler's state and the pixels from one core's
// cache to another's takes longer than the passes do. One worker by itself is faster.

import ./scheduler { Length }

// Waking a worker takes about this long.
pub const default_brief_limit = 50us

// One worker is faster until the brief passes take this long on average.
const break_even = 3us

// That average is taken while they're on one worker, in trials of this many passes. After a trial
// that's too slow they're spread for a spell, which doubles each time until it's the longest.
const trial_passes = 256
const longest_spell = 128 * trial_passes

pub type Timings {
  brief_limit: Duration,
  // For each step, about four times what its passes have taken lately.
  totals: List<Duration>,
  trial_count: Size = 0,
  trial_time: Duration = 0s,
  spell_left: Size = 0,
  next_spell: Size = trial_passes,
}

// A step is long until it has been timed.
pub fn Timings.new(steps: Size, brief_limit: Duration) -> Timings {
  Timings { brief_limit, totals: List.filled(steps, brief_limit * 4) }
}

pub fn Timings.length(self, step: Size) -> Length {
  if @totals[step] < @brief_limit * 4 { :brief } else { :long }
}

// Whether a pass of this step should keep other brief passes waiting for its worker.
pub fn Timings.runs_alone(self, step: Size) -> Bool { @spell_left == 0 and @length(step) is :brief }

pub inline fn Timings.add(edit self, step: Size, took: Duration) {
  edit total = @totals[step]
  total += took - total / 4
  if took >= @brief_limit { return }
  if @spell_left > 0 {
    @spell_left -= 1
    return
  }

  @trial_count += 1
  @trial_time += took
  if @trial_time > break_even * trial_passes {
    @spell_left = @next_spell
    @begin_trial(next_spell: min(2 * @next_spell, longest_spell))
  } else if @trial_count == trial_passes {
    @begin_trial(next_spell: trial_passes)
  }
}

fn Timings.begin_trial(edit self, next_spell: Size) {
  (@trial_count, @trial_time, @next_spell) = (0, 0s, next_spell)
}
