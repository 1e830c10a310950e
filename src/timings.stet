// Tells which passes are too brief to be worth spreading over the workers.
//
// When several workers run tiny passes, moving the scheduler's state and the pixels from one core's
// cache to another's takes longer than the passes do, and one worker by itself is faster. Where
// that ends depends on the effects and on the machine. So both ways are timed, in rounds, and the
// slower gets a round only now and then, in case things have changed.

import ./scheduler { Length }

// Waking a worker takes about this long.
pub const default_brief_limit = 50us

// A round ends when it has had this many brief passes, or they have taken this long.
const round_passes = 1000
const round_work = 4ms

// The faster way has a spell of rounds, which doubles each time that it wins, up to this.
const longest_spell = 64

type Way = alone | spread

// Some brief passes, and how long it took to get through them and whatever ran beside them.
data Tally { passes: Size = 0, elapsed: Duration = 0s }

fn Tally.seconds_each(self) -> F64 { @elapsed.float_seconds() / F64(@passes) }

type Round { start: MonotonicTime? = none, passes: Size = 0, work: Duration = 0s }

pub type Timings {
  brief_limit: Duration,
  // For each step, about four times what its passes have taken lately.
  totals: List<Duration>,
  way: Way = :alone,
  round: Round = Round {},
  // When none of the spell is left, `way` is the one that's on trial.
  spell: Size = 1,
  spell_left: Size = 1,
  spell_tally: Tally = Tally {},
}

// A step is long until it has been timed.
pub fn Timings.new(steps: Size, brief_limit: Duration) -> Timings {
  Timings { brief_limit, totals: List.filled(steps, brief_limit * 4) }
}

pub fn Timings.length(self, step: Size) -> Length {
  if @totals[step] < @brief_limit * 4 { :brief } else { :long }
}

// Whether a pass of this step should keep other brief passes waiting for its worker.
pub fn Timings.runs_alone(self, step: Size) -> Bool { @way is :alone and @length(step) is :brief }

// Whether a pass was expected to be brief, and took far longer. One that's always near the limit
// will often pass it, which says nothing about those behind it.
pub inline fn Timings.is_surprise(self, step: Size, took: Duration) -> Bool {
  took >= max(@brief_limit, @totals[step]) and @length(step) is :brief
}

pub inline fn Timings.add(edit self, step: Size, took: Duration, now: MonotonicTime) {
  edit total = @totals[step]
  total += took - total / 4
  if took >= @brief_limit { return }

  start = @round.start else now - took
  @round = Round { start, passes: @round.passes + 1, work: @round.work + took }
  if @round.passes == round_passes or @round.work >= round_work {
    @end_round(Tally { passes: @round.passes, elapsed: now - start })
    @round = Round { start: now }
  }
}

fn Timings.end_round(edit self, round: Tally) {
  if @spell_left > 0 {
    @spell_tally.passes += round.passes
    @spell_tally.elapsed += round.elapsed
    @spell_left -= 1
    if @spell_left == 0 {
      @way = if @way is :alone { :spread } else { :alone }
    }

    return
  }

  (alone, spread) = if @way is :alone { (round, @spell_tally) } else { (@spell_tally, round) }

  // Spreading keeps more cores busy, so it has to be clearly faster.
  winner: Way = if spread.seconds_each() < 0.9 * alone.seconds_each() { :spread } else { :alone }
  @spell = if winner == @way { 1 } else { min(2 * @spell, longest_spell) }
  (@way, @spell_left, @spell_tally) = (winner, @spell, Tally {})
}
