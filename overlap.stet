// Runs a sequence of passes over named pixel buffers on worker threads, several frames at a time,
// and delivers the frames that running the passes in order would have.

pub module

import ./src/feedback
import ./src/frames
import ./src/needs
import ./src/picture
import ./src/player
import ./src/sequence
import ./src/trace

pub type Pixel = picture.Pixel
pub type Picture = picture.Picture
pub type Canvas = picture.Canvas

pub type Sequence = sequence.Sequence
pub type Pass = sequence.Pass
pub type Effect = sequence.Effect
pub type Frames = frames.Frames
pub type Mistake = sequence.Mistake

pub type Options = player.Options
pub type Workers = player.Workers
pub type FramesInFlight = player.FramesInFlight
pub type Frame = player.Frame
pub type Flow = player.Flow
pub type Played<S> = player.Played<S>
pub type PlayError = player.PlayError
pub type SmallestBudget = needs.SmallestBudget

pub type Trace = trace.Trace
pub type Event = trace.Event
pub type Awaited = trace.Awaited
pub type Feedback = feedback.Feedback
pub type Pace = trace.Pace

// Draws frames from the start on, and calls `show` with each in turn, on the caller's thread.
// `show` can edit a copy of `state`, which is returned at the end. If `show` fails, so does this.
//
// It starts threads, so only main's own task can call it. A `show` that keeps a frame's picture is
// safe, but the runtime then has to replace that memory with a copy, which the budget doesn't
// count.
pub fn play<S: Copy + Owned, E: Copy>(
  sequence: Sequence,
  options: Options,
  state: S,
  show: concurrent fn(edit S, Frame) -> Flow fails E,
) -> Played<S> fails PlayError | E uses tasks, Clock {
  player.play(sequence, options, state, show)
}

// Says what `play` would need to show this many frames of `screen`, or with none, to go on forever.
// It plays nothing, and fails only if there's no such buffer.
pub fn smallest_budget(sequence: Sequence, screen: Str, frames: Size? = none) -> SmallestBudget
    fails PlayError uses nothing {
  needs.smallest_budget(sequence, player.find_screen(sequence, screen), frames)
}
