// Runs a sequence of passes over named pixel buffers on worker threads, several frames at a time,
// and delivers the frames that running the passes in order would have.

pub module

import ./src/picture
import ./src/sequence

pub type Pixel = picture.Pixel
pub type Picture = picture.Picture
pub type Canvas = picture.Canvas

pub type Sequence = sequence.Sequence
pub type Pass = sequence.Pass
pub type Effect = sequence.Effect
pub type Frames = sequence.Frames
pub type Mistake = sequence.Mistake
