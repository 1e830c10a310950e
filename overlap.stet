// Runs a sequence of passes over named pixel buffers on worker threads, several frames at a time,
// and delivers the frames that running the passes in order would have.

pub module

import ./src/picture

pub type Pixel = picture.Pixel
pub type Picture = picture.Picture
pub type Canvas = picture.Canvas
