// Generates demos for tests.

import random
import ./frames { Frames }
import ./picture { Shape }
import ./sketches { Demo, Role, Sketch }

type Timing = always | first_only | from_third
type Screen = a | b | c | d

// The choices that make a small demo, for a test to take as a parameter. Unlike a seed, they shrink
// well. With only four buffers, passes often clash.
pub type Choices { passes: FewPasses, screen: Screen }
type FewPasses = List<([Role; 4], Timing)> where it.size <= 6

pub fn small_demo(choices: Choices, frames: Size = 5) -> Demo {
  passes = choices.passes.map(((roles, timing)) => Sketch {
    roles: copy roles[..],
    during: match timing {
      :always => Frames {}
      :first_only => Frames { end: 1 }
      :from_third => Frames { start: 2 }
    },
  })

  Demo.of(passes, Int(choices.screen), frames)
}

// The first three share their spares, and have narrow rows, wide rows and two words of marks.
const shapes_to_draw = [(2, 66), (33, 4), (12, 11), (2, 3), (3, 2), (1, 1)]

// Returns up to 40 passes over up to 16 buffers, in scenes that begin and end at any frame. Most
// buffers belong to one scene, so that their memory goes to others when it's over.
pub fn random_demo(seed: u32) -> Demo {
  var rng = random.new(seed)
  frames = 4 + rng.below(9)
  var scenes: List<Frames> = [Frames {}]
  for _ in 0..1 + rng.below(4) {
    start = rng.below(frames + 1) - 1
    scenes.push(Frames { start, end: if rng.below(5) == 0 { none } else { start + rng.below(5) } })
  }

  homes = List.filled_by(1 + rng.below(16), _ => rng.below(scenes.size))
  shapes = homes.map(_ => {
    (width, height) = shapes_to_draw[rng.below(shapes_to_draw.size)]
    Shape { width, height }
  })

  passes = List.filled_by(rng.below(41), _ => {
    scene = rng.below(scenes.size)
    var roles = List.filled(shapes.size, Role.ignore)
    for _ in 0..1 + rng.below(8) {
      buffer = rng.below(shapes.size)
      if homes[buffer] == scene or homes[buffer] == 0 or rng.below(20) == 0 {
        roles[buffer] = Role.all[rng.below(Role.all.size)]
      }
    }

    Sketch { roles, during: scenes[scene] }
  })

  Demo { shapes, passes, screen: rng.below(shapes.size), frames }
}

// Returns a demo with a cut at most frames, whose few buffers are often dropped and taken up again.
pub fn choppy_demo(seed: u32) -> Demo {
  var rng = random.new(seed)
  shapes = List.filled_by(2 + rng.below(5), _ => Shape { width: 1 + rng.below(3), height: 2 })
  passes = List.filled_by(rng.below(20), _ => {
    var roles = List.filled(shapes.size, Role.ignore)
    for _ in 0..1 + rng.below(3) {
      roles[rng.below(shapes.size)] = Role.all[rng.below(Role.all.size)]
    }

    start = rng.below(16)
    Sketch { roles, during: Frames { start, end: start + 1 + rng.below(1 + rng.below(8)) } }
  })

  Demo { shapes, passes, screen: 0, frames: 16 }
}
