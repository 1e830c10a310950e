import ./sequence { Frames }
import ./sketches { Demo, Role, Sketch }

// Shows a demo's frames in turn, and keeps count of each buffer's copies.
type Ledger { leases: Leases, in_flight: Size, room: Size, copies: List<Int>, shown: Size = 0 }

fn Ledger.new(demo: Demo, budget: Size, in_flight: Size) -> Ledger {
  lives = Lives.of(demo.sequence(), demo.screen, demo.frames)
  leases = Leases.new(lives, needs.of_scenes(lives), budget, in_flight)
  var ledger = Ledger { leases, in_flight, room: budget, copies: List.filled(demo.shapes.size, 0) }
  ledger.open_scenes()
  ledger
}

fn Ledger.show(edit self) {
  @shown += 1
  for change in @leases.expire(@shown) { @add(change, -1) }
  @open_scenes()
}

fn Ledger.open_scenes(edit self) {
  while @leases.opened < @shown + @in_flight {
    for change in @leases.open_next(@shown, @room) else return { @add(change, 1) }
  }
}

fn Ledger.add(edit self, change: Change, sign: Int) {
  life = @leases.lives.all[change.buffer]
  @copies[life.buffer] += sign * change.copies
  @room -= sign * change.copies * life.bytes
}

fn least_of(demo: Demo) -> Size {
  List.filled_by(demo.frames, frame => demo.bytes_in(frame)).max() else 0
}

fn scene_around(demo: Demo, frame: Int) -> (Int, Int) {
  alike = List
    .filled_by(demo.frames, other => other)
    .filter(other => demo.parts.all(part => part.runs_in(other) == part.runs_in(frame)))
  var start = frame, end = frame
  while alike.has(start - 1) { start -= 1 }
  while alike.has(end) { end += 1 }
  (start, end)
}

// The copies that each buffer would have in a frame, if its scene were all that there was to plan.
fn copies_alone(demo: Demo, frame: Int, bytes: Size, in_flight: Size) -> List<Int> {
  (start, end) = scene_around(demo, frame)
  demands = List.filled_by(demo.shapes.size, buffer => Demand {
    bytes: 4 * demo.shapes[buffer].area(),
    own: demo.count_of(buffer, frame),
    most: demo.pictures_at_once(buffer, in_flight, start, end),
  })

  budget.divide(bytes, demands).map(share => Int(share.copies))
}

type InFlight = Size where 1 <= it <= 6

test "each scene has what it would alone, and once it's the only one in flight, just that" (
  seed: u32,
  spare: u16,
  in_flight: InFlight,
) {
  demo = Demo.random(seed)
  bytes = least_of(demo) + each(0, Int(spare) % 4000, 1 << 40)
  var ledger = Ledger.new(demo, bytes, in_flight)
  for frame in 0..demo.frames {
    expect ledger.leases.opened > frame
    alone = copies_alone(demo, frame, bytes, in_flight)
    expect every buffer, copies in alone { ledger.copies[buffer] >= copies }
    if ledger.leases.opened == scene_around(demo, frame).1 { expect ledger.copies == alone }
    ledger.show()
  }

  expect ledger.room == bytes
}

test "a scene opens in its turn if there's room for it and the others in flight, with their spares" (
  seed: u32,
  in_flight: InFlight,
) {
  demo = Demo.random(seed)
  var bytes = 0
  for first in 0..demo.frames {
    frames = List.filled_by(min(in_flight, demo.frames - first), at => first + at)
    scenes = Set.of(frames.map(frame => scene_around(demo, frame).0)).keys()
    bytes = max(bytes, scenes.sum(start => {
      copies = copies_alone(demo, start, 1 << 40, in_flight)
      demo.counted_in(start).sum(buffer => copies[buffer] * 4 * demo.shapes[buffer].area())
    }))
  }

  var ledger = Ledger.new(demo, bytes, in_flight)
  for frame in 0..demo.frames {
    expect ledger.leases.opened >= min(frame + in_flight, demo.frames)
    ledger.show()
  }
}

const draw = Sketch { roles: [:overwrite, :ignore, :ignore, :ignore] }

test "scenes of one frame that draw the same buffer keep its spares from each to the next" {
  var demo = Demo.of(List.filled(9, draw), frames: 9)
  for start, edit part in demo.parts { part.during = Frames { start, end: start + 1 } }
  copies = each(1..=6)
  var ledger = Ledger.new(demo, 24 * copies, 4)
  for frame in 0..5 {
    expect ledger.copies[0] == min(copies, 4) and ledger.leases.opened == frame + 4
    ledger.show()
  }
}

test "a second copy lasts only as long as its zoomer" {
  var ledger = Ledger.new(Demo.one_frame_each([:zoom, :read]), 72, 1)
  expect ledger.leases.lasts_into(1, 0) and not ledger.leases.lasts_into(1, 1)
  ledger.show()
  expect ledger.copies[1] == 1 and ledger.leases.lasts_into(1, 1)
}
