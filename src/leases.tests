import ./frames { Frames }
import ./generators { choppy_demo, random_demo }
import ./model
import ./picture { Shape }
import ./sketches { Demo, Role, Sketch }

// Shows a demo's frames in turn, and keeps count of each buffer's copies.
type Ledger { leases: Leases, in_flight: Size, room: Size, copies: List<Int> }

fn Ledger.new(demo: Demo, budget: Size, in_flight: Size) -> Ledger {
  lives = Lives.of(demo.sequence(), demo.screen, demo.frames)
  leases = Leases.new(lives, budget, in_flight)
  var ledger = Ledger { leases, in_flight, room: budget, copies: List.filled(demo.shapes.size, 0) }
  ledger.supply_scenes()
  ledger
}

fn Ledger.show(edit self) {
  for change in @leases.end_frame() { @add(change, -1) }
  @supply_scenes()
}

fn Ledger.supply_scenes(edit self) {
  sizes = @leases.lives.all.map(life => life.bytes)
  while @leases.supplied < @leases.shown + @in_flight {
    for change in @leases.reclaim(@room) { @add(change, -1) }
    while @leases.deal_spare(life => sizes[life] <= @room) is some(life) {
      @add(Change { life, own: 0, copies: 1 }, 1)
    }

    is_open = @leases.supplied < @leases.opened
    changes = if is_open { @leases.deal_rest(@room) } else { @leases.open_next(@room) }
    for change in changes else return { @add(change, 1) }
  }
}

fn Ledger.add(edit self, change: Change, sign: Int) {
  life = @leases.lives.all[change.life]
  @copies[life.buffer] += sign * change.copies
  @room -= sign * change.copies * life.bytes
}

fn Ledger.spares_in(self, buffer: Size, frame: Int) -> Int {
  life = @leases.lives.all.find_where(life => {
    life.buffer == buffer and life.span.start <= frame < life.span.end
  })

  @leases.leases[life else return 0].spares
}

// The copies that each buffer would have in a frame, if its scene were all that there was to plan.
fn copies_alone(demo: Demo, frame: Int, bytes: Size, in_flight: Size) -> List<Int> {
  (start, end) = model.scene_around(demo, frame)
  demands = List.filled_by(demo.shapes.size, buffer => Demand {
    bytes: 4 * demo.shapes[buffer].area(),
    most: model.pictures_at_once(demo, buffer, in_flight, start, end)
      - model.count_of(demo, buffer, frame),
  })

  shares = budget.divide(bytes - model.bytes_in(demo, frame), demands)
  List.filled_by(shares.size, buffer => model.count_of(demo, buffer, frame) + shares[buffer].copies)
}

type InFlight = Size where 1 <= it <= 6

test "each scene has what it would alone, except for what its last frames can't use at a cut" (
  seed: u32,
  spare: u16,
  in_flight: InFlight,
) {
  demo = each(random_demo(seed), choppy_demo(seed))
  bytes = model.least_bytes(demo) + each(0, Int(spare) % 4000, 1 << 40)
  roomy = model.roomy_bytes(demo, in_flight)
  var ledger = Ledger.new(demo, bytes, in_flight)
  for frame in 0..demo.frames {
    expect ledger.leases.opened > frame
    alone = copies_alone(demo, frame, bytes, in_flight)
    end = model.scene_around(demo, frame).1
    is_at_cut = end < min(frame + in_flight, demo.frames) and bytes < roomy
    for buffer, copies in alone {
      kept = if is_at_cut {
        min(copies, model.copies_kept(demo, buffer, frame, end))
      } else {
        copies
      }

      expect ledger.copies[buffer] >= kept
      if ledger.leases.opened == end { expect ledger.copies[buffer] == kept }
    }

    ledger.show()
  }

  expect ledger.room == bytes
}

test "a scene opens in its turn if there's room for it and the others in flight, with their spares" (
  seed: u32,
  in_flight: InFlight,
) {
  demo = each(random_demo(seed), choppy_demo(seed))
  (roomy, unneeded) = (model.roomy_bytes(demo, in_flight), each(0, 1 << 20))
  var ledger = Ledger.new(demo, roomy + unneeded, in_flight)
  for frame in 0..demo.frames {
    expect ledger.room >= unneeded
    expect ledger.leases.supplied >= min(frame + in_flight, demo.frames)
    ledger.show()
  }
}

test "a scene never waits for a buffer or a spare that fits beside what the earlier frames can use" (
  seed: u32,
  spare: u16,
  in_flight: InFlight,
) {
  demo = each(random_demo(seed), choppy_demo(seed))
  bytes = model.least_bytes(demo) + Int(spare) % each(200, 8000)
  var ledger = Ledger.new(demo, bytes, in_flight)
  for frame in 0..demo.frames {
    opened = ledger.leases.opened
    if opened < min(frame + in_flight, demo.frames) {
      expect model.bytes_of(demo, buffer => model.copies_at_cut(demo, buffer, frame, opened))
        > bytes
    } else {
      cut = max(frame, model.scene_around(demo, opened - 1).0)
      alone = copies_alone(demo, cut, bytes, in_flight)
      due = List.filled_by(alone.size, buffer => alone[buffer] - model.count_of(demo, buffer, cut))
      taken = model.bytes_of(demo, buffer => {
        model.copies_at_cut(
          demo,
          buffer,
          frame,
          cut,
          min(ledger.spares_in(buffer, cut), due[buffer]),
        )
      })

      for buffer, shape in demo.shapes {
        expect ledger.spares_in(buffer, cut) >= due[buffer] or taken + 4 * shape.area() > bytes
      }
    }

    ledger.show()
  }
}

test "away from cuts, a buffer that has a spare on one budget has one on every larger budget" (
  seed: u32,
  in_flight: InFlight,
) {
  demo = each(random_demo(seed), choppy_demo(seed))
  var bytes = model.least_bytes(demo), had_spare = Set<(Int, Int)>()
  for step in 0..12 {
    bytes += (4 + 4 * (seed % 7)) << (step / 2)
    var ledger = Ledger.new(demo, bytes, in_flight), has_spare = Set<(Int, Int)>()
    for frame in 0..demo.frames {
      if model.scene_around(demo, frame).1 >= frame + in_flight {
        for buffer in 0..demo.shapes.size {
          if ledger.spares_in(buffer, frame) > 0 { has_spare.add((frame, buffer)) }
        }
      }

      ledger.show()
    }

    expect has_spare.has_all(had_spare)
    had_spare = has_spare
  }
}

const draw = Sketch { roles: [:overwrite, :ignore, :ignore, :ignore] }

test "scenes of one frame that draw the same buffer keep its spares from each to the next" {
  var demo = Demo.of(List.filled(9, draw), frames: 9)
  for start, edit pass in demo.passes { pass.during = Frames { start, end: start + 1 } }
  copies = each(1..=6)
  var ledger = Ledger.new(demo, 24 * copies, 4)
  for frame in 0..5 {
    expect ledger.copies[0] == min(copies, 4) and ledger.leases.opened == frame + 4
    ledger.show()
  }
}

test "a second copy lasts only as long as its zoomer" {
  var ledger = Ledger.new(Demo.one_frame_each([:zoom, :read]), 72, 1)
  expect ledger.leases.lasts_into(1, 0) and not ledger.leases.lasts_into(1, 1)
  ledger.show()
  expect ledger.copies[1] == 1 and ledger.leases.lasts_into(1, 1)
}

// Returns how many copies each buffer of the first scene has of its own, and how many in all.
fn portions_of(demo: Demo, in_flight: Size) -> List<(Int, Int)> {
  leases = Leases.new(Lives.of(demo.sequence(), 0, none), Size.largest(), in_flight)
  portions = leases.next?.portions else []
  portions.map(portion => (Int(portion.own), Int(portion.own + portion.spares)))
}

test "only an overwritten buffer gets spares, and a zoomer needs two copies" {
  first = Sketch { roles: [:update, :overwrite, :ignore, :ignore] }
  second = Sketch { roles: [:ignore, :overwrite, :zoom, :ignore] }
  expect portions_of(Demo.of([first, second]), 3) == [(1, 1), (1, 6), (2, 4)]
}

test "a pass's frames may be as far off as an Int allows" {
  (low, high) = (Int.min_value(), Int.max_value())
  var demo = Demo.of([draw, draw])
  demo.passes[0].during = Frames { start: low, end: high }
  demo.passes[1].during = Frames { start: high, end: low }
  in_flight = each(1, 5, Size.largest())
  leases = Leases.new(Lives.of(demo.sequence(), 0, none), 24, in_flight)
  expect leases.demand(0, leases.lives.spans[0]).most == in_flight - 1
}

test "a zoomer's second copy isn't counted again among the spares for the cut after it" {
  expect Ledger.new(Demo.one_frame_each([:zoom, :overwrite]), 1000, 2).copies[1] == 3
}

test "spares for a cut are given up with the scene that had a use for them" {
  var demo = Demo.one_frame_each([:overwrite, :read, :read])
  demo.passes.append(List.filled(3, demo.passes[0]))
  var ledger = Ledger.new(demo, 1000, 3)
  expect ledger.copies[1] == 4
  ledger.show()
  expect ledger.copies[1] == 1
}

// Returns the copies of each buffer but the screen, after each of these numbers of frames.
fn copies_after(demo: Demo, budget: Size, counts: [Int]) -> List<List<Int>> {
  var ledger = Ledger.new(demo, budget, 6)
  counts.map(count => {
    while ledger.leases.shown < count { ledger.show() }
    copy ledger.copies[1..]
  })
}

test "buffers go on taking turns at their spares as each frame makes room for one" {
  var demo = Demo.with_buffers([(100, 100), (99, 100), (100, 100)], frames: 20)
  demo.add([(1, :overwrite)], 0, 10)
  demo.add([(2, :overwrite), (3, :overwrite)], 10, 20)
  expect copies_after(demo, 240_400, [4, 5, 6, 7, 8, 9, 10])
    == [[6, 0, 0], [5, 0, 0], [4, 1, 1], [3, 2, 1], [2, 2, 2], [1, 3, 2], [0, 3, 3]]
}

test "a last frame that draws a buffer and then blurs it keeps just two copies" {
  var demo = Demo.with_buffers([(100, 100), (90, 100)], frames: 20)
  for role in [Role.overwrite, :zoom] { demo.add([(1, role)], 0, 10) }
  demo.add([(2, :overwrite)], 10, 20)
  expect copies_after(demo, 120_400, [8, 9, 10]) == [[3, 0], [2, 1], [0, 3]]
}

test "a scene's spares come before the next scene's buffers" {
  var demo = Demo.with_buffers([(100, 100), (100, 100), (10, 100)], frames: 20)
  demo.add([(1, :overwrite)], 0, 10)
  demo.add([(2, :overwrite)], 10, 12)
  demo.add([(3, :overwrite)], 12, 20)
  expect copies_after(demo, 84_400, [9, 10, 11]) == [[1, 1, 0], [0, 2, 1], [0, 1, 6]]
}

test "a zoomer's second copy isn't one of the next scene's spares" {
  var demo = Demo.with_buffers([(100, 100)], frames: 20)
  demo.add([(1, :zoom)], 0, 10)
  demo.add([(1, :overwrite)], 10, 20)
  expect copies_after(demo, 280_400, [9, 10]) == [[7], [6]]
}

test "one more byte of budget doesn't take a half-size buffer's spares for the screen" {
  var demo = Demo.with_buffers([(960, 540)], frames: 20)
  demo.shapes[demo.screen] = Shape { width: 1920, height: 1080 }
  demo.draw(1, 0, none)
  (bytes, screen_spares, small_spares) = each(
    (10_368_000, 0, 0),
    (12_441_600, 0, 1),
    (18_662_399, 0, 3),
    (18_662_400, 0, 4),
    (20_736_000, 1, 1),
  )

  expect Ledger.new(demo, bytes, 6).copies == [1 + screen_spares, 1 + small_spares]
}
