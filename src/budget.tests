import ./picture { Shape }
import ./sketches { Demo }
import ./studio { trace_of }

const small_and_large = [Demand { bytes: 10, most: 3 }, Demand { bytes: 100, most: 2 }]

fn spares_within(room: Size) -> List<Int> {
  divide(room, small_and_large).map(share => Int(share.copies))
}

test "buffers take turns at the spares, the smallest first" {
  expect spares_within(0) == [0, 0]
  expect spares_within(each(99, 100, 109)) == [3, 0]
  expect spares_within(110) == [1, 1]
  expect spares_within(each(200, 210, 219)) == [3, 1]
  expect spares_within(220) == [2, 2]
}

test "spares that could never be used aren't allocated" { expect spares_within(1 << 40) == [3, 2] }

// It's a 1080p demo, with a 3,600th of the pixels and of the budget.
test "a slow half-size effect keeps to its interval on any budget with room for one spare" {
  var demo = Demo.with_buffers([(16, 9)], frames: 60)
  demo.shapes[demo.screen] = Shape { width: 32, height: 18 }
  demo.draw(1, 0, none)
  budget = each(12_441_600, 18_662_399, 18_662_400, 20_736_000) / 3600
  trace = trace_of(demo, budget, (_, step) => if step == 0 { 22ms } else { 100us }, 16_667us)
  expect trace.pace()?.longest_gap == 16_667us
}
