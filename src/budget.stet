// Divides the memory budget among the buffers. It's done once, before the first frame, so the
// number of copies of each size never changes while frames are flowing.

import ./picture { pixel_bytes }
import ./scheduler { Limits }
import ./sequence { Access, Sequence, Use }
import ./usage

// What one buffer asks for. It can't do without its `own` copies, and could use up to `most`.
pub data Demand { bytes: Size, own: Size, most: i128 }

// `needed` is the smallest budget that would do.
pub data TooSmall { needed: i128 }

pub fn demands(sequence: Sequence, screen: Size, limits: Limits) -> List<Demand> {
  claim result.size == sequence.buffers.size
  claim every buffer, demand in result {
    demand.bytes == 4 * sequence.buffers[buffer].shape.area()
      and demand.own == if sequence.steps.any(step => zooms(step.uses, buffer)) { 2 } else { 1 }
  }

  var found = sequence.buffers.map(buffer => Demand {
    bytes: buffer.shape.area() * pixel_bytes,
    own: 1,
    most: 1,
  })

  for done, step in sequence.steps {
    invariant every buffer, demand in found {
      demand.bytes == 4 * sequence.buffers[buffer].shape.area()
        and demand.own
          == if sequence.steps[..done].any(earlier => zooms(earlier.uses, buffer)) { 2 } else { 1 }
    }

    note_zooms(edit found, step.uses)
  }

  // A zoomed buffer keeps room for its old picture even in frames that don't zoom it.
  usages = usage.of_buffers(sequence, screen, limits.frames)
  for buffer, edit demand in found {
    pictures = usages[buffer].most_pictures(limits.frames_in_flight, keeps_old: demand.own > 1)
    demand.most = max(i128(demand.own), pictures)
  }

  found
}

fn note_zooms(edit found: [Demand], uses: [Use]) {
  claim every buffer, demand in found {
    demand.bytes == (old found)[buffer].bytes
      and demand.own == if zooms(uses, buffer) { 2 } else { (old found)[buffer].own }
  }

  for done, use in uses {
    invariant every buffer, demand in found {
      demand.bytes == (old found)[buffer].bytes
        and demand.own
          == if has_use(uses[..done], buffer, :overwrite) and has_use(uses, buffer, :read) {
            2
          } else {
            (old found)[buffer].own
          }
    }

    if use.access is not :overwrite { continue }

    // A pass that reads what it overwrites needs both copies at once.
    if uses.any(other => other.buffer == use.buffer and other.access is :read) {
      found[use.buffer].own = 2
    }
  }
}

// How many copies of a buffer there may be. Those beyond its own are spares.
pub data Share { demand: Demand, copies: Size }

pub fn divide(budget: Size, demands: [Demand]) -> List<Share> fails TooSmall {
  claim fails == (demands.sum(demand => demand.own * demand.bytes) > budget)
  claim if succeeds { total_bytes(result) <= budget }
  claim if succeeds { result.map(share => share.demand) == demands }
  claim if succeeds {
    every share in result { share.copies >= share.demand.own }
  }

  var needed = i128(0)
  for demand in demands { needed += i128(demand.own) * i128(demand.bytes) }
  if needed > budget { fail TooSmall { needed } }

  var shares = demands.map(demand => Share { demand, copies: demand.own })
  var room = budget - Int(needed)

  // Buffers take turns, the largest first, so that small spares don't use up a large one's room.
  turns = List.filled_by(demands.size, at => at).sorted_by(at => -demands[at].bytes)
  loop {
    decreases room
    invariant total_bytes(shares) + room == budget

    room_before = room
    for at in turns {
      invariant total_bytes(shares) + room == budget

      edit share = shares[at]
      if share.copies < share.demand.most and share.demand.bytes <= room {
        share.copies += 1
        room -= share.demand.bytes
      }
    }

    if room == room_before { return shares }
  }
}

pub spec fn total_bytes(shares: [Share]) -> Int {
  shares.sum(share => share.copies * share.demand.bytes)
}

// Whether a step both reads and overwrites a buffer.
pub spec fn zooms(uses: [Use], buffer: Int) -> Bool {
  has_use(uses, buffer, :read) and has_use(uses, buffer, :overwrite)
}

spec fn has_use(uses: [Use], buffer: Int, access: Access) -> Bool {
  any use in uses { use.buffer == buffer and use.access == access }
}
