// Divides some memory among the buffers of one scene.

// What one buffer asks for. It can't do without its `own` copies, and could use up to `most`.
pub data Demand { bytes: Size, own: Size, most: i128 }

// `needed` is the smallest budget that would do.
pub data TooSmall { needed: i128 }

// How many copies of a buffer there may be. Those beyond its own are spares.
pub data Share { demand: Demand, copies: Size }

pub fn divide(budget: Size, demands: [Demand]) -> List<Share> fails TooSmall {
  claim fails == (demands.sum(demand => demand.own * demand.bytes) > budget)
  claim if succeeds { total_bytes(result) <= budget }
  claim if succeeds { result.map(share => share.demand) == demands }
  claim if succeeds {
    every share in result {
      share.demand.own <= share.copies <= max(share.demand.own, share.demand.most)
    }
  }

  var needed = i128(0)
  for demand in demands { needed += i128(demand.own) * i128(demand.bytes) }
  if needed > budget { fail TooSmall { needed } }

  var shares = demands.map(demand => Share { demand, copies: demand.own })
  var room = budget - Int(needed)

  // Buffers take turns, the largest first, so that small spares don't use up a large one's room.
  turns = List.filled_by(demands.size, at => at).sorted_by(at => -demands[at].bytes)
  loop {
    decreases room
    invariant total_bytes(shares) + room == budget

    room_before = room
    for at in turns {
      invariant total_bytes(shares) + room == budget

      edit share = shares[at]
      if share.copies < share.demand.most and share.demand.bytes <= room {
        share.copies += 1
        room -= share.demand.bytes
      }
    }

    if room == room_before { return shares }
  }
}

pub spec fn total_bytes(shares: [Share]) -> Int {
  shares.sum(share => share.copies * share.demand.bytes)
}
