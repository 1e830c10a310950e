// Divides some room into spares for the buffers of one scene.

// A buffer could use up to `most` spares.
pub data Demand { bytes: Size, most: i128 }

pub data Share { demand: Demand, copies: Size }

pub fn divide(budget: Size, demands: [Demand]) -> List<Share> {
  claim total_bytes(result) <= budget and result.map(share => share.demand) == demands
  claim every share in result { share.copies <= max(share.demand.most, 0) }

  var shares = demands.map(demand => Share { demand, copies: 0 })
  var room = Int(budget)

  // Buffers take turns, the largest first, so that small spares don't use up a large one's room.
  turns = List.filled_by(demands.size, at => at).sorted_by(at => -demands[at].bytes)
  loop {
    decreases room
    invariant total_bytes(shares) + room == budget

    room_before = room
    for at in turns {
      invariant total_bytes(shares) + room == budget

      edit share = shares[at]
      if share.copies < share.demand.most and share.demand.bytes <= room {
        share.copies += 1
        room -= share.demand.bytes
      }
    }

    if room == room_before { return shares }
  }
}

pub spec fn total_bytes(shares: [Share]) -> Int {
  shares.sum(share => share.copies * share.demand.bytes)
}

// More room never takes a buffer's last spare.
pub proof fn keeps_a_spare(budget: Size, larger: Size, demands: [Demand], at: Size) {
  require budget <= larger, at < demands.size
  claim divide(budget, demands)[at].copies == 0 or divide(larger, demands)[at].copies > 0
}
