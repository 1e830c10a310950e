// Divides some room into spares for the buffers of one scene.

// A buffer could use up to `most` spares.
pub data Demand { bytes: Size, most: i128 }

pub data Share { demand: Demand, copies: Size }

// Buffers take turns, the smallest first.
pub fn divide(budget: Size, demands: [Demand]) -> List<Share> {
  claim total_bytes(result) <= budget and result.map(share => share.demand) == demands
  claim every share in result { share.copies <= max(share.demand.most, 0) }

  // A buffer gets a spare just if there's room for that, and for one of each that goes before it.
  spec order = first_turns(demands)
  claim every turn, at in order {
    (result[at].copies > 0) == (bytes_of(demands, order[..turn + 1]) <= budget)
  }

  var shares = demands.map(demand => Share { demand, copies: 0 })
  var room = budget
  var turns = first_turns(demands)
  loop {
    invariant total_bytes(shares) + room == budget and shares.map(share => share.demand) == demands
    invariant turns.all_distinct(at => at)
    invariant every at in turns { at < shares.size and shares[at].copies < demands[at].most }
    invariant (turns == order and room == budget and every share in shares { share.copies == 0 })
      or ((every at in turns { shares[at].copies > 0 }) and every turn, at in order {
        (shares[at].copies > 0) == (bytes_of(demands, order[..turn + 1]) <= budget)
      })

    turns.truncate(count_that_fit(demands, turns, room))
    if turns.is_empty() { return shares }
    room -= deal_round(edit shares, demands, turns)
    turns.retain(at => shares[at].copies < demands[at].most)
  }
}

// Returns the buffers that could use a spare, in the order of their turns.
fn first_turns(demands: [Demand]) -> List<Size> {
  claim result.all_distinct(at => at)
  claim every at in result { at < demands.size and demands[at].most > 0 }
  claim every at, demand in demands {
    demand.most <= 0 or any other in result { other == at }
  }

  List<Size>
    .filled_by(demands.size, at => at)
    .filter(at => demands[at].most > 0)
    .sorted_by(at => demands[at].bytes)
}

fn count_that_fit(demands: [Demand], turns: [Size], room: Size) -> Size {
  claim result <= turns.size and bytes_of(demands, turns[..result]) <= room
  claim every turn in 0..turns.size {
    (turn < result) == (bytes_of(demands, turns[..turn + 1]) <= room)
  }

  var bytes = 0
  for count, at in turns {
    invariant bytes == bytes_of(demands, turns[..count]) and bytes <= room

    bytes += demands[at].bytes
    if bytes > room { return count }
  }

  turns.size
}

// Gives each of these buffers one more spare, and returns the bytes that those take.
fn deal_round(edit shares: [Share], demands: [Demand], turns: [Size]) -> Int {
  proved require turns.all_distinct(at => at) and shares.map(share => share.demand) == demands
  claim result == bytes_of(demands, turns)
    and total_bytes(shares) == total_bytes(old shares) + result
  claim every at, share in shares {
    share.demand == demands[at]
      and share.copies == (old shares)[at].copies + Int(any other in turns { other == at })
  }

  for at in turns { shares[at].copies += 1 }
  turns.sum(at => demands[at].bytes)
}

spec fn bytes_of(demands: [Demand], turns: [Size]) -> Int {
  turns.sum(at => demands.get(at)?.bytes else 0)
}

pub spec fn total_bytes(shares: [Share]) -> Int {
  shares.sum(share => share.copies * share.demand.bytes)
}

// More room never takes a buffer's last spare.
pub proof fn keeps_a_spare(budget: Size, larger: Size, demands: [Demand], at: Size) {
  require budget <= larger, at < demands.size
  claim if divide(budget, demands) returns fewer and divide(larger, demands) returns more {
    fewer[at].copies == 0 or more[at].copies > 0
  }
}
