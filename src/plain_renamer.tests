// The plain version of the renamer, for the plain scheduler. It keeps each free slot in a list of
// its buffer's or its pool's, and searches a buffer's versions whenever it needs to know something.

import ./budget { Share }
import ./sequence { Access, Use }

// A use of a buffer, and the version that it means.
pub data Binding { buffer: Size, access: Access, version: Size }

// Where a binding's pixels are. It's renamed if an earlier version of the buffer is still in use.
pub data Placement { buffer: Size, access: Access, slot: Size, is_renamed: Bool }

type Version { number: Size, slot: Size?, users: Size }

type Lineage {
  // The versions that are still wanted, oldest first. The newest is always among them.
  versions: List<Version>,
  own: Size,
  idle: List<Size>,
  // Buffers with the same number of bytes share a pool of spares.
  pool: Size,
}

pub type Renamer {
  lineages: List<Lineage> = [],
  pools: List<List<Size>> = [],
  pub readonly slot_bytes: List<Size> = [],
}

pub fn Renamer.new(shares: [Share]) -> Renamer {
  var renamer = Renamer {}, pool_of_size = Map<Int, Size>()
  for Share { demand, copies } in shares {
    pool = pool_of_size.get_or_insert(demand.bytes, renamer.pools.size)
    renamer.pools.grow_to(pool_of_size.size, [])

    slots = List<Size>.filled_by(copies, at => renamer.slot_bytes.size + at)
    renamer.slot_bytes.grow_by(copies, demand.bytes)
    renamer.pools[pool].extend(slots[demand.own..])
    renamer.lineages.push(Lineage {
      versions: [Version { number: 0, slot: slots[0], users: 0 }],
      own: demand.own,
      idle: copy slots[1..demand.own],
      pool,
    })
  }

  renamer
}

// Binds the next task's uses to versions. Tasks have to be bound in the order they were written.
pub fn Renamer.bind(edit self, uses: [Use]) -> List<Binding> {
  var bindings = List<Binding>()
  for Use { buffer, access } in uses {
    edit versions = @lineages[buffer].versions
    newest = versions.size - 1
    if access is :overwrite {
      version = versions[newest].number + 1
      versions.push(Version { number: version, slot: none, users: 1 })
      bindings.push(Binding { buffer, access, version })
      @retire_if_unwanted(buffer, newest)
    } else {
      versions[newest].users += 1
      bindings.push(Binding { buffer, access, version: versions[newest].number })
    }
  }

  bindings
}

// Returns a buffer that a task overwrites, if there's no memory for it yet.
pub fn Renamer.shortage(self, bindings: [Binding]) -> Size? {
  for at, binding in bindings {
    if not @needs_spare(binding) { continue }
    pool = @lineages[binding.buffer].pool
    taken =
      bindings[..at].count(other => @lineages[other.buffer].pool == pool and @needs_spare(other))
    if taken >= @pools[pool].size { return binding.buffer }
  }

  none
}

// Gives a task that's starting all of its memory at once, so that it never holds some and waits for
// more. It mustn't have a shortage.
pub fn Renamer.place(edit self, bindings: [Binding]) -> List<Placement> {
  var placements = List<Placement>()
  for binding in bindings {
    Binding { buffer, access, version } = binding
    needs_spare = @needs_spare(binding)
    edit lineage = @lineages[buffer]
    at = lineage.position(version)
    if access is :overwrite {
      // The slot that was freed last is the likeliest to be in a cache.
      lineage.versions[at].slot = if needs_spare {
        @pools[lineage.pool].pop()
      } else {
        lineage.idle.pop()
      }
    }

    slot = lineage.versions[at].slot else panic("a task starts only once it has its memory")
    placements.push(Placement { buffer, access, slot, is_renamed: access is :overwrite and at > 0 })
  }

  placements
}

// Records that a task has finished with its buffers.
pub fn Renamer.release(edit self, bindings: [Binding]) {
  for binding in bindings {
    edit lineage = @lineages[binding.buffer]
    at = lineage.position(binding.version)
    lineage.versions[at].users -= 1
    @retire_if_unwanted(binding.buffer, at)
  }
}

fn Renamer.needs_spare(self, binding: Binding) -> Bool {
  if binding.access is not :overwrite { return false }
  lineage = @lineages[binding.buffer]
  lineage.idle.is_empty() or lineage.versions[lineage.placed_in_order()].number != binding.version
}

fn Renamer.retire_if_unwanted(edit self, buffer: Size, at: Size) {
  edit lineage = @lineages[buffer]
  if lineage.versions[at].users > 0 or at == lineage.versions.size - 1 { return }

  slot = lineage.versions.remove(at).slot else panic("a version's writer has finished")
  if lineage.idle.size + lineage.placed_in_order() < lineage.own {
    lineage.idle.push(slot)
  } else {
    @pools[lineage.pool].push(slot)
  }
}

fn Lineage.position(self, version: Size) -> Size {
  @versions.partition_point(earlier => earlier.number < version)
}

// Counts the versions before the first that has no slot.
fn Lineage.placed_in_order(self) -> Size {
  @versions.find_where(version => version.slot is none) else @versions.size
}
